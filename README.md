# Control Punch Adjudicator

This is an HTTP service that works out the results of an orienteering event. Runners visit
checkpoints, called *controls*, in a set order, and carry a chip that records a *punch* at each one.
At the finish the chip is read, which gives a *download*. The service checks each download against
the runner's course, and ranks the runs that count.

Five kinds of people use it, and each signs in with a token:

- The **admin** runs the server, creates events and appoints their *officials*, the next three.
- **Organizers** set up the courses, enter the runners and allot their start times.
- **Finish staff** upload the downloads.
- The **jury** locks the courses and settles disputes. Only it can *void* a faulty control, which
  stops that control being required on any of the event's courses.
- **Runners** see the results, and the reason for their own.

## Running it

Build the server, give it a token for the admin, and start it:

    stet build
    export ADMIN_TOKEN=$(openssl rand -hex 24)
    tmp/main &
    curl -s --retry 10 --retry-connrefused -o /dev/null 127.0.0.1:8080/healthz

It listens on `HOST` (127.0.0.1) and `PORT` (8080), and keeps its data in the folder `DATA` (data).
It won't start unless `ADMIN_TOKEN` is 16 to 2,048 bytes of UTF-8, with no space at either end and
no control character, such as a newline.

Now, in the same shell, hold a small event. Ann has no punch at control 32, so her run doesn't count
until the jury voids it:

    get() { curl -s "127.0.0.1:8080$2" -H "Authorization: Bearer $1"; echo; }
    post() { curl -s "127.0.0.1:8080$2" -H "Authorization: Bearer $1" --json "$3"; echo; }
    field() { sed "s/.*\"$1\":\"\([^\"]*\)\".*/\1/"; }

    event=$(post $ADMIN_TOKEN /events '{"name":"Spring Cup"}' | field id)
    appoint() { post $ADMIN_TOKEN /events/$event/officials "$1" | field token; }
    organizer=$(appoint '{"name":"Olga","role":"organizer"}')
    staff=$(appoint '{"name":"Sam","role":"finish_staff"}')
    jury=$(appoint '{"name":"Jo","role":"jury"}')

    course=$(post $organizer /courses '{"name":"Long","controls":[31,32]}' | field id)
    entry=$(post $organizer /entries '{"name":"Ann","chip":7001,"course":"'$course'"}' | field id)
    ann=$(post $organizer /entries/$entry/token '' | field token)
    post $jury /lock '' | field locked_by

    post $staff /downloads '{"chip":7001,"start":"2027-05-01T10:00:00Z",
      "finish":"2027-05-01T10:42:10Z","punches":[{"control":31,"time":"2027-05-01T10:15:00Z"}]}' |
      field name
    get $ann /me/result | field explanation
    post $jury /voids '{"control":32,"reason":"Its battery was flat."}' | field reason
    get $ann /courses/$course/results | grep -o '"name":"Ann"[^}]*'

That prints:

    Jo
    Ann
    Control 32 (number 2 of 2 required) wasn't punched in its turn, after control 31.
    Its battery was flat.
    "name":"Ann","status":"ranked","place":1,"seconds":2530,"has_conflict":false

## How a run is judged

A run counts if it has a start, a later finish, and the course's controls in order between the two.
It also has to be within the course's `time_limit`, if there is one, and not be an *old run*, left
on the chip from an earlier event. A run is old if its course's `timing` is `allotted`, it finished
more than 12 hours before the runner's allotted start, and the jury hasn't ruled on their start.

A run is timed from the jury's latest start ruling, if there is one. Otherwise it's timed from the
start on the chip or the allotted start, whichever the runner has. If they have both, the course's
`timing` decides. With `chip`, the default, it's the chip's. With `allotted`, it's the earlier, so a
late starter loses the time and an early one gains nothing.

Runs are ranked by whole seconds, rounded down, and equal times share a place: 1, 2, 2, 4.

Uploading a download again changes nothing. A different download for the same chip is kept beside
the first, and marks the result `has_conflict`. The first counts until the jury chooses another.

NOTES.md has the finer rules.

## Warnings

- **Have the jury lock the courses before the first start.** Until then, an organizer can change a
  course's controls up to its first download, even while the runners are out. That works as a void,
  with no jury and no reason on record.
- **A lock doesn't cover entries, delays or courses' names.** Until a runner's chip is read, an
  organizer can still move them to another course, or change their allotted start.
- **Not every old run is caught.** The check misses a newer one, one on a `chip` course, and that of
  a runner with no allotted start. One that's caught is still stored, so if it came first, the jury
  has to choose the real download.
- **Sending a delay twice moves the starts twice,** and no list of delays is kept. If a reply is
  lost, look at the start list before sending it again. Or give each delay its own `Idempotency-Key`
  header, so that the same organizer's retry within a day gets the first reply and moves nobody.
  Another organizer's request is a new delay, even under the same key.
- **A delay doesn't move a runner whose chip has been read.** If they were held up too, the jury has
  to rule on their start. So send the delay before those who were held up finish.
- **A delay does move runners who have left, if their chips haven't been read.** The server doesn't
  know who has started.
- **A delay of over 12 hours can make those runners' real runs `old_run`,** until the jury rules on
  their starts.
- **After dismissing an organizer, reissue the runners' tokens.** Those that the organizer issued go
  on working until then, and show each runner's downloads and reasons.

## Routes

Every token but the admin's gives one role at one event, so the other paths don't name the event.
A token is shown once, when it's issued.

| Route | Who | Body, or what it shows |
|-|-|-|
| `POST /events`, `GET /events` | admin | `name` |
| `POST`, `GET /events/:event/officials` | admin | `name`, `role` (`organizer`, `finish_staff` or `jury`) |
| `DELETE /events/:event/officials/:id` | admin | Ends their token |
| `POST /courses`, `PUT`, `DELETE /courses/:id` | organizer | `name`, `controls`, and any `timing` and `time_limit` (1 to 604,800 seconds) |
| `POST /entries`, `PUT`, `DELETE /entries/:id` | organizer | `name`, `course`, `chip`, and any `start` |
| `POST /entries/:id/token` | organizer | Issues the runner's token |
| `POST /starts/delay` | organizer | `from`, `seconds` (1 to 86,400), and any `course`. It makes each allotted start at or after `from` later, on that course or on all. It shows how many it `moved`, and the entries that it `passed_over`, in order of entry. 409 `start_too_late` if one would pass the year 9999 |
| `POST /downloads` | finish staff | `chip`, `punches`, and any `start` and `finish`. 201 if it's new, 200 if not |
| `POST /lock` | jury | No body. It shows `locked_by` and `locked_at`, and a second gets 409 `already_locked`. A change that it forbids gets 409 `courses_locked` |
| `POST /voids` | jury | `control`, `reason` |
| `POST /entries/:id/choices` | jury | `download` (its number, from 1), `out_of` (how many the juror saw), `reason`. 409 `downloads_changed` if the runner has any other number |
| `POST /entries/:id/renames` | jury | `name`, `reason`. 409 `no_download` until the chip is read |
| `POST /entries/:id/start-rulings` | jury | `start`, `reason`. 409 `no_download` until the chip is read |
| `GET /entries`, `GET /conflicts` | officials | All entries, or those that await a choice |
| `GET /entries/:id/result` | officials, that runner | The result, its reason, the `start` that it's timed from and its `start_source` (`jury`, `allotted` or `chip`). Runners also have `GET /me/result` |
| `GET /entries/:id/downloads` | officials, that runner | The `chip` and allotted `start`, the original downloads, and the jury's `choices`, `renames` and `start_rulings`, oldest first |
| `GET /courses/:id/starts` | all at the event | The allotted `starts`, earliest first and nulls last |
| `GET /courses/:id/results` | all at the event | Each runner as `ranked`, `not_ranked` or `no_download` |
| `GET /courses` | all at the event | The `courses`, and their `lock` or null |
| `GET /voids`, `GET /me` | all at the event | |
| `GET /healthz` | anyone | |

A `PUT` that leaves out `start`, `timing` or `time_limit` keeps it. Null clears `start` or
`time_limit`. A write with any query parameter gets 400 `unexpected_query`, but a `GET` ignores its
query.

A refusal looks like `{"error":"unknown_chip","message":"Nobody is entered with this chip."}`.

The log, on standard error, shows each write's route but never its real path. Once a change with an
`:id` is saved, an `audit: done` line gives that id, under the number of its `audit: attempt` line.
A crash just after the save can lose that line.

## Limits

An event can have 500 courses of 200 controls, 1,000 voids, and 20,000 entries, each with 20
different downloads of 1,000 punches, 100 choices, 20 renames and 20 start rulings. Control codes go
from 1 to 65,535, and chips from 1 to 4,294,967,295.

A name can have 200 characters, and a reason 2,000. A new one gets 400 if it's made only of white
space and U+200B, U+200C, U+200D, U+2060 or U+FEFF. Other characters that don't show, such as a soft
hyphen, are accepted.

With 20,000 runners on a course and one full download each, the results take about a quarter of a
second, and the server about 400 MB. One runner's result takes as long, so if hundreds ask at once,
some get 503 or 504. Twenty downloads each would take about 8 GB, which isn't tested, and all events
share the server's memory. Delaying 20,000 runners holds up other writes for about half a second.

## What's proved

`stet prove` checks these for every input. The proofs trust the library's store and sign-in, and
that its ids keep the order of entry. Apart from the last group, they're about the function that
does a route's work. Any request can still fail because the server is busy, is out of room or
panics, or because its `Idempotency-Key` was used for a different request.

**Results** (src/results.stet and src/own_result.stet):
- A course's results go to everyone at the event and nobody else. They list each entry once, with
  the fastest first and the unranked last, and otherwise in order of entry. The start list
  (src/start_list.stet) does the same by allotted start.
- Who is ranked, their start, their seconds and their place are just as "How a run is judged" says.
  Neither an extra punch nor a void spoils a run that counts, or changes its time.
- A runner's own result goes only to them and the officials, and agrees with the course's. Its
  `reason` is `valid` if they're ranked, and otherwise the first that applies of `no_download`,
  `no_start`, `no_finish`, `finish_not_after_start`, `old_run`, `mispunch` and `over_time`.
- For a mispunch, the visit that's picked is the first of the fewest that would have to be excused,
  and the latest if there's a tie.

**Uploads** (src/downloads.stet): a download is stored for the runner who has the chip, and changes
nobody else's run. A repeat changes nothing. The finish staff's well-formed upload is refused only
for an unknown chip or a 21st different download.

**Delays** (src/delays.stet): everyone whom a delay covers is moved by exactly its `seconds`, or is
passed over because their chip has been read, and the reply says so truly. Nothing else changes, and
on each course, those whose chips are unread keep their order. An organizer's well-formed delay is
refused just when its `course` isn't the event's, or it would move a start beyond the year 9999.

**Privacy** (src/privacy.stet), for today's GET routes other than the admin's:
- A runner can learn only four things of another's run: whether the chip has been read, whether the
  run counts, its whole seconds if it does, and whether it awaits a choice. The other's name, course
  and allotted start are public. Their chip's number isn't shown, but isn't proved secret.
- No reply depends on another event's runs, entries or people.
- These are about one reply at a time, and not how long it takes. Someone who watches the results
  can still see whom a void or a start ruling helped.

**Every route,** including any that's added later (src/state.stet and src/state_rules.stet):
- Only the admin appoints officials. Only an event's jury locks its courses, voids a control,
  chooses a download or rules on a start. The record has the juror's name and the time, and is never
  changed or removed.
- No download is altered, removed or stored twice for a runner, and no runner gets a second run. A
  choice is recorded only if its `out_of` is the number of downloads that the runner has.
- Once a runner has a download, only the jury changes their name, which download counts or the start
  that they're timed from, and always on record. Nobody changes their course, chip or allotted
  start, or anything of that course but its name.
- After a lock, no course is added or removed, and none has anything but its name changed.
- No course, entry, void, download or ruling is added past the limit on their number, and no new
  name or reason is made only of the invisible characters under "Limits".

## What's only tested

`stet test --scripts` checks these on examples, on generated steps against a plain model
(src/model.tests), and in simulations:

- Each route signs its caller in, reads the request, and sends the right reply, status and code.
- Explanations have the right words.
- A valid course, entry, lock or ruling is accepted, stored and listed as it was sent, and downloads
  and conflicts are listed truly.
- No reply to a write gives a runner's secrets away, and no event sees another's courses or voids.
- A write with a query parameter changes nothing, and no token in a path is logged, though a
  change's `:id` is.
- A refused delay moves nobody, and nor does a retry under the same `Idempotency-Key`.
- Races, crashes and disk failures lose nothing that was acknowledged, and leave no delay half done.
- Data from older versions still opens, and a bad `ADMIN_TOKEN` stops the server from starting.
- The built server handles 20,000 runners, and each other list at its limit (test/largest.stet).
