# Control Punch Adjudicator

An HTTP service that checks orienteering runners' punches against their courses, ranks the valid
runs, and lets only the jury void a faulty control.

- A run counts if it has a start, a later finish, and the course's controls in order between them,
  is within the course's time limit, if there is one, and isn't an old run (below).
- A mispunch's explanation names one visit. It's the first of the fewest required visits that would
  have to be excused for the rest to appear in order. If several such sets are equally small, the one
  whose first visit is latest is taken.
- Runs are ranked by whole seconds, rounded down. Equal times share a place: 1, 2, 2, 4.
- Uploading a download again changes nothing. A *different* download for the same chip is kept
  beside the first, and marks the result `has_conflict`. The first counts until the jury chooses.
- The jury locks the courses before the first start. From then on, adding a course, removing one or
  changing its controls, timing or time limit gets 409 `courses_locked`. A lock is final.
- A void removes a control from every course of the event, and the results follow at once.
- Once a runner's chip has been read, only the jury can change their name, with a reason on record.

**In an event that isn't locked,** an organizer can change a course's controls until its first
download, even while the runners are out. That works as a void, with no jury and no reason on
record. A lock doesn't cover courses' names, or entries: until a runner's chip is read, an organizer
can still move them to another of the locked courses. **An organizer can also change an allotted
start until the chip is read, even after a lock.**

NOTES.md has the finer rules.

## Running it

    stet build
    export ADMIN_TOKEN=$(openssl rand -hex 24)
    tmp/main &

It listens on `HOST` (127.0.0.1) and `PORT` (8080), and keeps its data in the folder `DATA` (data).
It won't start unless `ADMIN_TOKEN` is 16 to 2,048 bytes of UTF-8, with no space at either end and
no control character, such as a newline. In this example Ann misses control 32, which the jury voids:

    get() { curl -s "127.0.0.1:8080$2" -H "Authorization: Bearer $1"; echo; }
    post() { curl -s "127.0.0.1:8080$2" -H "Authorization: Bearer $1" --json "$3"; echo; }
    field() { sed "s/.*\"$1\":\"\([^\"]*\)\".*/\1/"; }

    event=$(post $ADMIN_TOKEN /events '{"name":"Spring Cup"}' | field id)
    appoint() { post $ADMIN_TOKEN /events/$event/officials "$1" | field token; }
    organizer=$(appoint '{"name":"Olga","role":"organizer"}')
    staff=$(appoint '{"name":"Sam","role":"finish_staff"}')
    jury=$(appoint '{"name":"Jo","role":"jury"}')

    course=$(post $organizer /courses '{"name":"Long","controls":[31,32]}' | field id)
    entry=$(post $organizer /entries '{"name":"Ann","chip":7001,"course":"'$course'"}' | field id)
    ann=$(post $organizer /entries/$entry/token '' | field token)
    post $jury /lock ''

    post $staff /downloads '{"chip":7001,"start":"2027-05-01T10:00:00Z",
      "finish":"2027-05-01T10:42:10Z","punches":[{"control":31,"time":"2027-05-01T10:15:00Z"}]}'
    get $ann /me/result
    post $jury /voids '{"control":32,"reason":"Its battery was flat."}'
    get $ann /courses/$course/results

The log, on standard error, shows each write's route but never its real path. Once a change with an
`:id` is saved, an `audit: done` line gives that id, under the number of its `audit: attempt` line.
A crash just after the save can lose that line.

## Timing from a start list

An entry may have an allotted `start`, which runners can share. A run is timed from the first of
these that applies, and with none it's `no_start`:

1. The jury's most recent start ruling.
2. If there's both an allotted start and one on the counted download, the course's `timing` decides.
   With `chip`, the default, it's the chip's. With `allotted`, it's the earlier, or the allotted one
   if they're equal. So a late starter loses the time, and an early one gains nothing.
3. Whichever of the two the runner has.

Punches before that start don't count. A run that would otherwise count, but whose whole seconds
exceed the course's `time_limit`, is `not_ranked`, and its reason is `over_time`.

A chip may still hold an earlier event's run. On an `allotted` course, a run whose finish is more
than 12 hours before the runner's allotted start is `not_ranked`, and its reason is `old_run`,
unless the jury has ruled on their start. The download is stored as usual, so if it was the first,
the jury has to choose the real one. **This doesn't catch a newer run, one on a `chip` course, or
that of a runner with no allotted start.**

This example goes on from the one above, with a new event. Bob's chip has no start, so he's timed
from 10:00, and is over time until the jury rules that he left at 10:05:

    event=$(post $ADMIN_TOKEN /events '{"name":"Night Sprint"}' | field id)
    organizer=$(appoint '{"name":"Olga","role":"organizer"}')
    staff=$(appoint '{"name":"Sam","role":"finish_staff"}')
    jury=$(appoint '{"name":"Jo","role":"jury"}')

    course=$(post $organizer /courses \
      '{"name":"Short","controls":[31],"timing":"allotted","time_limit":2400}' | field id)
    entry=$(post $organizer /entries \
      '{"name":"Bob","chip":7002,"course":"'$course'","start":"2027-05-01T10:00:00Z"}' | field id)
    bob=$(post $organizer /entries/$entry/token '' | field token)
    get $bob /courses/$course/starts

    post $staff /downloads '{"chip":7002,"finish":"2027-05-01T10:42:10Z",
      "punches":[{"control":31,"time":"2027-05-01T10:15:00Z"}]}'
    get $bob /me/result
    post $jury /entries/$entry/start-rulings \
      '{"start":"2027-05-01T10:05:00Z","reason":"The start was held up."}'
    get $bob /me/result

## Delaying the starts

When the start is held up, an organizer can make each allotted start at or after `from` later by
`seconds`, on one `course` or on all of them. A lock doesn't prevent that, and no list of delays is
kept. A delay that would move a start beyond the year 9999 gets 409 `start_too_late`.

- **Each request is a new delay, so sending one twice moves the starts twice.** If a reply is lost,
  look at the start list before sending it again. Or give each delay its own `Idempotency-Key`
  header: the same organizer's retry under that key within a day gets the first reply, and moves
  nobody again. Another organizer's request is a new delay, even under the same key.
- **A runner whose chip has been read isn't moved,** or counted in `moved`. The reply's
  `passed_over` has the entry ids of those whom it would otherwise have moved, in order of entry. If
  they were held up too, the jury rules on their start. So send the delay before those who were held
  up finish.

Going on from above, Cy is allotted 10:06, and a ten-minute hold from 10:02 moves her to 10:16:

    post $organizer /entries \
      '{"name":"Cy","chip":7003,"course":"'$course'","start":"2027-05-01T10:06:00Z"}'
    post $organizer /starts/delay '{"from":"2027-05-01T10:02:00Z","seconds":600}'
    get $bob /courses/$course/starts

## Routes

Every token but the admin's gives one role at one event, so the other paths don't name the event.
A token is shown once, when it's issued. *Officials* are organizers, finish staff and the jury.

**After dismissing an organizer, reissue the runners' tokens,** by `POST /entries/:id/token`. Those
that the organizer issued go on working until then, and show each runner's downloads and reasons.

| Route | Who | Body, or what it shows |
|-|-|-|
| `POST /events`, `GET /events` | admin | `name` |
| `POST`, `GET /events/:event/officials` | admin | `name`, `role` (`organizer`, `finish_staff` or `jury`) |
| `DELETE /events/:event/officials/:id` | admin | Ends their token |
| `POST /courses`, `PUT`, `DELETE /courses/:id` | organizer | `name`, `controls`, and any `timing` and `time_limit` (1 to 604,800 seconds) |
| `POST /entries`, `PUT`, `DELETE /entries/:id` | organizer | `name`, `course`, `chip`, and any `start` |
| `POST /entries/:id/token` | organizer | Issues the runner's token |
| `POST /starts/delay` | organizer | `from`, `seconds` (1 to 86,400), and any `course`. It shows how many starts it `moved`, and whom it `passed_over` |
| `POST /downloads` | finish staff | `chip`, `punches`, and any `start` and `finish`. 201 if it's new, 200 if not |
| `POST /lock` | jury | No body. It shows `locked_by` and `locked_at`, and a second gets 409 `already_locked` |
| `POST /voids` | jury | `control`, `reason` |
| `POST /entries/:id/choices` | jury | `download` (its number, from 1), `out_of` (how many the juror saw), `reason`. 409 `downloads_changed` if the runner has any other number |
| `POST /entries/:id/renames` | jury | `name`, `reason`. 409 `no_download` until the chip is read |
| `POST /entries/:id/start-rulings` | jury | `start`, `reason`. 409 `no_download` until the chip is read |
| `GET /entries`, `GET /conflicts` | officials | All entries, or those that await a choice |
| `GET /entries/:id/result` | officials, that runner | The result, its reason, the `start` that it's timed from and its `start_source` (`jury`, `allotted` or `chip`). Runners also have `GET /me/result` |
| `GET /entries/:id/downloads` | officials, that runner | The `chip` and allotted `start`, the original downloads, and the jury's `choices`, `renames` and `start_rulings`, oldest first |
| `GET /courses/:id/starts` | all at the event | The allotted `starts`, earliest first and nulls last |
| `GET /courses/:id/results` | all at the event | Each runner as `ranked`, `not_ranked` or `no_download` |
| `GET /courses` | all at the event | The `courses`, and their `lock` or null |
| `GET /voids`, `GET /me` | all at the event | |
| `GET /healthz` | anyone | |

A `PUT` that leaves out `start`, `timing` or `time_limit` keeps it. Null clears `start` or
`time_limit`.

A `POST`, `PUT` or `DELETE` with any query parameter gets 400 `unexpected_query`, and changes
nothing. A `GET` ignores its query.

A refusal looks like `{"error":"unknown_chip","message":"Nobody is entered with this chip."}`.

An event can have 500 courses of 200 controls, 1,000 voids, and 20,000 entries, each with 20
different downloads of 1,000 punches, 100 choices, 20 renames and 20 start rulings. Control codes go
up to 65,535, and chips to 4,294,967,295.

A name can have 200 characters, and a reason 2,000. A new one gets 400 if it's made only of white
space and U+200B, U+200C, U+200D, U+2060 or U+FEFF. That list is the limit: other characters that
don't show, such as a soft hyphen, are accepted.

## What's proved

The proofs share these limits:
- They take the library's store and its sign-in on trust, and that its ids keep the order of entry.
- Any request can still fail because the server is busy, is out of room or panics. A write is also
  refused if its `Idempotency-Key` was used for a different request.
- Except under "Every route", they're about the function that does a route's work. That the route
  reads the request, calls that function and sends its answer is only tested. No refusal's status or
  error code is proved.

**Results** (src/results.stet and src/own_result.stet):
- Everyone at an event gets its courses' results, and nobody else does. They list each entry once,
  under its name, and say truly whether it has a download or a conflict, and which controls are void.
- The download that counts is the jury's latest choice, or else the first.
- A run is timed from the start that "Timing from a start list" gives. If the counted download has a
  start, the run is never timed from later than that, unless the jury has ruled so, on record.
- A runner is ranked exactly when they have a start and a later finish, punched the course's
  controls in order between the two, are within any time limit, and their run isn't old. Void
  controls aren't required.
- On an `allotted` course, a run that finished more than 12 hours before the runner's allotted start
  has no place, unless the jury has ruled on their start.
- Their seconds are from that start to the finish, rounded down, and their place is one more than
  the number of ranked runners with fewer. So nobody is placed ahead of a ranked runner who was as
  fast or faster.
- The fastest are listed first and the unranked last. Otherwise they're in order of entry.
- A runner and their event's officials get that runner's own result, and nobody else does. It has
  the same status, place and seconds as the course's results. Its `start` and `start_source` say
  truly what they're timed from.
- Its `reason` is `valid` exactly when they're ranked. Otherwise it's the first that applies of
  `no_download`, `no_start`, `no_finish`, `finish_not_after_start`, `old_run`, `mispunch` and
  `over_time`.
- The visit that's picked for a mispunch's explanation (src/mispunches.stet) is the first of the
  fewest that would have to be excused, and the latest if there's a tie. So if excusing one visit
  would complete the course, it's such a one. Putting it into words, and all else in `explanation`,
  is only tested.
- A control that's visited twice needs two punches. Neither an extra punch nor a void spoils a run
  that counts, or changes its time.

**Start lists** (src/start_list.stet): everyone at an event gets its courses' start lists, and nobody
else does. They list each entry once, with its name and allotted start. The earliest are first and
the nulls last, and ties are in order of entry.

**Delays** (src/delays.stet):
- A runner is moved exactly when the delay covers their course, their allotted start is at or after
  `from`, and their chip hasn't been read. Their allotted start becomes exactly `seconds` later, and
  `moved` counts them. Nothing else changes, at that event or any other.
- `passed_over` lists just those whose allotted start it covers but who aren't moved, once each and
  in order of entry.
- On each course, the runners whose chips haven't been read keep their order, and no gap between
  their allotted starts shrinks.
- An organizer's well-formed delay is refused just when its `course` isn't the event's, or it would
  move a start beyond the year 9999. That a refused delay moves nobody, and that a crash never
  leaves one half done, are only tested.

**Privacy** (src/privacy.stet), for today's GET routes other than the admin's, refusals included:
- A runner can learn four things of another's run: whether the chip has been read, whether the run
  counts, its whole seconds if it does, and whether it awaits a choice.
- Beyond those, no reply shows them anything of its punches, its chip's times, what's wrong with it
  (such as being old or over time), or the jury's choices, start rulings and renames, or their
  reasons. The proof doesn't cover the other runner's entry: their name, course and allotted start
  are public, and their chip's number isn't shown, but isn't proved secret.
- No reply depends on another event's runs, entries or people. The proof doesn't cover that event's
  name, courses, voids or lock.

These are about one reply at a time, and not about how long it takes. Someone who watches the
results as a control is voided can still see whom that helped, and can see a runner's seconds change
after a start ruling (NOTES.md). `stet prove` refuses a new route that reads until it's listed in
src/privacy.stet, but doesn't check that the route was given a proof.

**Uploads** (src/downloads.stet): a download is stored for the runner who has the chip, under the
number in the reply, and changes nobody else's run. A repeat changes nothing. The finish staff's
well-formed upload is refused only for an unknown chip or a 21st different download.

**Every route,** including any that's added later (src/state.stet):
- Nobody but an event's jury voids a control, chooses a download, rules on a start or renames a
  runner who has a download. Each ruling has the id and name of the juror who made it, and the time.
  It's never changed or removed, and nor is its reason.
- Nobody but the admin appoints a juror.
- No download is altered, removed or stored twice for a runner, and no runner gets a second run.
  Only the jury's choice changes which download counts.
- A choice is recorded only if its `out_of` is the number of downloads that the runner has. That this
  is the `out_of` which the juror sent is only tested.
- Once a runner has a download, their course, chip and allotted start don't change, and nor do that
  course's controls, timing and time limit. Only their jury changes the start that they're timed
  from. Their name changes only with a rename on record, which has the true old and new names.
- Nobody but an event's jury locks its courses, in their own name, and a lock is never changed or
  removed. After it, no course is added or removed, and none has anything but its name changed.
- No new name or reason is made only of white space and the five characters listed above.
- No course, entry, void, download, choice, rename or start ruling is added past the limit on their
  number.

The rules for every route are also checked at run time, before each change is saved, except for two.
That a download isn't stored twice is checked as the data is loaded, and `out_of` by its route.

## What's only tested

- Signing in by token, that each official is let in to do their job, and that each handler passes on
  its real caller and what they sent.
- That the server doesn't start with an `ADMIN_TOKEN` that would lock the admin out.
- Reading and writing JSON. The results, reasons, start lists and conflicts that are sent are
  compared with a plain model of two events (src/model.tests), after each upload, ruling, lock,
  edit, delay and restart.
- That a valid void, choice, rename, start ruling, lock, course or entry is accepted and stored as
  it was sent, that a `PUT` keeps what it leaves out, and what the lists of those, and of downloads
  and conflicts, show.
- That no reply to a write gives a runner's secrets away, and that events' courses and voids are
  kept from each other's readers. src/secrets.tests and src/main.tests try every route for those.
- That a write with a query parameter is refused and changes nothing, on every route.
- That no token in a path is logged, and that a change logs its `:id`, on every route.
- That data from before locks and renames still opens, with its invisible names and reasons, and
  that data from before start lists has the same results.
- That a retry of a delay under the same `Idempotency-Key` moves nobody again.
- Races, crashes and disk failures, in a simulation.
- Size: test/largest.stet runs a course of 20,000 runners with one download of 1,000 punches each,
  and reads back its start list, 1,000 voids with the longest reasons, 500 locked courses, and a
  runner with all the downloads and rulings that they can have. The results take about a quarter of
  a second, and the server about 400 MB. One runner's result takes as long, since it ranks the whole
  course, so if hundreds of them ask at once, some get 503 or 504. Twenty such downloads each would
  take about 8 GB, which isn't tested. All events share the server's memory. The script also delays
  20,000 runners with the longest names. That takes up to about half a second, and other
  writes wait for it. Another delay passes over all 20,000, and is retried after a kill.
