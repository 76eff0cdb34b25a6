# Control Punch Adjudicator

An HTTP service that checks orienteering runners' punches against their courses, ranks the valid
runs, and lets only the jury void a faulty control.

- A run counts if it has a start, a later finish, and the course's controls in order between them.
- Runs are ranked by whole seconds, rounded down. Equal times share a place: 1, 2, 2, 4.
- Uploading a download again changes nothing. A *different* download for the same chip is kept
  beside the first, and marks the result `has_conflict`. The first counts until the jury chooses.
- The jury locks the courses before the first start. From then on, adding a course, removing one or
  changing its controls gets 409 `courses_locked`. A lock is final.
- A void removes a control from every course of the event, and the results follow at once.
- Once a runner's chip has been read, only the jury can change their name, with a reason on record.

**In an event that isn't locked,** an organizer can change a course's controls until its first
download, even while the runners are out. That works as a void, with no jury and no reason on
record. A lock doesn't cover courses' names, or entries: until a runner's chip is read, an organizer
can still move them to another of the locked courses.

NOTES.md has the finer rules and an open question.

## Running it

    stet build
    export ADMIN_TOKEN=$(openssl rand -hex 24)
    tmp/main &

It listens on `HOST` (127.0.0.1) and `PORT` (8080), and keeps its data in the folder `DATA` (data).
`ADMIN_TOKEN` needs at least 16 bytes. In this example Ann misses control 32, which the jury voids:

    get() { curl -s "127.0.0.1:8080$2" -H "Authorization: Bearer $1"; echo; }
    post() { curl -s "127.0.0.1:8080$2" -H "Authorization: Bearer $1" --json "$3"; echo; }
    field() { sed "s/.*\"$1\":\"\([^\"]*\)\".*/\1/"; }

    event=$(post $ADMIN_TOKEN /events '{"name":"Spring Cup"}' | field id)
    appoint() { post $ADMIN_TOKEN /events/$event/officials "$1" | field token; }
    organizer=$(appoint '{"name":"Olga","role":"organizer"}')
    staff=$(appoint '{"name":"Sam","role":"finish_staff"}')
    jury=$(appoint '{"name":"Jo","role":"jury"}')

    course=$(post $organizer /courses '{"name":"Long","controls":[31,32]}' | field id)
    entry=$(post $organizer /entries '{"name":"Ann","chip":7001,"course":"'$course'"}' | field id)
    ann=$(post $organizer /entries/$entry/token '' | field token)
    post $jury /lock ''

    post $staff /downloads '{"chip":7001,"start":"2027-05-01T10:00:00Z",
      "finish":"2027-05-01T10:42:10Z","punches":[{"control":31,"time":"2027-05-01T10:15:00Z"}]}'
    get $ann /me/result
    post $jury /voids '{"control":32,"reason":"Its battery was flat."}'
    get $ann /courses/$course/results

The log, on standard error, shows each write's route but never its real path. Once a change with an
`:id` is saved, an `audit: done` line gives that id, under the number of its `audit: attempt` line.
A crash just after the save can lose that line.

## Routes

Every token but the admin's gives one role at one event, so the other paths don't name the event.
A token is shown once, when it's issued. *Officials* are organizers, finish staff and the jury.

**After dismissing an organizer, reissue the runners' tokens,** by `POST /entries/:id/token`. Those
that the organizer issued go on working until then, and show each runner's downloads and reasons.

| Route | Who | Body, or what it shows |
|-|-|-|
| `POST /events`, `GET /events` | admin | `name` |
| `POST`, `GET /events/:event/officials` | admin | `name`, `role` (`organizer`, `finish_staff` or `jury`) |
| `DELETE /events/:event/officials/:id` | admin | Ends their token |
| `POST /courses`, `PUT`, `DELETE /courses/:id` | organizer | `name`, `controls` |
| `POST /entries`, `PUT`, `DELETE /entries/:id` | organizer | `name`, `course`, `chip` |
| `POST /entries/:id/token` | organizer | Issues the runner's token |
| `POST /downloads` | finish staff | `chip`, `punches`, and any `start` and `finish`. 201 if it's new, 200 if not |
| `POST /lock` | jury | No body. It shows `locked_by` and `locked_at`, and a second gets 409 `already_locked` |
| `POST /voids` | jury | `control`, `reason` |
| `POST /entries/:id/choices` | jury | `download` (its number, from 1), `out_of` (how many the juror saw), `reason`. 409 `downloads_changed` if the runner has any other number |
| `POST /entries/:id/renames` | jury | `name`, `reason`. 409 `no_download` until the chip is read |
| `GET /entries`, `GET /conflicts` | officials | All entries, or those that await a choice |
| `GET /entries/:id/result` | officials, that runner | The result and its reason. Runners also have `GET /me/result` |
| `GET /entries/:id/downloads` | officials, that runner | The original downloads, and the jury's choices and renames, oldest first |
| `GET /courses/:id/results` | all at the event | Each runner as `ranked`, `not_ranked` or `no_download` |
| `GET /courses` | all at the event | The `courses`, and their `lock` or null |
| `GET /voids`, `GET /me` | all at the event | |
| `GET /healthz` | anyone | |

A refusal looks like `{"error":"unknown_chip","message":"Nobody is entered with this chip."}`.

An event can have 500 courses of 200 controls, 1,000 voids, and 20,000 entries, each with 20
different downloads of 1,000 punches, 100 choices and 20 renames. Control codes go up to 65,535, and
chips to 4,294,967,295.

A name can have 200 characters, and a reason 2,000. A new one gets 400 if it's made only of white
space and U+200B, U+200C, U+200D, U+2060 or U+FEFF. That list is the limit: other characters that
don't show, such as a soft hyphen, are accepted.

## What's proved

The proofs take the library's store and its sign-in on trust, and say nothing of a request that
panics.

**Results** (src/results.stet), from the stored rows to the record that's sent:
- Everyone at an event gets its courses' results, and nobody else does. They list each entry once,
  under its name, and say truly whether it has a download or a conflict, and which controls are void.
- A runner is ranked exactly when their counted download has a start, a later finish, and the
  controls that aren't void in order between them. The counted download is the jury's latest
  choice, or else the first.
- Their seconds are from start to finish, rounded down, and their place is one more than the number
  of ranked runners with fewer. So nobody is placed ahead of someone who was as fast or faster.
- The fastest are listed first and the unranked last. Otherwise they're in the order of their
  entries' ids, which the library issues in ascending order.
- A runner and their event's officials get that runner's own result, and nobody else does. It has
  the same status, place and seconds as the course's results. Its `reason` is the first thing that's
  wrong with the run, and is `valid` exactly when they're ranked. The wording of `explanation` is
  only tested.
- A control that's visited twice needs two punches. Neither an extra punch nor a void spoils a run
  that counts, or changes its time.

**Privacy** (src/privacy.stet), for today's GET routes other than the admin's, refusals included:
- All that a runner can learn of another's run is whether it has been read, whether it counts, its
  whole seconds if it does, and whether it awaits a choice. No reply depends on its punches, its
  times, what's wrong with it, which download the jury chose, the runner's earlier names, or the
  reasons for those rulings, in any other way.
- No reply depends on another event's runs, entries or people.

These are about one reply at a time, and not about how long it takes. Someone who watches the
results as a control is voided can still see whom that helped (NOTES.md). `stet prove` refuses a new
route that reads until it's listed in src/privacy.stet. It doesn't check that the route was given a
proof, or that its handler calls the proved function.

**Uploads** (src/downloads.stet): a readout is stored for the runner who has the chip, under the
number on the receipt, and changes nobody else's run. A repeat changes nothing. Once the request has
been read and its caller let in, it's turned down only for an unknown chip or a 21st different
download.

**Every route,** including any that's added later (src/state.stet):
- Nobody but an event's jury voids a control, chooses a download or renames a runner who has one.
  Each ruling has the id and name of the juror who made it, and the time. It's never changed or
  removed, and nor is its reason.
- Nobody but the admin appoints a juror.
- No download is altered, removed or stored twice for a runner, and no runner gets a second run.
  Only the jury's choice changes which download counts.
- A choice is recorded only if its `out_of` is the number of downloads that the runner has. That the
  handler passes on the number which the juror sent is only tested.
- Once a runner has a download, their course, their chip and that course's controls don't change.
  Their name changes only with a rename on record, which has the true old and new names.
- Nobody but an event's jury locks its courses, in their own name, and a lock is never changed or
  removed. After it, no course is added or removed, and none has its controls changed.
- No new name or reason is made only of white space and the five characters listed above.
- No course, entry, void, download, choice or rename is added past the limit on their number.

The rules for every route are also checked at run time, before each change is saved, except for two.
That a download isn't stored twice is checked as the data is loaded, and `out_of` by its route.

## What's only tested

- Signing in by token, that each official is let in to do their job, and that each handler passes on
  its real caller and what they sent.
- Reading and writing JSON. The results, reasons and conflicts that are sent are compared with a
  plain model of two events (src/model.tests), after each upload, ruling, lock, edit and restart.
- That a valid void, choice, rename, lock, course or entry is accepted and stored as it was sent,
  and what the lists of those, and of downloads and conflicts, show.
- That no reply to a write gives a runner's secrets away, and that events' courses and voids are
  kept from each other's readers. src/secrets.tests and src/main.tests try every route for those.
- That no token in a path is logged, and that a change logs its `:id`, on every route.
- That data from before locks and renames still opens, with its invisible names and reasons.
- Races, crashes and disk failures, in a simulation.
- Size: test/largest.stet runs a course of 20,000 runners with one download of 1,000 punches each,
  and reads back 1,000 voids with the longest reasons, 500 locked courses, and a runner with all the
  downloads, choices and renames that they can have. The course's results take about a quarter of
  a second, and the server about 400 MB. One runner's result takes as long, since it ranks the whole
  course, so if hundreds of them ask at once, some get 503 or 504. Twenty such downloads each would
  take about 8 GB, which isn't tested. All events share the server's memory.
