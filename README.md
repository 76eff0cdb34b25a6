# Control Punch Adjudicator

An HTTP service that checks orienteering runners' punches against their courses, ranks the valid
runs, and lets only the jury void a faulty control.

- A run counts if it has a start, a later finish, and the course's controls in order between them.
- Runs are ranked by whole seconds, rounded down. Equal times share a place: 1, 2, 2, 4.
- Uploading a download again changes nothing. A *different* download for the same chip is kept
  beside the first, and marks the result `has_conflict`. The first counts until the jury chooses.
- A void removes a control from every course of the event, and the results follow at once.

NOTES.md has the finer rules and the open questions.

## Running it

    stet build
    export ADMIN_TOKEN=$(openssl rand -hex 24)
    tmp/main &

It listens on `HOST` (127.0.0.1) and `PORT` (8080), and keeps its data in the folder `DATA` (data).
`ADMIN_TOKEN` needs at least 16 bytes. In this example Ann misses control 32, which the jury voids:

    get() { curl -s "127.0.0.1:8080$2" -H "Authorization: Bearer $1"; echo; }
    post() { curl -s "127.0.0.1:8080$2" -H "Authorization: Bearer $1" --json "$3"; echo; }
    field() { sed "s/.*\"$1\":\"\([^\"]*\)\".*/\1/"; }

    event=$(post $ADMIN_TOKEN /events '{"name":"Spring Cup"}' | field id)
    appoint() { post $ADMIN_TOKEN /events/$event/officials "$1" | field token; }
    organizer=$(appoint '{"name":"Olga","role":"organizer"}')
    staff=$(appoint '{"name":"Sam","role":"finish_staff"}')
    jury=$(appoint '{"name":"Jo","role":"jury"}')

    course=$(post $organizer /courses '{"name":"Long","controls":[31,32]}' | field id)
    entry=$(post $organizer /entries '{"name":"Ann","chip":7001,"course":"'$course'"}' | field id)
    ann=$(post $organizer /entries/$entry/token '' | field token)

    post $staff /downloads '{"chip":7001,"start":"2027-05-01T10:00:00Z",
      "finish":"2027-05-01T10:42:10Z","punches":[{"control":31,"time":"2027-05-01T10:15:00Z"}]}'
    get $ann /me/result
    post $jury /voids '{"control":32,"reason":"Its battery was flat."}'
    get $ann /courses/$course/results

## Routes

Every token but the admin's gives one role at one event, so the other paths don't name the event.
A token is shown once, when it's issued. *Officials* are organizers, finish staff and the jury.

| Route | Who | Body, or what it shows |
|-|-|-|
| `POST /events`, `GET /events` | admin | `name` |
| `POST`, `GET /events/:event/officials` | admin | `name`, `role` (`organizer`, `finish_staff` or `jury`) |
| `DELETE /events/:event/officials/:id` | admin | Ends their token |
| `POST /courses`, `PUT`, `DELETE /courses/:id` | organizer | `name`, `controls` |
| `POST /entries`, `PUT`, `DELETE /entries/:id` | organizer | `name`, `course`, `chip` |
| `POST /entries/:id/token` | organizer | Issues the runner's token |
| `POST /downloads` | finish staff | `chip`, `punches`, and any `start` and `finish`. 201 if it's new, 200 if not |
| `POST /voids` | jury | `control`, `reason` |
| `POST /entries/:id/choices` | jury | `download` (its number, from 1), `reason` |
| `GET /entries`, `GET /conflicts` | officials | All entries, or those that await a choice |
| `GET /entries/:id/result` | officials, that runner | The result and its reason. Runners also have `GET /me/result` |
| `GET /entries/:id/downloads` | officials, that runner | The original downloads, and the jury's choices |
| `GET /courses/:id/results` | all at the event | Each runner as `ranked`, `not_ranked` or `no_download` |
| `GET /courses`, `GET /voids`, `GET /me` | all at the event | |
| `GET /healthz` | anyone | |

A refusal looks like `{"error":"unknown_chip","message":"Nobody is entered with this chip."}`.

An event can have 500 courses of 200 controls, and 20,000 entries, each with 20 different downloads
of 1,000 punches and 100 choices. Control codes go up to 65,535, and chips to 4,294,967,295.

## What's proved

These take the library's store on trust.

- A course's standings list each of its entries once. A runner has a place exactly when their
  counted download has a start, a later finish, and the controls that aren't void in order between
  them. Their place is one more than the number of runs that count and took fewer whole seconds.
- A control that's visited twice needs two punches. Neither an extra punch nor a void spoils a run.
- No route lets anyone but an event's jury void a control or choose a download, or anyone but the
  admin appoint a juror. A void and its reason are never changed or removed.
- No route alters or removes a download, stores one twice for a runner, or gives a runner a second
  run. A further download doesn't change which one counts.
- Once a runner has a download, no route changes their course, their chip or that course's controls.

The rules about routes are also checked at run time, before each change is saved, except that a
download isn't stored twice, which is checked as the data is loaded.

## What's only tested

- Signing in by token, keeping events apart, and hiding a runner's reason from other runners.
- Reading a download from JSON, finding its runner by chip, and turning the standings and the
  reasons into JSON. The results that are sent are compared with a plain model of the rules.
- Races, crashes and disk failures, in a simulation.
- Size: test/largest.stet runs a course of 20,000 runners with 1,000 punches each. Its results take
  about a quarter of a second, and the server about 400 MB.
