// The route by which an organizer makes many allotted starts later at once.
import error
import json { Json }
import server/http { Request, Response, SignedIn }
import server/verbs { Verbs }
import ./access
import ./judging { ChipTime }
import ./listing { entry_rows }
import ./state { database, Entry, State }

pub fn add_routes(edit router: http.Router<Text>) {
  // A delay is one change, so that a crash can't leave it half done. For 20,000 entries on a slow
  // machine, that may take more than the second that a change usually gets.
  router.with(http.Options { cpu: 5s }, group => group.write("POST /starts/delay", delay_starts))
}

type Seconds = Int where 1 <= it <= 86_400

// With no `course`, it covers all of the event's.
data Delay is Json { from: ChipTime, seconds: Seconds, course: Text? }
data Receipt is Json { moved: Int }

fn delay_starts(caller: SignedIn<Text>, request: Request, delay: Delay) -> Response {
  database.write(request, caller, (state, tx) => {
    organizer = access.permit(state, tx.user_id, :set_up)
    http.json_of(200, Receipt { moved: move_starts(edit state, organizer.event, delay) })
  })
}

// Returns how many starts it moved.
fn move_starts(edit state: State, event: Str, delay: Delay) -> Int {
  if delay.course is some(course) {
    _ = error.check_field(
      "course",
      state.courses.get((event, course)),
      "must be the id of one of the event's courses",
    )
  }

  var moved = 0
  for (key, entry) in entry_rows(state, event) {
    start = entry.start else continue
    if start < delay.from or (delay.course is some(course) and course != entry.course) { continue }

    // Once a chip has been read, only the jury can change the start that it's timed from.
    if state.runs.has((event, entry.course, key.1)) { continue }

    later = ChipTime.of(start + 1s * delay.seconds) else fail error.conflict(
      "This would move a start beyond the year 9999.",
      code: "start_too_late",
    )

    state.entries.put(key, Entry { ..entry, start: later })
    moved += 1
  }

  moved
}
