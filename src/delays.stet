// The route by which an organizer makes many allotted starts later at once.
import error
import json { Json }
import server/http { Request, Response, SignedIn }
import server/verbs { Verbs }
import ./access
import ./courses { check_course_field }
import ./judging { ChipTime }
import ./listing { entry_rows }
import ./state { database, Entry, State }

pub fn add_routes(edit router: http.Router<Text>) {
  // A delay is one change, so that a crash can't leave it half done. For 20,000 entries on a slow
  // machine, that may take more than the second that a change usually gets.
  router.with(http.Options { cpu: 5s }, group => group.write("POST /starts/delay", delay_starts))
}

type Seconds = Int where 1 <= it <= 86_400

// With no `course`, it covers all of the event's.
data Delay is Json { from: ChipTime, seconds: Seconds, course: Text? }

// `passed_over` has the ids of the entries that it covers but leaves, as their chips have been
// read.
data Receipt is Json { moved: Int, passed_over: List<Text> }

fn delay_starts(caller: SignedIn<Text>, request: Request, delay: Delay) -> Response {
  database.write(request, caller, (state, tx) => {
    organizer = access.permit(state, tx.user_id, :set_up)
    http.json_of(200, move_starts(edit state, organizer.event, delay))
  })
}

// Whether a delay at this event covers the allotted start of the entry that has this key.
spec fn covers(state: State, event: Str, delay: Delay, key: (Text, Text)) -> Bool {
  key.0 == event
    and state.entries.row(key) is some(entry)
    and (delay.course is none or delay.course == entry.course)
    and entry.start is some(start)
    and start >= delay.from
}

spec fn should_move(state: State, event: Str, delay: Delay, key: (Text, Text)) -> Bool {
  covers(state, event, delay, key)
    and state.entries.row(key) is some(entry)
    and state.runs.row((key.0, entry.course, key.1)) is none
}

// Whether the two differ only in their start, which is later by just these seconds.
spec fn is_later_by(seconds: Int, before: Entry?, after: Entry?) -> Bool {
  before is some(earlier)
    and after is some(later)
    and Entry { ..later, start: earlier.start } == earlier
    and earlier.start is some(from)
    and later.start is some(to)
    and to.micros() == from.micros() + seconds * 1_000_000
}

spec fn would_be_too_late(state: State, event: Str, delay: Delay, key: (Text, Text)) -> Bool {
  year_10000 = 253_402_300_800  // in seconds
  should_move(state, event, delay, key)
    and state.entries.row(key)?.start is some(start)
    and start.micros() >= (year_10000 - delay.seconds) * 1_000_000
}

// The microseconds between the starts of two runners on one course, if neither has a download.
spec fn waiting_gap(state: State, event: Str, ahead: Str, behind: Str) -> Int? {
  first = try state.entries.row((event, ahead))
  second = try state.entries.row((event, behind))
  are_waiting = state.runs.row((event, first.course, ahead)) is none
    and state.runs.row((event, second.course, behind)) is none
  if first.course != second.course or not are_waiting { return none }
  (try second.start).micros() - (try first.start).micros()
}

// If it fails partway, the store discards the whole change.
fn move_starts(edit state: State, event: Str, delay: Delay) -> Receipt {
  // Those who should move do, by exactly the delay, and every other entry is as it was.
  claim if succeeds {
    every key: (Text, Text) {
      if should_move(old state, event, delay, key) {
        is_later_by(delay.seconds, (old state).entries.row(key), state.entries.row(key))
      } else {
        state.entries.row(key) == (old state).entries.row(key)
      }
    }
  }

  claim identical(state, State { ..old state, entries: state.entries })
  claim if succeeds {
    result.moved
      == entry_rows(old state, event).count(row => should_move(old state, event, delay, row.0))
  }

  // Just those whom it covers and yet leaves where they were are listed, in order of entry.
  claim if succeeds {
    every id: Text {
      result.passed_over.has(id)
        == (covers(old state, event, delay, (event, id))
          and state.entries.row((event, id)) == (old state).entries.row((event, id)))
    }
  }

  claim if succeeds {
    result.passed_over.strictly_sorted((id, later) => id < later)
  }

  // It's refused just for a course that isn't the event's, or a start that would be too late.
  claim fails
    == ((delay.course is some(course) and state.courses.row((event, course)) is none)
      or any key: (Text, Text) { would_be_too_late(old state, event, delay, key) })

  // Nobody who is waiting to start is overtaken on their course, or followed more closely.
  claim if succeeds {
    every ahead: Text, behind: Text {
      if waiting_gap(old state, event, ahead, behind) is some(was) and was >= 0 {
        waiting_gap(state, event, ahead, behind) is some(now) and now >= was
      }
    }
  }

  if delay.course is some(course) { check_course_field(state, event, course) }

  var moved = 0, passed_over = List<Text>()
  rows = entry_rows(state, event)
  for at, (key, entry) in rows {
    invariant every id: Text {
      passed_over.has(id)
        == (rows[..at].any(row => row.0.1 == id)
          and covers(old state, event, delay, (event, id))
          and not should_move(old state, event, delay, (event, id)))
    }

    invariant passed_over.strictly_sorted((id, later) => id < later)

    start = entry.start else continue
    if start < delay.from or (delay.course is some(course) and course != entry.course) { continue }

    // Once a chip has been read, only the jury can change the start that it's timed from.
    if state.runs.has(entry.run_key(event, key.1)) {
      passed_over.push(key.1)
      continue
    }

    later = ChipTime.of(start + 1s * delay.seconds) else fail error.conflict(
      "This would move a start beyond the year 9999.",
      code: "start_too_late",
    )

    state.entries.put(key, Entry { ..entry, start: later })
    moved += 1
  }

  Receipt { moved, passed_over }
}
