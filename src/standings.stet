// Works out results from the stored courses, downloads and voids. No result is saved, so none can
// be stale.
import ./judging {
  appear_in_order, Attempt, Control, counts, judge, punched_between, TimeLimit, took,
}
import ./listing { entry_keys_on }
import ./ranking { beats, Competitor, in_entry_order, is_listed_above, Placing, rank }
import ./starts { attempt_of, true_attempt }
import ./state { Course, State }

pub spec fn without_voids(state: State, event: Str, controls: [Control]) -> [Control] {
  controls.filter(control => state.voids.row((event, control)) is none)
}

pub spec fn is_entered(state: State, event: Str, course: Str, entry: Str) -> Bool {
  state.entries.row((event, entry)) is some(stored) and stored.course == course
}

// What the stored rows say that this runner is judged on, if their chip has been read.
pub spec fn stored_attempt(state: State, event: Str, course: Str, entry: Str) -> Attempt? {
  true_attempt(
    try state.courses.row((event, course)),
    try state.entries.row((event, entry)),
    try state.runs.row((event, course, entry)),
  )
}

pub fn required_controls(state: State, event: Str, controls: [Control]) -> List<Control> {
  claim result == without_voids(state, event, controls)

  controls.filter(control => not state.voids.has((event, control)))
}

// All that the ranking learns of a run is its time, if it counts.
fn timed(state: State, event: Str, stored: Course, required: [Control], entry: Str) -> Competitor {
  claim result.entry == entry
  claim if state.entries.row((event, entry)) is some(entered)
      and state.runs.row((event, entered.course, entry)) is some(run)
      and counts(required, stored.time_limit, true_attempt(stored, entered, run)) {
    result.seconds is some(seconds) and took(true_attempt(stored, entered, run), seconds)
  } else {
    result.seconds is none
  }

  entered = state.entries.get((event, entry)) else panic("only entries are timed")
  verdict = state.runs.read(entered.run_key(event, entry), run => {
    judge(required, stored.time_limit, attempt_of(stored.timing, entered.start, run))
  })

  Competitor { entry, seconds: if verdict is some(:valid(seconds)) { seconds } else { none } }
}

fn competitors_on(state: State, event: Str, course: Str) -> List<Competitor> {
  claim every entry: Text {
    result.any(each => each.entry == entry) == is_entered(state, event, course, entry)
  }

  claim in_entry_order(result)
  claim result.all_distinct(each => each.entry)

  stored = state.courses.get((event, course)) else panic("callers have found the course")
  required = required_controls(state, event, stored.controls)
  keys = entry_keys_on(state, event, course)
  competitors = keys.map(((_, entry)) => timed(state, event, stored, required, entry))
  prove every key in keys { key.0 == event }
  competitors
}

// Places everyone who is entered on the course.
pub fn standings(state: State, event: Str, course: Str) -> List<Placing> {
  // Everyone who is entered on the course is listed once, and nobody else is.
  claim every entry: Text {
    result.any(placing => placing.competitor.entry == entry)
      == is_entered(state, event, course, entry)
  }

  claim result.all_distinct(placing => placing.competitor.entry)

  // A runner has a time and a place exactly when their run counts, without the voided controls.
  claim every placing in result {
    if state.courses.row((event, course)) is some(stored)
        and stored_attempt(state, event, course, placing.competitor.entry) is some(attempt)
        and counts(without_voids(state, event, stored.controls), stored.time_limit, attempt) {
      placing.place is not none
        and placing.competitor.seconds is some(seconds)
        and took(attempt, seconds)
    } else {
      placing.place is none and placing.competitor.seconds is none
    }
  }

  claim every placing in result {
    if placing.place is some(place) {
      place == 1 + result.count(other => beats(other.competitor, placing.competitor))
    }
  }

  // The fastest come first and the unranked last, and otherwise they're in order of entry.
  claim every j in 0..result.size {
    every i in 0..j { is_listed_above(result[i].competitor, result[j].competitor) }
  }

  competitors = competitors_on(state, event, course)
  placings = rank(competitors)
  spec listed = placings.map(placing => placing.competitor)

  // Without these two steps, the first claim needs a long search.
  prove every competitor in competitors { is_entered(state, event, course, competitor.entry) }
  prove every placing in placings { competitors.has(placing.competitor) }
  prove every placing in placings {
    placings.count(other => beats(other.competitor, placing.competitor))
      == competitors.count(other => beats(other, placing.competitor))
  } by {
    prove placings.count(other => beats(other.competitor, placing.competitor))
      == listed.count(other => beats(other, placing.competitor))
  }

  placings
}

// A run that counted still counts after any number of voids, and has the same time.
pub proof fn voids_keep_the_verdict(
  before: State,
  after: State,
  event: Str,
  controls: [Control],
  limit: TimeLimit?,
  attempt: Attempt,
) {
  require every control in controls {
    if before.voids.row((event, control)) is not none {
      after.voids.row((event, control)) is not none
    }
  }

  claim if judge(required_controls(before, event, controls), limit, attempt) is :valid(seconds) {
    judge(required_controls(after, event, controls), limit, attempt) == :valid(seconds)
  }

  start = attempt.start else return
  finish = attempt.finish else return
  voids_spoil_no_run(
    before,
    after,
    event,
    controls,
    punched_between(attempt.punches, start, finish),
  )
}

pub proof fn voids_spoil_no_run(
  before: State,
  after: State,
  event: Str,
  controls: [Control],
  punched: [Control],
) {
  require every control in controls {
    if before.voids.row((event, control)) is not none {
      after.voids.row((event, control)) is not none
    }
  }

  claim if appear_in_order(without_voids(before, event, controls), punched) {
    appear_in_order(without_voids(after, event, controls), punched)
  }

  if controls.size == 0 { return }
  rest = controls[..controls.size - 1]
  voids_spoil_no_run(before, after, event, rest, punched)
  if punched.size == 0 { return }
  earlier = punched[..punched.size - 1]
  voids_spoil_no_run(before, after, event, controls, earlier)
  voids_spoil_no_run(before, after, event, rest, earlier)
}
