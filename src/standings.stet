// Works out results from the stored courses, downloads and voids. No result is saved, so none can
// be stale.
import ./judging { appear_in_order, Control, counts, judge }
import ./ranking { Competitor, Placing, rank }
import ./state { State }

spec fn without_voids(state: State, event: Str, controls: [Control]) -> [Control] {
  controls.filter(control => state.voids.row((event, control)) is none)
}

pub fn required_controls(state: State, event: Str, controls: [Control]) -> List<Control> {
  claim result == without_voids(state, event, controls)

  controls.filter(control => not state.voids.has((event, control)))
}

// Places everyone who is entered on the course.
pub fn standings(state: State, event: Str, course: Str) -> List<Placing> {
  // A runner has a place exactly when their run counts, once the voided controls are left out.
  claim every placing in result {
    (placing.place is not none)
      == (state.courses.row((event, course)) is some(stored)
        and state.runs.row((event, course, placing.competitor.entry)) is some(run)
        and counts(without_voids(state, event, stored.controls), run.counted().readout))
  }

  stored = state.courses.get((event, course)) else panic("callers have found the course")
  required = required_controls(state, event, stored.controls)
  keys = state.entries.all_with_key(it => it.course, (event, course)).keys()
  rank(keys.map(((_, entry)) => {
    verdict = state.runs.read((event, course, entry), run => judge(required, run.counted().readout))
    Competitor { entry, seconds: if verdict is some(:valid(seconds)) { seconds } else { none } }
  }))
}

// A run that counted still counts after any number of voids.
pub proof fn voids_spoil_no_run(
  before: State,
  after: State,
  event: Str,
  controls: [Control],
  punched: [Control],
) {
  require every control in controls {
    if before.voids.row((event, control)) is not none {
      after.voids.row((event, control)) is not none
    }
  }

  claim if appear_in_order(without_voids(before, event, controls), punched) {
    appear_in_order(without_voids(after, event, controls), punched)
  }

  if controls.size == 0 { return }
  rest = controls[..controls.size - 1]
  voids_spoil_no_run(before, after, event, rest, punched)
  if punched.size == 0 { return }
  earlier = punched[..punched.size - 1]
  voids_spoil_no_run(before, after, event, controls, earlier)
  voids_spoil_no_run(before, after, event, rest, earlier)
}
