// Works out results from the stored courses and downloads. No result is saved, so none can be
// stale.
import ./judging { Control, judge, Verdict }
import ./ranking { Competitor, Placing, rank }
import ./state { State }

// Places everyone who is entered on the course.
pub fn standings(state: State, event: Str, course: Str, required: [Control]) -> List<Placing> {
  keys = state.entries.all_with_key(it => it.course, (event, course)).keys()
  rank(keys.map(((_, entry)) => {
    verdict = state.runs.read((event, course, entry), run => judge(required, run.counted().readout))
    Competitor { entry, seconds: if verdict is some(:valid(seconds)) { seconds } else { none } }
  }))
}
