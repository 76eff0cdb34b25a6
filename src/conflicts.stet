// The routes by which the jury settles which of a chip's different downloads counts.
import error
import format { Flat }
import json { Json }
import server/http { Created, Reply, Request, Response, SignedIn }
import server/verbs { Verbs }
import ./access
import ./hearings
import ./listing { run_keys }
import ./rulings { Reason, RulingView }
import ./runs { Choice }
import ./state { database, max_choices, RunKey, State }

pub fn add_routes(edit router: http.Router<Text>) {
  router.read("GET /conflicts", list)
  router.write("POST /entries/:id/choices", choose)
}

pub data Conflict is Json { entry: Text, name: Text, course: Text }
pub data ConflictList is Json { conflicts: List<Conflict> }

fn list(caller: SignedIn<Text>, request: Request) -> ConflictList {
  database.read(request, state => conflict_list(state, caller.id))
}

pub fn conflict_list(state: State, user_id: Str) -> ConflictList {
  official = access.permit(state, user_id, :see_records)

  // With one `filter_map`, or a `filter` and then a `map`, the prover can't find the proof of
  // `conflict_list_keeps_secrets` in src/privacy.stet.
  found = run_keys(state, official.event).map(key => conflict_at(state, key))
  ConflictList { conflicts: found.filter_map(conflict => conflict) }
}

fn conflict_at(state: State, key: RunKey) -> Conflict? {
  if state.runs.read(key, run => run.has_conflict()) != true { return none }
  (event, course, id) = key
  entry = state.entries.get((event, id)) else panic("every run has an entry")
  Conflict { entry: id, name: entry.name, course }
}

data NewChoice is Json { download: Int, out_of: Int, reason: Reason }
pub data ChoiceView is Json { download: Int, out_of: Int, ruling: Flat<RulingView> }

pub fn view(choice: Choice) -> ChoiceView {
  ChoiceView { download: choice.index + 1, out_of: choice.out_of, ruling: choice.ruling.view() }
}

fn choose(caller: SignedIn<Text>, request: Request, id: Str, new: NewChoice) -> Response {
  database.write(request, caller, (state, tx) => {
    var hearing = hearings.open(state, tx, id) else fail no_such_download()
    edit run = hearing.run
    if not (1 <= new.download <= run.downloads.size) { fail no_such_download() }
    if new.out_of != run.downloads.size {
      fail error.conflict(
        "This runner has a different number of downloads. Look at them again.",
        code: "downloads_changed",
      )
    }

    if run.choices.size >= max_choices {
      fail error.conflict(
        "The jury can choose {max_choices} times for a runner.",
        code: "too_many_choices",
      )
    }

    choice = run.choose(new.download - 1, new.out_of, hearing.juror.ruling(new.reason, tx.now))
    hearing.close(edit state, edit tx, request)
    Created(view(choice)).respond()
  })
}

fn no_such_download() -> error.Error {
  error.conflict("This runner has no download with that number.", code: "unknown_download")
}
