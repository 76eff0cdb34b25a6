// The route by which the jury sets the start that a runner is timed from.
import error
import json { Json }
import server/http { Created, Reply, Request, Response, SignedIn }
import server/verbs { Verbs }
import ./access
import ./audit
import ./judging { ChipTime }
import ./rulings { Reason }
import ./runs { StartRuling }
import ./state { database, max_start_rulings }

pub fn add_routes(edit router: http.Router<Text>) {
  router.write("POST /entries/:id/start-rulings", add)
}

data NewStartRuling is Json { start: ChipTime, reason: Reason }
pub data StartRulingView is Json { start: Moment, reason: Text, ruled_by: Text, ruled_at: Moment }

pub fn view(ruled: StartRuling) -> StartRulingView {
  StartRuling { start, ruling } = ruled
  StartRulingView { start, reason: ruling.reason, ruled_by: ruling.juror_name, ruled_at: ruling.at }
}

fn add(caller: SignedIn<Text>, request: Request, id: Str, new: NewStartRuling) -> Response {
  database.write(request, caller, (state, tx) => {
    juror = access.permit(state, tx.user_id, :rule)
    key = (juror.event, error.found(state.entries.get(juror.key(id))).course, id)
    var run = state.runs.get(key) else fail error.conflict(
      "This runner's chip hasn't been read. An organizer can change their allotted start.",
      code: "no_download",
    )

    if run.start_rulings.size >= max_start_rulings {
      fail error.conflict(
        "The jury can rule on a runner's start {max_start_rulings} times.",
        code: "too_many_start_rulings",
      )
    }

    ruled = StartRuling { start: new.start, ruling: juror.ruling(new.reason, tx.now) }
    run.record_start_ruling(ruled)
    state.runs.put(key, run)
    audit.log_change(edit tx, request, id)
    Created(view(ruled)).respond()
  })
}
