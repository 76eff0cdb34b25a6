// The route by which the jury sets the start that a runner is timed from.
import error
import format { Flat }
import json { Json }
import server/http { Created, Reply, Request, Response, SignedIn }
import server/verbs { Verbs }
import ./hearings
import ./judging { ChipTime }
import ./rulings { Reason, RulingView }
import ./runs { StartRuling }
import ./state { database, max_start_rulings }

pub fn add_routes(edit router: http.Router<Text>) {
  router.write("POST /entries/:id/start-rulings", add)
}

data NewStartRuling is Json { start: ChipTime, reason: Reason }
pub data StartRulingView is Json { start: Moment, ruling: Flat<RulingView> }

pub fn view(ruled: StartRuling) -> StartRulingView {
  StartRulingView { start: ruled.start, ruling: ruled.ruling.view() }
}

fn add(caller: SignedIn<Text>, request: Request, id: Str, new: NewStartRuling) -> Response {
  database.write(request, caller, (state, tx) => {
    var hearing = hearings.open(state, tx, id) else fail error.conflict(
      "This runner's chip hasn't been read. An organizer can change their allotted start.",
      code: "no_download",
    )

    if hearing.run.start_rulings.size >= max_start_rulings {
      fail error.conflict(
        "The jury can rule on a runner's start {max_start_rulings} times.",
        code: "too_many_start_rulings",
      )
    }

    ruled = StartRuling { start: new.start, ruling: hearing.juror.ruling(new.reason, tx.now) }
    hearing.run.record_start_ruling(ruled)
    hearing.close(edit state, edit tx, request)
    Created(view(ruled)).respond()
  })
}
