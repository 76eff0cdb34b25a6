// The route by which the jury locks its event's courses.
import error
import json { Json }
import server/http { Created, Reply, Request, Response, SignedIn }
import server/verbs { Verbs }
import ./access
import ./rulings { Lock }
import ./state { database }

pub fn add_routes(edit router: http.Router<Text>) { router.write("POST /lock", add) }

pub data LockView is Json { locked_by: Text, locked_at: Moment }

pub fn view(lock: Lock) -> LockView { LockView { locked_by: lock.juror_name, locked_at: lock.at } }

fn add(caller: SignedIn<Text>, request: Request) -> Response {
  database.write(request, caller, (state, tx) => {
    juror = access.permit(state, tx.user_id, :rule)
    if state.locks.has(juror.event) {
      fail error.conflict("The courses are already locked.", code: "already_locked")
    }

    lock = Lock { juror_id: juror.id, juror_name: juror.name, at: tx.now }
    state.locks.insert(juror.event, lock)
    Created(view(lock)).respond()
  })
}
