// Finds and saves the run for each of the jury's rulings on one: a choice, a rename or a start.
import server/http { Request }
import server/saved_state { Tx }
import ./access { Viewer }
import ./audit
import ./runs { Run }
import ./state { Entry, State }

// A juror, and the entry and run that they're ruling on. `id` is the entry's.
pub data Hearing { juror: Viewer, id: Text, entry: Entry, run: Run }

// Fails unless the change is a juror's, and their event has this entry. Returns none if the
// runner's chip hasn't been read.
pub fn open(state: State, tx: Tx, id: Str) -> Hearing? {
  juror = access.permit(state, tx.user_id, :rule)
  (entry, run) = access.record(state, juror, id)
  Hearing { juror, id, entry, run: try run }
}

// Saves the run, with the ruling that has been added to it.
pub fn Hearing.close(take self, edit state: State, edit tx: Tx, request: Request) {
  state.runs.put(@entry.run_key(@juror.event, @id), @run)
  audit.log_change(edit tx, request, @id)
}
