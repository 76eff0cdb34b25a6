// Logs which row a change acted on. The library's audit lines show no part of a path, since a token
// that's pasted there looks just like an id.
import server/http { Request }
import server/saved_state { Tx }

// Call this with an id that has been found in the stored data. The line is written only if the
// change is saved, and has the number of the library's line for the request, which says who sent
// it.
pub fn log_change(edit tx: Tx, request: Request, id: Str) {
  tx.log_after_commit("audit: done {request.audit_id()} {request.route_for_log()} on {id}")
}
