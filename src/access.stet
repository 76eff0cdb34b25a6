// Who may do what. Handlers don't test the caller themselves.
import error
import keys
import server/auth
import server/http
import server/saved_state { Tx }
import ./state { admin_role }

pub fn sign_in(admin_token: keys.Key, request: http.SignInRequest) -> auth.SignIn<Text> {
  admin = auth.verify_key("ADMIN_TOKEN", request.bearer(), admin_token) catch e {
    return auth.key_unavailable(e)
  }

  auth.by_proof(admin, admin_role)
}

// The admin's routes already refuse everyone else. Asking again inside the change is what lets the
// rules be proved.
pub fn permit_admin(tx: Tx) {
  if tx.role != admin_role { fail error.forbidden(code: "not_allowed") }
}
