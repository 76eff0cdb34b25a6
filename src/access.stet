// Who may do what. Handlers don't test the caller themselves.
import codec
import error
import keys
import server/auth
import server/http
import server/saved_state { Tx }
import ./rulings { Reason, Ruling }
import ./runs { Run }
import ./state { admin_role, database, Entry, Role, State }

pub fn sign_in(admin_key: keys.Key, request: http.SignInRequest) -> auth.SignIn<Text> {
  admin = auth.verify_key("ADMIN_TOKEN", request.bearer(), admin_key) catch e {
    return auth.key_unavailable(e)
  }

  if admin is not none { return auth.by_proof(admin, admin_role) }

  auth.by_hash(request.bearer(), hash => {
    (id, _) =
      database.state().people.find(it => it.token_hash, codec.hex(hash)) else return :unknown
    :found(id, 0)
  })
}

// The admin's routes already refuse everyone else. Asking again inside the change is what lets the
// rules be proved.
pub fn permit_admin(tx: Tx) {
  if tx.role != admin_role { fail not_allowed() }
}

// Someone at an event. A token belongs to one event, so paths don't name it, and handlers reach
// rows by `key`, which can't lead to another event's.
pub check Viewer {
  pub readonly id: Text,
  pub readonly event: Text,
  pub readonly name: Text,
  pub readonly role: Role,
}

pub fn Viewer.key(self, id: Str) -> (Text, Text) { (@event, id) }

pub fn Viewer.ruling(self, reason: Reason, now: Moment) -> Ruling {
  Ruling { reason, juror_id: @id, juror_name: @name, at: now }
}

// The admin belongs to no event, and so is refused.
pub fn viewer(state: State, user_id: Str) -> Viewer {
  person = state.people.get(user_id) else fail not_allowed()
  Viewer { id: user_id, event: person.event, name: person.name, role: person.role }
}

// Everyone at an event may see its courses and results. Anything more is one of these.
pub type Action = set_up | upload | rule | see_records

table may(role: Role, action: Action) -> Bool {
  :organizer                           | :set_up      => true
  :finish_staff                        | :upload      => true
  :jury                                | :rule        => true
  :organizer or :finish_staff or :jury | :see_records => true
  _                                    | _            => false
}

// Like `viewer`, but fails unless their role allows the action.
pub fn permit(state: State, user_id: Str, action: Action) -> Viewer {
  permitted = viewer(state, user_id)
  if not may(permitted.role, action) { fail not_allowed() }
  permitted
}

// Returns an entry and its run, which show why it has its status.
pub fn record(state: State, reader: Viewer, id: Str) -> (Entry, Run?) {
  claim if succeeds { reader.role is not :runner or reader.id == id }

  if reader.id != id and not may(reader.role, :see_records) { fail not_allowed() }

  entry = error.found(state.entries.get(reader.key(id)))
  (entry, state.runs.get(entry.run_key(reader.event, id)))
}

fn not_allowed() -> error.Error {
  error.forbidden("Your role doesn't allow this.", code: "not_allowed")
}
