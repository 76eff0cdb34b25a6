// The routes for entries, and for the tokens that runners sign in with.
import codec
import error
import json { Json }
import server/auth
import server/http { Created, Reply, Request, Response, SignedIn }
import server/verbs { Verbs }
import ./access
import ./audit
import ./courses { check_course_field }
import ./judging { ChipTime }
import ./listing { entry_rows }
import ./state {
  check_edited_name, Chip, database, Entry, max_entries, Name, Person, SavedName, State,
}

pub fn add_routes(edit router: http.Router<Text>) {
  router.write("POST /entries", add)
  router.read("GET /entries", list)
  router.write("PUT /entries/:id", change)
  router.write("DELETE /entries/:id", remove)
  router.write("POST /entries/:id/token", issue_token)
}

data NewEntry is Json { name: Name, course: Text, chip: Chip, start: ChipTime? }

// A `start` that's left out is kept, and a null clears it.
data EditedEntry is Json { name: SavedName, course: Text, chip: Chip, start: ChipTime?? }

pub data EntryView { id: Text, name: Text, course: Text, chip: Chip, start: Moment? }
EntryView is Json { writes_null = true }
pub data EntryList is Json { entries: List<EntryView> }

fn view(id: Str, entry: Entry) -> EntryView {
  EntryView { id, name: entry.name, course: entry.course, chip: entry.chip, start: entry.start }
}

// Fails unless the entry can be stored under this key.
fn check_fits(state: State, key: (Text, Text), entry: Entry) {
  check_course_field(state, key.0, entry.course)
  if state.entries.has_conflict(key, entry) {
    fail error.conflict("Another runner has this chip.", code: "chip_taken")
  }
}

fn add(caller: SignedIn<Text>, request: Request, form: NewEntry) -> Response {
  database.write(request, caller, (state, tx) => {
    organizer = access.permit(state, tx.user_id, :set_up)
    if state.entries.count_under(organizer.event) >= max_entries {
      fail error.conflict("An event can have {max_entries} entries.", code: "too_many_entries")
    }

    id = tx.new_id()
    entry = Entry { name: form.name, course: form.course, chip: form.chip, start: form.start }
    check_fits(state, organizer.key(id), entry)
    state.entries.insert(organizer.key(id), entry)
    Created(view(id, entry)).respond()
  })
}

fn list(caller: SignedIn<Text>, request: Request) -> EntryList {
  database.read(request, state => entry_list(state, caller.id))
}

pub fn entry_list(state: State, user_id: Str) -> EntryList {
  rows = entry_rows(state, access.permit(state, user_id, :see_records).event)
  EntryList { entries: rows.map((((_, id), entry)) => view(id, entry)) }
}

fn change(caller: SignedIn<Text>, request: Request, id: Str, form: EditedEntry) -> Response {
  database.write(request, caller, (state, tx) => {
    key = access.permit(state, tx.user_id, :set_up).key(id)
    stored = error.found(state.entries.get(key))
    check_edited_name(form.name, stored.name)
    start = form.start else stored.start
    entry = Entry { name: form.name, course: form.course, chip: form.chip, start }
    if entry != stored { check_not_run(state, key, stored) }

    check_fits(state, key, entry)
    state.entries.put(key, entry)
    audit.log_change(edit tx, request, id)
    http.json_of(200, view(id, entry))
  })
}

fn remove(caller: SignedIn<Text>, request: Request, id: Str) -> Response {
  database.write(request, caller, (state, tx) => {
    key = access.permit(state, tx.user_id, :set_up).key(id)
    check_not_run(state, key, error.found(state.entries.get(key)))
    state.entries.remove(key)
    revoke_token(edit state, key)
    audit.log_change(edit tx, request, id)
    http.empty(204)
  })
}

fn check_not_run(state: State, key: (Text, Text), entry: Entry) {
  if state.runs.has(entry.run_key(key.0, key.1)) {
    fail error.conflict(
      "This runner's chip has been read. Only their name can change, and only by the jury.",
      code: "already_run",
    )
  }
}

fn issue_token(caller: SignedIn<Text>, request: Request, id: Str) -> Response {
  token = auth.new_token()
  database.write(request, caller, (state, tx) => {
    key = access.permit(state, tx.user_id, :set_up).key(id)
    entry = error.found(state.entries.get(key))
    revoke_token(edit state, key)
    state.people.insert(id, Person {
      event: key.0,
      name: entry.name,
      role: :runner,
      token_hash: codec.hex(token.hash),
    })

    audit.log_change(edit tx, request, id)
    Created(view(id, entry)).respond().with_token("token", token)
  })
}

fn revoke_token(edit state: State, entry_key: (Text, Text)) {
  (event, id) = entry_key
  person = state.people.get(id) else return
  if person.role is not :runner or person.event != event {
    panic("only its runner has an entry's id")
  }

  state.people.remove(id)
}
