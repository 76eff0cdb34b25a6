// The admin's routes, which set up events and appoint their officials.
import codec
import error
import json { Json }
import server/auth
import server/http { Created, Reply, Request, Response, SignedIn, Staff }
import server/verbs { Verbs }
import ./access
import ./audit
import ./state { database, Event, Name, Person, Role, State }

pub fn add_routes(edit router: http.Router<Text>) {
  router.write("POST /events", add_event)
  router.read("GET /events", list_events)
  router.write("POST /events/:event/officials", add_official)
  router.read("GET /events/:event/officials", list_officials)
  router.write("DELETE /events/:event/officials/:id", dismiss)
  router.read("GET /me", show_me)
}

data NewEvent is Json { name: Name }
pub data EventView is Json { id: Text, name: Text }
data EventList is Json { events: List<EventView> }

fn add_event(admin: Staff<Text>, request: Request, new: NewEvent) -> Response {
  database.write(request, admin, (state, tx) => {
    access.permit_admin(tx)
    id = tx.new_id()
    state.events.insert(id, Event { name: new.name })
    Created(EventView { id, name: new.name }).respond()
  })
}

fn list_events(_: Staff<Text>, request: Request) -> EventList {
  database.read(request, state => EventList {
    events: state.events.all().map(row => EventView { id: row.key(), name: row.value().name }),
  })
}

table OfficialRole | role: Role {
  organizer        | :organizer
  finish_staff     | :finish_staff
  jury             | :jury
}

data NewOfficial is Json { name: Name, role: OfficialRole }
data OfficialView is Json { id: Text, name: Text, role: Role }
data OfficialList is Json { officials: List<OfficialView> }

fn add_official(admin: Staff<Text>, request: Request, event: Str, new: NewOfficial) -> Response {
  token = auth.new_token()
  database.write(request, admin, (state, tx) => {
    access.permit_admin(tx)
    _ = error.found(state.events.get(event))
    (id, role) = (tx.new_id(), new.role.role)
    state.people.insert(id, Person {
      event,
      name: new.name,
      role,
      token_hash: codec.hex(token.hash),
    })

    Created(OfficialView { id, name: new.name, role }).respond().with_token("token", token)
  })
}

fn list_officials(_: Staff<Text>, request: Request, event: Str) -> OfficialList {
  database.read(request, state => {
    _ = error.found(state.events.get(event))
    people = state.people.all_with_key(it => it.event, event).to_list()
    officials = people.filter(((_, person)) => person.role is not :runner)
    OfficialList {
      officials: officials.map(((id, person)) => OfficialView {
        id,
        name: person.name,
        role: person.role,
      }),
    }
  })
}

fn dismiss(admin: Staff<Text>, request: Request, event: Str, id: Str) -> Response {
  database.write(request, admin, (state, tx) => {
    access.permit_admin(tx)
    person = error.found(state.people.get(id))
    if person.event != event or person.role is :runner { fail error.not_found() }
    state.people.remove(id)
    audit.log_change(edit tx, request, id)
    http.empty(204)
  })
}

pub data Me is Json { id: Text, role: Role, event: EventView }

fn show_me(caller: SignedIn<Text>, request: Request) -> Me {
  database.read(request, state => me(state, caller.id))
}

pub fn me(state: State, user_id: Str) -> Me {
  viewer = access.viewer(state, user_id)
  event = state.events.get(viewer.event) else panic("events are never removed")
  Me { id: viewer.id, role: viewer.role, event: EventView { id: viewer.event, name: event.name } }
}
