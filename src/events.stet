// The admin's routes, which set up events.
import json { Json }
import server/http { Created, Reply, Request, Response, Staff }
import server/verbs { Verbs }
import ./access
import ./state { database, Event, Name }

pub fn add_routes(edit router: http.Router<Text>) { router.write("POST /events", add_event) }

data NewEvent is Json { name: Name }
data EventView is Json { id: Text, name: Text }

fn add_event(admin: Staff<Text>, request: Request, new: NewEvent) -> Response {
  database.write(request, admin, (state, tx) => {
    access.permit_admin(tx)
    id = tx.new_id()
    state.events.insert(id, Event { name: new.name })
    Created(EventView { id, name: new.name }).respond()
  })
}
