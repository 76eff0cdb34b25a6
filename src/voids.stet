// The routes for voiding a faulty control.
import error
import format { Flat }
import json { Json }
import server/http { Created, Reply, Request, Response, SignedIn }
import server/verbs { Verbs }
import ./access
import ./judging { Control }
import ./rulings { Reason, Ruling, RulingView }
import ./state { database, max_voids, State }

pub fn add_routes(edit router: http.Router<Text>) {
  router.write("POST /voids", add)
  router.read("GET /voids", list)
}

data NewVoid is Json { control: Control, reason: Reason }
pub data VoidView is Json { control: Int, courses: List<Text>, ruling: Flat<RulingView> }
pub data VoidList is Json { voids: List<VoidView> }

fn view(control: Int, ruling: Ruling, courses: List<Text>) -> VoidView {
  VoidView { control, courses, ruling: ruling.view() }
}

// The ids of the event's courses that visit each control.
fn courses_by_control(state: State, event: Str) -> Map<Int, List<Text>> {
  var visitors = Map<Int, List<Text>>()
  for row in state.courses.all().under(event) {
    for control in Set.of(row.value().controls) {
      visitors.get_or_insert(control, []).push(row.key().1)
    }
  }

  visitors
}

fn add(caller: SignedIn<Text>, request: Request, new: NewVoid) -> Response {
  database.write(request, caller, (state, tx) => {
    juror = access.permit(state, tx.user_id, :rule)
    key = (juror.event, new.control)
    if state.voids.has(key) {
      fail error.conflict("This control is already void.", code: "already_void")
    }

    visitors = courses_by_control(state, juror.event)
    affected = visitors.get(new.control)
      else fail error.conflict("No course visits this control.", code: "unknown_control")
    if state.voids.count_under(juror.event) >= max_voids {
      fail error.conflict("An event can have {max_voids} voids.", code: "too_many_voids")
    }

    ruling = juror.ruling(new.reason, tx.now)
    state.voids.insert(key, ruling)
    Created(view(new.control, ruling, affected)).respond()
  })
}

fn list(caller: SignedIn<Text>, request: Request) -> VoidList {
  database.read(request, state => void_list(state, caller.id))
}

pub fn void_list(state: State, user_id: Str) -> VoidList {
  viewer = access.viewer(state, user_id)
  visitors = courses_by_control(state, viewer.event)
  voids = state.voids.all().under(viewer.event).map(row => {
    (_, control) = row.key()
    view(control, row.value(), visitors.get(control) else [])
  })

  VoidList { voids }
}
