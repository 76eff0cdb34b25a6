// The routes for voiding a faulty control.
import error
import json { Json }
import server/http { Created, Reply, Request, Response, SignedIn }
import server/verbs { Verbs }
import ./access
import ./judging { Control }
import ./rulings { Reason, Ruling }
import ./state { Course, database }

pub fn add_routes(edit router: http.Router<Text>) {
  router.write("POST /voids", add)
  router.read("GET /voids", list)
}

data NewVoid is Json { control: Control, reason: Reason }

data VoidView is Json {
  control: Int,
  courses: List<Text>,
  reason: Text,
  ruled_by: Text,
  ruled_at: Moment,
}

data VoidList is Json { voids: List<VoidView> }

fn view(control: Int, ruling: Ruling, courses: [((Text, Text), Course)]) -> VoidView {
  affected = courses.filter(((_, course)) => course.controls.any(each => each == control))
  VoidView {
    control,
    courses: affected.map((((_, id), _)) => id),
    reason: ruling.reason,
    ruled_by: ruling.juror_name,
    ruled_at: ruling.at,
  }
}

fn add(caller: SignedIn<Text>, request: Request, new: NewVoid) -> Response {
  database.write(request, caller, (state, tx) => {
    juror = access.permit(state, tx.user_id, :rule)
    key = (juror.event, new.control)
    if state.voids.has(key) {
      fail error.conflict("This control is already void.", code: "already_void")
    }

    ruling = juror.ruling(new.reason, tx.now)
    shown = view(new.control, ruling, state.courses.all().under(juror.event).to_list())
    if shown.courses.is_empty() {
      fail error.conflict("No course visits this control.", code: "unknown_control")
    }

    state.voids.insert(key, ruling)
    Created(shown).respond()
  })
}

fn list(caller: SignedIn<Text>, request: Request) -> VoidList {
  database.read(request, state => {
    viewer = access.viewer(state, caller.id)
    courses = state.courses.all().under(viewer.event).to_list()
    VoidList {
      voids: state.voids.all()
        .under(viewer.event)
        .map(row => view(row.key().1, row.value(), courses)),
    }
  })
}
