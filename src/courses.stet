// The routes for courses.
import error
import json { Json }
import server/http { Created, Reply, Request, Response, SignedIn }
import server/verbs { Verbs }
import ./access
import ./audit
import ./judging { Control, TimeLimit }
import ./locks { LockView }
import ./state {
  check_edited_name, Controls, Course, database, max_courses, Name, SavedName, State, Timing,
}

pub fn add_routes(edit router: http.Router<Text>) {
  router.write("POST /courses", add)
  router.read("GET /courses", list)
  router.write("PUT /courses/:id", change)
  router.write("DELETE /courses/:id", remove)
}

data NewCourse is Json {
  name: Name,
  controls: Controls,
  timing: Timing = :chip,
  time_limit: TimeLimit?,
}

// A `timing` or a `time_limit` that's left out is kept. Only the limit may be null, to clear it.
data EditedCourse { name: SavedName, controls: Controls, timing: Timing?, time_limit: TimeLimit?? }
EditedCourse is Json { null_is_none = false }

pub data CourseView {
  id: Text,
  name: Text,
  controls: List<Control>,
  timing: Timing,
  time_limit: TimeLimit?,
}

CourseView is Json { writes_null = true }

pub data CourseList { courses: List<CourseView>, lock: LockView? }
CourseList is Json { writes_null = true }

fn view(id: Str, course: Course) -> CourseView {
  Course { name, controls, timing, time_limit } = course
  CourseView { id, name, controls, timing, time_limit }
}

fn add(caller: SignedIn<Text>, request: Request, form: NewCourse) -> Response {
  database.write(request, caller, (state, tx) => {
    organizer = access.permit(state, tx.user_id, :set_up)
    check_not_locked(state, organizer.event)
    if state.courses.count_under(organizer.event) >= max_courses {
      fail error.conflict("An event can have {max_courses} courses.", code: "too_many_courses")
    }

    NewCourse { name, controls, timing, time_limit } = form
    (id, course) = (tx.new_id(), Course { name, controls, timing, time_limit })
    state.courses.insert(organizer.key(id), course)
    Created(view(id, course)).respond()
  })
}

fn list(caller: SignedIn<Text>, request: Request) -> CourseList {
  database.read(request, state => course_list(state, caller.id))
}

pub fn course_list(state: State, user_id: Str) -> CourseList {
  event = access.viewer(state, user_id).event
  CourseList {
    courses: state.courses.all().under(event).map(row => view(row.key().1, row.value())),
    lock: state.locks.get(event).map(locks.view),
  }
}

fn change(caller: SignedIn<Text>, request: Request, id: Str, form: EditedCourse) -> Response {
  database.write(request, caller, (state, tx) => {
    key = access.permit(state, tx.user_id, :set_up).key(id)
    stored = error.found(state.courses.get(key))
    check_edited_name(form.name, stored.name)
    course = Course {
      name: form.name,
      controls: form.controls,
      timing: form.timing else stored.timing,
      time_limit: form.time_limit else stored.time_limit,
    }

    if not course.judges_like(stored) {
      check_not_locked(state, key.0)
      check_not_run(state, key)
    }

    state.courses.put(key, course)
    audit.log_change(edit tx, request, id)
    http.json_of(200, view(id, course))
  })
}

fn remove(caller: SignedIn<Text>, request: Request, id: Str) -> Response {
  database.write(request, caller, (state, tx) => {
    key = access.permit(state, tx.user_id, :set_up).key(id)
    _ = error.found(state.courses.get(key))
    check_not_locked(state, key.0)
    check_not_run(state, key)
    if state.entries.count_by(it => it.course, key) > 0 {
      fail error.conflict("Runners are entered on this course.", code: "course_has_entries")
    }

    state.courses.remove(key)
    audit.log_change(edit tx, request, id)
    http.empty(204)
  })
}

// Refuses a body whose `course` isn't one of this event's.
pub fn check_course_field(state: State, event: Str, course: Str) {
  _ = error.check_field(
    "course",
    state.courses.get((event, course)),
    "must be the id of one of the event's courses",
  )
}

fn check_not_locked(state: State, event: Str) {
  if state.locks.has(event) {
    fail error.conflict(
      "The courses are locked. Only the jury can void a control.",
      code: "courses_locked",
    )
  }
}

fn check_not_run(state: State, key: (Text, Text)) {
  if state.runs.count_under(key) > 0 {
    fail error.conflict(
      "This course has been run. Only the jury can void a control.",
      code: "already_run",
    )
  }
}
