// The routes for one runner's own result, which only they and their event's officials see.
import format
import json { Json }
import server/http { Request, SignedIn }
import server/verbs { Verbs }
import ./access
import ./explanations { explain, StatusReason }
import ./judging { Attempt, completes, Control, counts, is_old, TimeLimit }
import ./results { course_results, Line, line }
import ./standings { required_controls, standings, without_voids }
import ./starts { Source, start_of, true_attempt, true_source, true_start }
import ./state { database, State }

pub fn add_routes(edit router: http.Router<Text>) {
  router.read("GET /entries/:id/result", show)
  router.read("GET /me/result", show_own)
}

// Other runners mustn't learn the last four fields.
pub data Explained {
  result: format.Flat<Line>,
  course: Text,
  required_controls: List<Control>,
  start: Moment?,  // the one that they're timed from
  start_source: Source?,
  reason: StatusReason,
  explanation: Text,
}

Explained is Json { writes_null = true }

fn show(caller: SignedIn<Text>, request: Request, id: Str) -> Explained {
  database.read(request, state => explained(state, caller.id, id))
}

fn show_own(caller: SignedIn<Text>, request: Request) -> Explained {
  show(caller, request, caller.id)
}

// Whether this is the first thing that's wrong with the attempt, or nothing is and it's `valid`.
spec fn is_true_reason(
  reason: StatusReason,
  required: [Control],
  limit: TimeLimit?,
  attempt: Attempt,
) -> Bool {
  start = attempt.start else return reason is :no_start
  finish = attempt.finish else return reason is :no_finish
  if finish <= start { return reason is :finish_not_after_start }
  if is_old(attempt) { return reason is :old_run }
  if not completes(required, attempt) { return reason is :mispunch }
  if counts(required, limit, attempt) { reason is :valid } else { reason is :over_time }
}

// The run is judged again here, so that what the course's results are made from never holds a
// reason. The claims say that the two agree.
pub fn explained(state: State, user_id: Str, id: Str) -> Explained {
  // The runner and their event's officials get it, and nobody else does.
  claim succeeds
    == (state.people.row(user_id) is some(user)
      and (user_id == id or user.role is not :runner)
      and state.entries.row((user.event, id)) is not none)

  // It has the very line that the course's results have for this runner.
  claim if succeeds { result.result.value.entry == id }
  claim if succeeds and course_results(state, user_id, result.course) returns listed {
    listed.results.has(result.result.value)
  }

  claim if succeeds {
    (result.reason is :valid) == (result.result.value.status is :ranked)
      and (result.reason is :no_download) == (result.result.value.status is :no_download)
  }

  claim if succeeds and state.people.row(user_id) is some(user) {
    state.courses.row((user.event, result.course)) is some(course)
      and result.required_controls == without_voids(state, user.event, course.controls)
  }

  claim if succeeds and state.people.row(user_id) is some(user) {
    if state.runs.row((user.event, result.course, id)) is some(run) {
      state.courses.row((user.event, result.course)) is some(course)
        and state.entries.row((user.event, id)) is some(entry)
        and is_true_reason(
          result.reason,
          result.required_controls,
          course.time_limit,
          true_attempt(course, entry, run),
        )
        and result.start == true_start(course.timing, entry.start, run)
        and result.start_source == true_source(course.timing, entry.start, run)
    } else {
      result.start is none and result.start_source is none
    }
  }

  // Nobody is timed from later than their chip's start, but from one that the jury has on record.
  claim if succeeds
      and state.people.row(user_id) is some(user)
      and state.runs.row((user.event, result.course, id)) is some(run)
      and run.counted().readout.start is some(on_chip) {
    result.start is some(start)
      and (start <= on_chip or run.start_rulings.any(ruled => ruled.start == start))
  }

  // Their seconds really are from the start that they're shown.
  claim if succeeds
      and state.people.row(user_id) is some(user)
      and result.result.value.seconds is some(seconds) {
    state.runs.row((user.event, result.course, id)) is some(run)
      and result.start is some(start)
      and run.counted().readout.finish is some(finish)
      and 0 <= finish.micros() - start.micros() - seconds * 1_000_000 < 1_000_000
  }

  viewer = access.viewer(state, user_id)
  (entry, run) = access.record(state, viewer, id)
  course = state.courses.get(viewer.key(entry.course)) else panic("every entry has a course")
  required = required_controls(state, viewer.event, course.controls)
  placings = standings(state, viewer.event, entry.course)
  placing =
    placings.first_where(each => each.competitor.entry == id) else panic("every entry is placed")
  (reason, explanation) = explain(required, course, entry, run)
  start = if run is some(stored) { start_of(course.timing, entry.start, stored) } else { none }
  Explained {
    result: format.Flat(line(state, viewer.event, placing)),
    course: entry.course,
    required_controls: required,
    start: start?.time,
    start_source: start?.source,
    reason,
    explanation,
  }
}
