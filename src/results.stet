// The routes for a course's results, and for the reason behind one runner's.
import error
import format
import json { Json }
import server/http { Request, SignedIn }
import server/verbs { Verbs }
import ./access
import ./judging { Attempt, completes, Control, counts, is_old, judge, TimeLimit, took, Verdict }
import ./mispunches { missed_visit }
import ./ranking { Placing }
import ./runs { Run }
import ./standings { is_entered, required_controls, standings, stored_attempt, without_voids }
import ./starts { attempt_of, Source, start_of, true_attempt, true_source, true_start }
import ./state { Course, database, Entry, State }

pub fn add_routes(edit router: http.Router<Text>) {
  router.read("GET /courses/:id/results", list)
  router.read("GET /entries/:id/result", show)
  router.read("GET /me/result", show_own)
}

pub type Status = ranked | not_ranked | no_download

// What everyone at the event sees of a runner. It mustn't say why a run doesn't count.
pub data Line {
  entry: Text,
  name: Text,
  status: Status,
  place: Int?,
  seconds: Int?,
  has_conflict: Bool,
}

Line is Json { writes_null = true }

pub data Results is Json {
  course: Text,
  name: Text,
  voided_controls: List<Control>,
  results: List<Line>,
}

// Whether all but the place is what the stored rows say of this runner.
spec fn is_true_line(state: State, event: Str, course: Str, line: Line) -> Bool {
  entry = state.entries.row((event, line.entry)) else return false
  stored = state.courses.row((event, course)) else return false
  if entry.course != course or line.name != entry.name { return false }

  run = state.runs.row((event, course, line.entry))
    else return line.status is :no_download and line.seconds is none and not line.has_conflict
  attempt = true_attempt(stored, entry, run)
  line.has_conflict == run.has_conflict()
    and if counts(without_voids(state, event, stored.controls), stored.time_limit, attempt) {
      line.status is :ranked and line.seconds is some(seconds) and took(attempt, seconds)
    } else {
      line.status is :not_ranked and line.seconds is none
    }
}

spec fn is_faster(one: Line, other: Line) -> Bool {
  one.seconds is some(time)
    and if other.seconds is some(other_time) { time < other_time } else { true }
}

// From the starts that they're timed from, with nothing rounded.
spec fn was_quicker(state: State, event: Str, course: Str, one: Str, other: Str) -> Bool {
  micros_taken(state, event, course, one) is some(time)
    and micros_taken(state, event, course, other) is some(other_time)
    and time < other_time
}

spec fn micros_taken(state: State, event: Str, course: Str, entry: Str) -> Int? {
  attempt = try stored_attempt(state, event, course, entry)
  (try attempt.finish).micros() - (try attempt.start).micros()
}

// Whether this runner finished over 12 hours before they were due to start on an `allotted` course,
// and the jury has said nothing of their start.
spec fn ran_before_the_race(state: State, event: Str, course: Str, entry: Str) -> Bool {
  state.courses.row((event, course))?.timing == :allotted
    and state.entries.row((event, entry))?.start is some(allotted)
    and state.runs.row((event, course, entry)) is some(run)
    and run.start_rulings.size == 0
    and run.counted().readout.finish is some(finish)
    and allotted.micros() - finish.micros() > 43_200 * 1_000_000
}

fn line(state: State, event: Str, placing: Placing) -> Line {
  id = placing.competitor.entry
  entry = state.entries.get((event, id)) else panic("only entries are placed")
  key = (event, entry.course, id)
  status: Status = if placing.place is not none {
    :ranked
  } else if state.runs.has(key) {
    :not_ranked
  } else {
    :no_download
  }

  Line {
    entry: id,
    name: entry.name,
    status,
    place: placing.place,
    seconds: placing.competitor.seconds,
    has_conflict: state.runs.read(key, run => run.has_conflict()) == true,
  }
}

fn list(caller: SignedIn<Text>, request: Request, id: Str) -> Results {
  database.read(request, state => course_results(state, caller.id, id))
}

pub fn course_results(state: State, user_id: Str, course: Str) -> Results {
  // Everyone at the course's event gets its results, and nobody else does.
  claim succeeds
    == (state.people.row(user_id) is some(user)
      and state.courses.row((user.event, course)) is not none)

  // Everyone who is entered on the course is listed once, and nobody else is.
  claim if succeeds and state.people.row(user_id) is some(user) {
    every entry: Text {
      result.results.any(line => line.entry == entry)
        == is_entered(state, user.event, course, entry)
    }
  }

  claim if succeeds { result.results.all_distinct(line => line.entry) }

  claim if succeeds and state.people.row(user_id) is some(user) {
    every line in result.results { is_true_line(state, user.event, course, line) }
  }

  claim if succeeds {
    every line in result.results {
      if line.status is :ranked {
        line.place is some(place)
          and place == 1 + result.results.count(other => is_faster(other, line))
      } else {
        line.place is none
      }
    }
  }

  // The fastest come first and the unranked last, and otherwise they're in order of entry.
  claim if succeeds {
    every j in 0..result.results.size {
      every i in 0..j {
        is_faster(result.results[i], result.results[j])
          or (result.results[i].seconds == result.results[j].seconds
            and result.results[i].entry < result.results[j].entry)
      }
    }
  }

  // Nobody is placed ahead of a runner who was as fast or faster, even by a fraction of a second.
  claim if succeeds and state.people.row(user_id) is some(user) {
    every one in result.results {
      every other in result.results {
        if one.place is some(place) and other.place is some(other_place) and place < other_place {
          was_quicker(state, user.event, course, one.entry, other.entry)
        }
      }
    }
  }

  // A run that was left on the chip from an earlier day takes nobody's place.
  claim if succeeds and state.people.row(user_id) is some(user) {
    every line in result.results {
      if ran_before_the_race(state, user.event, course, line.entry) { line.place is none }
    }
  }

  claim if succeeds
      and state.people.row(user_id) is some(user)
      and state.courses.row((user.event, course)) is some(stored) {
    every control: Control {
      result.voided_controls.has(control)
        == (stored.controls.has(control) and state.voids.row((user.event, control)) is not none)
    }
  }

  event = access.viewer(state, user_id).event
  stored = error.found(state.courses.get((event, course)))
  placings = standings(state, event, course)
  Results {
    course,
    name: stored.name,
    voided_controls: Set.of(stored.controls)
      .keys()
      .filter(control => state.voids.has((event, control))),
    results: placings.map(placing => line(state, event, placing)),
  }
}

pub type Reason =
  | valid
  | no_download
  | no_start
  | no_finish
  | finish_not_after_start
  | old_run
  | mispunch
  | over_time

// What the runner and the officials see.
pub data Explained {
  result: format.Flat<Line>,
  course: Text,
  required_controls: List<Control>,
  start: Moment?,  // the one that they're timed from
  start_source: Source?,
  reason: Reason,
  explanation: Text,
}

Explained is Json { writes_null = true }

fn show(caller: SignedIn<Text>, request: Request, id: Str) -> Explained {
  database.read(request, state => explained(state, caller.id, id))
}

fn show_own(caller: SignedIn<Text>, request: Request) -> Explained {
  show(caller, request, caller.id)
}

// Whether this is the first thing that's wrong with the attempt, or nothing is and it's `valid`.
spec fn is_true_reason(
  reason: Reason,
  required: [Control],
  limit: TimeLimit?,
  attempt: Attempt,
) -> Bool {
  start = attempt.start else return reason is :no_start
  finish = attempt.finish else return reason is :no_finish
  if finish <= start { return reason is :finish_not_after_start }
  if is_old(attempt) { return reason is :old_run }
  if not completes(required, attempt) { return reason is :mispunch }
  if counts(required, limit, attempt) { reason is :valid } else { reason is :over_time }
}

// The run is judged again here, so that what the course's results are made from never holds a
// reason. The claims say that the two agree.
pub fn explained(state: State, user_id: Str, id: Str) -> Explained {
  // The runner and their event's officials get it, and nobody else does.
  claim succeeds
    == (state.people.row(user_id) is some(user)
      and (user_id == id or user.role is not :runner)
      and state.entries.row((user.event, id)) is not none)

  // It has the very line that the course's results have for this runner.
  claim if succeeds { result.result.value.entry == id }
  claim if succeeds and course_results(state, user_id, result.course) returns listed {
    listed.results.has(result.result.value)
  }

  claim if succeeds {
    (result.reason is :valid) == (result.result.value.status is :ranked)
      and (result.reason is :no_download) == (result.result.value.status is :no_download)
  }

  claim if succeeds and state.people.row(user_id) is some(user) {
    state.courses.row((user.event, result.course)) is some(course)
      and result.required_controls == without_voids(state, user.event, course.controls)
  }

  claim if succeeds and state.people.row(user_id) is some(user) {
    if state.runs.row((user.event, result.course, id)) is some(run) {
      state.courses.row((user.event, result.course)) is some(course)
        and state.entries.row((user.event, id)) is some(entry)
        and is_true_reason(
          result.reason,
          result.required_controls,
          course.time_limit,
          true_attempt(course, entry, run),
        )
        and result.start == true_start(course.timing, entry.start, run)
        and result.start_source == true_source(course.timing, entry.start, run)
    } else {
      result.start is none and result.start_source is none
    }
  }

  // Nobody is timed from later than their chip's start, but from one that the jury has on record.
  claim if succeeds
      and state.people.row(user_id) is some(user)
      and state.runs.row((user.event, result.course, id)) is some(run)
      and run.counted().readout.start is some(on_chip) {
    result.start is some(start)
      and (start <= on_chip or run.start_rulings.any(ruled => ruled.start == start))
  }

  // Their seconds really are from the start that they're shown.
  claim if succeeds
      and state.people.row(user_id) is some(user)
      and result.result.value.seconds is some(seconds) {
    state.runs.row((user.event, result.course, id)) is some(run)
      and result.start is some(start)
      and run.counted().readout.finish is some(finish)
      and 0 <= finish.micros() - start.micros() - seconds * 1_000_000 < 1_000_000
  }

  viewer = access.viewer(state, user_id)
  (entry, run) = access.record(state, viewer, id)
  course = state.courses.get(viewer.key(entry.course)) else panic("every entry has a course")
  required = required_controls(state, viewer.event, course.controls)
  placings = standings(state, viewer.event, entry.course)
  placing =
    placings.first_where(each => each.competitor.entry == id) else panic("every entry is placed")
  (reason, explanation) = explain(required, course, entry, run)
  start = if run is some(stored) { start_of(course.timing, entry.start, stored) } else { none }
  Explained {
    result: format.Flat(line(state, viewer.event, placing)),
    course: entry.course,
    required_controls: required,
    start: start?.time,
    start_source: start?.source,
    reason,
    explanation,
  }
}

fn explain(required: [Control], course: Course, entry: Entry, run: Run?) -> (Reason, Text) {
  stored = run else return (:no_download, "The chip hasn't been read yet.")
  attempt = attempt_of(course.timing, entry.start, stored)
  match judge(required, course.time_limit, attempt) {
    :valid(_) => (:valid, "Every required control was punched in order.")
    :no_start => (:no_start, "The chip has no start time.")
    :no_finish => (:no_finish, "The chip has no finish time.")
    :finish_not_after_start =>
      (:finish_not_after_start, "The finish time isn't after the start time.")
    :old_run => (:old_run, "The chip's finish is more than 12 hours before the allotted start.")
    :mispunch => {
      missed = missed_visit(required, attempt)
      previous = if missed == 0 { "the start" } else { "control {required[missed - 1]}" }
      (
        :mispunch,
        "Control {required[missed]} (number {missed + 1} of {required.size} required) wasn't punched in its turn, after {previous}."
          + note_on_timing(attempt, required[missed]),
      )
    }
    :over_time(seconds, limit) =>
      (:over_time, "The run took {seconds} seconds, and the limit is {limit}.")
  }
}

// A sentence to add about the first punch at this control that's timed outside the run, if any.
fn note_on_timing(attempt: Attempt, control: Control) -> Text {
  (some(start), some(finish)) =
    (attempt.start, attempt.finish) else panic("a mispunch has both times")
  outside = attempt.punches.first_where(
    punch => punch.control == control and not (start <= punch.time <= finish)
  ) else return ""
  when = if outside.time < start { "before the start" } else { "after the finish" }
  " The chip has a punch at control {control} timed {when}, which doesn't count."
}
