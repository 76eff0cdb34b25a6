// Says why a runner has their status. Other runners mustn't learn that, so package.stet keeps this
// module to src/own_result.stet.
import ./judging { Attempt, Control, judge }
import ./mispunches { missed_visit }
import ./runs { Run }
import ./starts { attempt_of }
import ./state { Course, Entry }

pub type StatusReason =
  | valid
  | no_download
  | no_start
  | no_finish
  | finish_not_after_start
  | old_run
  | mispunch
  | over_time

pub fn explain(
  required: [Control],
  course: Course,
  entry: Entry,
  run: Run?,
) -> (StatusReason, Text) {
  stored = run else return (:no_download, "The chip hasn't been read yet.")
  attempt = attempt_of(course.timing, entry.start, stored)
  match judge(required, course.time_limit, attempt) {
    :valid(_) => (:valid, "Every required control was punched in order.")
    :no_start => (:no_start, "The chip has no start time.")
    :no_finish => (:no_finish, "The chip has no finish time.")
    :finish_not_after_start =>
      (:finish_not_after_start, "The finish time isn't after the start time.")
    :old_run => (:old_run, "The chip's finish is more than 12 hours before the allotted start.")
    :mispunch => {
      missed = missed_visit(required, attempt)
      previous = if missed == 0 { "the start" } else { "control {required[missed - 1]}" }
      (
        :mispunch,
        "Control {required[missed]} (number {missed + 1} of {required.size} required) wasn't punched in its turn, after {previous}."
          + note_on_timing(attempt, required[missed]),
      )
    }
    :over_time(seconds, limit) =>
      (:over_time, "The run took {seconds} seconds, and the limit is {limit}.")
  }
}

// A sentence to add about the first punch at this control that's timed outside the run, if any.
fn note_on_timing(attempt: Attempt, control: Control) -> Text {
  (some(start), some(finish)) =
    (attempt.start, attempt.finish) else panic("a mispunch has both times")
  outside = attempt.punches.first_where(
    punch => punch.control == control and not (start <= punch.time <= finish)
  ) else return ""
  when = if outside.time < start { "before the start" } else { "after the finish" }
  " The chip has a punch at control {control} timed {when}, which doesn't count."
}
