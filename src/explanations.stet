// Says why a runner has their status. Other runners mustn't learn that, so package.stet keeps this
// module to src/own_result.stet.
import ./judging { Control, judge }
import ./mispunches { find_mispunch, Mispunch }
import ./runs { Run }
import ./starts { attempt_of }
import ./state { Course, Entry }

pub type StatusReason =
  | valid
  | no_download
  | no_start
  | no_finish
  | finish_not_after_start
  | old_run
  | mispunch
  | over_time

pub fn explain(
  required: [Control],
  course: Course,
  entry: Entry,
  run: Run?,
) -> (StatusReason, Text) {
  stored = run else return (:no_download, "The chip hasn't been read yet.")
  attempt = attempt_of(course.timing, entry.start, stored)
  match judge(required, course.time_limit, attempt) {
    :valid(_) => (:valid, "Every required control was punched in order.")
    :no_start => (:no_start, "The chip has no start time.")
    :no_finish => (:no_finish, "The chip has no finish time.")
    :finish_not_after_start =>
      (:finish_not_after_start, "The finish time isn't after the start time.")
    :old_run => (:old_run, "The chip's finish is more than 12 hours before the allotted start.")
    :mispunch => (:mispunch, describe(find_mispunch(required, attempt), required))
    :over_time(seconds, limit) =>
      (:over_time, "The run took {seconds} seconds, and the limit is {limit}.")
  }
}

fn describe(mispunch: Mispunch, required: [Control]) -> Text {
  Mispunch { visit, mistiming } = mispunch
  control = required[visit]
  previous = if visit == 0 { "the start" } else { "control {required[visit - 1]}" }
  missed = "Control {control} (number {visit + 1} of {required.size} required) wasn't punched in its turn, after {previous}."
  when = match mistiming {
    none => return missed
    some(:before_start) => "before the start"
    some(:after_finish) => "after the finish"
  }

  "{missed} The chip has a punch at control {control} timed {when}, which doesn't count."
}
