// Decides whether one run counts.
import json { Json }

pub type Control = Int where 1 <= it <= 65_535

// A zone's offset can take a time outside the years that RFC 3339 can write in UTC.
pub type ChipTime = Moment
  where Moment.from_seconds(-62_167_219_200) <= it < Moment.from_seconds(253_402_300_800),
    "must be in the years 0 to 9999"

pub type TimeLimit = Int where 1 <= it <= 604_800  // in seconds

pub data Punch is Json { control: Control, time: ChipTime }

// What a chip held when it was read. The punches are in the order that it recorded them.
pub data Readout { start: ChipTime?, finish: ChipTime?, punches: List<Punch> }

// A run as it's judged. Its start is the one that it's timed from, which needn't be the chip's.
pub data Attempt {
  start: ChipTime?,
  finish: ChipTime?,
  punches: [Punch],
  // A run that finished before this is an old one. It's none where no run is too old.
  earliest_finish: Moment?,
}

pub type Verdict =
  | valid(seconds: Int)
  | no_start
  | no_finish
  | finish_not_after_start
  | old_run
  | mispunch
  | over_time(seconds: Int, limit: TimeLimit)

// Whether `wanted` is what's left of `punched` once some punches are struck out. This tries both
// using and striking out each punch, so it doesn't depend on how the code chooses.
pub spec fn appear_in_order(wanted: [Control], punched: [Control]) -> Bool {
  control = wanted.last() else return true
  punch = punched.last() else return false
  earlier = punched[..punched.size - 1]
  appear_in_order(wanted, earlier)
    or (punch == control and appear_in_order(wanted[..wanted.size - 1], earlier))
}

pub spec fn punched_between(punches: [Punch], start: Moment, finish: Moment) -> [Control] {
  punches.filter(punch => start <= punch.time <= finish).map(punch => punch.control)
}

pub spec fn completes(required: [Control], attempt: Attempt) -> Bool {
  attempt.start is some(start)
    and attempt.finish is some(finish)
    and start < finish
    and appear_in_order(required, punched_between(attempt.punches, start, finish))
}

pub spec fn is_old(attempt: Attempt) -> Bool {
  attempt.earliest_finish is some(earliest) and attempt.finish is some(finish) and finish < earliest
}

// A fraction of a second past the limit is still in time.
spec fn is_over(limit: TimeLimit?, attempt: Attempt) -> Bool {
  limit is some(seconds)
    and attempt.start is some(start)
    and attempt.finish is some(finish)
    and (finish - start).micros() >= (seconds + 1) * 1_000_000
}

pub spec fn counts(required: [Control], limit: TimeLimit?, attempt: Attempt) -> Bool {
  completes(required, attempt) and not is_old(attempt) and not is_over(limit, attempt)
}

// Whether this is the time from start to finish, less any fraction of a second.
pub spec fn took(attempt: Attempt, seconds: Int) -> Bool {
  attempt.start is some(start)
    and attempt.finish is some(finish)
    and 0 <= (finish - start).micros() - seconds * 1_000_000 < 1_000_000
}

pub fn judge(required: [Control], limit: TimeLimit?, attempt: Attempt) -> Verdict {
  claim (result is :valid(_)) == counts(required, limit, attempt)
  claim (result is :over_time(_, _))
    == (completes(required, attempt) and not is_old(attempt) and is_over(limit, attempt))
  claim (result is :no_start) == (attempt.start is none)
  claim (result is :no_finish) == (attempt.start is not none and attempt.finish is none)
  claim if attempt.start is some(start) and attempt.finish is some(finish) {
    (result is :finish_not_after_start) == (finish <= start)
      and (result is :old_run) == (start < finish and is_old(attempt))
  }

  claim if result is :valid(seconds) { took(attempt, seconds) }
  claim if result is :over_time(seconds, allowed) { took(attempt, seconds) and limit == allowed }

  start = attempt.start else return :no_start
  finish = attempt.finish else return :no_finish
  if finish <= start { return :finish_not_after_start }
  if attempt.earliest_finish is some(earliest) and finish < earliest { return :old_run }

  punched = punched_during(attempt.punches, start, finish)
  if count_found(required, punched) < required.size { return :mispunch }

  seconds = (finish - start).seconds()
  if limit is some(allowed) and seconds > allowed { return :over_time(seconds, allowed) }
  :valid(seconds)
}

// Returns the controls of the punches that count.
pub fn punched_during(punches: [Punch], start: Moment, finish: Moment) -> List<Control> {
  claim result == punched_between(punches, start, finish)

  punches.filter(punch => start <= punch.time <= finish).map(punch => punch.control)
}

// Returns how many controls, from the first, were punched in order.
fn count_found(required: [Control], punched: [Control]) -> Size {
  claim result <= required.size
  claim every n in 0..=required.size { appear_in_order(required[..n], punched) == (n <= result) }

  var found = 0
  for at, control in punched {
    // Taking each control's first punch loses nothing: no other choice would have got further.
    invariant every n in 0..=required.size {
      appear_in_order(required[..n], punched[..at]) == (n <= found)
    }

    if found < required.size and control == required[found] { found += 1 }
  }

  found
}

// A control that the course visits twice needs two punches, and so on.
pub proof fn each_visit_needs_a_punch(wanted: [Control], punched: [Control], control: Control) {
  claim if appear_in_order(wanted, punched) {
    wanted.count(each => each == control) <= punched.count(each => each == control)
  }

  if wanted.size > 0 and punched.size > 0 {
    each_visit_needs_a_punch(wanted, punched[..punched.size - 1], control)
    each_visit_needs_a_punch(wanted[..wanted.size - 1], punched[..punched.size - 1], control)
  }
}

// One more punch, of any control, at any time and anywhere on the chip, never spoils a run or
// changes its time.
pub proof fn an_extra_punch_keeps_the_verdict(
  required: [Control],
  limit: TimeLimit?,
  attempt: Attempt,
  longer: Attempt,
  at: Size,
) {
  require longer.start == attempt.start, longer.finish == attempt.finish
  require longer.earliest_finish == attempt.earliest_finish
  require at < longer.punches.size,
    attempt.punches == longer.punches[..at] + longer.punches[at + 1..]

  claim if judge(required, limit, attempt) is :valid(seconds) {
    judge(required, limit, longer) == :valid(seconds)
  }

  start = attempt.start else return
  finish = attempt.finish else return
  earlier = punched_between(longer.punches[..at], start, finish)
  later = punched_between(longer.punches[at + 1..], start, finish)
  extra = longer.punches[at]
  prove punched_between(attempt.punches, start, finish) == earlier + later
  prove punched_between(longer.punches, start, finish)
    == earlier + punched_between([extra], start, finish) + later
  an_extra_punch_is_harmless(required, earlier, extra.control, later)
}

pub proof fn an_extra_punch_is_harmless(
  wanted: [Control],
  earlier: [Control],
  extra: Control,
  later: [Control],
) {
  claim if appear_in_order(wanted, earlier + later) {
    appear_in_order(wanted, earlier + [extra] + later)
  }

  if wanted.size > 0 and later.size > 0 {
    an_extra_punch_is_harmless(wanted, earlier, extra, later[..later.size - 1])
    an_extra_punch_is_harmless(wanted[..wanted.size - 1], earlier, extra, later[..later.size - 1])
  }
}
