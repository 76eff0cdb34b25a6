// Decides which start a run is timed from, and how early it may have finished.
import ./judging { Attempt, ChipTime }
import ./runs { Run }
import ./state { Course, Entry, Timing }

pub type Source = jury | allotted | chip
pub data Start { time: ChipTime, source: Source }

// These three state the rule for claims. The code mustn't call them, or one slip would change both.
pub spec fn true_start(timing: Timing, allotted: ChipTime?, run: Run) -> ChipTime? {
  if run.start_rulings.size > 0 { return run.start_rulings[run.start_rulings.size - 1].start }
  on_chip = run.counted().readout.start else return allotted
  if timing is :allotted and allotted is some(time) and time < on_chip { time } else { on_chip }
}

pub spec fn true_source(timing: Timing, allotted: ChipTime?, run: Run) -> Source? {
  if run.start_rulings.size > 0 { return :jury }
  start = try true_start(timing, allotted, run)
  match timing {
    :chip => if run.counted().readout.start == start { :chip } else { :allotted }
    :allotted => if allotted == start { :allotted } else { :chip }
  }
}

pub spec fn true_attempt(course: Course, entry: Entry, run: Run) -> Attempt {
  Attempt {
    start: true_start(course.timing, entry.start, run),
    finish: run.counted().readout.finish,
    punches: run.counted().readout.punches,
    earliest_finish: if course.timing is :chip or run.start_rulings.size > 0 {
      none
    } else {
      entry.start.map(time => time - 43_200s)
    },
  }
}

pub fn start_of(timing: Timing, allotted: ChipTime?, run: Run) -> Start? {
  claim result?.time == true_start(timing, allotted, run)
  claim result?.source == true_source(timing, allotted, run)

  if run.start_rulings.last() is some(ruled) { return Start { time: ruled.start, source: :jury } }

  from_list = allotted.map(time => Start { time, source: :allotted })
  from_chip = run.counted().readout.start.map(time => Start { time, source: :chip })
  (some(listed), some(punched)) = (from_list, from_chip) else return from_list else from_chip
  match timing {
    :chip => punched

    // A late starter loses the time, and an early one gains nothing.
    :allotted => if listed.time <= punched.time { listed } else { punched }
  }
}

// The counted download, with the start that it's timed from in place of the chip's.
pub fn attempt_of(timing: Timing, allotted: ChipTime?, run: Run) -> Attempt {
  readout = run.counted().readout
  Attempt {
    start: start_of(timing, allotted, run)?.time,
    finish: readout.finish,
    punches: readout.punches,
    earliest_finish: earliest_finish(timing, allotted, run),
  }
}

// A chip may still hold an earlier event's run. Only an `allotted` course looks for one, and only
// until the jury rules on the runner's start.
fn earliest_finish(timing: Timing, allotted: ChipTime?, run: Run) -> Moment? {
  if timing is :allotted and run.start_rulings.is_empty() { (try allotted) - 12h } else { none }
}
