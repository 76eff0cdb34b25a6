// A plain model of one event, written from SPEC.md and NOTES.md. It calls none of the server's
// code. src/standings.tests compares the two.
import json { Json }

// There are few of each thing, so that repeats, ties and valid runs are common.
pub type Small = Int where 1 <= it <= 3
pub type Route = List<Small> where 1 <= it.size <= 3

// The start and finish on a chip, in milliseconds. The first three all take 60 whole seconds.
pub table ChipTimes    | start: Int? | finish: Int? {
  minute               | 0           | 60_000
  nearly_a_second_more | 0           | 60_999
  late_start           | 500         | 61_400
  a_second_more        | 0           | 61_000
  two_minutes          | 0           | 120_000
  three_minutes        | 0           | 180_000
  no_start             | none        | 60_000
  no_finish            | 0           | none
  no_times             | none        | none
  instant              | 0           | 0
  backwards            | 60_000      | 0
}

pub table PunchTime | ms: Int {
  early             | 10_000
  middle            | 20_000
  late              | 30_000
  at_zero           | 0
  at_a_minute       | 60_000
  before_zero       | -1
  after_a_minute    | 60_001
}

pub table StartTime  | ms: Int {
  a_second_early     | -1_000
  at_zero            | 0
  half_a_second_late | 500
  among_the_punches  | 20_000
  at_a_minute        | 60_000
  half_a_day_later   | 43_260_000  // 12 hours after a finish at a minute
  just_past_that     | 43_260_001
}

pub type Punches = List<(Small, PunchTime)> where it.size <= 5
pub data Reading { times: ChipTimes, punches: Punches }

// In seconds. Most runs take about this long.
pub type Limit = Int where 59 <= it <= 61

pub data Course {
  id: Text,
  name: Text,
  route: Route,
  is_allotted: Bool = false,
  limit: Limit? = none,
}

pub data Runner {
  id: Text,
  name: Text,
  course: Size,
  allotted: Int? = none,  // in milliseconds
  ruled_starts: List<StartTime> = [],
  readings: List<Reading> = [],
  chosen: Size = 0,
  has_conflict: Bool = false,
  earlier_names: List<Text> = [],  // those that the jury has replaced
}

pub data Event {
  courses: List<Course>,
  runners: List<Runner>,
  voided: List<Small> = [],
  is_locked: Bool = false,
}

// Each of these changes returns the status that the server should reply with.
pub fn Event.upload(edit self, runner: Size, reading: Reading) -> Int {
  edit uploaded = @runners[runner]
  if uploaded.readings.has(reading) { return 200 }
  uploaded.has_conflict = not uploaded.readings.is_empty()
  uploaded.readings.push(reading)
  201
}

pub fn Event.choose(edit self, runner: Size, number: Small, out_of: Int) -> Int {
  if out_of != @runners[runner].readings.size { return 409 }
  if number > @runners[runner].readings.size { return 409 }
  @runners[runner].chosen = number - 1
  @runners[runner].has_conflict = false
  201
}

pub fn Event.void(edit self, control: Small) -> Int {
  if @voided.has(control) or not @courses.any(course => course.route.has(control)) { return 409 }
  @voided.push(control)
  201
}

pub fn Event.lock(edit self) -> Int {
  if @is_locked { return 409 }
  @is_locked = true
  201
}

fn Event.is_fixed(self, course: Size) -> Bool {
  @is_locked or @runners.any(runner => runner.course == course and not runner.readings.is_empty())
}

pub fn Event.reroute(edit self, course: Size, route: Route) -> Int {
  if @is_fixed(course) and route != @courses[course].route { return 409 }
  @courses[course].route = route
  200
}

pub fn Event.set_timing(edit self, course: Size, is_allotted: Bool) -> Int {
  if @is_fixed(course) and is_allotted != @courses[course].is_allotted { return 409 }
  @courses[course].is_allotted = is_allotted
  200
}

pub fn Event.set_limit(edit self, course: Size, limit: Limit?) -> Int {
  if @is_fixed(course) and limit != @courses[course].limit { return 409 }
  @courses[course].limit = limit
  200
}

pub fn Event.allot(edit self, runner: Size, start: StartTime?) -> Int {
  if start?.ms != @runners[runner].allotted and not @runners[runner].readings.is_empty() {
    return 409
  }

  @runners[runner].allotted = start?.ms
  200
}

pub data Delayed is Json { moved: Int = 0, passed_over: List<Text> = [] }

// This one returns the reply. Everyone whom it covers is counted in it just once.
pub fn Event.delay(edit self, from: StartTime, seconds: Small, course: Size?) -> Delayed {
  var delayed = Delayed {}
  for edit runner in @runners {
    if (course is none or course == runner.course)
        and runner.allotted is some(ms)
        and ms >= from.ms {
      if runner.readings.is_empty() {
        runner.allotted = ms + seconds * 1_000
        delayed.moved += 1
      } else {
        delayed.passed_over.push(runner.id)
      }
    }
  }

  delayed
}

pub fn Event.move(edit self, runner: Size, course: Size) -> Int {
  if course != @runners[runner].course and not @runners[runner].readings.is_empty() { return 409 }
  @runners[runner].course = course
  200
}

// The name is the organizer's to change until the chip is read, and then the jury's.
pub fn Event.edit_name(edit self, runner: Size, name: Str) -> Int {
  if name != @runners[runner].name and not @runners[runner].readings.is_empty() { return 409 }
  @runners[runner].name = name
  200
}

pub fn Event.rename(edit self, runner: Size, name: Str) -> Int {
  edit renamed = @runners[runner]
  if renamed.readings.is_empty() or renamed.earlier_names.size == 20 { return 409 }
  renamed.earlier_names.push(renamed.name)
  renamed.name = name
  201
}

pub fn Event.rule_start(edit self, runner: Size, start: StartTime) -> Int {
  edit ruled = @runners[runner]
  if ruled.readings.is_empty() or ruled.ruled_starts.size == 20 { return 409 }
  ruled.ruled_starts.push(start)
  201
}

// Tries every subset of the punches.
fn has_in_order(punched: [Small], required: [Small]) -> Bool {
  for subset in 0..(1 << punched.size) {
    var kept = List<Small>()
    for i, control in punched {
      if ((subset >> i) & 1) == 1 { kept.push(control) }
    }

    if kept == required { return true }
  }

  false
}

// Tries excusing every subset of the required visits. Returns the first visit of the smallest that
// works, and the latest if there's a tie, or none if no visit has to be excused.
pub fn missed_visit(punched: [Small], required: [Small]) -> Size? {
  var working = List<List<Size>>()
  for subset in 0..(1 << required.size) {
    var excused = List<Size>(), kept = List<Small>()
    for i, control in required {
      if ((subset >> i) & 1) == 1 { excused.push(i) } else { kept.push(control) }
    }

    if has_in_order(punched, kept) { working.push(excused) }
  }

  fewest = working.map(excused => excused.size).min()
  working.filter(excused => excused.size == fewest).filter_map(excused => excused.first()).max()
}

pub fn Event.required(self, course: Size) -> List<Small> {
  @courses[course].route.filter(control => not @voided.has(control))
}

// Lists the starts that a runner has, and takes the best: its time and its source.
pub fn Event.start(self, runner: Runner) -> (Int, Text)? {
  reading = try runner.readings.get(runner.chosen)
  var starts = List<(Int, Text)>()
  if reading.times.start is some(ms) { starts.push((ms, "chip")) }
  if runner.allotted is some(ms) { starts.push((ms, "allotted")) }

  // Of two equal times, "allotted" sorts first.
  if @courses[runner.course].is_allotted { starts.sort() }
  for time in runner.ruled_starts { starts.insert(0, (time.ms, "jury")) }
  starts.first()
}

// Lets each start time go by, and lists whoever leaves then.
pub fn Event.start_list(self, course: Size) -> List<Runner> {
  entered = @runners.filter(runner => runner.course == course)
  times = Set.of(entered.filter_map(runner => runner.allotted)).keys().sorted()
  times.flat_map(ms => entered.filter(runner => runner.allotted == ms))
    + entered.filter(runner => runner.allotted is none)
}

// An `explanation` that never varies is left out.
pub data Outcome { reason: Text, seconds: Int? = none, explanation: Text? = none }

pub fn Event.outcome(self, runner: Runner) -> Outcome {
  reading = runner.readings.get(runner.chosen) else return Outcome { reason: "no_download" }
  (start, _) = @start(runner) else return Outcome { reason: "no_start" }
  finish = reading.times.finish else return Outcome { reason: "no_finish" }
  if start >= finish { return Outcome { reason: "finish_not_after_start" } }

  if @courses[runner.course].is_allotted and runner.ruled_starts.is_empty() {
    if runner.allotted is some(ms) and ms - finish > 12 * 3_600_000 {
      return Outcome { reason: "old_run" }
    }
  }

  var punched = List<Small>(), outside = List<(Small, Text)>()
  for (control, time) in reading.punches {
    if time.ms >= start and time.ms <= finish { punched.push(control) }
    if time.ms < start { outside.push((control, "before the start")) }
    if time.ms > finish { outside.push((control, "after the finish")) }
  }

  required = @required(runner.course)
  if missed_visit(punched, required) is some(missed) {
    control = required[missed]
    previous = if missed == 0 { "the start" } else { "control {required[missed - 1]}" }
    var explanation = "Control {control} (number {missed + 1} of {required.size} required)"
    explanation += " wasn't punched in its turn, after {previous}."
    if outside.first_where(punch => punch.0 == control) is some((_, when)) {
      explanation += " The chip has a punch at control {control} timed {when}, which doesn't count."
    }

    return Outcome { reason: "mispunch", explanation }
  }

  seconds = (finish - start) / 1_000
  if @courses[runner.course].limit is some(limit) and seconds > limit {
    explanation = "The run took {seconds} seconds, and the limit is {limit}."
    return Outcome { reason: "over_time", explanation }
  }

  Outcome { reason: "valid", seconds }
}

pub data Line {
  entry: Text,
  name: Text,
  status: Text,
  place: Int?,
  seconds: Int?,
  has_conflict: Bool,
}

pub Line is Json { writes_null = true }

fn line(runner: Runner, status: Str, place: Int?, seconds: Int?) -> Line {
  Line {
    entry: runner.id,
    name: runner.name,
    status,
    place,
    seconds,
    has_conflict: runner.has_conflict,
  }
}

// Lets each second go by, and places whoever finishes in it.
pub fn Event.lines(self, course: Size) -> List<Line> {
  entered = @runners.filter(runner => runner.course == course)
  outcomes = entered.map(runner => @outcome(runner))
  var lines = List<Line>()
  for seconds in 0..=181 {
    place = lines.size + 1
    for i, runner in entered {
      if outcomes[i].seconds == seconds { lines.push(line(runner, "ranked", place, seconds)) }
    }
  }

  for i, runner in entered {
    if outcomes[i].seconds is not none { continue }
    status = if runner.readings.is_empty() { "no_download" } else { "not_ranked" }
    lines.push(line(runner, status, none, none))
  }

  lines
}
