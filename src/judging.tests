fn at(seconds: Int) -> Moment { Moment.from_seconds(seconds) }

// A run of ten minutes, with a punch every second.
fn run(controls: [Control]) -> Readout {
  punches = List.filled_by(controls.size, i => Punch { control: controls[i], time: at(i + 1) })
  Readout { start: at(0), finish: at(600), punches }
}

fn judge_chip(required: [Control], readout: Readout, limit: TimeLimit? = none) -> Verdict {
  Readout { start, finish, punches } = readout
  judge(required, limit, Attempt { start, finish, punches, earliest_finish: none })
}

test "the required controls have to appear in order, whatever lies between" {
  expect judge_chip([31, 32, 33], run([31, 32, 33])) == :valid(600)
  expect judge_chip([31, 32, 33], run([99, 31, 31, 33, 32, 31, 33, 99])) == :valid(600)
  expect judge_chip([31, 32, 33], run([31, 33, 32])) == :mispunch
  expect judge_chip([31, 32, 33], run([31, 33])) == :mispunch
  expect judge_chip([31], run([])) == :mispunch
  expect judge_chip([], run([])) == :valid(600)
}

test "a control that's visited twice needs two punches, each in its place" {
  expect judge_chip([31, 32, 31], run([31, 32, 31])) == :valid(600)
  expect judge_chip([31, 32, 31], run([31, 32])) == :mispunch
  expect judge_chip([31, 32, 31], run([31, 31, 32])) == :mispunch
  expect judge_chip([31, 31], run([31])) == :mispunch
}

test "a run needs a start and a later finish" {
  expect judge_chip([31], Readout { ..run([31]), start: none }) == :no_start
  expect judge_chip([31], Readout { ..run([31]), finish: none }) == :no_finish
  expect judge_chip([], Readout { ..run([]), finish: at(each(0, -5)) }) == :finish_not_after_start
}

test "a punch before the start or after the finish doesn't count" {
  (second, verdict) = each(
    (-1, Verdict.mispunch),
    (0, Verdict.valid(600)),
    (600, Verdict.valid(600)),
    (601, Verdict.mispunch),
  )

  expect judge_chip([31], Readout { ..run([]), punches: [Punch { control: 31, time: at(second) }] })
    == verdict
}

test "the chip's order decides, even if the controls' clocks disagree" {
  punches = [Punch { control: 31, time: at(90) }, Punch { control: 32, time: at(80) }]
  expect judge_chip([31, 32], Readout { ..run([]), punches }) == :valid(600)
  expect judge_chip([32, 31], Readout { ..run([]), punches }) == :mispunch
}

test "a fraction of a second is dropped" {
  expect judge_chip([], Readout { ..run([]), finish: at(600) + 999ms }) == :valid(600)
}

test "a run is over time only by a whole second, and only if it would otherwise count" {
  expect judge_chip([], Readout { ..run([]), finish: at(601) - 1us }, limit: 600) == :valid(600)
  expect judge_chip([], Readout { ..run([]), finish: at(601) }, limit: 600) == :over_time(601, 600)
  expect judge_chip([31], run([]), limit: 1) == :mispunch
}
