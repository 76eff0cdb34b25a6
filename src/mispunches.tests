import ./judging { judge }
import ./model { Small }

// The visit that's named after a run with these punches, or none if it counts.
fn named(required: [Control], punched: [Control]) -> Size? {
  began = Moment.from_seconds(0)
  punches = punched.map(control => Punch { control, time: began + 1s })
  attempt = Attempt { start: began, finish: began + 10m, punches, earliest_finish: none }
  if judge(required, none, attempt) is :valid(_) { return none }
  find_mispunch(required, attempt).visit
}

test "a control that's missing or out of turn is named" {
  expect named([31, 32, 33], [31, 33, 32]) == 2
  expect named([31, 32, 33], [31, 33]) == 1
  expect named([31, 32], [32, 31]) == 1
  expect named([31], []) == 0
}

test "of a control's visits, the one that lacks a punch is named, or else the latest that might" {
  expect named([31, 32, 31], [31, 32]) == 2
  expect named([31, 32, 31], [32, 31]) == 0
  expect named([31, 32, 31], [31, 31, 32]) == 2
  expect named([31, 31], [31]) == 1
}

type FewControls = List<Small> where it.size <= 7

test "a mispunch names the visit that the model does" (
  required: FewControls,
  punched: FewControls,
) {
  expect named(required.map(control => Int(control)), punched.map(control => Int(control)))
    == model.missed_visit(punched, required)
}
