import server/scenarios
import ./scenes { Meet, new_meet, new_race, Race, timed_run, with_server }

with scenarios

test "a runner sees the reason for their own status, and nobody else's" {
  with_server(() => {
    (meet, other) = (new_meet(), new_meet("autumn"))
    course = meet.add_course([31, 32, 31])
    (ann, bo) = (meet.enter("Ann", course, 1), meet.enter("Bo", course, 2))
    expect ann.client.get("/me/result").text_at("reason") == "no_download"

    _ = meet.upload(1, [31, 32], 600)
    _ = meet.upload(2, [31, 32, 31], 700)
    own = ann.client.get("/me/result")
    expect own.text_at("status") == "not_ranked" and own.text_at("reason") == "mispunch"
    expect own.text_at("explanation")
      == "Control 31 (number 3 of 3 required) wasn't punched in its turn, after control 32."
    expect meet.jury.get("/entries/{ann.id}/result").body == own.body
    expect bo.client.get("/me/result").int_at("place") == 1

    expect bo.client.get("/entries/{ann.id}/result").status() == 403
    expect other.jury.get("/entries/{ann.id}/result").status() == 404
    expect other.jury.get("/courses/{course}/results").status() == 404
  })
}

test "each way of failing has its reason" {
  (times, reason) = each(
    ("", "no_start"),
    (`,"start":"2027-05-01T10:00:00Z"`, "no_finish"),
    (`,"start":"2027-05-01T10:00:00Z","finish":"2027-05-01T09:00:00Z"`, "finish_not_after_start"),
    (`,"start":"2027-05-01T10:00:00Z","finish":"2027-05-01T11:00:00Z"`, "mispunch"),
  )

  with_server(() => {
    meet = new_meet()
    ann = meet.enter("Ann", meet.add_course([31]), 1)
    _ = meet.staff.post("/downloads", `{"chip":1,"punches":[]` + times + "}")
    expect ann.client.get("/me/result").text_at("reason") == reason
  })
}

test "a runner is told when the missing control's punch is on their chip, but outside the run" {
  with_server(() => {
    Race { meet, ann, bob, cy, .. } = new_race()
    _ = meet.send(timed_run(1, [(31, "11:10"), (32, "10:20"), (33, "10:30")]))
    _ = meet.send(timed_run(2, [(31, "10:10"), (33, "10:30")]))
    _ = meet.send(timed_run(3, [(31, "10:10"), (32, "09:20"), (33, "10:30")]))

    missed = "Control 32 (number 2 of 3 required) wasn't punched in its turn, after control 31."
    expect bob.client.get("/me/result").text_at("explanation") == missed
    expect cy.client.get("/me/result").text_at("explanation")
      == "{missed} The chip has a punch at control 32 timed before the start, which doesn't count."
    expect ann.client.get("/me/result").text_at("explanation")
      == "Control 31 (number 1 of 3 required) wasn't punched in its turn, after the start. The chip has a punch at control 31 timed after the finish, which doesn't count."
    for runner in [ann, bob, cy] {
      expect runner.client.get("/me/result").text_at("reason") == "mispunch"
    }
  })
}

// A punch at each of these controls, a minute apart. The first is at `first`.
fn punches_at(controls: [Int], first: Str = "10:10") -> List<(Int, Text)> {
  List.filled_by(controls.size, i => (controls[i], if i == 0 { first } else { "10:1{i}" }))
}

// Enters a runner, uploads these punches, and returns what the runner is told.
fn told(meet: Meet, course: Str, chip: Int, punches: [(Int, Text)]) -> Text {
  runner = meet.enter("Runner {chip}", course, chip)
  expect meet.send(timed_run(chip, punches)).status() == 201
  own = runner.client.get("/me/result")
  expect own.text_at("reason") == "mispunch"
  own.text_at("explanation")
}

test "on a course with loops, a runner is told of the visit that they missed" {
  with_server(() => {
    meet = new_meet()
    loops = meet.add_course([31, 32, 31, 33, 31, 34], "Loops")
    third = "Control 31 (number 3 of 6 required) wasn't punched in its turn, after control 32."
    expect told(meet, loops, 1, punches_at([31, 32, 33, 31, 34])) == third
    expect told(meet, loops, 2, punches_at([31, 32, 33, 34])) == third
    expect told(meet, loops, 3, punches_at([31, 32, 31, 31, 34]))
      == "Control 33 (number 4 of 6 required) wasn't punched in its turn, after control 31."
    expect told(meet, loops, 4, punches_at([31, 32, 31, 33, 31, 34], first: "09:59"))
      == "Control 31 (number 1 of 6 required) wasn't punched in its turn, after the start. The chip has a punch at control 31 timed before the start, which doesn't count."

    expect meet.void(32).status() == 201
    expect told(meet, loops, 5, punches_at([31, 33, 31, 34]))
      == "Control 31 (number 2 of 5 required) wasn't punched in its turn, after control 31."
  })
}

test "the first of the fewest visits to excuse is named, and the latest if there's a tie" {
  with_server(() => {
    meet = new_meet()
    long = meet.add_course([31, 32, 33])
    expect told(meet, long, 1, punches_at([31, 33, 32]))
      == "Control 33 (number 3 of 3 required) wasn't punched in its turn, after control 32."

    first = "Control 31 (number 1 of 3 required) wasn't punched in its turn, after the start."
    expect told(meet, long, 2, punches_at([32, 33, 31])) == first
    expect told(meet, long, 3, []) == first
  })
}

test "a runner with no download, a clean run or a missing time is told so in plain words" {
  with_server(() => {
    race = new_race()
    ids = [race.ann.id, race.bob.id, race.cy.id]
    others = [race.meet.enter("Di", race.long, 4).id, race.meet.enter("Ed", race.long, 5).id]
    _ = race.read_chip(2, "10:00")
    _ = race.read_chip(3, none)
    _ = race.read_chip(4, "10:00", finish: none)
    _ = race.read_chip(5, "10:00", "10:00:00")

    results = (ids[..] + others[..]).map(id => race.meet.jury.get("/entries/{id}/result"))
    expect results.map(own => own.text_at("explanation")) == [
      "The chip hasn't been read yet.",
      "Every required control was punched in order.",
      "The chip has no start time.",
      "The chip has no finish time.",
      "The finish time isn't after the start time.",
    ]
  })
}
