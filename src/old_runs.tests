// Chips that still hold a run from before the event.
import server/scenarios { kill, start }
import ./scenes { allotted_race, delay_body, Race, SentRun, timed_run, with_server }

with scenarios

// Uploads a run from this many days before the race.
fn upload(race: Race, run: SentRun, days_before: Int = 0) {
  expect race.meet.send(run.earlier_by(24h * days_before)).status() == 201
}

fn upload_last_weeks(race: Race, chip: Int, on_chip: Str? = "10:00") {
  run = timed_run(chip, [(31, "10:05"), (32, "10:07"), (33, "10:10")], on_chip, "10:15")
  upload(race, run, days_before: 7)
}

test "last week's run isn't ranked, and the jury can choose the real one" {
  with_server(() => {
    race = allotted_race()
    Race { meet, long, ann, bob, .. } = race
    punches: [(Int, Text)] = [(31, "10:05"), (32, "10:10"), (33, "10:20")]
    upload(race, timed_run(1, punches, finish: "10:35"))
    upload_last_weeks(race, 2)
    if each(false, true) {
      kill()
      start([])
    }

    expect meet.results(long) == "1 Ann, not_ranked Bob, no_download Cy"
    expect race.outcome(ann.id) == "valid 2100 from 10:00 by allotted"
    expect not ann.client.get("/courses/{long}/results").contains("old_run")

    own = bob.client.get("/me/result")
    expect own.text_at("reason") == "old_run" and own.json_at("seconds") == "null"
    expect own.text_at("explanation")
      == "The chip's finish is more than 12 hours before the allotted start."
    expect own.text_at("start") == "2027-04-24T10:00:00.000Z"
    expect own.text_at("start_source") == "chip"

    upload(race, timed_run(2, punches, finish: "10:30"))
    expect meet.choose(bob.id, 2, out_of: 2).status() == 201
    expect meet.results(long) == "1 Bob, 2 Ann, no_download Cy"
    expect race.outcome(bob.id) == "valid 1800 from 10:00 by allotted"
  })
}

test "a run is old from just over 12 hours, even if it's a mispunch, until the jury rules" {
  with_server(() => {
    race = allotted_race()
    Race { meet, ann, bob, cy, .. } = race
    punches: [(Int, Text)] = [(31, "21:35"), (32, "21:40"), (33, "21:45")]
    upload(race, timed_run(1, punches, "21:30", "22:00:00"), days_before: 1)
    upload(race, timed_run(2, punches, "21:30", "21:59:59.999999"), days_before: 1)
    mispunch = timed_run(3, [punches[0], punches[2]], "21:30", "21:59:59.999999")
    upload(race, mispunch, days_before: 1)
    expect race.outcome(ann.id).starts_with("valid 1800 ")
    for runner in [bob, cy] { expect race.outcome(runner.id).starts_with("old_run null ") }

    ruling = `{"start":"2027-04-30T21:30:00Z","reason":"They ran the night before."}`
    for runner in [bob, cy] {
      expect meet.jury.post("/entries/{runner.id}/start-rulings", ruling).status() == 201
    }

    expect race.outcome(bob.id).starts_with("valid 1799 ")
    expect race.outcome(cy.id).starts_with("mispunch null ")
  })
}

test "a run isn't old when its allotted start is the earliest that there can be" {
  with_server(() => {
    race = allotted_race([])
    expect race.put_start(1, `"0000-01-01T00:00:00Z"`).status() == 200
    _ = race.read_chip(1, "10:00")
    expect race.outcome(race.ann.id).starts_with("over_time null ")
  })
}

test "an old run isn't caught without an allotted start, or on a chip course" {
  with_server(() => {
    race = allotted_race()
    di = race.enter_di("null").text_at("id")
    ed = race.enter_ed("10:00")
    for chip in [4, 5] { upload_last_weeks(race, chip) }
    for id in [di, ed] { expect race.outcome(id).starts_with("valid 900 ") }
  })
}

test "an old run with no start of its own finishes before the allotted one" {
  with_server(() => {
    race = allotted_race()
    upload_last_weeks(race, 2, on_chip: none)
    expect race.outcome(race.bob.id) == "finish_not_after_start null from 10:00 by allotted"
  })
}

test "a delay of over 12 hours makes a real run old, until the jury rules on its start" {
  with_server(() => {
    race = allotted_race(["10:00"])
    expect race.meet.organizer.post("/starts/delay", delay_body("10:00", 86_400)).int_at("moved")
      == 1
    _ = race.read_chip(1, "10:00")
    expect race.outcome(race.ann.id) == "old_run null from 10:00 by chip"

    _ = race.rule_start(race.ann.id, "10:00")
    expect race.outcome(race.ann.id) == "valid 2400 from 10:00 by jury"
  })
}
