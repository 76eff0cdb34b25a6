import server/scenarios
import ./scenes { new_race, Race, time_json, with_server }

with scenarios

test "a chip course times from the chip's start, or else the allotted one" {
  with_server(() => {
    race = new_race()
    Race { meet, long, ann, bob, cy } = race
    race.allot(1, "10:00")
    race.allot(2, "10:02")
    expect race.outcome(ann.id) == "no_download null from null by null"

    _ = race.read_chip(1, none)
    _ = race.read_chip(2, "10:05")
    _ = race.read_chip(3, none)
    expect meet.results(long) == "1 Bob, 2 Ann, not_ranked Cy"
    expect race.outcome(bob.id) == "valid 2100 from 10:05 by chip"
    expect race.outcome(ann.id) == "valid 2400 from 10:00 by allotted"
    expect race.outcome(cy.id) == "no_start null from null by null"
  })
}

test "an allotted course times from the earlier start, or the allotted one if they're equal" {
  with_server(() => {
    race = new_race()
    Race { meet, long, ann, bob, cy } = race
    _ = race.put_long("timing", `"allotted"`)
    race.allot(1, "10:00")
    race.allot(2, "10:02")
    for i, start in ["10:05", "10:01", "10:00"] { _ = race.read_chip(i + 1, start) }
    expect meet.results(long) == "1 Bob, 2 Ann, 2 Cy"
    expect race.outcome(bob.id) == "valid 2340 from 10:01 by chip"
    expect race.outcome(ann.id) == "valid 2400 from 10:00 by allotted"
    expect race.outcome(cy.id) == "valid 2400 from 10:00 by chip"

    di = race.enter_di(time_json("10:04")).text_at("id")
    _ = race.read_chip(4, "10:04")
    expect meet.results(long) == "1 Di, 2 Bob, 3 Ann, 3 Cy"
    expect race.outcome(di) == "valid 2160 from 10:04 by allotted"
  })
}
