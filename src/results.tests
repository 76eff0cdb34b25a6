import server/scenarios
import ./scenes { new_meet, new_race, Race, with_server }

with scenarios

test "each course ranks its own valid runs by time" {
  with_server(() => {
    meet = new_meet()
    (long, short) = (meet.add_course([31, 32]), meet.add_course([31], "Short"))
    for i, name in ["Ann", "Bo", "Cy", "Di", "Ed", "Flo"] { _ = meet.enter(name, long, i + 1) }
    _ = meet.enter("Gus", short, 7)
    _ = meet.upload(1, [32, 31], 100)
    _ = meet.upload(2, [31, 32], 700)
    _ = meet.upload(3, [31, 99, 32], 600)
    _ = meet.upload(4, [31, 31, 32], 600)
    _ = meet.upload(6, [31, 32], 599)
    _ = meet.upload(6, [31, 32], 599)
    _ = meet.upload(7, [31], 50)
    expect meet.results(long) == "1 Flo, 2 Cy, 2 Di, 4 Bo, not_ranked Ann, no_download Ed"
    expect meet.results(short) == "1 Gus"
    expect meet.jury.get("/courses/{short}/results").text_at("name") == "Short"
    expect meet.jury.get("/courses/{long}/results").int_at("results.0.seconds") == 599
  })
}

test "a run that's over time isn't ranked, and the course's results don't say why" {
  with_server(() => {
    race = new_race()
    Race { meet, long, ann, bob, cy } = race
    _ = race.put_long("time_limit", "2400")
    _ = race.read_chip(1, "10:00", "10:40:00.9")
    _ = race.read_chip(2, "10:00", "10:40:01")
    _ = race.read_chip(3, "10:00", "10:45:00", [31, 33])
    expect meet.results(long) == "1 Ann, not_ranked Bob, not_ranked Cy"
    expect race.outcome(ann.id) == "valid 2400 from 10:00 by chip"
    expect race.outcome(bob.id) == "over_time null from 10:00 by chip"
    expect race.outcome(cy.id) == "mispunch null from 10:00 by chip"
    expect bob.client.get("/me/result").json_at("place") == "null"
    expect bob.client.get("/me/result").text_at("explanation")
      == "The run took 2401 seconds, and the limit is 2400."

    listed = ann.client.get("/courses/{long}/results")
    expect listed.json_at("results.1").replace(bob.id, cy.id).replace("Bob", "Cy")
      == listed.json_at("results.2")

    _ = meet.void(32)
    expect race.outcome(cy.id) == "over_time null from 10:00 by chip"
    expect cy.client.get("/me/result").text_at("explanation")
      == "The run took 2700 seconds, and the limit is 2400."

    _ = race.rule_start(bob.id, "10:01")
    expect race.outcome(bob.id) == "valid 2341 from 10:01 by jury"
    expect meet.results(long) == "1 Bob, 2 Ann, not_ranked Cy"
  })
}
