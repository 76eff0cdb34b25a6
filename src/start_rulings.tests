import tasks
import server/scenarios { kill, start, wait }
import ./scenes {
  admin, new_meet, new_race, Race, refusal, start_ruling_body, time_of, with_server,
}

with scenarios

test "only the jury mends a start, and its ruling changes no download and no start list" {
  with_server(() => {
    (race, other) = (new_race(), new_meet("autumn"))
    Race { meet, long, ann, bob, .. } = race
    race.allot(1, "10:15")
    _ = race.read_chip(1, none)
    expect ann.client.get("/me/result").text_at("explanation")
      == "Control 31 (number 1 of 3 required) wasn't punched in its turn, after the start. The chip has a punch at control 31 timed before the start, which doesn't count."

    (path, body) = ("/entries/{ann.id}/start-rulings", start_ruling_body("10:05"))
    for client in [meet.organizer, meet.staff, ann.client, admin()] {
      expect client.post(path, body).status() == 403
    }

    expect other.jury.post(path, body).status() == 404
    expect meet.jury.post(path, start_ruling_body("10:05", "\u{200B}")).status() == 400
    expect race.outcome(ann.id) == "mispunch null from 10:15 by allotted"

    ruled = meet.jury.post(path, body)
    expect ruled.status() == 201 and ruled.text_at("ruled_by") == "Jo"
    expect ruled.text_at("start") == time_of("10:05")
    expect ruled.text_at("reason") == "The start was held up."
    expect race.outcome(ann.id) == "valid 2100 from 10:05 by jury"

    wait(1h)
    kill()
    start([])
    expect race.outcome(ann.id) == "valid 2100 from 10:05 by jury"
    expect meet.results(long) == "1 Ann, no_download Bob, no_download Cy"
    record = ann.client.get("/entries/{ann.id}/downloads")
    expect record.json_at("start_rulings") == "[{ruled.body}]"
    expect record.is_time_near("start_rulings.0.ruled_at", -1h)
    expect record.json_at("downloads.0.start") == "null"
    expect record.text_at("start") == time_of("10:15")
    expect bob.client.get("/courses/{long}/starts").text_at("starts.0.start") == time_of("10:15")
    expect bob.client.get("/entries/{ann.id}/result").status() == 403
    expect bob.client.get("/entries/{ann.id}/downloads").status() == 403

    expect refusal(race.rule_start(bob.id, "10:05")) == "409 no_download"
    expect bob.client.get("/entries/{bob.id}/downloads").json_at("start_rulings") == "[]"
  })
}

test "a ruling needs a time in a download's form, and a reason" {
  with_server(() => {
    race = new_race()
    _ = race.read_chip(1, "10:00")
    bodies = [
      `{"reason":"Late"}`,
      `{"start":null,"reason":"Late"}`,
      `{"start":"10:00","reason":"Late"}`,
      `{"start":"9999-12-31T23:59:59-23:00","reason":"Late"}`,
      `{"start":"2027-05-01T10:05:00Z"}`,
    ]

    for body in bodies {
      expect race.meet.jury.post("/entries/{race.ann.id}/start-rulings", body).status() == 400
    }
  })
}

test "the latest of up to 20 rulings holds, whichever download counts, and settles no conflict" {
  with_server(() => {
    race = new_race()
    Race { meet, ann, .. } = race
    for finish in ["10:40:00", "10:42:00"] { _ = race.read_chip(1, "10:00", finish) }
    _ = race.rule_start(ann.id, "10:03")
    expect race.outcome(ann.id) == "valid 2220 from 10:03 by jury"
    expect ann.client.get("/me/result").json_at("has_conflict") == "true"

    _ = meet.choose(ann.id, 2, out_of: 2)
    expect race.outcome(ann.id) == "valid 2340 from 10:03 by jury"
    _ = race.rule_start(ann.id, "10:42")
    expect race.outcome(ann.id) == "finish_not_after_start null from 10:42 by jury"
    _ = race.rule_start(ann.id, "10:01")
    expect race.outcome(ann.id) == "valid 2460 from 10:01 by jury"

    record = ann.client.get("/entries/{ann.id}/downloads")
    expect race.read_chip(1, "10:00").status() == 200
    expect ann.client.get("/entries/{ann.id}/downloads").body == record.body
    expect race.outcome(ann.id) == "valid 2460 from 10:01 by jury"
    expect record.int_at("start_rulings.size") == 3
    for i, clock in ["10:03", "10:42", "10:01"] {
      expect record.text_at("start_rulings.{i}.start") == time_of(clock)
    }

    for _ in 0..17 { expect race.rule_start(ann.id, "10:01").status() == 201 }
    expect refusal(race.rule_start(ann.id, "10:02")) == "409 too_many_start_rulings"
  })
}

test "of two rulings and an upload at once, none is lost, and the last on record holds" {
  with_server(() => {
    race = new_race()
    _ = race.read_chip(1, "10:00")
    statuses = simulate(only: [], () => tasks.map_index(3, i => {
      if i == 0 { return race.read_chip(1, "10:05").status() }
      race.rule_start(race.ann.id, "10:0{i}").status()
    }))

    record = race.ann.client.get("/entries/{race.ann.id}/downloads")
    expect statuses == [201, 201, 201]
    expect record.int_at("downloads.size") == 2 and record.int_at("start_rulings.size") == 2
    expect race.ann.client.get("/me/result").text_at("start")
      == record.text_at("start_rulings.1.start")
  })
}
