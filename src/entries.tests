import server/scenarios
import ./scenes {
  delay_body, entry_body, new_meet, new_race, Race, refusal, time_json, time_of, with_field,
  with_server, with_token,
}

with scenarios

test "an entry needs one of the event's courses, and a chip of its own" {
  with_server(() => {
    (meet, other) = (new_meet(), new_meet("autumn"))
    (course, elsewhere) = (meet.add_course([31]), other.add_course([31]))
    (ann, bo) = (meet.enter("Ann", course, 1), meet.enter("Bo", course, 2))
    expect meet.organizer.post("/entries", entry_body("Cy", elsewhere, 3)).text_at("field")
      == "course"
    expect meet.organizer.post("/entries", entry_body("Cy", course, 1)).text_at("error")
      == "chip_taken"
    expect meet.organizer.put("/entries/{bo.id}", entry_body("Bo", course, 1)).text_at("error")
      == "chip_taken"
    expect meet.organizer.put("/entries/{ann.id}", entry_body("Anne", course, 1)).status() == 200
    expect other.organizer.post("/entries", entry_body("Ann", elsewhere, 1)).status() == 201

    expect meet.staff.get("/entries").int_at("entries.size") == 2
    expect meet.jury.get("/entries").contains("Anne")
    expect meet.jury.get("/entries").json_at("entries.1")
      == json.object()
        .put("id", bo.id)
        .put("name", "Bo")
        .put("course", course)
        .put("chip", 2)
        .raw("start", "null")
        .finish()
    expect meet.organizer.delete("/courses/{course}").text_at("error") == "course_has_entries"
  })
}

test "an entry and a delay refuse a course that isn't the event's in the same words" {
  with_server(() => {
    race = new_race()
    organizer = race.meet.organizer
    _ = race.read_chip(1, "10:00")
    replies = [
      organizer.post("/entries", entry_body("Di", "none", 1)),
      organizer.put("/entries/{race.bob.id}", entry_body("Bob", "none", 2)),
      organizer.post("/starts/delay", with_field(delay_body("10:00", 600), "course", `"none"`)),
    ]

    for reply in replies {
      expect refusal(reply) == "400 bad_request" and reply.text_at("field") == "course"
      expect reply.text_at("message") == "course: must be the id of one of the event's courses"
    }

    expect refusal(organizer.put("/entries/{race.ann.id}", entry_body("Ann", "none", 1)))
      == "409 already_run"
  })
}

test "a runner's token ends when it's replaced, or their entry is removed" {
  with_server(() => {
    meet = new_meet()
    ann = meet.enter("Ann", meet.add_course([31]), 1)
    expect ann.client.get("/me").text_at("id") == ann.id

    again = with_token("ann", meet.organizer.post("/entries/{ann.id}/token", "").text_at("token"))
    expect ann.client.get("/me").status() == 401
    expect again.get("/me").text_at("role") == "runner"

    expect meet.organizer.delete("/entries/{ann.id}").status() == 204
    expect again.get("/me").status() == 401
  })
}

test "an organizer can't take over a juror's token" {
  with_server(() => {
    meet = new_meet()
    juror = meet.jury.get("/me").text_at("id")
    expect meet.organizer.post("/entries/{juror}/token", "").status() == 404
    expect meet.organizer.delete("/entries/{juror}").status() == 404
  })
}

test "only organizers change entries, and runners can't list them" {
  with_server(() => {
    meet = new_meet()
    course = meet.add_course([31])
    (ann, body) = (meet.enter("Ann", course, 1), entry_body("Bo", course, 2))
    for client in [meet.staff, meet.jury, ann.client] {
      expect client.post("/entries", body).status() == 403
      expect client.put("/entries/{ann.id}", body).status() == 403
      expect client.delete("/entries/{ann.id}").status() == 403
      expect client.post("/entries/{ann.id}/token", "").status() == 403
    }

    expect ann.client.get("/entries").status() == 403
  })
}

test "an organizer can change a runner's name only until their chip is read" {
  with_server(() => {
    Race { meet, long, ann, cy, .. } = new_race()
    _ = meet.upload(1, [31, 32, 33], 2_400)
    expect refusal(meet.organizer.put("/entries/{ann.id}", entry_body("Bob", long, 1)))
      == "409 already_run"
    expect meet.organizer.put("/entries/{ann.id}", entry_body("Ann", long, 1)).status() == 200
    expect meet.organizer.put("/entries/{cy.id}", entry_body("Cyd", long, 3)).status() == 200
    expect meet.results(long) == "1 Ann, no_download Bob, no_download Cyd"
  })
}

test "an allotted start shows wherever the entry's chip does, even when it's null" {
  start = time_json(each(some("10:00"), none))
  with_server(() => {
    race = new_race()
    (organizer, entered) = (race.meet.organizer, race.enter_di(start))
    id = entered.text_at("id")
    expect entered.json_at("start") == start
    expect organizer.get("/entries").json_at("entries.0.start") == "null"
    expect organizer.get("/entries").json_at("entries.3.start") == start
    expect organizer.put("/entries/{id}", entry_body("Dee", race.long, 4)).json_at("start") == start
    expect organizer.post("/entries/{id}/token", "").json_at("start") == start
    expect organizer.get("/entries/{id}/downloads").json_at("start") == start

    _ = race.meet.upload(4, [31, 32, 33], 2_400)
    expect organizer.get("/entries/{id}/downloads").json_at("start") == start
  })
}

test "an allotted start has to be a time in a download's form" {
  with_server(() => {
    race = new_race()
    for start in [`"10:00"`, `""`, "600", `"2027-05-01T10:00:00"`, `"9999-12-31T23:59:59-23:00"`] {
      expect race.enter_di(start).status() == 400
      expect race.put_start(1, start).status() == 400
    }
  })
}

test "an organizer can change an allotted start until the chip is read, even after a lock" {
  with_server(() => {
    race = new_race()
    Race { meet, long, ann, .. } = race
    for chip in [1, 2] { race.allot(chip, "10:00") }
    for chip in [1, 3] { _ = meet.upload(chip, [31, 32, 33], 2_400) }
    expect refusal(race.put_start(1, time_json("10:05"))) == "409 already_run"
    expect refusal(race.put_start(1, "null")) == "409 already_run"
    expect refusal(race.put_start(3, time_json("10:05"))) == "409 already_run"

    unchanged = [
      meet.organizer.put("/entries/{ann.id}", entry_body("Ann", long, 1)),
      race.put_start(1, `"2027-05-01T12:00:00+02:00"`),
    ]

    for reply in unchanged {
      expect reply.status() == 200 and reply.text_at("start") == time_of("10:00")
    }

    expect meet.jury.post("/lock", "").status() == 201
    for start in [time_json("10:06"), time_json(none)] {
      expect race.put_start(2, start).status() == 200
      expect meet.staff.get("/entries").json_at("entries.1.start") == start
    }
  })
}
