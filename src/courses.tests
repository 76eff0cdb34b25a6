import server/scenarios
import ./scenes {
  admin, allotted_race, course_body, new_meet, new_race, refusal, with_field, with_server,
}

with scenarios

test "an organizer adds, changes and removes a course" {
  with_server(() => {
    meet = new_meet()
    id = meet.add_course([31, 32])
    expect meet.organizer.put("/courses/{id}", course_body("Short", [31, 33, 31])).status() == 200
    expect meet.staff.get("/courses").json_at("courses.0.controls") == "[31,33,31]"
    expect meet.organizer.delete("/courses/{id}").status() == 204
    expect meet.staff.get("/courses").int_at("courses.size") == 0
  })
}

test "nobody else sets up an event's courses" {
  with_server(() => {
    (meet, other) = (new_meet(), new_meet("autumn"))
    (id, body) = (meet.add_course([31]), course_body("Long", [32]))
    for client in [meet.staff, meet.jury, admin()] {
      expect client.post("/courses", body).status() == 403
      expect client.put("/courses/{id}", body).status() == 403
      expect client.delete("/courses/{id}").status() == 403
    }

    expect other.organizer.put("/courses/{id}", body).status() == 404
    expect other.organizer.delete("/courses/{id}").status() == 404
    expect other.organizer.get("/courses").int_at("courses.size") == 0
  })
}

test "a course has 1 to 200 controls, with codes from 1 to 65,535" {
  with_server(() => {
    meet = new_meet()
    refused: List<List<Int>> = [[], [0], [65_536], List.filled(201, 31)]
    for controls in refused {
      expect meet.organizer.post("/courses", course_body("Long", controls)).status() == 400
    }

    expect meet.organizer.post("/courses", course_body("Long", List.filled(200, 65_535))).status()
      == 201
  })
}

test "an event can have 500 courses" {
  with_server(() => {
    (meet, other) = (new_meet(), new_meet("autumn"))
    body = course_body("Long", [31])
    for _ in 0..500 { expect meet.organizer.post("/courses", body).status() == 201 }
    expect meet.organizer.post("/courses", body).text_at("error") == "too_many_courses"
    expect other.organizer.post("/courses", body).status() == 201

    _ = meet.jury.post("/lock", "")
    expect meet.organizer.post("/courses", body).text_at("error") == "courses_locked"
  })
}

test "a course is timed by chip and has no limit, unless it's given others" {
  with_server(() => {
    (organizer, body) = (new_meet().organizer, course_body("Long", [31]))
    plain = organizer.post("/courses", body)
    expect plain.text_at("timing") == "chip" and plain.json_at("time_limit") == "null"

    full = with_field(with_field(body, "timing", `"allotted"`), "time_limit", "604800")
    timed = organizer.post("/courses", full)
    expect timed.status() == 201
    expect timed.text_at("timing") == "allotted" and timed.int_at("time_limit") == 604_800
    expect organizer.get("/courses").json_at("courses") == "[{plain.body},{timed.body}]"

    for limit in ["1", "null"] {
      edited =
        organizer.put("/courses/{timed.text_at("id")}", with_field(body, "time_limit", limit))
      expect edited.text_at("timing") == "allotted" and edited.json_at("time_limit") == limit
      expect organizer.get("/courses").json_at("courses.1") == edited.body
    }
  })
}

test "a bad timing or time limit is refused" {
  with_server(() => {
    race = new_race()
    timings = [`"mass"`, "null", "0"].map(value => ("timing", value))
    limits = ["0", "-1", "604801", "1.5", `"60"`].map(value => ("time_limit", value))
    for (field, value) in timings + limits {
      body = with_field(course_body("Short", [31]), field, value)
      expect race.meet.organizer.post("/courses", body).status() == 400
      expect race.put_long(field, value).status() == 400
    }
  })
}

test "a course keeps its timing and its limit once it has been run, or is locked" {
  (has_run, is_locked, expected) = each(
    (true, false, "409 already_run"),
    (true, true, "409 courses_locked"),
    (false, true, "409 courses_locked"),
  )

  with_server(() => {
    race = allotted_race([])
    if has_run { _ = race.read_chip(1, "10:00") }
    if is_locked { _ = race.meet.jury.post("/lock", "") }

    expect refusal(race.put_long("timing", `"chip"`)) == expected
    for limit in ["2401", "null"] {
      expect refusal(race.put_long("time_limit", limit)) == expected
    }

    expect race.put_long("timing", `"allotted"`).status() == 200
    expect race.put_long("time_limit", "2400").status() == 200

    renamed = race.meet.organizer.put("/courses/{race.long}", course_body("Longer", [31, 32, 33]))
    expect renamed.status() == 200 and renamed.text_at("name") == "Longer"
    expect renamed.text_at("timing") == "allotted" and renamed.int_at("time_limit") == 2_400
  })
}

test "an organizer can swap the names of two courses that have been run and locked" {
  with_server(() => {
    race = new_race()
    (meet, short) = (race.meet, race.meet.add_course([31], "Short"))
    _ = meet.enter("Di", short, 4)
    for chip in [1, 4] { _ = race.read_chip(chip, "10:00") }
    _ = meet.jury.post("/lock", "")
    expect meet.organizer.put("/courses/{race.long}", course_body("Short", [31, 32, 33])).status()
      == 200
    expect meet.organizer.put("/courses/{short}", course_body("Long", [31])).status() == 200
    expect meet.jury.get("/courses/{short}/results").text_at("name") == "Long"
    expect meet.results(short) == "1 Di"
    expect meet.results(race.long) == "1 Ann, no_download Bob, no_download Cy"
  })
}
