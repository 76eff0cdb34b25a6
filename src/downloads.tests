import server/scenarios { wait }
import ./scenes { course_body, entry_body, new_meet, new_race, quick_run, with_server }

with scenarios

test "a repeated download is stored once, and a different one is kept beside it" {
  with_server(() => {
    meet = new_meet()
    ann = meet.enter("Ann", meet.add_course([31, 32]), 1)
    expect meet.upload(1, [31], 600).status() == 201
    original = ann.client.get("/entries/{ann.id}/downloads").json_at("downloads.0")

    expect meet.upload(1, [31, 32], 600).int_at("download") == 2
    repeat = meet.upload(1, [31], 600)
    expect repeat.status() == 200 and repeat.int_at("download") == 1

    stored = meet.jury.get("/entries/{ann.id}/downloads")
    expect stored.int_at("downloads.size") == 2 and stored.json_at("downloads.0") == original
  })
}

test "a download is shown as it was sent, and another time zone doesn't make it a new one" {
  with_server(() => {
    meet = new_meet()
    ann = meet.enter("Ann", meet.add_course([31]), 1)
    punches = `[{"control":99,"time":"2027-05-01T08:00:00.123456Z"},{"control":31,"time":"2027-05-01T07:00:00.000Z"}]`
    body = `{"chip":1,"start":"2027-05-01T08:00:00Z","punches":` + punches + "}"
    expect meet.staff.post("/downloads", body).status() == 201
    expect meet.staff.post("/downloads", body.replace("08:00:00Z", "09:00:00+01:00")).status()
      == 200

    stored = ann.client.get("/entries/{ann.id}/downloads")
    expect stored.json_at("downloads.0.punches") == punches
    expect stored.json_at("downloads.0.finish") == "null"
    expect stored.text_at("downloads.0.uploaded_by") == "spring staff"
  })
}

test "a start and a finish that are left out are the same as nulls" {
  with_server(() => {
    meet = new_race().meet
    nulls = `{"chip":1,"start":null,"finish":null,"punches":[]}`
    expect meet.staff.post("/downloads", nulls).status() == 201
    expect meet.staff.post("/downloads", `{"chip":1,"punches":[]}`).status() == 200
  })
}

test "a time that couldn't be shown again is refused" {
  with_server(() => {
    meet = new_meet()
    _ = meet.enter("Ann", meet.add_course([31]), 1)
    for start in ["0000-01-01T00:00:00+23:00", "9999-12-31T23:59:59-23:00", "08:00"] {
      body = `{"chip":1,"punches":[],"start":"` + start + `"}`
      expect meet.staff.post("/downloads", body).status() == 400
    }
  })
}

test "only the event's finish staff upload, and other runners can't look" {
  with_server(() => {
    (meet, other) = (new_meet(), new_meet("autumn"))
    course = meet.add_course([31])
    (ann, bo) = (meet.enter("Ann", course, 1), meet.enter("Bo", course, 2))
    for client in [meet.organizer, meet.jury, ann.client] {
      expect client.post("/downloads", quick_run(1, [31], 600).body()).status() == 403
    }

    expect other.upload(1, [31], 600).text_at("error") == "unknown_chip"
    expect bo.client.get("/entries/{ann.id}/downloads").status() == 403
    expect other.jury.get("/entries/{ann.id}/downloads").status() == 404
    expect ann.client.get("/entries/{ann.id}/downloads").int_at("downloads.size") == 0
  })
}

test "an organizer can't edit a control out of a run" {
  with_server(() => {
    meet = new_meet()
    (long, short) = (meet.add_course([31, 32]), meet.add_course([31], "Short"))
    (ann, organizer) = (meet.enter("Ann", long, 1), meet.organizer)
    expect meet.upload(1, [31], 600).status() == 201
    refusals = [
      organizer.put("/courses/{long}", course_body("Long", [31])),
      organizer.delete("/courses/{long}"),
      organizer.put("/entries/{ann.id}", entry_body("Ann", short, 1)),
      organizer.put("/entries/{ann.id}", entry_body("Ann", long, 2)),
      organizer.put("/entries/{ann.id}", entry_body("Anne", long, 1)),
      organizer.delete("/entries/{ann.id}"),
    ]

    expect refusals.all(reply => reply.text_at("error") == "already_run")
    expect organizer.put("/courses/{long}", course_body("Longer", [31, 32])).status() == 200
    expect organizer.put("/courses/{short}", course_body("Short", [33])).status() == 200
  })
}

test "a chip has at most 20 downloads of 1,000 punches, and can still repeat one" {
  with_server(() => {
    meet = new_meet()
    _ = meet.enter("Ann", meet.add_course([31]), 1)
    expect meet.upload(1, List.filled(1_001, 31), 2_000).status() == 400
    expect meet.upload(1, List.filled(1_000, 31), 2_000).status() == 201
    for seconds in 1..20 { expect meet.upload(1, [], seconds).status() == 201 }
    expect meet.upload(1, [], 20).text_at("error") == "too_many_downloads"
    expect meet.upload(1, [], 19).status() == 200
  })
}

test "each download is listed under the number on its receipt, with when it came" {
  with_server(() => {
    meet = new_meet()
    ann = meet.enter("Ann", meet.add_course([31]), 7)
    for control in [31, 32] {
      receipt = meet.upload(7, [control], 600)
      expect receipt.text_at("name") == "Ann" and receipt.int_at("download") == control - 30
      wait(1h)
    }

    stored = ann.client.get("/entries/{ann.id}/downloads")
    expect stored.int_at("chip") == 7
    for i, control in [31, 32] {
      expect stored.int_at("downloads.{i}.download") == i + 1
      expect stored.int_at("downloads.{i}.punches.0.control") == control
      expect stored.is_time_near("downloads.{i}.uploaded_at", 1h * (i - 2))
    }
  })
}
