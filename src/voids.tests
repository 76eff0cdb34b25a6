import server/scenarios { anonymous, wait }
import ./scenes { admin, new_meet, new_race, void_body, with_server }

with scenarios

test "a void reranks every course that visits the control, in its own event alone" {
  with_server(() => {
    (meet, other) = (new_meet(), new_meet("autumn"))
    (long, short) = (meet.add_course([31, 32, 33, 32]), meet.add_course([32, 34], "Short"))
    _ = meet.add_course([31], "Easy")
    for i, name in ["Ann", "Bo", "Cy", "Di"] { _ = meet.enter(name, long, i + 1) }
    ed = meet.enter("Ed", short, 5)
    _ = meet.upload(1, [31, 32, 33, 32], 700)
    _ = meet.upload(2, [31, 33], 600)
    _ = meet.upload(3, [31], 500)
    _ = meet.upload(5, [34], 300)
    elsewhere = other.add_course([32])
    _ = other.enter("Flo", elsewhere, 1)
    _ = other.upload(1, [], 100)
    expect meet.results(long) == "1 Ann, not_ranked Bo, not_ranked Cy, no_download Di"
    originals = ed.client.get("/entries/{ed.id}/downloads").body

    expect meet.void(32).json_at("courses") == json.encode([long, short])
    _ = meet.upload(4, [31, 33], 650)
    expect meet.results(long) == "1 Bo, 2 Di, 3 Ann, not_ranked Cy"
    expect meet.results(short) == "1 Ed"
    expect ed.client.get("/me/result").json_at("required_controls") == "[34]"
    expect ed.client.get("/me/result").text_at("reason") == "valid"
    expect ed.client.get("/courses/{short}/results").json_at("voided_controls") == "[32]"
    expect ed.client.get("/entries/{ed.id}/downloads").body == originals
    expect ed.client.get("/voids").json_at("voids.0.courses") == json.encode([long, short])
    expect other.results(elsewhere) == "not_ranked Flo"
    expect other.jury.get("/voids").int_at("voids.size") == 0
  })
}

test "voiding the control between two visits to another leaves both visits required" {
  with_server(() => {
    meet = new_meet()
    course = meet.add_course([31, 32, 31])
    for i, name in ["Ann", "Bo"] { _ = meet.enter(name, course, i + 1) }
    _ = meet.upload(1, [31], 500)
    _ = meet.upload(2, [31, 31], 600)
    _ = meet.void(32)
    expect meet.results(course) == "1 Bo, not_ranked Ann"
  })
}

test "a void outlasts the only course that visited its control, and covers one that's added later" {
  with_server(() => {
    race = new_race()
    (meet, short) = (race.meet, race.meet.add_course([34], "Short"))
    expect meet.void(34).status() == 201
    expect meet.organizer.delete("/courses/{short}").status() == 204
    expect meet.jury.get("/voids").json_at("voids.0.courses") == "[]"

    late = meet.add_course([34, 34], "Late")
    expect meet.jury.get("/voids").json_at("voids.0.courses") == json.encode([late])

    di = meet.enter("Di", late, 4)
    _ = race.read_chip(4, "10:00", controls: [])
    expect race.outcome(di.id) == "valid 2400 from 10:00 by chip"
    expect di.client.get("/me/result").json_at("required_controls") == "[]"
  })
}

test "only the jury voids a control" {
  with_server(() => {
    meet = new_meet()
    ann = meet.enter("Ann", meet.add_course([32]), 1)
    for client in [admin(), meet.organizer, meet.staff, ann.client] {
      expect client.post("/voids", void_body(32)).status() == 403
    }

    expect anonymous().post("/voids", void_body(32)).status() == 401
    expect meet.jury.get("/voids").int_at("voids.size") == 0
  })
}

test "a void needs a reason, which outlasts a second void and the juror's dismissal" {
  with_server(() => {
    meet = new_meet()
    ann = meet.enter("Ann", meet.add_course([32]), 1)
    for body in [`{"control":32}`, void_body(32, " \n")] {
      expect meet.jury.post("/voids", body).status() == 400
    }

    expect meet.void(23).text_at("error") == "unknown_control"
    expect meet.void(32).status() == 201
    expect meet.jury.post("/voids", void_body(32, "It was stolen.")).text_at("error")
      == "already_void"
    juror = meet.jury.get("/me").text_at("id")
    expect admin().delete("/events/{meet.id}/officials/{juror}").status() == 204

    wait(1h)
    voids = ann.client.get("/voids")
    expect voids.text_at("voids.0.reason") == "Its battery was flat."
    expect voids.text_at("voids.0.ruled_by") == "spring jury"
    expect voids.is_time_near("voids.0.ruled_at", -1h)
  })
}
