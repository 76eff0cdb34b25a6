import server/scenarios
import ./scenes { new_meet, with_server }

with scenarios

test "each course ranks its own valid runs by time" {
  with_server(() => {
    meet = new_meet()
    (long, short) = (meet.add_course([31, 32]), meet.add_course([31], "Short"))
    for i, name in ["Ann", "Bo", "Cy", "Di", "Ed", "Flo"] { _ = meet.enter(name, long, i + 1) }
    _ = meet.enter("Gus", short, 7)
    _ = meet.upload(1, [32, 31], 100)
    _ = meet.upload(2, [31, 32], 700)
    _ = meet.upload(3, [31, 99, 32], 600)
    _ = meet.upload(4, [31, 31, 32], 600)
    _ = meet.upload(6, [31, 32], 599)
    _ = meet.upload(6, [31, 32], 599)
    _ = meet.upload(7, [31], 50)
    expect meet.results(long) == "1 Flo, 2 Cy, 2 Di, 4 Bo, not_ranked Ann, no_download Ed"
    expect meet.results(short) == "1 Gus"
    expect meet.jury.get("/courses/{short}/results").text_at("name") == "Short"
    expect meet.jury.get("/courses/{long}/results").int_at("results.0.seconds") == 599
  })
}

test "a runner sees the reason for their own status, and nobody else's" {
  with_server(() => {
    (meet, other) = (new_meet(), new_meet("autumn"))
    course = meet.add_course([31, 32, 31])
    (ann, bo) = (meet.enter("Ann", course, 1), meet.enter("Bo", course, 2))
    expect ann.client.get("/me/result").text_at("reason") == "no_download"

    _ = meet.upload(1, [31, 32], 600)
    _ = meet.upload(2, [31, 32, 31], 700)
    own = ann.client.get("/me/result")
    expect own.text_at("status") == "not_ranked" and own.text_at("reason") == "mispunch"
    expect own.text_at("explanation")
      == "Control 31 (number 3 of 3 required) wasn't punched between control 32 and the finish."
    expect meet.jury.get("/entries/{ann.id}/result").body == own.body
    expect bo.client.get("/me/result").int_at("place") == 1

    expect bo.client.get("/entries/{ann.id}/result").status() == 403
    expect other.jury.get("/entries/{ann.id}/result").status() == 404
    expect other.jury.get("/courses/{course}/results").status() == 404
  })
}

test "each way of failing has its reason" {
  (times, reason) = each(
    ("", "no_start"),
    (`,"start":"2027-03-01T08:00:00Z"`, "no_finish"),
    (`,"start":"2027-03-01T08:00:00Z","finish":"2027-03-01T07:00:00Z"`, "finish_not_after_start"),
    (`,"start":"2027-03-01T08:00:00Z","finish":"2027-03-01T09:00:00Z"`, "mispunch"),
  )

  with_server(() => {
    meet = new_meet()
    ann = meet.enter("Ann", meet.add_course([31]), 1)
    _ = meet.staff.post("/downloads", `{"chip":1,"punches":[]` + times + "}")
    expect ann.client.get("/me/result").text_at("reason") == reason
  })
}
