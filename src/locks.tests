import server/scenarios { kill, start, wait }
import ./scenes { admin, course_body, entry_body, new_meet, new_race, Race, refusal, with_server }

with scenarios

test "only the jury locks its event's courses, and the lock is final" {
  with_server(() => {
    (Race { meet, ann, .. }, other) = (new_race(), new_meet("autumn"))
    for client in [meet.organizer, meet.staff, ann.client, admin()] {
      expect client.post("/lock", "").status() == 403
    }

    expect ann.client.get("/courses").json_at("lock") == "null"
    locked = meet.jury.post("/lock", "")
    expect locked.status() == 201 and locked.text_at("locked_by") == "Jo"
    expect refusal(meet.jury.post("/lock", "")) == "409 already_locked"

    juror = meet.jury.get("/me").text_at("id")
    expect admin().delete("/events/{meet.id}/officials/{juror}").status() == 204
    wait(1h)
    kill()
    start([])
    listed = ann.client.get("/courses")
    expect listed.json_at("lock") == locked.body and listed.is_time_near("lock.locked_at", -1h)

    expect other.jury.get("/courses").json_at("lock") == "null"
    elsewhere = other.add_course([31, 32])
    expect other.organizer.put("/courses/{elsewhere}", course_body("Long", [31])).status() == 200
  })
}

test "once the courses are locked, only a void changes which controls they require" {
  with_server(() => {
    Race { meet, long, cy, .. } = new_race()
    (short, organizer) = (meet.add_course([31, 33], "Short"), meet.organizer)
    _ = meet.jury.post("/lock", "")
    refused = [
      organizer.put("/courses/{long}", course_body("Long", [31, 33])),
      organizer.post("/courses", course_body("Easy", [31])),
      organizer.delete("/courses/{short}"),
      organizer.delete("/courses/{long}"),
    ]

    for reply in refused { expect refusal(reply) == "409 courses_locked" }
    expect organizer.delete("/courses/nowhere").status() == 404
    expect organizer.put("/courses/{long}", course_body("Longer", [31, 32, 33])).status() == 200
    expect organizer.post("/entries", entry_body("Di", long, 4)).status() == 201
    expect organizer.put("/entries/{cy.id}", entry_body("Cy", short, 3)).status() == 200

    expect meet.upload(2, [31, 33], 2_400).status() == 201
    expect meet.results(long) == "no_download Ann, not_ranked Bob, no_download Di"
    expect meet.void(32).status() == 201
    expect meet.results(long) == "1 Bob, no_download Ann, no_download Di"
    expect meet.jury.get("/courses/{long}/results").int_at("results.0.seconds") == 2_400
  })
}

test "the jury can still lock after a download, and the lock is then the reason for a refusal" {
  with_server(() => {
    Race { meet, long, .. } = new_race()
    _ = meet.upload(1, [31, 33], 2_400)
    expect meet.jury.post("/lock", "").status() == 201
    expect refusal(meet.organizer.put("/courses/{long}", course_body("Long", [31, 33])))
      == "409 courses_locked"
    expect refusal(meet.organizer.delete("/courses/{long}")) == "409 courses_locked"
  })
}
