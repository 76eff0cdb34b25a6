import server/scenarios { kill, start, wait }
import ./scenes { admin, course_body, new_meet, new_race, Race, with_server }

with scenarios

test "only the jury locks its event's courses, and the lock is final" {
  with_server(() => {
    (Race { meet, ann, .. }, other) = (new_race(), new_meet("autumn"))
    for client in [meet.organizer, meet.staff, ann.client, admin()] {
      expect client.post("/lock", "").status() == 403
    }

    expect ann.client.get("/courses").json_at("lock") == "null"
    locked = meet.jury.post("/lock", "")
    expect locked.status() == 201 and locked.text_at("locked_by") == "Jo"
    again = meet.jury.post("/lock", "")
    expect again.status() == 409 and again.text_at("error") == "already_locked"

    juror = meet.jury.get("/me").text_at("id")
    expect admin().delete("/events/{meet.id}/officials/{juror}").status() == 204
    wait(1h)
    kill()
    start([])
    listed = ann.client.get("/courses")
    expect listed.json_at("lock") == locked.body and listed.is_time_near("lock.locked_at", -1h)

    expect other.jury.get("/courses").json_at("lock") == "null"
    elsewhere = other.add_course([31, 32])
    expect other.organizer.put("/courses/{elsewhere}", course_body("Long", [31])).status() == 200
  })
}
