import server/scenarios
import ./scenes { admin, course_body, new_meet, with_server }

with scenarios

test "an organizer adds, changes and removes a course" {
  with_server(() => {
    meet = new_meet()
    id = meet.add_course([31, 32])
    expect meet.organizer.put("/courses/{id}", course_body("Short", [31, 33, 31])).status() == 200
    expect meet.staff.get("/courses").json_at("courses.0.controls") == "[31,33,31]"
    expect meet.organizer.delete("/courses/{id}").status() == 204
    expect meet.staff.get("/courses").int_at("courses.size") == 0
  })
}

test "nobody else sets up an event's courses" {
  with_server(() => {
    (meet, other) = (new_meet(), new_meet("autumn"))
    (id, body) = (meet.add_course([31]), course_body("Long", [32]))
    for client in [meet.staff, meet.jury, admin()] {
      expect client.post("/courses", body).status() == 403
      expect client.put("/courses/{id}", body).status() == 403
      expect client.delete("/courses/{id}").status() == 403
    }

    expect other.organizer.put("/courses/{id}", body).status() == 404
    expect other.organizer.delete("/courses/{id}").status() == 404
    expect other.organizer.get("/courses").int_at("courses.size") == 0
  })
}

test "a course has 1 to 200 controls, with codes from 1 to 65,535" {
  with_server(() => {
    meet = new_meet()
    refused: List<List<Int>> = [[], [0], [65_536], List.filled(201, 31)]
    for controls in refused {
      expect meet.organizer.post("/courses", course_body("Long", controls)).status() == 400
    }

    expect meet.organizer.post("/courses", course_body("Long", List.filled(200, 65_535))).status()
      == 201
  })
}

test "an event can have 500 courses" {
  with_server(() => {
    (meet, other) = (new_meet(), new_meet("autumn"))
    body = course_body("Long", [31])
    for _ in 0..500 { expect meet.organizer.post("/courses", body).status() == 201 }
    expect meet.organizer.post("/courses", body).text_at("error") == "too_many_courses"
    expect other.organizer.post("/courses", body).status() == 201

    _ = meet.jury.post("/lock", "")
    expect meet.organizer.post("/courses", body).text_at("error") == "courses_locked"
  })
}
