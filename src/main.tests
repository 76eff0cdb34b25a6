// Tests of the whole server: races, crashes, and every route as every kind of caller.
import json
import tasks
import server/access_test { Customer }
import server/request_search
import server/scenarios { TestClient }
import ./scenes {
  admin, appoint, choice_body, course_body, delay_body, entry_body, new_meet, new_race, Race,
  rename_body, start_ruling_body, time_json, void_body, with_field, with_server, with_token,
}

with scenarios

test "two desks that upload the same download at once store it once" {
  with_server(() => {
    meet = new_meet()
    ann = meet.enter("Ann", meet.add_course([31]), 1)
    statuses = simulate(only: [], () => tasks.map_index(3, _ => meet.upload(1, [31], 600).status()))
    expect statuses.sorted() == [200, 200, 201]
    expect ann.client.get("/entries/{ann.id}/downloads").int_at("downloads.size") == 1
  })
}

test "a course that's edited as its first download arrives changes before it, or not at all" {
  with_server(() => {
    meet = new_meet()
    course = meet.add_course([31, 32])
    _ = meet.enter("Ann", course, 1)
    statuses = simulate(only: [], () => tasks.map_index(2, i => {
      if i == 0 { return meet.upload(1, [31], 600).status() }
      meet.organizer.put("/courses/{course}", course_body("Long", [31])).status()
    }))

    outcome = (statuses[0], statuses[1], meet.results(course))
    expect outcome == (201, 200, "1 Ann") or outcome == (201, 409, "not_ranked Ann")
  })
}

test "a course that's edited as the jury locks it changes before the lock, or not at all" {
  with_server(() => {
    meet = new_meet()
    course = meet.add_course([31, 32])
    replies = simulate(only: [], () => tasks.map_index(2, i => {
      if i == 0 {
        return meet.organizer.put("/courses/{course}", course_body("Long", [31]))
      }

      expect meet.jury.post("/lock", "").status() == 201
      meet.jury.get("/courses")
    }))

    expect meet.jury.get("/courses").body == replies[1].body
    outcome = "{replies[0].status()} {replies[1].json_at("courses.0.controls")}"
    expect outcome == "200 [31]" or outcome == "409 [31,32]"
  })
}

test "whatever fails, what was acknowledged is kept, and a retry doesn't save it twice" {
  set_time_limit(5m)
  with_server(() => {
    meet = new_meet()
    course = meet.add_course([31, 32])
    ann = meet.enter("Ann", course, 1)
    replies = simulate(() => tasks.map_index(2, i => {
      if i == 0 { meet.upload(1, [31], 600) } else { meet.void(32) }
    }))

    downloads = "/entries/{ann.id}/downloads"
    if replies[0].end is :status(201) {
      expect ann.client.get(downloads).int_at("downloads.size") == 1
    }

    if replies[1].end is :status(201) { expect ann.client.get("/voids").int_at("voids.size") == 1 }

    _ = meet.upload(1, [31], 600)
    _ = meet.void(32)
    expect ann.client.get(downloads).int_at("downloads.size") == 1
    expect ann.client.get("/voids").int_at("voids.size") == 1
    expect meet.results(course) == "1 Ann"
  })
}

test "an invisible name or reason gets the same refusal as a blank one" {
  invisible = each("\u{200B}", "\u{200C}", "\u{200D}", "\u{FEFF} \u{2060}")
  with_server(() => {
    Race { meet, long, ann, cy, .. } = new_race()
    _ = meet.upload(1, [31, 32, 33], 2_400)

    // The text goes in place of the question mark.
    requests: List<(TestClient, Text, Text, Text)> = [
      (meet.jury, "POST", "/voids", void_body(32, "?")),
      (meet.jury, "POST", "/entries/{ann.id}/choices", choice_body(1, 1, "?")),
      (meet.jury, "POST", "/entries/{ann.id}/renames", rename_body("?")),
      (meet.jury, "POST", "/entries/{ann.id}/renames", rename_body("Anne", "?")),
      (meet.jury, "POST", "/entries/{ann.id}/start-rulings", start_ruling_body("10:00", "?")),
      (meet.organizer, "POST", "/courses", course_body("?", [31])),
      (meet.organizer, "PUT", "/courses/{long}", course_body("?", [31])),
      (meet.organizer, "POST", "/entries", entry_body("?", long, 4)),
      (meet.organizer, "PUT", "/entries/{ann.id}", entry_body("?", long, 1)),
      (meet.organizer, "PUT", "/entries/{cy.id}", entry_body("?", long, 3)),
      (admin(), "POST", "/events", `{"name":"?"}`),
      (admin(), "POST", "/events/{meet.id}/officials", `{"name":"?","role":"jury"}`),
    ]

    for (client, method, path, body) in requests {
      reply = client.call(method, path, body.replace("?", invisible))
      expect reply.status() == 400
      expect reply.body == client.call(method, path, body.replace("?", " ")).body
    }

    expect meet.jury.get("/voids").json_at("voids") == "[]"
    entered = meet.organizer.post("/entries", entry_body("A{invisible}B", long, 4))
    expect entered.status() == 201
    expect meet.jury.get("/entries").text_at("entries.3.name") == "A{invisible}B"
  })
}

// An event with someone in each role, and something for every route to show.
fn set_up_event(name: Str) -> Customer {
  meet = new_meet(name)
  course = meet.add_course([31, 32, 33], "{name} long")
  short = meet.add_course([31], "{name} short")
  _ = meet.organizer.put("/courses/{short}", course_body("{name} short", [33]))
  runner = meet.enter("{name} runner", course, 1)
  late = meet.enter("{name} starter", course, 2)
  allotted = with_field(entry_body("{name} late starter", course, 2), "start", time_json("10:00"))
  _ = meet.organizer.put("/entries/{late.id}", allotted)
  delay = with_field(delay_body("10:00", 60), "course", json.quote(course))
  _ = meet.organizer.post("/starts/delay", delay)
  for seconds in [600, 500] { _ = meet.upload(1, [31], seconds) }
  _ = meet.jury.post("/entries/{runner.id}/choices", choice_body(1, 2, "{name} choice"))
  _ = meet.jury.post("/entries/{runner.id}/renames", rename_body("{name} winner", "{name} slip"))
  _ = meet.jury.post(
    "/entries/{runner.id}/start-rulings",
    start_ruling_body("10:00", "{name} delay"),
  )
  _ = meet.enter("{name} rival", course, 3)
  for seconds in [400, 300] { _ = meet.upload(3, [31, 33], seconds) }
  _ = meet.jury.post("/voids", void_body(32, "{name} fault"))

  spare = appoint(meet.id, "{name} spare", "organizer")
  dismissal = admin().new_request("DELETE", "/events/{meet.id}/officials/{spare.text_at("id")}", "")
  Customer {
    people: [meet.organizer, meet.jury, meet.staff, runner.client],
    staff: [admin()],
    staff_only: ["/events/*"],
    refused: [
      (meet.organizer, "POST /voids"),
      (meet.organizer, "POST /lock"),
      (meet.staff, "POST PUT DELETE /* except /downloads"),
      (
        meet.jury,
        "POST PUT DELETE /* except /lock /voids /entries/:id/choices /entries/:id/renames /entries/:id/start-rulings",
      ),
      (runner.client, "POST PUT DELETE /*"),
    ],
    leavers: [(with_token("{name} spare", spare.text_at("token")), dismissal)],
  }
}

test "each route keeps events apart" {
  set_time_limit(5m)
  access_test.run(with_server, set_up_event)
}

test "no sequence of requests breaks a rule" (seed: request_search.Seed) {
  set_time_limit(5m)
  request_search.run(with_server, seed, set_up_event)
}
