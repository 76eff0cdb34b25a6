// Writes that are sent with a query parameter, which no route reads.
import server/scenarios { anonymous, served_routes, stored_rows }
import ./scenes {
  admin, delay_body, new_race, Race, refusal, time_json, void_body, with_server, Write,
}

with scenarios

test "a write that names a course in its query is refused, and doesn't cover every course" {
  with_server(() => {
    race = new_race()
    Race { meet, long, .. } = race
    ed = race.enter_ed("10:03")

    expect meet.jury.post("/voids?course={long}", void_body(31)).status() == 400
    expect meet.jury.get("/voids").json_at("voids") == "[]"

    delay = delay_body("10:00", 600)
    expect meet.organizer.post("/starts/delay?course={long}", delay).status() == 400
    expect meet.organizer.delete("/entries/{ed}?dry_run=1").status() == 400
    expect meet.jury.get("/entries").json_at("entries.3.start") == time_json("10:03")
    expect meet.jury.get("/courses?x=1").status() == 200
  })
}

test "on every route that writes, any query parameter is refused and changes nothing" {
  set_time_limit(2m)
  query = each("course=1", "dry_run", "x=", "=", "&a=1&b=2", "%zz")
  with_server(() => {
    for (method, route) in served_routes() {
      if method == "GET" { continue }

      race = new_race()
      race.allot(3, "10:00")
      Write { path, body, .. } = race.prepare(method, route)
      officials = [admin(), race.meet.organizer, race.meet.staff, race.meet.jury]
      before = stored_rows()
      for client in officials[..] + [race.ann.client, anonymous()] {
        expect client.call(method, "{path}?{query}", body).status() == 400
      }

      expect stored_rows() == before

      // The query was all that was wrong with it.
      expect officials.count(client => client.call(method, path, body).status() < 300) == 1
    }
  })
}

test "a query is refused ahead of an unknown path or method" {
  with_server(() => {
    jury = new_race().meet.jury
    for (method, path, status) in [("POST", "/nowhere", 404), ("DELETE", "/voids", 405)] {
      expect jury.call(method, path, "").status() == status
      expect refusal(jury.call(method, "{path}?x=1", "")) == "400 unexpected_query"
    }
  })
}

test "a query with no parameter is no reason to refuse a write" {
  query = each("?", "?&")
  with_server(() => {
    expect new_race().meet.jury.post("/lock{query}", "").status() == 201
  })
}

test "a refused write doesn't use up its idempotency key, or get another's reply under it" {
  with_server(() => {
    jury = new_race().meet.jury.with_header("idempotency-key", "the-lock-before-the-first-start")
    for _ in 0..2 {
      expect refusal(jury.post("/lock?x=1", "")) == "400 unexpected_query"
      expect jury.post("/lock", "").status() == 201
    }
  })
}
