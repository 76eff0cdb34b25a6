import tasks
import server/scenarios { kill, Reply, start }
import ./scenes {
  admin, allotted_race, delay_body, new_meet, Race, refusal, SentRun, time_json, time_of, timed_run,
  with_field, with_server,
}

with scenarios

const as_allotted = "Ann 10:00, Bob 10:02, Cy 10:04, Di null; Ed 10:03"
const as_delayed = "Ann 10:00, Bob 10:12, Cy 10:14, Di null; Ed 10:13"

// The start lists are `as_allotted`, unless Di is given this JSON as her start.
fn race_to_delay(di_start: Str = "null") -> Race {
  race = allotted_race(["10:00", "10:02", "10:04"])
  expect race.enter_di(di_start).status() == 201
  _ = race.enter_ed("10:03")
  race
}

fn send_delay(race: Race, body: Str) -> Reply { race.meet.organizer.post("/starts/delay", body) }

// Sends a delay that has to be accepted, and returns its `moved`.
fn moved_by(race: Race, body: Str) -> Int {
  reply = send_delay(race, body)
  expect reply.status() == 200
  reply.int_at("moved")
}

fn receipt(moved: Int, passed_over: List<Text>) -> Text {
  json.object().put("moved", moved).put("passed_over", passed_over).finish()
}

// Long's start list and then Short's. A whole minute on the day of the race is written as "10:05".
fn start_lists(race: Race) -> Text {
  courses = race.ann.client.get("/courses")
  lists = List.filled_by(2, course => {
    listed = race.ann.client.get("/courses/{courses.text_at("courses.{course}.id")}/starts")
    List
      .filled_by(listed.int_at("starts.size"), i => {
        time = listed.json_at("starts.{i}.start").replace(`"`, "")
        clock = time.strip_prefix("2027-05-01T")?.strip_suffix(":00.000Z")
        "{listed.text_at("starts.{i}.name")} {clock else time}"
      })
      .join(", ")
  })

  lists.join("; ")
}

test "a delay moves each start from its time on, changes nothing else, and outlasts a restart" {
  with_server(() => {
    race = race_to_delay()
    var entries = race.meet.staff.get("/entries").body
    for minute in 2..=4 {
      entries = entries.replace(time_of("10:0{minute}"), time_of("10:1{minute}"))
    }

    expect moved_by(race, delay_body("10:02", 600)) == 3
    if each(false, true) {
      kill()
      start([])
    }

    expect start_lists(race) == as_delayed
    expect race.meet.staff.get("/entries").body == entries
  })
}

test "a delay can cover one course, moves its starts each time it's sent, and may move nobody" {
  with_server(() => {
    race = race_to_delay()
    body = `{"from":"2027-05-01T12:02:00+02:00","seconds":600}`
    for _ in 0..2 {
      expect moved_by(race, with_field(body, "course", json.quote(race.long))) == 2
    }

    expect moved_by(race, `{"from":"2027-05-01T10:24:01Z","seconds":60,"course":null}`) == 0
    expect start_lists(race) == "Ann 10:00, Bob 10:22, Cy 10:24, Di null; Ed 10:03"

    expect moved_by(race, with_field(body, "course", "null")) == 3
  })
}

test "a retry under the same idempotency key isn't a new delay" {
  with_server(() => {
    race = race_to_delay()
    organizer = race.meet.organizer.with_header("idempotency-key", "the-hold-at-two-minutes-past")
    for _ in 0..2 {
      expect organizer.post("/starts/delay", delay_body("10:02", 600)).body == receipt(3, [])
    }

    expect start_lists(race) == as_delayed
  })
}

test "a lock doesn't prevent a delay, and runs are timed from the moved starts" {
  with_server(() => {
    race = race_to_delay()
    expect race.meet.jury.post("/lock", "").status() == 201
    expect moved_by(race, delay_body("10:02", 600)) == 3

    punches: [(Int, Text)] = [(31, "10:20"), (32, "10:30"), (33, "10:40")]
    expect race.meet.send(timed_run(2, punches, none, "10:50")).status() == 201
    expect race.meet.send(timed_run(3, punches, "10:13", "10:50")).status() == 201
    expect race.meet.results(race.long) == "1 Cy, 2 Bob, no_download Ann, no_download Di"
    expect race.outcome(race.cy.id) == "valid 2220 from 10:13 by chip"
    expect race.outcome(race.bob.id) == "valid 2280 from 10:12 by allotted"
  })
}

test "a runner whose chip has been read keeps their start and result, and the others move" {
  on_chip: Str? = each(none, "10:01", "10:09")
  with_server(() => {
    race = race_to_delay()
    expect race.read_chip(2, on_chip, "10:45:00").status() == 201
    own = race.bob.client.get("/me/result")
    expect own.text_at("reason") == "over_time"

    expect moved_by(race, delay_body("10:02", 420)) == 2
    expect start_lists(race) == "Ann 10:00, Bob 10:02, Cy 10:11, Di null; Ed 10:10"
    expect race.bob.client.get("/me/result").body == own.body

    expect race.rule_start(race.bob.id, "10:09").status() == 201
    expect race.outcome(race.bob.id) == "valid 2160 from 10:09 by jury"
  })
}

test "a delay lists those whom it passed over, in order of entry" {
  with_server(() => {
    race = allotted_race(["10:00", "10:06", "10:04"])
    Race { meet, long, bob, .. } = race
    di = race.enter_di(time_json("10:02")).text_at("id")
    _ = meet.enter("Flo", long, 6)
    ed = race.enter_ed("10:03")
    for chip in [1, 2, 4, 5, 6] { expect meet.send(SentRun { chip }).status() == 201 }

    on_long = with_field(delay_body("10:02", 600), "course", json.quote(long))
    expect send_delay(race, on_long).body == receipt(1, [bob.id, di])
    expect send_delay(race, delay_body("10:02", 600)).body == receipt(1, [bob.id, di, ed])
    expect send_delay(race, delay_body("10:20", 600)).body == receipt(1, [])
  })
}

test "only an event's own organizer delays its starts" {
  with_server(() => {
    (race, other) = (race_to_delay(), new_meet("autumn"))
    body = delay_body("10:02", 600)
    for client in [race.meet.staff, race.meet.jury, race.ann.client, admin()] {
      expect refusal(client.post("/starts/delay", body)) == "403 not_allowed"
    }

    elsewhere = other.organizer.post("/starts/delay", body)
    expect elsewhere.status() == 200 and elsewhere.int_at("moved") == 0

    on_long = with_field(body, "course", json.quote(race.long))
    expect other.organizer.post("/starts/delay", on_long).status() == 400
    expect start_lists(race) == as_allotted
  })
}

test "a missing or bad value gets 400, and a delay can be from a second to a day" {
  with_server(() => {
    race = race_to_delay()
    no_seconds = json.object().put("from", time_of("10:02")).finish()
    var bodies: List<Text> = [
      no_seconds,
      `{"seconds":600}`,
      `{"from":"10:02","seconds":600}`,
      `{"from":null,"seconds":600}`,
    ]

    for seconds in ["0", "-60", "1.5", "86401", "null", `"600"`] {
      bodies.push(with_field(no_seconds, "seconds", seconds))
    }

    for course in [`""`, `"Long"`, "1", json.quote("x".repeat(40_000))] {
      bodies.push(with_field(delay_body("10:02", 600), "course", course))
    }

    for body in bodies { expect send_delay(race, body).status() == 400 }
    expect start_lists(race) == as_allotted

    expect moved_by(race, delay_body("10:04", 86_400)) == 1
    expect start_lists(race)
      == "Ann 10:00, Bob 10:02, Cy 2027-05-02T10:04:00.000Z, Di null; Ed 10:03"
    expect moved_by(race, delay_body("10:00", 1)) == 4
  })
}

test "a delay that would take one start beyond the year 9999 moves nobody" {
  with_server(() => {
    race = race_to_delay(di_start: `"9999-12-31T23:55:00Z"`)
    before = start_lists(race)
    expect refusal(send_delay(race, delay_body("10:02", 300))) == "409 start_too_late"
    expect start_lists(race) == before

    expect moved_by(race, delay_body("10:02", 299)) == 4
    expect start_lists(race).contains("Bob 2027-05-01T10:06:59.000Z")
    expect start_lists(race).contains("Di 9999-12-31T23:59:59.000Z")

    // A start that stays where it is can't be too late, and is listed like any other.
    di = race.read_chip(4, "10:00").text_at("entry")
    expect send_delay(race, delay_body("10:02", 300)).body == receipt(3, [di])
  })
}

test "two delays that are sent at once both move everyone" {
  with_server(() => {
    race = race_to_delay()
    moved = simulate(only: [], () => {
      tasks.map_index(2, i => moved_by(race, delay_body("10:02", [240, 360][i])))
    })

    expect moved == [3, 3]
    expect start_lists(race) == as_delayed
  })
}

test "a start that's delayed as the chip is read moves before the download, or not at all" {
  with_server(() => {
    race = race_to_delay()
    seen = simulate(only: [], () => tasks.map_index(2, i => {
      if i == 0 { return send_delay(race, delay_body("10:02", 300)).body }

      expect race.read_chip(2, none).status() == 201
      race.outcome(race.bob.id)
    }))

    expect race.outcome(race.bob.id) == seen[1]
    expect seen == [receipt(3, []), "valid 1980 from 10:07 by allotted"]
      or seen == [receipt(2, [race.bob.id]), "valid 2280 from 10:02 by allotted"]
  })
}

test "whatever fails, a delay moves everyone or nobody, and one that was acknowledged is kept" {
  set_time_limit(5m)
  with_server(() => {
    race = race_to_delay()
    reply = simulate(() => send_delay(race, delay_body("10:02", 600)))
    lists = start_lists(race)
    expect lists == as_delayed or (lists == as_allotted and reply.end is not :status(200))
  })
}
