// Helpers for the tests that run the real server on a simulated network, disk and clock.
import json { Json }
import time
import server/scenarios { Reply, TestClient, as_user }
import ./main

pub const admin_token = "the-admin-token-for-tests"

pub fn with_server(scene: fn()) { with_server_on([], scene) }

// The server starts with these files on its disk.
pub fn with_server_on(files: [(Str, [u8])], scene: fn()) {
  scenarios.run(main.main, settings: ["ADMIN_TOKEN={admin_token}"], files: files, scene)
}

pub fn with_token(name: Str, token: Str) -> TestClient {
  as_user(name).with_header("authorization", "Bearer {token}")
}

pub fn admin() -> TestClient { with_token("admin", admin_token) }

// A refusal's status and code, as in "409 already_run".
pub fn refusal(reply: Reply) -> Text { "{reply.status()} {reply.text_at("error")}" }

pub fn appoint(event: Str, name: Str, role: Str) -> Reply {
  admin()
    .post("/events/{event}/officials", json.object().put("name", name).put("role", role).finish())
}

// An event, with a client for each kind of official.
pub data Meet { id: Text, organizer: TestClient, staff: TestClient, jury: TestClient }

pub fn new_meet(name: Str = "spring") -> Meet {
  id = admin().post("/events", json.object().put("name", name).finish()).text_at("id")
  Meet {
    id,
    organizer: official(id, "{name} organizer", "organizer"),
    staff: official(id, "{name} staff", "finish_staff"),
    jury: official(id, "{name} jury", "jury"),
  }
}

fn official(event: Str, name: Str, role: Str) -> TestClient {
  with_token(name, appoint(event, name, role).text_at("token"))
}

pub fn course_body(name: Str, controls: List<Int>) -> Text {
  json.object().put("name", name).put("controls", controls).finish()
}

// Returns the course's id.
pub fn Meet.add_course(self, controls: List<Int>, name: Str = "Long") -> Text {
  @organizer.post("/courses", course_body(name, controls)).text_at("id")
}

pub fn entry_body(name: Str, course: Str, chip: Int) -> Text {
  json.object().put("name", name).put("course", course).put("chip", chip).finish()
}

pub data Runner { id: Text, client: TestClient }

pub fn Meet.enter(self, name: Str, course: Str, chip: Int) -> Runner {
  id = @organizer.post("/entries", entry_body(name, course, chip)).text_at("id")
  Runner {
    id,
    client: with_token(name, @organizer.post("/entries/{id}/token", "").text_at("token")),
  }
}

// A time such as "10:05" or "10:40:00.9" on the day of the race.
pub fn race_time(clock: Str) -> Moment {
  seconds = if clock.count(":") == 1 { ":00" } else { "" }
  time.parse("2027-05-01T{clock}{seconds}Z") else panic("that's a time")
}

// A whole minute on that day, written as the server writes it.
pub fn time_of(clock: Str) -> Text { "2027-05-01T{clock}:00.000Z" }

// The same as JSON, where none is null.
pub fn time_json(clock: Str?) -> Text { json.quote(time_of(clock else return "null")) }

// The body of an upload. These aren't the server's own types, so that a change to those would show.
pub data SentPunch is Json { control: Int, time: Moment }

pub data SentRun is Json {
  chip: Int,
  start: Moment? = none,
  finish: Moment? = none,
  punches: List<SentPunch> = [],
}

pub fn SentRun.body(self) -> Text { json.encode(self) }

pub fn SentRun.earlier_by(self, gap: Duration) -> SentRun {
  SentRun {
    chip: @chip,
    start: @start.map(start => start - gap),
    finish: @finish.map(finish => finish - gap),
    punches: @punches.map(punch => SentPunch { ..punch, time: punch.time - gap }),
  }
}

// A run on the day of the race. Each punch is a control and a time, as in (31, "10:10").
pub fn timed_run(
  chip: Int,
  punches: [(Int, Text)],
  start: Str? = "10:00",
  finish: Str? = "10:40",
) -> SentRun {
  SentRun {
    chip,
    start: start.map(race_time),
    finish: finish.map(race_time),
    punches: punches.map(((control, clock)) => SentPunch { control, time: race_time(clock) }),
  }
}

// A run from 10:00 that takes this many seconds, with a punch in each of its first.
pub fn quick_run(chip: Int, controls: [Int], seconds: Int) -> SentRun {
  start = race_time("10:00")
  punches = List.filled_by(controls.size, i => {
    SentPunch { control: controls[i], time: start + 1s * (i + 1) }
  })

  SentRun { chip, start, finish: start + 1s * seconds, punches }
}

pub fn Meet.send(self, run: SentRun) -> Reply { @staff.post("/downloads", run.body()) }

pub fn Meet.upload(self, chip: Int, controls: [Int], seconds: Int) -> Reply {
  @send(quick_run(chip, controls, seconds))
}

pub fn void_body(control: Int, reason: Str = "Its battery was flat.") -> Text {
  json.object().put("control", control).put("reason", reason).finish()
}

pub fn Meet.void(self, control: Int) -> Reply { @jury.post("/voids", void_body(control)) }

pub fn choice_body(
  download: Int,
  out_of: Int,
  reason: Str = "The other read was cut short.",
) -> Text {
  json.object().put("download", download).put("out_of", out_of).put("reason", reason).finish()
}

pub fn Meet.choose(self, entry: Str, download: Int, out_of: Int) -> Reply {
  @jury.post("/entries/{entry}/choices", choice_body(download, out_of))
}

pub fn rename_body(name: Str, reason: Str = "Misspelt on the form.") -> Text {
  json.object().put("name", name).put("reason", reason).finish()
}

// A course's results on one line, as in "1 Ann, 1 Bo, not_ranked Cy".
pub fn Meet.results(self, course: Str) -> Text {
  reply = @staff.get("/courses/{course}/results")
  lines = List.filled_by(reply.int_at("results.size"), i => {
    status = reply.text_at("results.{i}.status")
    label = if status == "ranked" { reply.json_at("results.{i}.place") } else { status }
    "{label} {reply.text_at("results.{i}.name")}"
  })

  lines.join(", ")
}

// An event whose juror is Jo. Ann, Bob and Cy have chips 1 to 3, and are entered on `long`, whose
// controls are 31, 32 and 33.
pub data Race { meet: Meet, long: Text, ann: Runner, bob: Runner, cy: Runner }

pub fn new_race() -> Race {
  var meet = new_meet()
  meet.jury = official(meet.id, "Jo", "jury")
  long = meet.add_course([31, 32, 33])
  (ann, bob, cy) =
    (meet.enter("Ann", long, 1), meet.enter("Bob", long, 2), meet.enter("Cy", long, 3))
  Race { meet, long, ann, bob, cy }
}

// Long is timed from its start list, with a limit of 40 minutes. Ann, Bob and Cy have these starts.
pub fn allotted_race(starts: [Str] = ["10:00", "10:00", "10:00"]) -> Race {
  race = new_race()
  expect race.put_long("timing", `"allotted"`).status() == 200
  expect race.put_long("time_limit", "2400").status() == 200
  for i, clock in starts { race.allot(i + 1, clock) }
  race
}

// Adds a field to a body. The value is JSON.
pub fn with_field(body: Str, name: Str, value: Str) -> Text {
  body.trim_suffix("}") + ",{json.quote(name)}:{value}" + "}"
}

// Edits the entry of Ann, Bob or Cy, to give it this JSON as its start.
pub fn Race.put_start(self, chip: Int, start: Str) -> Reply {
  (id, name) = ([@ann.id, @bob.id, @cy.id][chip - 1], ["Ann", "Bob", "Cy"][chip - 1])
  @meet.organizer.put("/entries/{id}", with_field(entry_body(name, @long, chip), "start", start))
}

pub fn Race.allot(self, chip: Int, clock: Str) {
  expect @put_start(chip, time_json(clock)).status() == 200
}

pub fn delay_body(from: Str, seconds: Int) -> Text {
  json.object().put("from", time_of(from)).put("seconds", seconds).finish()
}

// Edits Long, to give it this JSON as its `timing` or its `time_limit`.
pub fn Race.put_long(self, field: Str, value: Str) -> Reply {
  body = with_field(course_body("Long", [31, 32, 33]), field, value)
  @meet.organizer.put("/courses/{@long}", body)
}

// Enters Di with chip 4, and this JSON as her start.
pub fn Race.enter_di(self, start: Str) -> Reply {
  @meet.organizer.post("/entries", with_field(entry_body("Di", @long, 4), "start", start))
}

// Adds Short, whose one control is 31, and enters Ed on it with chip 5. Returns his id.
pub fn Race.enter_ed(self, clock: Str) -> Text {
  on_short = entry_body("Ed", @meet.add_course([31], "Short"), 5)
  entered = @meet.organizer.post("/entries", with_field(on_short, "start", time_json(clock)))
  expect entered.status() == 201
  entered.text_at("id")
}

// Uploads a run with 31 punched at 10:10, 32 at 10:20 and 33 at 10:30.
pub fn Race.read_chip(
  self,
  chip: Int,
  start: Str?,
  finish: Str? = "10:40",
  controls: [Int] = [31, 32, 33],
) -> Reply {
  punches = controls.map(control => (control, "10:{control - 30}0"))
  @meet.send(timed_run(chip, punches, start, finish))
}

pub fn start_ruling_body(clock: Str, reason: Str = "The start was held up.") -> Text {
  json.object().put("start", time_of(clock)).put("reason", reason).finish()
}

pub fn Race.rule_start(self, entry: Str, clock: Str) -> Reply {
  @meet.jury.post("/entries/{entry}/start-rulings", start_ruling_body(clock))
}

// A runner's own result on one line, as in "valid 2400 from 10:00 by chip".
pub fn Race.outcome(self, entry: Str) -> Text {
  own = @meet.jury.get("/entries/{entry}/result")
  start = own.json_at("start").trim_prefix(`"2027-05-01T`).trim_suffix(`:00.000Z"`)
  source = own.json_at("start_source").replace(`"`, "")
  "{own.text_at("reason")} {own.json_at("seconds")} from {start} by {source}"
}

// A body that the route can read, so that a request gets as far as its handler.
pub fn body_for(method: Str, route: Str, course: Str) -> Text {
  match "{method} {route}" {
    "POST /events" => `{"name":"Autumn Cup"}`
    "POST /events/:event/officials" => `{"name":"Jan","role":"jury"}`
    "POST /courses" | "PUT /courses/:id" => course_body("Longer", [31, 32, 33])
    "POST /entries" => entry_body("Di", course, 4)
    "PUT /entries/:id" => entry_body("Ann", course, 1)
    "POST /starts/delay" => delay_body("10:00", 600)
    "POST /downloads" => quick_run(2, [31], 600).body()
    "POST /voids" => void_body(32)
    "POST /entries/:id/choices" => choice_body(1, out_of: 1)
    "POST /entries/:id/renames" => rename_body("Anne")
    "POST /entries/:id/start-rulings" => start_ruling_body("10:00")
    else => ""
  }
}

// `id` is what stands for any `:id` in the path.
pub data Write { id: Text, path: Text, body: Text }

// Readies a new race for a write that this route will accept from the right caller.
pub fn Race.prepare(self, method: Str, route: Str) -> Write {
  _ = @meet.upload(1, [31, 32, 33], 2_400)
  id = if route.starts_with("/events") {
    @meet.staff.get("/me").text_at("id")
  } else if route.starts_with("/courses") {
    @meet.add_course([31], "Spare")
  } else if method == "DELETE" {
    @cy.id
  } else {
    @ann.id
  }

  path = route.replace(":event", @meet.id).replace(":id", id)
  Write { id, path, body: body_for(method, route, @long) }
}
