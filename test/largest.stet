// Takes the built server through a course with as many runners and punches as its limits allow,
// with a kill partway, and then through an event with as many voids, and one with as many courses
// and the longest record that a runner can have. It also delays the starts of a full event.
import exec
import json { Json }
import settings
import tasks
import web

const admin_token = "the-admin-token-for-this-script"
const runners = 20_000
const control_count = 200
const punch_count = 1_000

data Made is Json { id: Text }
data Issued is Json { token: Text }
data Receipt is Json { download: Int }
data Voided is Json { control: Int, reason: Text }
data Voids is Json { voids: List<Voided> }
data Punch is Json { control: Int, time: Moment }
data Download is Json { chip: Int, start: Moment, finish: Moment, punches: List<Punch> }
data Line is Json { name: Text, place: Int?, seconds: Int? }
data Results is Json { results: List<Line> }
data Starter is Json { name: Text, start: Moment }
data StartList is Json { starts: List<Starter> }
data Entries is Json { entries: List<Made> }
data Delayed is Json { moved: Int, passed_over: List<Text> }
data Ruled is Json { reason: Text }

data Record is Json {
  downloads: List<Receipt>,
  choices: List<Ruled>,
  renames: List<Ruled>,
  start_rulings: List<Ruled>,
}

data Lock is Json { locked_by: Text }
data Courses is Json { courses: List<Made>, lock: Lock? }
data Explained is Json { name: Text, explanation: Text }

// Starts the server, and waits until it says that it's ready.
fn start() -> exec.Child {
  program = settings.program("PROGRAM") else panic("PROGRAM isn't set")
  options = exec.Start {
    output: :pipe,
    error: :discard,
    settings: [exec.EnvVar { name: "ADMIN_TOKEN", value: admin_token }],
    overrides: exec.any_environment(),
  }

  :started(server) = exec.start(program, options) else panic("the server didn't start")
  if Exec.stream(server, :output)?.next() is none { panic("the server didn't start") }
  server
}

fn client(url: Url, token: Str) -> web.Client {
  web.Client { site: web.site(url), auth: web.bearer_from_secret(copy token, url) }
}

fn new_event(url: Url) -> Text {
  client(url, admin_token).post_json<Made>("/events", json.object().put("name", "Cup").finish()).id
}

fn official(url: Url, event: Str, role: Str) -> web.Client {
  body = json.object().put("name", role).put("role", role).finish()
  client(url, client(url, admin_token).post_json<Issued>("/events/{event}/officials", body).token)
}

// Each control is punched five times. A lower chip is faster, but an odd one misses control 100.
fn download(chip: Int) -> Download {
  start_time = Moment.from_seconds(1_800_000_000)
  punches = List.filled_by(punch_count, i => {
    control = i / 5 + 1
    Punch {
      control: if control == 100 and chip % 2 == 1 { 999 } else { control },
      time: start_time + 1s * i,
    }
  })

  Download { chip, start: start_time, finish: start_time + 1s * (punch_count + chip), punches }
}

// The highest chip is allotted the first start. Everyone leaves early, and so is timed by chip.
fn allotted_start(chip: Int) -> Moment {
  Moment.from_seconds(1_800_000_001) + 1s * (runners - chip)
}

fn check_start_list(reader: web.Client, course: Str) {
  began = Clock.monotonic()
  listed = reader.get_json<StartList>("/courses/{course}/starts").starts
  Log.line("the start list took {Clock.monotonic() - began}")
  expected = List.filled_by(runners, i => {
    Starter { name: "runner {runners - i}", start: allotted_start(runners - i) }
  })

  if listed != expected { panic("the start list is wrong") }
}

// Checks that every `step`th chip is ranked, in order, and that nobody else is.
fn check_results(reader: web.Client, course: Str, step: Int) {
  began = Clock.monotonic()
  lines = reader.get_json<Results>("/courses/{course}/results").results
  Log.line("the results took {Clock.monotonic() - began}")
  if lines.size != runners { panic("a runner is missing") }
  for i, line in lines {
    chip = (i + 1) * step
    is_right = if chip <= runners {
      line == Line { name: "runner {chip}", place: i + 1, seconds: punch_count + chip }
    } else {
      line.place is none
    }

    if not is_right { panic("a result is wrong") }
  }
}

// Returns false if the server refuses the void.
fn try_void(jury: web.Client, void: Voided) -> Bool {
  request = web.Request { method: "POST", body: :json(json.encode(void)) }
  :response(response) = jury.send("/voids", request) else panic("a void got no response")
  if response.status is not (201 | 409) { panic("a void went wrong") }
  response.status == 201
}

// Voids course after course with the longest reasons, until the server takes no more. All that it
// has taken has to stay readable.
fn check_most_voids(url: Url) {
  event = new_event(url)
  (organizer, jury) = (official(url, event, "organizer"), official(url, event, "jury"))
  reason = "🧭".repeat(2_000)
  var accepted = List<Voided>()
  for first in 1..=65_535 by control_count {
    controls = List.filled_by(min(control_count, 65_536 - first), i => first + i)
    _ = organizer.post_json<Made>(
      "/courses",
      json.object().put("name", "Faulty").put("controls", controls).finish(),
    )

    voids = controls.map(control => Voided { control, reason })
    is_taken = tasks.map_index(voids.size, max_tasks: 32, i => try_void(jury, voids[i]))
    for i, void in voids {
      if is_taken[i] { accepted.push(void) }
    }

    listed = jury.request("/voids", web.Request { max_body: 1 << 30 }).parse_json<Voids>()
    if listed.voids != accepted { panic("a void isn't on record") }
    if is_taken.has(false) { break }
  }

  if accepted.size < 1_000 { panic("a void was refused too soon") }
}

// Locks 500 courses, and then gives a runner on one of them every download and ruling that they
// can have.
fn check_longest_record(url: Url) {
  event = new_event(url)
  organizer = official(url, event, "organizer")
  (staff, jury) = (official(url, event, "finish_staff"), official(url, event, "jury"))
  (name, reason) = ("🧭".repeat(200), "🧭".repeat(2_000))
  controls = List.filled_by(control_count, i => i + 1)
  course = json.object().put("name", name).put("controls", controls).finish()
  for _ in 0..500 { _ = organizer.post_json<Made>("/courses", course) }

  lock = jury.request("/lock", web.Request { method: "POST" }).parse_json<Lock>()
  listed = staff.get_json<Courses>("/courses")
  if listed.courses.size != 500 or listed.lock != lock { panic("the locked courses aren't listed") }

  entry = json.object().put("name", "Ann").put("course", listed.courses[0].id).put("chip", 2)
  id = organizer.post_json<Made>("/entries", entry.finish()).id
  for i in 1..=20 {
    run = download(2)
    _ = staff.post_json<Receipt>("/downloads", json.encode(Download {
      ..run,
      finish: run.start + 1s * (970 + i),
    }))

    _ = jury.post_json<Ruled>(
      "/entries/{id}/start-rulings",
      json.object().put("start", run.start - 1s * i).put("reason", reason).finish(),
    )

    _ = jury.post_json<Ruled>(
      "/entries/{id}/renames",
      json.object().put("name", name).put("reason", reason).finish(),
    )
  }

  choice = json.object().put("download", 20).put("out_of", 20).put("reason", reason).finish()
  for _ in 0..100 { _ = jury.post_json<Ruled>("/entries/{id}/choices", choice) }

  record =
    jury.request("/entries/{id}/downloads", web.Request { max_body: 1 << 30 }).parse_json<Record>()
  if (record.downloads.size, record.choices.size, record.renames.size) != (20, 100, 20) {
    panic("part of a runner's record is missing")
  }

  if record.start_rulings.size != 20 { panic("a start ruling is missing") }

  own = jury.get_json<Explained>("/entries/{id}/result")
  if own.name != name or not own.explanation.contains("control 200 timed after the finish") {
    panic("a runner's result is wrong")
  }
}

// Fills an event with runners who have the longest names, since a delay saves each entry whole.
// Returns their course.
fn enter_starters(organizer: web.Client) -> Text {
  course = organizer.post_json<Made>("/courses", `{"name":"Held up","controls":[31]}`).id
  name = "🧭".repeat(200)
  _ = tasks.map_index(runners, max_tasks: 32, i => {
    entry = json.object().put("name", name).put("course", course).put("chip", i + 1)
    organizer.post_json<Made>("/entries", entry.put("start", allotted_start(i + 1)).finish())
  })

  course
}

fn delay_everyone(organizer: web.Client, course: Text?) {
  body = json.object().put("from", allotted_start(runners)).put("seconds", 86_400)
  began = Clock.monotonic()
  delayed = organizer.post_json<Delayed>("/starts/delay", body.put("course", course).finish())
  Log.line("the delay took {Clock.monotonic() - began}")
  if delayed != Delayed { moved: runners, passed_over: [] } {
    panic("a delay didn't move everyone")
  }
}

// Every chip has been read. The key is always the same, so a second call needs the reply to be
// kept.
fn pass_over_everyone(organizer: web.Client) {
  body = json.object().put("from", allotted_start(runners)).put("seconds", 600).finish()
  headers: [(Str, Str)] = [("idempotency-key", "the-delay-that-passes-over-everyone")]
  request = web.Request { method: "POST", headers, body: :json(body) }
  began = Clock.monotonic()
  delayed = organizer.request("/starts/delay", request).parse_json<Delayed>()
  Log.line("passing over everyone took {Clock.monotonic() - began}")
  ids = organizer.get_json<Entries>("/entries").entries.map(entry => entry.id)
  if ids.size != runners or delayed != Delayed { moved: 0, passed_over: ids } {
    panic("a delay didn't pass over everyone")
  }
}

fn check_delayed(reader: web.Client, course: Str, delay: Duration) {
  reply = reader.request("/courses/{course}/starts", web.Request { max_body: 1 << 30 })
  starts = reply.parse_json<StartList>().starts.map(starter => starter.start)
  if starts != List.filled_by(runners, i => allotted_start(runners - i) + delay) {
    panic("a delayed start is wrong")
  }
}

fn main() {
  url = settings.url("URL") else panic("URL isn't set")
  var server = start()
  event = new_event(url)
  organizer = official(url, event, "organizer")
  staff = official(url, event, "finish_staff")
  jury = official(url, event, "jury")
  controls = List.filled_by(control_count, i => i + 1)
  course = organizer.post_json<Made>(
    "/courses",
    json.object()
      .put("name", "Long")
      .put("controls", controls)
      .put("timing", "allotted")
      .put("time_limit", 604_800)
      .finish(),
  ).id

  _ = tasks.map_index(runners, max_tasks: 32, i => {
    entry = json.object().put("name", "runner {i + 1}").put("course", course).put("chip", i + 1)
    _ = organizer.post_json<Made>("/entries", entry.put("start", allotted_start(i + 1)).finish())
    staff.post_json<Receipt>("/downloads", json.encode(download(i + 1)))
  })

  check_results(staff, course, step: 2)
  _ = jury.post_json<Voided>(
    "/voids",
    json.object().put("control", 100).put("reason", "It was stolen.").finish(),
  )

  pass_over_everyone(organizer)
  delayer = official(url, new_event(url), "organizer")
  held_up = enter_starters(delayer)
  delay_everyone(delayer, none)
  delay_everyone(delayer, held_up)

  _ = exec.stop(server, :kill, 0s)
  server = start()
  check_results(staff, course, step: 1)
  pass_over_everyone(organizer)
  check_start_list(staff, course)
  check_delayed(delayer, held_up, 48h)
  check_most_voids(url)
  check_longest_record(url)
  if exec.stop(server, :term, 10s) is not :exited(0) { panic("the server didn't stop cleanly") }
}
