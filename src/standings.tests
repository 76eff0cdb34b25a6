// Takes the server and the model in src/model.tests through the same steps, and compares all that
// they say of the results after each one.
import json
import random
import server/scenarios { kill, Reply, start, TestClient }
import ./model { ChipTimes, Limit, PunchTime, Reading, Route, Small, StartTime }
import ./scenes {
  course_body, entry_body, Meet, new_meet, race_time, rename_body, SentPunch, SentRun, with_field,
  with_server,
}

with scenarios

type EventIndex = Int where 0 <= it < 2
type CourseIndex = Int where 0 <= it < 2
type RunnerIndex = Int where 0 <= it < 4

// How many more downloads a juror says they saw than there are.
type Miscount = Int where -1 <= it <= 1

type Step =
  | upload(RunnerIndex, Reading)
  | choose(RunnerIndex, Small, Miscount)
  | void(Small)
  | lock
  | reroute(CourseIndex, Route)
  | set_timing(CourseIndex, is_allotted: Bool)
  | set_limit(CourseIndex, Limit?)
  | allot(RunnerIndex, StartTime?)
  | delay(from: StartTime, seconds: Small, course: CourseIndex?)
  | move(RunnerIndex, CourseIndex)
  | edit_name(RunnerIndex, Small)
  | rename(RunnerIndex, Small)
  | rule_start(RunnerIndex, StartTime)
  | restart

type Steps = List<(EventIndex, Step)> where it.size <= 30

// An event on the server, beside its model.
data Pair { meet: Meet, runners: List<TestClient>, model: model.Event }

// Every event has the same chips and controls, so that a mix-up between two would show.
fn set_up(name: Str, routes: [Route; 2]) -> Pair {
  meet = new_meet(name)
  courses = List.filled_by(2, i => {
    id = meet.add_course(codes(routes[i]), "c{i}")
    model.Course { id, name: "c{i}", route: routes[i] }
  })

  var pair = Pair { meet, runners: [], model: model.Event { courses, runners: [] } }
  for i, course in [0, 0, 0, 1] {
    runner = meet.enter("{name} r{i}", courses[course].id, i + 1)
    pair.runners.push(runner.client)
    pair.model.runners.push(model.Runner { id: runner.id, name: "{name} r{i}", course })
  }

  pair
}

fn codes(route: [Small]) -> List<Int> { route.map(control => Int(control)) }

fn at(ms: Int) -> Moment { race_time("10:00") + 1ms * ms }

fn ms_json(ms: Int?) -> Text { json.encode(at(ms else return "null")) }

fn sent(runner: RunnerIndex, reading: Reading) -> SentRun {
  SentRun {
    chip: runner + 1,
    start: reading.times.start.map(at),
    finish: reading.times.finish.map(at),
    punches: reading.punches.map(((control, time)) => SentPunch { control, time: at(time.ms) }),
  }
}

// Whatever the model says, the request mustn't change a byte of the result of anyone whose chip has
// been read.
fn Pair.organizer_sends(self, method: Str, path: Str, body: Str) -> Reply {
  results = @runners.map(runner => runner.get("/me/result"))
  reply = @meet.organizer.call(method, path, body)
  for i, earlier in results {
    if earlier.text_at("status") == "no_download" { continue }
    expect @runners[i].get("/me/result").body == earlier.body
  }

  reply
}

// Returns the reply's status.
fn Pair.organizer_puts(self, path: Str, body: Str) -> Int {
  @organizer_sends("PUT", path, body).status()
}

// Sets one field of a course to this JSON, and returns the reply's status.
fn Pair.put_course(self, index: Size, field: Str, value: Str) -> Int {
  course = @model.courses[index]
  body = with_field(course_body(course.name, codes(course.route)), field, value)
  @organizer_puts("/courses/{course.id}", body)
}

fn Pair.take_step(edit self, step: Step) {
  match step {
    :upload(runner, reading) => {
      reply = @meet.send(sent(runner, reading))
      expect reply.status() == @model.upload(runner, reading)
    }
    :choose(runner, number, miscount) => {
      out_of = @model.runners[runner].readings.size + miscount
      reply = @meet.choose(@model.runners[runner].id, number, out_of)
      expect reply.status() == @model.choose(runner, number, out_of)
    }
    :void(control) => expect @meet.void(control).status() == @model.void(control)
    :lock => expect @meet.jury.post("/lock", "").status() == @model.lock()
    :reroute(course, route) => {
      body = course_body(@model.courses[course].name, codes(route))
      status = @organizer_puts("/courses/{@model.courses[course].id}", body)
      expect status == @model.reroute(course, route)
    }
    :set_timing(course, is_allotted) => {
      status = @put_course(course, "timing", if is_allotted { `"allotted"` } else { `"chip"` })
      expect status == @model.set_timing(course, is_allotted)
    }
    :set_limit(course, limit) => {
      status = @put_course(course, "time_limit", limit.map(seconds => "{seconds}") else "null")
      expect status == @model.set_limit(course, limit)
    }
    :allot(runner, time) => {
      entered = @model.runners[runner]
      body = entry_body(entered.name, @model.courses[entered.course].id, runner + 1)
      status =
        @organizer_puts("/entries/{entered.id}", with_field(body, "start", ms_json(time?.ms)))
      expect status == @model.allot(runner, time)
    }
    :delay(from, seconds, course) => {
      body = json.object()
        .put("from", at(from.ms))
        .put("seconds", seconds)
        .put("course", course.map(index => copy @model.courses[index].id))
      reply = @organizer_sends("POST", "/starts/delay", body.finish())
      expect reply.body == json.encode(@model.delay(from, seconds, course))
    }
    :move(runner, course) => {
      body = entry_body(@model.runners[runner].name, @model.courses[course].id, runner + 1)
      status = @organizer_puts("/entries/{@model.runners[runner].id}", body)
      expect status == @model.move(runner, course)
    }
    :edit_name(runner, n) => {
      body = entry_body("name {n}", @model.courses[@model.runners[runner].course].id, runner + 1)
      status = @organizer_puts("/entries/{@model.runners[runner].id}", body)
      expect status == @model.edit_name(runner, "name {n}")
    }
    :rename(runner, n) => {
      reply =
        @meet.jury.post("/entries/{@model.runners[runner].id}/renames", rename_body("name {n}"))
      expect reply.status() == @model.rename(runner, "name {n}")
    }
    :rule_start(runner, time) => {
      body = json.object().put("start", at(time.ms)).put("reason", "Held up").finish()
      reply = @meet.jury.post("/entries/{@model.runners[runner].id}/start-rulings", body)
      expect reply.status() == @model.rule_start(runner, time)
    }
    :restart => {
      kill()
      start([])
    }
  }
}

fn Pair.compare(self) {
  for i, course in @model.courses {
    reply = @runners[0].get("/courses/{course.id}/results")
    expect reply.json_at("results") == json.encode(@model.lines(i))

    var voided = List<Small>()
    for control in course.route {
      if @model.voided.has(control) { voided.push_unique(control) }
    }

    expect reply.json_at("voided_controls") == json.encode(voided)

    (listed, starters) = (@runners[0].get("/courses/{course.id}/starts"), @model.start_list(i))
    expect listed.int_at("starts.size") == starters.size
    for n, starter in starters {
      expect listed.text_at("starts.{n}.entry") == starter.id
      expect listed.json_at("starts.{n}.start") == ms_json(starter.allotted)
    }
  }

  for i in 0..@runners.size { @compare_runner(i) }

  conflicts = @meet.jury.get("/conflicts")
  expect conflicts.int_at("conflicts.size") == @model.runners.count(runner => runner.has_conflict)
  expect @model.runners.all(runner => conflicts.contains(runner.id) == runner.has_conflict)
}

fn Pair.compare_runner(self, index: Size) {
  runner = @model.runners[index]
  (outcome, required) = (@model.outcome(runner), @model.required(runner.course))
  own = @runners[index].get("/me/result")
  expect @model.lines(runner.course).has(json.decode<model.Line>(own.body))
  expect own.text_at("entry") == runner.id
  expect own.text_at("course") == @model.courses[runner.course].id
  expect own.json_at("required_controls") == json.encode(required)
  expect own.text_at("reason") == outcome.reason
  timed_from = @model.start(runner)
  expect own.json_at("start") == ms_json(timed_from.map(((ms, _)) => ms))
  expect own.json_at("start_source")
    == (timed_from.map(((_, source)) => json.quote(source)) else "null")
  if outcome.explanation is some(explanation) { expect own.text_at("explanation") == explanation }

  expect @meet.jury.get("/entries/{runner.id}/result").body == own.body

  record = @runners[index].get("/entries/{runner.id}/downloads")
  expect record.int_at("downloads.size") == runner.readings.size
  if not runner.readings.is_empty() { expect record.int_at("counted") == runner.chosen + 1 }
  expect record.int_at("renames.size") == runner.earlier_names.size
  for i, name in runner.earlier_names { expect record.text_at("renames.{i}.from") == name }
  expect record.int_at("start_rulings.size") == runner.ruled_starts.size
  for i, time in runner.ruled_starts {
    expect record.json_at("start_rulings.{i}.start") == ms_json(time.ms)
  }
}

// Calls `notice` with the model of each event after each step.
fn play(routes: [Route; 2], steps: [(EventIndex, Step)], notice: fn(model.Event)) {
  with_server(() => {
    var pairs = [set_up("spring", routes), set_up("autumn", routes)]
    for (event, step) in steps {
      pairs[event].take_step(step)
      for pair in pairs {
        pair.compare()
        notice(pair.model)
      }
    }
  })
}

test "results agree with a plain model after every step" (routes: [Route; 2], steps: Steps) {
  set_time_limit(5m)
  play(routes, steps, _ => {})
}

test "they agree on a punch at each edge of each kind of run" {
  reading = Reading { times: each(ChipTimes.all), punches: [(1, each(PunchTime.all))] }
  play([[1], [1]], [(0, :upload(0, reading))], _ => {})
}

test "they agree on which punch a mispunch's explanation mentions" {
  // The second visit to control 1 is missed unless both punches are there, and within the run.
  times: [PunchTime] = [:before_zero, :at_zero, :at_a_minute, :after_a_minute]
  punches: List<(Small, PunchTime)> = [(each(1, 2), each(times)), (1, each(times))]
  play([[1, 1], [1]], [(0, :upload(0, Reading { times: :minute, punches }))], _ => {})
}

test "they agree on each allotted start, with each kind of run and of timing" {
  reading = Reading { times: each(ChipTimes.all), punches: [(1, :early)] }
  steps: List<(EventIndex, Step)> = [
    (0, :set_timing(0, each(false, true))),
    (0, :allot(0, each(StartTime.all))),
    (0, :upload(0, reading)),
  ]

  play([[1], [1]], steps, _ => {})
}

test "they agree on a run from half a day before its allotted start, and after a ruling on it" {
  reading = Reading { times: each(:minute, :two_minutes), punches: [(each(1, 2), :early)] }
  steps: List<(EventIndex, Step)> = [
    (0, :set_timing(0, true)),
    (0, :set_limit(0, each(59, 60))),
    (0, :allot(0, each(:half_a_day_later, :just_past_that))),
    (0, :upload(0, reading)),
    (0, :rule_start(0, :at_zero)),
  ]

  play([[1], [1]], steps, _ => {})
}

test "they agree on a delay from each time, before and after a chip is read" {
  reading = Reading { times: :no_start, punches: [(1, :late)] }
  course: CourseIndex? = each(none, 0, 1)
  delay: Step = :delay(from: each(StartTime.all), seconds: 2, course: course)
  var steps = List<(EventIndex, Step)>()
  for event in 0..2 {
    for runner in 0..4 {
      steps.push((event, :allot(runner, StartTime.all[3 - runner])))
    }
  }

  steps += [(0, delay), (0, :upload(1, reading)), (0, delay), (0, :upload(2, reading)), (0, delay)]
  play([[1], [1]], steps, _ => {})
}

// Generated steps are few, and seldom fill a course. These are mostly uploads and choices.
fn busy_step(edit rng: random.Rng) -> Step {
  runner = rng.below(4)
  if rng.below(20) == 0 { return :void(rng.below(3) + 1) }
  if rng.below(20) == 0 { return :edit_name(runner, rng.below(3) + 1) }
  if rng.below(20) == 0 { return :rename(runner, rng.below(3) + 1) }
  if rng.below(20) == 0 { return :choose(runner, 1, rng.below(3) - 1) }
  if rng.below(3) == 0 { return :choose(runner, rng.below(3) + 1, 0) }

  // Random punches seldom make a valid run, so half of the chips show a clean one, apart from the
  // time of one punch.
  if rng.below(2) == 0 {
    time = PunchTime.all[rng.below(PunchTime.all.size)]
    clean: List<(Small, PunchTime)> = [(1, :late), (2, time), (1, :early), (3, :middle)]
    return :upload(runner, Reading { times: ChipTimes.all[rng.below(5)], punches: clean })
  }

  var punches = List<(Small, PunchTime)>()
  for _ in 0..5 {
    punches.push((rng.below(3) + 1, PunchTime.all[rng.below(PunchTime.all.size)]))
  }

  :upload(runner, Reading { times: ChipTimes.all[rng.below(ChipTimes.all.size)], punches })
}

test "they also agree on busy days, which have every reason, a tie and a conflict" {
  set_time_limit(5m)
  var rng = random.new(1), seen = Set<Text>()
  for day in 0..20 {
    var steps = List<(EventIndex, Step)>()

    // On the last few days a run can also be over time, or old.
    if day >= 16 {
      steps += [(0, :set_timing(0, true)), (0, :set_limit(0, 60)), (0, :allot(0, :just_past_that))]
    }

    // Chance seldom ranks all three runners on a course, so half of the days begin that way.
    if day % 2 == 0 {
      for runner in 0..3 {
        punches: List<(Small, PunchTime)> = [(1, :early), (2, :middle), (1, :late)]
        steps.push((0, :upload(runner, Reading { times: ChipTimes.all[rng.below(6)], punches })))
      }
    }

    for _ in 0..30 { steps.push((rng.below(2), busy_step(edit rng))) }
    play([[1, 2, 1], [2, 3]], steps, event => {
      for runner in event.runners { seen.add(event.outcome(runner).reason) }
      lines = event.lines(0)
      if lines.count(line => line.place == 1) > 1 { seen.add("tie") }
      if lines.any(line => line.place == 3) { seen.add("third place") }
      if lines.any(line => line.has_conflict) { seen.add("conflict") }
    })
  }

  expect seen.keys().sorted().join(" ")
    == "conflict finish_not_after_start mispunch no_download no_finish no_start old_run over_time third place tie valid"
}

test "they agree on busy days with a start list, where each kind of start is in time and over it" {
  set_time_limit(5m)
  var rng = random.new(2), seen = Set<Text>()
  for day in 0..16 {
    var steps: List<Step> = [:set_timing(day % 2, true), :set_limit(0, 60), :set_limit(1, 59)]
    for runner in 1..4 { steps.push(:allot(runner, StartTime.all[rng.below(3)])) }
    for i in 0..24 {
      ruling: Step = :rule_start(rng.below(4), StartTime.all[rng.below(StartTime.all.size)])
      steps.push(if i > 12 and i % 3 == 0 { ruling } else { busy_step(edit rng) })
    }

    play([[1], [3]], steps.map(step => (0, step)), event => {
      for runner in event.runners {
        if event.start(runner) is some((_, source)) {
          seen.add("{source} {event.outcome(runner).reason}")
        }
      }
    })
  }

  for source in ["jury", "allotted", "chip"] {
    expect seen.has("{source} valid") and seen.has("{source} over_time")
  }
}
