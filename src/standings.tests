// Compares the server's results with a plain model of the spec, which calls none of its code.
import json
import server/scenarios { kill, start }
import ./scenes { new_meet, with_server }

// There are few of each, so that repeats, ties and valid runs are common.
type Small = Int where 1 <= it <= 3
type Codes = List<Small> where it.size <= 5
data Reading { punched: Codes, minutes: Small }
type Step = upload(Small, Reading) | void(Small) | choose(Small, Small) | restart
type Steps = List<Step> where it.size <= 20

data ModelRunner { readings: List<Reading> = [], chosen: Int = 0 }

// Tries every subset of the punches.
fn has_in_order(punched: [Small], required: [Small]) -> Bool {
  for subset in 0..(1 << punched.size) {
    var kept = List<Small>()
    for i, control in punched {
      if ((subset >> i) & 1) == 1 { kept.push(control) }
    }

    if kept == required { return true }
  }

  false
}

fn model_results(runners: [ModelRunner], required: [Small]) -> Text {
  var ranked = List<Text>(), others = List<Text>()
  for minutes in 1..=3 {
    place = ranked.size + 1
    for i, runner in runners {
      reading = runner.readings.get(runner.chosen) else continue
      if reading.minutes == minutes and has_in_order(reading.punched, required) {
        ranked.push("{place} r{i}")
      }
    }
  }

  for i, runner in runners {
    if ranked.any(line => line.ends_with("r{i}")) { continue }
    others.push(if runner.readings.is_empty() { "no_download r{i}" } else { "not_ranked r{i}" })
  }

  (ranked + others).join(", ")
}

test "results agree with a plain model after every step" (first: Small, rest: Codes, steps: Steps)
    with scenarios {
  set_time_limit(2m)
  with_server(() => {
    var required: List<Small> = [first], runners = List.filled(3, ModelRunner {})
    required.extend(rest.first_items(2))
    meet = new_meet()
    course = meet.add_course(required.map(control => Int(control)))
    entries = List.filled_by(3, i => meet.enter("r{i}", course, i + 1).id)
    for step in steps {
      match step {
        :upload(chip, reading) => {
          is_new = not runners[chip - 1].readings.has(reading)
          reply =
            meet.upload(chip, reading.punched.map(control => Int(control)), reading.minutes * 60)
          expect reply.status() == if is_new { 201 } else { 200 }
          if is_new { runners[chip - 1].readings.push(reading) }
        }
        :void(control) => {
          reply = meet.jury.post(
            "/voids",
            json.object().put("control", control).put("reason", "Flat").finish(),
          )
          expect reply.status() == if required.has(control) { 201 } else { 409 }
          required.retain(other => other != control)
        }
        :choose(chip, number) => {
          exists = number <= runners[chip - 1].readings.size
          body = json.object().put("download", number).put("reason", "Better").finish()
          reply = meet.jury.post("/entries/{entries[chip - 1]}/choices", body)
          expect reply.status() == if exists { 201 } else { 409 }
          if exists { runners[chip - 1].chosen = number - 1 }
        }
        :restart => {
          kill()
          start([])
        }
      }

      expect meet.results(course) == model_results(runners, required)
    }
  })
}
