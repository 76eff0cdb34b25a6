// The route for a course's results, which everyone at the event sees. They mustn't say why a run
// doesn't count: that's for src/own_result.stet.
import error
import json { Json }
import server/http { Request, SignedIn }
import server/verbs { Verbs }
import ./access
import ./judging { Control, counts, took }
import ./ranking { Placing }
import ./standings { is_entered, standings, stored_attempt, without_voids }
import ./starts { true_attempt }
import ./state { database, State }

pub fn add_routes(edit router: http.Router<Text>) { router.read("GET /courses/:id/results", list) }

pub type Status = ranked | not_ranked | no_download

// What everyone at the event sees of a runner.
pub data Line {
  entry: Text,
  name: Text,
  status: Status,
  place: Int?,
  seconds: Int?,
  has_conflict: Bool,
}

Line is Json { writes_null = true }

pub data Results is Json {
  course: Text,
  name: Text,
  voided_controls: List<Control>,
  results: List<Line>,
}

// Whether all but the place is what the stored rows say of this runner.
spec fn is_true_line(state: State, event: Str, course: Str, line: Line) -> Bool {
  entry = state.entries.row((event, line.entry)) else return false
  stored = state.courses.row((event, course)) else return false
  if entry.course != course or line.name != entry.name { return false }

  run = state.runs.row((event, course, line.entry))
    else return line.status is :no_download and line.seconds is none and not line.has_conflict
  attempt = true_attempt(stored, entry, run)
  line.has_conflict == run.has_conflict()
    and if counts(without_voids(state, event, stored.controls), stored.time_limit, attempt) {
      line.status is :ranked and line.seconds is some(seconds) and took(attempt, seconds)
    } else {
      line.status is :not_ranked and line.seconds is none
    }
}

spec fn is_faster(one: Line, other: Line) -> Bool {
  one.seconds is some(time)
    and if other.seconds is some(other_time) { time < other_time } else { true }
}

// From the starts that they're timed from, with nothing rounded.
spec fn was_quicker(state: State, event: Str, course: Str, one: Str, other: Str) -> Bool {
  micros_taken(state, event, course, one) is some(time)
    and micros_taken(state, event, course, other) is some(other_time)
    and time < other_time
}

spec fn micros_taken(state: State, event: Str, course: Str, entry: Str) -> Int? {
  attempt = try stored_attempt(state, event, course, entry)
  (try attempt.finish).micros() - (try attempt.start).micros()
}

// Whether this runner finished over 12 hours before they were due to start on an `allotted` course,
// and the jury has said nothing of their start.
spec fn ran_before_the_race(state: State, event: Str, course: Str, entry: Str) -> Bool {
  state.courses.row((event, course))?.timing == :allotted
    and state.entries.row((event, entry))?.start is some(allotted)
    and state.runs.row((event, course, entry)) is some(run)
    and run.start_rulings.size == 0
    and run.counted().readout.finish is some(finish)
    and allotted.micros() - finish.micros() > 43_200 * 1_000_000
}

pub fn line(state: State, event: Str, placing: Placing) -> Line {
  id = placing.competitor.entry
  entry = state.entries.get((event, id)) else panic("only entries are placed")
  key = entry.run_key(event, id)
  status: Status = if placing.place is not none {
    :ranked
  } else if state.runs.has(key) {
    :not_ranked
  } else {
    :no_download
  }

  Line {
    entry: id,
    name: entry.name,
    status,
    place: placing.place,
    seconds: placing.competitor.seconds,
    has_conflict: state.runs.read(key, run => run.has_conflict()) == true,
  }
}

fn list(caller: SignedIn<Text>, request: Request, id: Str) -> Results {
  database.read(request, state => course_results(state, caller.id, id))
}

pub fn course_results(state: State, user_id: Str, course: Str) -> Results {
  // Everyone at the course's event gets its results, and nobody else does.
  claim succeeds
    == (state.people.row(user_id) is some(user)
      and state.courses.row((user.event, course)) is not none)

  // Everyone who is entered on the course is listed once, and nobody else is.
  claim if succeeds and state.people.row(user_id) is some(user) {
    every entry: Text {
      result.results.any(line => line.entry == entry)
        == is_entered(state, user.event, course, entry)
    }
  }

  claim if succeeds { result.results.all_distinct(line => line.entry) }

  claim if succeeds and state.people.row(user_id) is some(user) {
    every line in result.results { is_true_line(state, user.event, course, line) }
  }

  claim if succeeds {
    every line in result.results {
      if line.status is :ranked {
        line.place is some(place)
          and place == 1 + result.results.count(other => is_faster(other, line))
      } else {
        line.place is none
      }
    }
  }

  // The fastest come first and the unranked last, and otherwise they're in order of entry.
  claim if succeeds {
    every j in 0..result.results.size {
      every i in 0..j {
        is_faster(result.results[i], result.results[j])
          or (result.results[i].seconds == result.results[j].seconds
            and result.results[i].entry < result.results[j].entry)
      }
    }
  }

  // Nobody is placed ahead of a runner who was as fast or faster, even by a fraction of a second.
  claim if succeeds and state.people.row(user_id) is some(user) {
    every one in result.results {
      every other in result.results {
        if one.place is some(place) and other.place is some(other_place) and place < other_place {
          was_quicker(state, user.event, course, one.entry, other.entry)
        }
      }
    }
  }

  // A run that was left on the chip from an earlier day takes nobody's place.
  claim if succeeds and state.people.row(user_id) is some(user) {
    every line in result.results {
      if ran_before_the_race(state, user.event, course, line.entry) { line.place is none }
    }
  }

  claim if succeeds
      and state.people.row(user_id) is some(user)
      and state.courses.row((user.event, course)) is some(stored) {
    every control: Control {
      result.voided_controls.has(control)
        == (stored.controls.has(control) and state.voids.row((user.event, control)) is not none)
    }
  }

  event = access.viewer(state, user_id).event
  stored = error.found(state.courses.get((event, course)))
  placings = standings(state, event, course)
  Results {
    course,
    name: stored.name,
    voided_controls: Set.of(stored.controls)
      .keys()
      .filter(control => state.voids.has((event, control))),
    results: placings.map(placing => line(state, event, placing)),
  }
}
