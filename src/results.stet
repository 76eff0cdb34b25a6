// The routes for a course's results, and for the reason behind one runner's.
import error
import format
import json { Json }
import server/http { Request, SignedIn }
import server/verbs { Verbs }
import ./access { Viewer }
import ./judging { Control, judge, Verdict }
import ./ranking { Placing }
import ./standings { required_controls, standings }
import ./state { database, State }

pub fn add_routes(edit router: http.Router<Text>) {
  router.read("GET /courses/:id/results", list)
  router.read("GET /entries/:id/result", show)
  router.read("GET /me/result", show_own)
}

type Status = ranked | not_ranked | no_download

// What everyone at the event sees of a runner. It mustn't say why a run doesn't count.
data Line {
  entry: Text,
  name: Text,
  status: Status,
  place: Int?,
  seconds: Int?,
  has_conflict: Bool,
}

Line is Json { writes_null = true }

data Results is Json {
  course: Text,
  name: Text,
  voided_controls: List<Control>,
  results: List<Line>,
}

fn line(state: State, event: Str, placing: Placing) -> Line {
  id = placing.competitor.entry
  entry = state.entries.get((event, id)) else panic("only entries are placed")
  key = (event, entry.course, id)
  status: Status = if placing.place is not none {
    :ranked
  } else if state.runs.has(key) {
    :not_ranked
  } else {
    :no_download
  }

  Line {
    entry: id,
    name: entry.name,
    status,
    place: placing.place,
    seconds: placing.competitor.seconds,
    has_conflict: state.runs.read(key, run => run.has_conflict()) == true,
  }
}

fn list(caller: SignedIn<Text>, request: Request, id: Str) -> Results {
  database.read(request, state => {
    viewer = access.viewer(state, caller.id)
    course = error.found(state.courses.get(viewer.key(id)))
    placings = standings(state, viewer.event, id)
    Results {
      course: id,
      name: course.name,
      voided_controls: Set.of(course.controls)
        .keys()
        .filter(control => state.voids.has((viewer.event, control))),
      results: placings.map(placing => line(state, viewer.event, placing)),
    }
  })
}

type Reason = valid | no_download | no_start | no_finish | finish_not_after_start | mispunch

// What the runner and the officials see.
data Explained {
  result: format.Flat<Line>,
  course: Text,
  required_controls: List<Control>,
  reason: Reason,
  explanation: Text,
}

Explained is Json { writes_null = true }

fn show(caller: SignedIn<Text>, request: Request, id: Str) -> Explained {
  database.read(request, state => explained(state, access.viewer(state, caller.id), id))
}

fn show_own(caller: SignedIn<Text>, request: Request) -> Explained {
  show(caller, request, caller.id)
}

fn explained(state: State, viewer: Viewer, id: Str) -> Explained {
  (entry, run) = access.record(state, viewer, id)
  course = state.courses.get(viewer.key(entry.course)) else panic("every entry has a course")
  required = required_controls(state, viewer.event, course.controls)
  placings = standings(state, viewer.event, entry.course)
  placing =
    placings.first_where(each => each.competitor.entry == id) else panic("every entry is placed")
  (reason, explanation) =
    explain(required, run.map(found => judge(required, found.counted().readout)))
  Explained {
    result: format.Flat(line(state, viewer.event, placing)),
    course: entry.course,
    required_controls: required,
    reason,
    explanation,
  }
}

fn explain(required: [Control], verdict: Verdict?) -> (Reason, Text) {
  judged = verdict else return (:no_download, "The chip hasn't been read yet.")
  match judged {
    :valid(_) => (:valid, "Every required control was punched in order.")
    :no_start => (:no_start, "The chip has no start time.")
    :no_finish => (:no_finish, "The chip has no finish time.")
    :finish_not_after_start =>
      (:finish_not_after_start, "The finish time isn't after the start time.")
    :mispunch(found) => {
      previous = if found == 0 { "the start" } else { "control {required[found - 1]}" }
      (
        :mispunch,
        "Control {required[found]} (number {found + 1} of {required.size} required) wasn't punched between {previous} and the finish.",
      )
    }
  }
}
