// The route for a course's start list. It shows what was allotted, and reads no run.
import error
import json { Json }
import server/http { Request, SignedIn }
import server/verbs { Verbs }
import ./access
import ./listing { entry_keys_on }
import ./standings { is_entered }
import ./state { database, State }

pub fn add_routes(edit router: http.Router<Text>) { router.read("GET /courses/:id/starts", list) }

pub data Starter { entry: Text, name: Text, start: Moment? }
Starter is Json { writes_null = true }

pub data StartList is Json { course: Text, name: Text, starts: List<Starter> }

fn list(caller: SignedIn<Text>, request: Request, id: Str) -> StartList {
  database.read(request, state => course_starts(state, caller.id, id))
}

// The earliest come first and those with no start last, and otherwise they're in order of entry.
spec fn is_listed_above(one: Starter, other: Starter) -> Bool {
  if one.start == other.start { return one.entry < other.entry }
  start = one.start else return false
  other_start = other.start else return true
  start < other_start
}

pub fn course_starts(state: State, user_id: Str, course: Str) -> StartList {
  // Everyone at the course's event gets its start list, and nobody else does.
  claim succeeds
    == (state.people.row(user_id) is some(user)
      and state.courses.row((user.event, course)) is not none)

  // Everyone who is entered on the course is listed, and nobody else is.
  claim if succeeds and state.people.row(user_id) is some(user) {
    every entry: Text {
      result.starts.any(each => each.entry == entry) == is_entered(state, user.event, course, entry)
    }
  }

  claim if succeeds and state.people.row(user_id) is some(user) {
    every listed in result.starts {
      state.entries.row((user.event, listed.entry)) is some(entry)
        and listed.name == entry.name
        and listed.start == entry.start
    }
  }

  // Nobody is above themselves, so this also says that nobody is listed twice.
  claim if succeeds {
    every j in 0..result.starts.size {
      every i in 0..j { is_listed_above(result.starts[i], result.starts[j]) }
    }
  }

  event = access.viewer(state, user_id).event
  stored = error.found(state.courses.get((event, course)))
  starters = entry_keys_on(state, event, course).map(key => starter(state, key))
  StartList { course, name: stored.name, starts: starters.sorted_by(sort_key) }
}

fn starter(state: State, key: (Text, Text)) -> Starter {
  entry = state.entries.get(key) else panic("only entries are listed")
  Starter { entry: key.1, name: entry.name, start: entry.start }
}

fn sort_key(listed: Starter) -> (Bool, Int) {
  (listed.start is none, listed.start?.micros() else 0)
}
