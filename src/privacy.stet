// Proves that no reply gives away what its reader may not know of a runner. Nothing calls this
// code. There's a proof for each GET that reads the stored data for someone at an event.
// src/secrets.tests tries the same on the whole server, and finds routes by itself.
import error
import ./conflicts
import ./courses
import ./downloads
import ./entries
import ./events
import ./judging { counts, took }
import ./listing { entry_keys_on, entry_rows, run_keys }
import ./own_result
import ./results
import ./runs { Run }
import ./standings { standings, without_voids }
import ./start_list
import ./starts { true_attempt }
import ./state { State }
import ./voids

// `add_routes` in src/main.stet claims that there's no other route that reads, but the admin's.
// List a new one only once it has a proof.
pub spec fn covers(route: Str) -> Bool {
  route == "GET /courses/:id/results"  // course_results_keeps_secrets
    or route == "GET /courses/:id/starts"     // course_starts_keeps_secrets
    or route == "GET /entries/:id/result"     // explained_keeps_secrets
    or route == "GET /me/result"              // explained_keeps_secrets
    or route == "GET /entries/:id/downloads"  // download_list_keeps_secrets
    or route == "GET /conflicts"              // conflict_list_keeps_secrets
    or route == "GET /entries"                // entry_list_keeps_secrets
    or route == "GET /courses"                // course_list_keeps_secrets
    or route == "GET /voids"                  // void_list_keeps_secrets
    or route == "GET /me"                     // me_keeps_secrets
    or route == "GET /healthz"                // It reads no data.
}

// The results show whether a run counts, its whole seconds if it does, and whether it awaits a
// choice. Two runs that agree on those may differ in everything else.
spec fn have_same_result(
  state: State,
  event: Str,
  course: Str,
  entry: Str,
  one: Run?,
  other: Run?,
) -> Bool {
  run = one else return other is none
  other_run = other else return false
  stored = state.courses.row((event, course)) else return true
  entered = state.entries.row((event, entry)) else return true
  required = without_voids(state, event, stored.controls)
  (attempt, other_attempt) =
    (true_attempt(stored, entered, run), true_attempt(stored, entered, other_run))
  run.has_conflict() == other_run.has_conflict()
    and counts(required, stored.time_limit, attempt)
      == counts(required, stored.time_limit, other_attempt)
    and if counts(required, stored.time_limit, attempt) {
      any seconds: Int { took(attempt, seconds) and took(other_attempt, seconds) }
    } else {
      true
    }
}

// Whether two states differ only in what this user may not know: the people, entries and runs of
// other events, and for a runner, all that lies behind the other runners' results. This doesn't ask
// src/access.stet, or a mistake there would change the rule along with the code.
spec fn differ_only_in_secrets(one: State, other: State, user_id: Str) -> Bool {
  if not identical(one.people.row(user_id), other.people.row(user_id)) { return false }
  user = one.people.row(user_id) else return true
  have_same_set_up(one, other, user.event) and every course: Text, entry: Text {
    (run, other_run) =
      (one.runs.row((user.event, course, entry)), other.runs.row((user.event, course, entry)))
    if user.role is :runner and entry != user_id {
      have_same_result(one, user.event, course, entry, run, other_run)
    } else {
      identical(run, other_run)
    }
  }
}

spec fn have_same_set_up(one: State, other: State, event: Str) -> Bool {
  identical(other, State { ..one, people: other.people, entries: other.entries, runs: other.runs })
    and every entry: Text {
      identical(one.entries.row((event, entry)), other.entries.row((event, entry)))
    }
}

type Outcome<T> = replied(T) | refused(error.Error)

fn outcome<T>(reply: fn() -> T fails error.Error) -> Outcome<T> {
  :replied(reply() catch refusal { return :refused(refusal) })
}

// A refusal can give a secret away too, so those are compared as well.
inline fn keeps_secrets<T>(
  one: State,
  other: State,
  user_id: Str,
  reply: fn(State) -> T fails error.Error,
) -> ProofOnly<Bool> {
  (first, second) = (outcome(() => reply(one)), outcome(() => reply(other)))
  proof_only(not differ_only_in_secrets(one, other, user_id) or identical(first, second))
}

pub fn course_results_keeps_secrets(
  one: State,
  other: State,
  user_id: Str,
  course: Str,
) -> ProofOnly<Bool> fails nothing {
  claim result

  proof secrets_change_no_standings(one, other, user_id)
  keeps_secrets(one, other, user_id, state => results.course_results(state, user_id, course))
}

pub fn course_starts_keeps_secrets(
  one: State,
  other: State,
  user_id: Str,
  course: Str,
) -> ProofOnly<Bool> fails nothing {
  claim result

  proof secrets_change_no_entry_keys(one, other, user_id, course)
  keeps_secrets(one, other, user_id, state => start_list.course_starts(state, user_id, course))
}

pub fn explained_keeps_secrets(
  one: State,
  other: State,
  user_id: Str,
  entry: Str,
) -> ProofOnly<Bool> fails nothing {
  claim result

  proof secrets_change_no_standings(one, other, user_id)
  keeps_secrets(one, other, user_id, state => own_result.explained(state, user_id, entry))
}

pub fn download_list_keeps_secrets(
  one: State,
  other: State,
  user_id: Str,
  entry: Str,
) -> ProofOnly<Bool> fails nothing {
  claim result

  keeps_secrets(one, other, user_id, state => downloads.download_list(state, user_id, entry))
}

pub fn conflict_list_keeps_secrets(one: State, other: State, user_id: Str) -> ProofOnly<Bool>
    fails nothing {
  claim result

  proof secrets_change_no_run_keys(one, other, user_id)
  keeps_secrets(one, other, user_id, state => conflicts.conflict_list(state, user_id))
}

pub fn entry_list_keeps_secrets(one: State, other: State, user_id: Str) -> ProofOnly<Bool>
    fails nothing {
  claim result

  proof secrets_change_no_entries(one, other, user_id)
  keeps_secrets(one, other, user_id, state => entries.entry_list(state, user_id))
}

pub fn course_list_keeps_secrets(one: State, other: State, user_id: Str) -> ProofOnly<Bool>
    fails nothing {
  claim result

  keeps_secrets(one, other, user_id, state => courses.course_list(state, user_id))
}

pub fn void_list_keeps_secrets(one: State, other: State, user_id: Str) -> ProofOnly<Bool>
    fails nothing {
  claim result

  keeps_secrets(one, other, user_id, state => voids.void_list(state, user_id))
}

pub fn me_keeps_secrets(one: State, other: State, user_id: Str) -> ProofOnly<Bool> fails nothing {
  claim result

  keeps_secrets(one, other, user_id, state => events.me(state, user_id))
}

// The rest are lemmas, for the replies that walk a table which differs between the two states.
spec fn same_standings(one: State, other: State, event: Str, course: Str) -> Bool {
  if standings(one, event, course) returns placings
      and standings(other, event, course) returns other_placings {
    identical(placings, other_placings)
  }
}

proof fn secrets_change_no_standings(one: State, other: State, user_id: Str) {
  claim if differ_only_in_secrets(one, other, user_id) and one.people.row(user_id) is some(user) {
    every course: Text { same_standings(one, other, user.event, course) }
  }

  user = one.people.row(user_id) else return
  if not differ_only_in_secrets(one, other, user_id) { return }
  prove every course: Text { same_standings(one, other, user.event, course) } by {
    same_results_rank_alike(one, other, user.event, course)
  }
}

proof fn same_results_rank_alike(one: State, other: State, event: Str, course: Str) {
  require have_same_set_up(one, other, event)
  require every entry: Text {
    identical(one.runs.row((event, course, entry)), other.runs.row((event, course, entry)))
      or have_same_result(
        one,
        event,
        course,
        entry,
        one.runs.row((event, course, entry)),
        other.runs.row((event, course, entry)),
      )
  }

  claim same_standings(one, other, event, course)

  same_members_sorted(
    entry_keys_on(one, event, course),
    entry_keys_on(other, event, course),
    (a, b) => a < b,
  )
}

proof fn secrets_change_no_run_keys(one: State, other: State, user_id: Str) {
  claim if differ_only_in_secrets(one, other, user_id) and one.people.row(user_id) is some(user) {
    identical(run_keys(one, user.event), run_keys(other, user.event))
  }

  user = one.people.row(user_id) else return
  if not differ_only_in_secrets(one, other, user_id) { return }
  same_members_sorted(run_keys(one, user.event), run_keys(other, user.event), (a, b) => a < b)
}

proof fn secrets_change_no_entry_keys(one: State, other: State, user_id: Str, course: Str) {
  claim if differ_only_in_secrets(one, other, user_id) and one.people.row(user_id) is some(user) {
    identical(entry_keys_on(one, user.event, course), entry_keys_on(other, user.event, course))
  }

  user = one.people.row(user_id) else return
  if not differ_only_in_secrets(one, other, user_id) { return }
  same_members_sorted(
    entry_keys_on(one, user.event, course),
    entry_keys_on(other, user.event, course),
    (a, b) => a < b,
  )
}

proof fn secrets_change_no_entries(one: State, other: State, user_id: Str) {
  claim if differ_only_in_secrets(one, other, user_id) and one.people.row(user_id) is some(user) {
    if entry_rows(one, user.event) returns rows
        and entry_rows(other, user.event) returns other_rows {
      identical(rows, other_rows)
    }
  }

  user = one.people.row(user_id) else return
  if not differ_only_in_secrets(one, other, user_id) { return }
  same_members_sorted(
    entry_rows(one, user.event),
    entry_rows(other, user.event),
    (a, b) => a.0 < b.0,
  )
}
