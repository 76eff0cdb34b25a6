// The stored data. The rules that every change to it has to follow are in src/state_rules.stet.
part state_rules

import error
import json
import unicode
import server/saved_state { Tx }
import server/store
import ./judging { ChipTime, Control, TimeLimit }
import ./rulings { Lock, Ruling }
import ./runs { Run }
import ./starts { true_start }

// The library's role for whoever holds ADMIN_TOKEN. Everyone else has 0.
pub const admin_role = 1

// Each list is sent whole, so it needs a limit that keeps it within what one request may use.
pub const max_courses = 500       // for an event
pub const max_entries = 20_000    // for an event
pub const max_voids = 1_000       // for an event
pub const max_downloads = 20      // for a run
pub const max_choices = 100       // for a run
pub const max_renames = 20        // for a run
pub const max_start_rulings = 20  // for a run

// Older data may hold a name that's invisible.
pub type SavedName = Text
  where it.char_count() <= 200 and not unicode.trim(it).is_empty(),
    "must have 1 to 200 characters, and not be blank"

// A new name. `is_blank` counts the zero-width characters too.
pub type Name = SavedName where not it.is_blank(), "must have 1 to 200 characters, and not be blank"

// An edit may send back the name that's saved. Any other is new, and so has to be a `Name`.
pub fn check_edited_name(sent: SavedName, saved: SavedName) {
  if sent == saved { return }
  _ = error.check_field("name", Name.of(sent), "must have 1 to 200 characters, and not be blank")
}

pub data Event { name: SavedName }

pub type Role = organizer | finish_staff | jury | runner
pub Role is json.Json

// Someone who holds a token, which gives them one role at one event. A runner's id is their
// entry's.
pub data Person { event: Text, name: SavedName, role: Role, token_hash: Text }
pub data PersonIndexes { token_hash: store.Index<Text>, event: store.Index<Text> }

pub PersonIndexes is store.Indexes<Text, Person> {
  fn add_keys(edit self, _id: Text, person: Person) {
    @token_hash.add_unique(person.token_hash)
    @event.add(person.event)
  }
}

pub type Controls = List<Control> where 1 <= it.size <= 200, "must have 1 to 200 controls"

// Which start a runner is timed from, if they have both an allotted one and one on their chip.
pub type Timing = chip | allotted
pub Timing is json.Json

pub data Course {
  name: SavedName,
  controls: Controls,
  timing: Timing = :chip,
  time_limit: TimeLimit? = none,
}

// Runs are judged by all of a course but its name.
pub fn Course.judges_like(self, other: Course) -> Bool { Course { ..other, name: @name } == self }

pub type Chip = Int where 1 <= it <= 4_294_967_295

// `start` is the one that the runner is allotted.
pub data Entry { name: SavedName, course: Text, chip: Chip, start: ChipTime? = none }
pub data EntryIndexes { chip: store.Index<(Text, Int)>, course: store.Index<(Text, Text)> }

pub EntryIndexes is store.Indexes<(Text, Text), Entry> {
  fn add_keys(edit self, key: (Text, Text), entry: Entry) {
    @chip.add_unique((key.0, entry.chip))
    @course.add((key.0, entry.course))
  }
}

// An event's id, a course's and an entry's, so that a course's runs can be counted by their keys.
pub type RunKey = (Text, Text, Text)

// Claims spell this key out, so that a slip here wouldn't change them too.
pub fn Entry.run_key(self, event: Str, id: Str) -> RunKey { (event, @course, id) }

// A pair as a key is an event's id and the row's own.
pub type State {
  pub events: store.Table<Text, Event> = store.Table(),
  pub people: store.Table<Text, Person, store.InMemory, PersonIndexes> = store.Table(),
  pub courses: store.Table<(Text, Text), Course> = store.Table(),
  pub entries: store.Table<(Text, Text), Entry, store.InMemory, EntryIndexes> = store.Table(),
  pub runs: store.Table<(Text, Text, Text), Run> = store.Table(),  // by event, course and entry
  pub voids: store.Table<(Text, Int), Ruling> = store.Table(),     // by event and control
  pub locks: store.Table<Text, Lock> = store.Table(),              // by event
}

pub State is store.Tables

pub const database = saved_state.Database<State>.new()

pub State is saved_state.Stored {
  // A token may be revoked while its request is waiting to be saved.
  fn check_caller(self, user: saved_state.AppUser, _now: Moment) {
    hash = user.key_hash else return
    if not (@people.get(user.id) is some(person) and person.token_hash == hash) {
      fail error.new(401, code: "token_revoked")
    }
  }

  // This runs after every change, whichever route made it. If a rule is broken, nothing is saved.
  fn rules(before: State, after: State, edit tx: Tx) {
    // A new table won't compile until it's listed here. Give it a function in src/state_rules.stet.
    State { events: _, people: _, courses: _, entries: _, runs: _, voids: _, locks: _ } = after

    guard_events(before, after, edit tx)
    guard_people(before, after, edit tx)
    guard_courses(before, after, edit tx)
    guard_entries(before, after, edit tx)
    guard_runs(before, after, edit tx)
    guard_voids(before, after, edit tx)
    guard_locks(before, after, edit tx)

    // These are proved of every route, and never run.
    if not tx.skips_proof {
      proved require if before.entries_have_courses() { after.entries_have_courses() }
      proved require only_voids_change_locked_courses(before, after, tx.user_id)
      proved require only_jury_changes_results(before, after, tx.user_id)
      proved require nobody_changes_time_limits(before, after)
    }
  }
}

// This is true of a new state, and every change keeps it true, so code may panic if it's false.
spec fn State.entries_have_courses(self) -> Bool {
  every event: Text, id: Text {
    if @entries.row((event, id)) is some(entry) { @courses.row((event, entry.course)) is not none }
  }
}

pub proof fn entries_have_courses_at_first() { claim State {}.entries_have_courses() }

// Whether each course of a locked event requires the controls that it did, less any that this user
// has voided as one of its jurors.
spec fn only_voids_change_locked_courses(before: State, after: State, user_id: Str) -> Bool {
  every event: Text, course: Text, control: Control {
    if before.locks.row(event) is not none
        and before.requires(event, course, control) != after.requires(event, course, control) {
      before.is_juror(user_id, event) and after.voids.row((event, control))?.juror_id == user_id
    }
  }
}

spec fn State.requires(self, event: Str, course: Str, control: Control) -> Bool {
  @courses.row((event, course)) is some(stored)
    and stored.controls.has(control)
    and @voids.row((event, control)) is none
}

// Whether everyone whose chip has been read keeps their entry, their required controls, their
// counted download and the start that they're timed from, unless this user is one of their jurors.
spec fn only_jury_changes_results(before: State, after: State, user_id: Str) -> Bool {
  every event: Text, id: Text {
    if before.entries.row((event, id)) is some(entry)
        and before.courses.row((event, entry.course)) is some(course)
        and before.runs.row((event, entry.course, id)) is some(run)
        and not before.is_juror(user_id, event) {
      after.entries.row((event, id)) == entry
        and after.courses.row((event, entry.course)) is some(later_course)
        and later_course.controls == course.controls
        and later_course.timing == course.timing
        and after.runs.row((event, entry.course, id)) is some(later_run)
        and later_run.counted() == run.counted()
        and later_run.start_rulings == run.start_rulings
        and true_start(later_course.timing, entry.start, later_run)
          == true_start(course.timing, entry.start, run)
        and every control: Control {
          after.voids.row((event, control)) == before.voids.row((event, control))
        }
    }
  }
}

// Whether everyone whose chip has been read still has a run, under the same time limit. This binds
// the jury too.
spec fn nobody_changes_time_limits(before: State, after: State) -> Bool {
  every event: Text, id: Text {
    if before.entries.row((event, id)) is some(entry)
        and before.courses.row((event, entry.course)) is some(course)
        and before.runs.row((event, entry.course, id)) is not none {
      after.entries.row((event, id)) is some(later_entry)
        and after.courses.row((event, later_entry.course)) is some(later_course)
        and after.runs.row((event, later_entry.course, id)) is not none
        and later_course.time_limit == course.time_limit
    }
  }
}

spec fn State.is_juror(self, id: Str, event: Str) -> Bool {
  @people.row(id) is some(person) and person.role is :jury and person.event == event
}
