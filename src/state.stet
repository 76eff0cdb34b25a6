// The stored data, and the rules that every change to it has to follow.
import error
import json
import unicode
import server/saved_state { Tx }
import server/store
import ./judging { ChipTime, Control, TimeLimit }
import ./rulings { Lock, Ruling }
import ./runs { Run }
import ./starts { true_start }

// The library's role for whoever holds ADMIN_TOKEN. Everyone else has 0.
pub const admin_role = 1

// Each list is sent whole, so it needs a limit that keeps it within what one request may use.
pub const max_courses = 500       // for an event
pub const max_entries = 20_000    // for an event
pub const max_voids = 1_000       // for an event
pub const max_downloads = 20      // for a run
pub const max_choices = 100       // for a run
pub const max_renames = 20        // for a run
pub const max_start_rulings = 20  // for a run

// Older data may hold a name that's invisible.
pub type SavedName = Text
  where it.char_count() <= 200 and not unicode.trim(it).is_empty(),
    "must have 1 to 200 characters, and not be blank"

// A new name. `is_blank` counts the zero-width characters too.
pub type Name = SavedName where not it.is_blank(), "must have 1 to 200 characters, and not be blank"

// An edit may send back the name that's saved. Any other is new, and so has to be a `Name`.
pub fn check_edited_name(sent: SavedName, saved: SavedName) {
  if sent == saved { return }
  _ = error.check_field("name", Name.of(sent), "must have 1 to 200 characters, and not be blank")
}

pub data Event { name: SavedName }

pub type Role = organizer | finish_staff | jury | runner
pub Role is json.Json

// Someone who holds a token, which gives them one role at one event. A runner's id is their
// entry's.
pub data Person { event: Text, name: SavedName, role: Role, token_hash: Text }
pub data PersonIndexes { token_hash: store.Index<Text>, event: store.Index<Text> }

pub PersonIndexes is store.Indexes<Text, Person> {
  fn add_keys(edit self, _id: Text, person: Person) {
    @token_hash.add_unique(person.token_hash)
    @event.add(person.event)
  }
}

pub type Controls = List<Control> where 1 <= it.size <= 200, "must have 1 to 200 controls"

// Which start a runner is timed from, if they have both an allotted one and one on their chip.
pub type Timing = chip | allotted
pub Timing is json.Json

pub data Course {
  name: SavedName,
  controls: Controls,
  timing: Timing = :chip,
  time_limit: TimeLimit? = none,
}

// Runs are judged by all of a course but its name.
pub fn Course.judges_like(self, other: Course) -> Bool { Course { ..other, name: @name } == self }

pub type Chip = Int where 1 <= it <= 4_294_967_295

// `start` is the one that the runner is allotted.
pub data Entry { name: SavedName, course: Text, chip: Chip, start: ChipTime? = none }
pub data EntryIndexes { chip: store.Index<(Text, Int)>, course: store.Index<(Text, Text)> }

pub EntryIndexes is store.Indexes<(Text, Text), Entry> {
  fn add_keys(edit self, key: (Text, Text), entry: Entry) {
    @chip.add_unique((key.0, entry.chip))
    @course.add((key.0, entry.course))
  }
}

// A pair as a key is an event's id and the row's own.
pub type State {
  pub events: store.Table<Text, Event> = store.Table(),
  pub people: store.Table<Text, Person, store.InMemory, PersonIndexes> = store.Table(),
  pub courses: store.Table<(Text, Text), Course> = store.Table(),
  pub entries: store.Table<(Text, Text), Entry, store.InMemory, EntryIndexes> = store.Table(),
  pub runs: store.Table<(Text, Text, Text), Run> = store.Table(),  // by event, course and entry
  pub voids: store.Table<(Text, Int), Ruling> = store.Table(),     // by event and control
  pub locks: store.Table<Text, Lock> = store.Table(),              // by event
}

pub State is store.Tables

pub const database = saved_state.Database<State>.new()

pub State is saved_state.Stored {
  // A token may be revoked while its request is waiting to be saved.
  fn check_caller(self, user: saved_state.AppUser, _now: Moment) {
    hash = user.key_hash else return
    if not (@people.get(user.id) is some(person) and person.token_hash == hash) {
      fail error.new(401, code: "token_revoked")
    }
  }

  // This runs after every change, whichever route made it. If a rule is broken, nothing is saved.
  fn rules(before: State, after: State, edit tx: Tx) {
    // A new table won't compile until it's listed here.
    State { events, people, courses, entries, runs, voids, locks } = after

    by_admin = tx.role == admin_role
      or (events.all_changes(before.events, (_, _, _) => false)
        and people.all_old_rows(before.people, person => before.may_enter(tx.user_id, person))
        and people.all_changes(before.people, (_, _, new) => if new is some(person) {
          before.may_enter(tx.user_id, person)
        } else {
          true
        }))

    kept_by_admin = tx.keeps_rule("only the admin sets up events and their officials", by_admin)
    proved require kept_by_admin

    by_organizer = courses.all_changes(
      before.courses,
      ((event, _), _, _) => before.has_role(tx.user_id, :organizer, event),
    )
      and entries.all_changes(before.entries, ((event, id), old_entry, _) => {
        // An entry that has run has a stricter rule of its own, below.
        before.has_role(tx.user_id, :organizer, event)
          or (old_entry is some(entry) and runs.has((event, entry.course, id)))
      })

    kept_by_organizer = tx.keeps_rule("only an event's organizers set it up", by_organizer)
    proved require kept_by_organizer

    has_course = entries.all_changes(before.entries, ((event, _), _, new) => {
      if new is some(entry) { courses.has((event, entry.course)) } else { true }
    })
      and courses.all_changes(
        before.courses,
        (key, _, new) => new is not none or entries.count_by(it => it.course, key) == 0,
      )
    kept_has_course = tx.keeps_rule("every entry has a course", has_course)
    proved require kept_has_course

    by_staff = runs.all_changes(before.runs, ((event, _, _), old_run, new_run) => {
      old_run?.downloads == new_run?.downloads or before.has_role(tx.user_id, :finish_staff, event)
    })

    kept_by_staff = tx.keeps_rule("only an event's finish staff add downloads", by_staff)
    proved require kept_by_staff

    history_only_grows = runs.all_changes(before.runs, (_, old_run, new_run) => {
      if old_run is some(earlier) {
        new_run is some(later) and later.extends(earlier)
      } else {
        true
      }
    })

    kept_history =
      tx.keeps_rule("no download or ruling on a run is altered or removed", history_only_grows)
    proved require kept_history

    // With the next rule, this leaves an entry only one key that its run can have.
    on_entered_course = runs.all_changes(before.runs, ((event, course, id), _, _) => {
      entries.get((event, id)) is some(entry) and entry.course == course
    })

    kept_on_entered_course = tx.keeps_rule("a run is on its entry's course", on_entered_course)
    proved require kept_on_entered_course

    entry_is_fixed = entries.all_changes(before.entries, ((event, id), old_entry, new_entry) => {
      entry = old_entry else return true
      run = runs.get((event, entry.course, id)) else return true
      new = new_entry else return false
      renames_before = before.runs.get((event, entry.course, id))?.renames.size else 0
      Entry { ..new, name: entry.name } == entry
        and (new.name == entry.name or run.renames.size > renames_before)
    })

    kept_entry =
      tx.keeps_rule("an entry that has run changes only by a rename on record", entry_is_fixed)
    proved require kept_entry

    renamed_by_jury = runs.all_changes(before.runs, ((event, _, id), old_run, new_run) => {
      run = new_run else return true
      every i in (old_run?.renames.size else 0)..run.renames.size {
        before.may_record(tx, event, run.renames[i].ruling)
          and before.entries.get((event, id))?.name == run.renames[i].from
          and entries.get((event, id))?.name == run.renames[i].to
      }
    })

    kept_renamed_by_jury = tx.keeps_rule(
      "only an event's jurors rename a runner, and the record has the true names",
      renamed_by_jury,
    )
    proved require kept_renamed_by_jury

    course_is_fixed = courses.all_changes(before.courses, (key, old_course, new_course) => {
      old_course is none or runs.count_under(key) == 0 or is_only_renamed(old_course, new_course)
    })

    kept_course = tx.keeps_rule("a course that has been run changes only its name", course_is_fixed)
    proved require kept_course

    lock_holds = courses.all_changes(before.courses, ((event, _), old_course, new_course) => {
      not locks.has(event) or is_only_renamed(old_course, new_course)
    })

    kept_lock_holds = tx.keeps_rule("a locked event's courses change only their names", lock_holds)
    proved require kept_lock_holds

    by_jury = voids.all_changes(before.voids, ((event, _), _, new) => {
      new is some(ruling) and before.may_record(tx, event, ruling)
    })

    kept_by_jury =
      tx.keeps_rule("only an event's jurors void controls, each in their own name", by_jury)
    proved require kept_by_jury

    kept_voids = tx.keeps_rule("a void is final", voids.all_old_rows(before.voids, _ => false))
    proved require kept_voids

    locked_by_jury = locks.all_changes(before.locks, (event, _, new) => {
      new is some(lock) and before.may_sign(tx, event, lock.juror_id, lock.juror_name, lock.at)
    })

    kept_locked_by_jury = tx.keeps_rule(
      "only an event's jurors lock its courses, each in their own name",
      locked_by_jury,
    )
    proved require kept_locked_by_jury

    kept_locks = tx.keeps_rule("a lock is final", locks.all_old_rows(before.locks, _ => false))
    proved require kept_locks

    // The choices that a run already had are left to the rule that none is altered or removed.
    chosen_by_jury = runs.all_changes(before.runs, ((event, _, _), old_run, new_run) => {
      run = new_run else return true
      every i in (old_run?.choices.size else 0)..run.choices.size {
        before.may_record(tx, event, run.choices[i].ruling)
      }
    })

    kept_chosen_by_jury = tx.keeps_rule(
      "only an event's jurors choose a download, each in their own name",
      chosen_by_jury,
    )
    proved require kept_chosen_by_jury

    started_by_jury = runs.all_changes(before.runs, ((event, _, _), old_run, new_run) => {
      run = new_run else return true
      every i in (old_run?.start_rulings.size else 0)..run.start_rulings.size {
        before.may_record(tx, event, run.start_rulings[i].ruling)
      }
    })

    kept_started_by_jury = tx.keeps_rule(
      "only an event's jurors rule on a start, each in their own name",
      started_by_jury,
    )
    proved require kept_started_by_jury

    // A runner's row in `people` only copies their entry's name, which may be an old one.
    names_show = events.all_new_values(
      before.events,
      event => event.name,
      name => not name.is_blank(),
    )
      and courses.all_new_values(before.courses, course => course.name, name => not name.is_blank())
      and entries.all_new_values(before.entries, entry => entry.name, name => not name.is_blank())
      and people.all_new_values(
        before.people,
        person => (person.role, person.name),
        ((role, name)) => role is :runner or not name.is_blank(),
      )

    kept_names_show = tx.keeps_rule("no new name is invisible", names_show)
    proved require kept_names_show

    within_limits = courses.all_changes(before.courses, ((event, _), old_course, _) => {
      old_course is not none or courses.count_under(event) <= max_courses
    })
      and entries.all_changes(before.entries, ((event, _), old_entry, _) => {
        old_entry is not none or entries.count_under(event) <= max_entries
      })
      and voids.all_changes(before.voids, ((event, _), _, _) => {
        voids.count_under(event) <= max_voids
      })
      and runs.all_changes(before.runs, (_, old_run, new_run) => {
        run = new_run else return true
        run.downloads.size <= max(old_run?.downloads.size else 0, max_downloads)
          and run.choices.size <= max(old_run?.choices.size else 0, max_choices)
          and run.renames.size <= max(old_run?.renames.size else 0, max_renames)
          and run.start_rulings.size <= max(old_run?.start_rulings.size else 0, max_start_rulings)
      })

    kept_limits = tx.keeps_rule("no list of an event's grows past its limit", within_limits)
    proved require kept_limits

    // These are proved of every route, and never run.
    if not tx.skips_proof {
      proved require keeps_locked_courses(before, after, tx.user_id)
      proved require keeps_results(before, after, tx.user_id)
      proved require keeps_starts_and_limits(before, after, tx.user_id)
    }
  }
}

// This is false of a course that's added or removed.
fn is_only_renamed(old_course: Course?, new_course: Course?) -> Bool {
  old_course is some(earlier) and new_course is some(later) and later.judges_like(earlier)
}

// Whether each course of a locked event requires the controls that it did, less any that this user
// has voided as one of its jurors.
spec fn keeps_locked_courses(before: State, after: State, user_id: Str) -> Bool {
  every event: Text, course: Text, control: Control {
    if before.locks.row(event) is not none
        and before.requires(event, course, control) != after.requires(event, course, control) {
      before.is_juror(user_id, event) and after.voids.row((event, control))?.juror_id == user_id
    }
  }
}

spec fn State.requires(self, event: Str, course: Str, control: Control) -> Bool {
  @courses.row((event, course)) is some(stored)
    and stored.controls.has(control)
    and @voids.row((event, control)) is none
}

// Whether everyone whose chip has been read keeps their name, and all that their run is judged on,
// unless this user is one of their jurors.
spec fn keeps_results(before: State, after: State, user_id: Str) -> Bool {
  every event: Text, id: Text {
    if before.entries.row((event, id)) is some(entry)
        and before.courses.row((event, entry.course)) is some(course)
        and before.runs.row((event, entry.course, id)) is some(run)
        and not before.is_juror(user_id, event) {
      after.entries.row((event, id)) == entry
        and after.courses.row((event, entry.course)) is some(later_course)
        and later_course.controls == course.controls
        and later_course.timing == course.timing
        and later_course.time_limit == course.time_limit
        and after.runs.row((event, entry.course, id)) is some(later)
        and later.counted() == run.counted()
        and later.start_rulings == run.start_rulings
        and every control: Control {
          after.voids.row((event, control)) == before.voids.row((event, control))
        }
    }
  }
}

// Whether everyone whose chip has been read keeps their time limit, whoever this user is, and the
// start that they're timed from, unless this user is one of their jurors.
spec fn keeps_starts_and_limits(before: State, after: State, user_id: Str) -> Bool {
  every event: Text, id: Text {
    if before.entries.row((event, id)) is some(entry)
        and before.courses.row((event, entry.course)) is some(course)
        and before.runs.row((event, entry.course, id)) is some(run) {
      after.entries.row((event, id)) is some(later_entry)
        and after.courses.row((event, later_entry.course)) is some(later_course)
        and after.runs.row((event, later_entry.course, id)) is some(later_run)
        and later_course.time_limit == course.time_limit
        and (before.is_juror(user_id, event)
          or true_start(later_course.timing, later_entry.start, later_run)
            == true_start(course.timing, entry.start, run))
    }
  }
}

spec fn State.is_juror(self, id: Str, event: Str) -> Bool {
  @people.row(id) is some(person) and person.role is :jury and person.event == event
}

// Whether the person with this id has the role at this event.
fn State.has_role(self, id: Str, role: Role, event: Str) -> Bool {
  @people.get(id) is some(person) and person.role == role and person.event == event
}

// Whether a new ruling is truly signed, and has a reason that can be seen.
fn State.may_record(self, tx: Tx, event: Str, ruling: Ruling) -> Bool {
  @may_sign(tx, event, ruling.juror_id, ruling.juror_name, ruling.at)
    and not ruling.reason.is_blank()
}

// Whether the change is made by one of the event's jurors, and these say truly who and when.
fn State.may_sign(self, tx: Tx, event: Str, juror_id: Str, juror_name: Str, at: Moment) -> Bool {
  @has_role(tx.user_id, :jury, event)
    and juror_id == tx.user_id
    and @people.get(tx.user_id)?.name == juror_name
    and at == tx.now
}

// Organizers look after the tokens of their own event's runners, and no others.
fn State.may_enter(self, id: Str, person: Person) -> Bool {
  person.role is :runner and @has_role(id, :organizer, person.event)
}
