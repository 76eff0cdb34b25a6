// The rules that `State.rules` holds every change to. Each table has one function, with all the
// rules on adding, editing and removing its rows.
part of state

inline fn guard_events(before: State, after: State, edit tx: Tx) {
  by_admin = tx.role == admin_role or after.events.all_changes(before.events, (_, _, _) => false)
  kept_by_admin = tx.keeps_rule("only the admin sets up events", by_admin)
  proved require kept_by_admin

  names_show =
    after.events.all_new_values(before.events, event => event.name, name => not name.is_blank())
  kept_names_show = tx.keeps_rule("no event's new name is invisible", names_show)
  proved require kept_names_show
}

inline fn guard_people(before: State, after: State, edit tx: Tx) {
  by_admin = tx.role == admin_role
    or (after.people.all_old_rows(before.people, person => before.may_enter(tx.user_id, person))
      and after.people.all_changes(before.people, (_, _, new) => {
        if new is some(person) { before.may_enter(tx.user_id, person) } else { true }
      }))

  kept_by_admin =
    tx.keeps_rule("only the admin changes people, but for an organizer's own runners", by_admin)
  proved require kept_by_admin

  // A runner's row only copies their entry's name, which may be an old one.
  names_show = after.people.all_new_values(
    before.people,
    person => (person.role, person.name),
    ((role, name)) => role is :runner or not name.is_blank(),
  )

  kept_names_show = tx.keeps_rule("no official's new name is invisible", names_show)
  proved require kept_names_show
}

inline fn guard_courses(before: State, after: State, edit tx: Tx) {
  by_organizer = after.courses.all_changes(before.courses, ((event, _), _, _) => {
    before.has_role(tx.user_id, :organizer, event)
  })

  kept_by_organizer = tx.keeps_rule("only an event's organizers change its courses", by_organizer)
  proved require kept_by_organizer

  no_entry_left = after.courses.all_changes(before.courses, (key, _, new) => {
    new is not none or after.entries.count_by(it => it.course, key) == 0
  })

  kept_no_entry_left = tx.keeps_rule("a course that has entries isn't removed", no_entry_left)
  proved require kept_no_entry_left

  fixed_once_run = after.courses.all_changes(before.courses, (key, old_course, new_course) => {
    old_course is none
      or after.runs.count_under(key) == 0
      or is_only_renamed(old_course, new_course)
  })

  kept_fixed_once_run =
    tx.keeps_rule("a course that has been run changes only its name", fixed_once_run)
  proved require kept_fixed_once_run

  lock_holds = after.courses.all_changes(before.courses, ((event, _), old_course, new_course) => {
    not after.locks.has(event) or is_only_renamed(old_course, new_course)
  })

  kept_lock_holds = tx.keeps_rule("a locked event's courses change only their names", lock_holds)
  proved require kept_lock_holds

  names_show =
    after.courses.all_new_values(before.courses, course => course.name, name => not name.is_blank())
  kept_names_show = tx.keeps_rule("no course's new name is invisible", names_show)
  proved require kept_names_show

  within_limit = after.courses.all_changes(before.courses, ((event, _), old_course, _) => {
    old_course is not none or after.courses.count_under(event) <= max_courses
  })

  kept_within_limit = tx.keeps_rule("no course is added past the limit", within_limit)
  proved require kept_within_limit
}

inline fn guard_entries(before: State, after: State, edit tx: Tx) {
  by_organizer = after.entries.all_changes(before.entries, ((event, id), old_entry, _) => {
    before.has_role(tx.user_id, :organizer, event)
      or (old_entry is some(entry) and after.runs.has(entry.run_key(event, id)))
  })

  kept_by_organizer =
    tx.keeps_rule("until an entry has run, only its event's organizers change it", by_organizer)
  proved require kept_by_organizer

  fixed_once_run = after.entries.all_changes(before.entries, ((event, id), old_entry, new) => {
    entry = old_entry else return true
    run = after.runs.get(entry.run_key(event, id)) else return true
    edited = new else return false
    renames_before = before.runs.get(entry.run_key(event, id))?.renames.size else 0
    Entry { ..edited, name: entry.name } == entry
      and (edited.name == entry.name or run.renames.size > renames_before)
  })

  kept_fixed_once_run =
    tx.keeps_rule("an entry that has run changes only by a rename on record", fixed_once_run)
  proved require kept_fixed_once_run

  has_course = after.entries.all_changes(before.entries, ((event, _), old_entry, new) => {
    entry = new else return true
    old_entry?.course == entry.course or after.courses.has((event, entry.course))
  })

  kept_has_course = tx.keeps_rule("an entry is put only on a course that exists", has_course)
  proved require kept_has_course

  names_show =
    after.entries.all_new_values(before.entries, entry => entry.name, name => not name.is_blank())
  kept_names_show = tx.keeps_rule("no entry's new name is invisible", names_show)
  proved require kept_names_show

  within_limit = after.entries.all_changes(before.entries, ((event, _), old_entry, _) => {
    old_entry is not none or after.entries.count_under(event) <= max_entries
  })

  kept_within_limit = tx.keeps_rule("no entry is added past the limit", within_limit)
  proved require kept_within_limit
}

inline fn guard_runs(before: State, after: State, edit tx: Tx) {
  // An entry that has run keeps its course, so this leaves it only one key that its run can have.
  on_entered_course = after.runs.all_changes(before.runs, ((event, course, id), _, _) => {
    after.entries.get((event, id)) is some(entry) and entry.course == course
  })

  kept_on_entered_course = tx.keeps_rule("a run is on its entry's course", on_entered_course)
  proved require kept_on_entered_course

  only_grows = after.runs.all_changes(before.runs, (_, old_run, new_run) => {
    earlier = old_run else return true
    new_run is some(later) and later.extends(earlier)
  })

  kept_only_grows =
    tx.keeps_rule("no download or ruling on a run is altered or removed", only_grows)
  proved require kept_only_grows

  by_staff = after.runs.all_changes(before.runs, ((event, _, _), old_run, new_run) => {
    old_run?.downloads == new_run?.downloads or before.has_role(tx.user_id, :finish_staff, event)
  })

  kept_by_staff = tx.keeps_rule("only an event's finish staff add downloads", by_staff)
  proved require kept_by_staff

  by_jury = after.runs.all_changes(before.runs, ((event, _, _), old_run, new_run) => {
    run = new_run else return true
    all_added_rulings(old_run, run, ruling => before.may_record(tx, event, ruling))
  })

  kept_by_jury =
    tx.keeps_rule("only an event's jurors rule on a run, each in their own name", by_jury)
  proved require kept_by_jury

  true_names = after.runs.all_changes(before.runs, ((event, _, id), old_run, new_run) => {
    run = new_run else return true
    all_added(old_run?.renames.size, run.renames, rename => {
      before.entries.get((event, id))?.name == rename.from
        and after.entries.get((event, id))?.name == rename.to
    })
  })

  kept_true_names = tx.keeps_rule("a rename's record has the true old and new names", true_names)
  proved require kept_true_names

  within_limits = after.runs.all_changes(before.runs, (_, old_run, new_run) => {
    run = new_run else return true
    run.downloads.size <= max(old_run?.downloads.size else 0, max_downloads)
      and run.choices.size <= max(old_run?.choices.size else 0, max_choices)
      and run.renames.size <= max(old_run?.renames.size else 0, max_renames)
      and run.start_rulings.size <= max(old_run?.start_rulings.size else 0, max_start_rulings)
  })

  kept_within_limits = tx.keeps_rule("no list of a run's grows past its limit", within_limits)
  proved require kept_within_limits
}

inline fn guard_voids(before: State, after: State, edit tx: Tx) {
  by_jury = after.voids.all_changes(before.voids, ((event, _), _, new) => {
    new is some(ruling) and before.may_record(tx, event, ruling)
  })

  kept_by_jury =
    tx.keeps_rule("only an event's jurors void controls, each in their own name", by_jury)
  proved require kept_by_jury

  kept_final = tx.keeps_rule("a void is final", after.voids.all_old_rows(before.voids, _ => false))
  proved require kept_final

  within_limit = after.voids.all_changes(before.voids, ((event, _), _, _) => {
    after.voids.count_under(event) <= max_voids
  })

  kept_within_limit = tx.keeps_rule("no void is added past the limit", within_limit)
  proved require kept_within_limit
}

inline fn guard_locks(before: State, after: State, edit tx: Tx) {
  by_jury = after.locks.all_changes(before.locks, (event, _, new) => {
    new is some(lock) and before.may_sign(tx, event, lock.juror_id, lock.juror_name, lock.at)
  })

  kept_by_jury =
    tx.keeps_rule("only an event's jurors lock its courses, each in their own name", by_jury)
  proved require kept_by_jury

  kept_final = tx.keeps_rule("a lock is final", after.locks.all_old_rows(before.locks, _ => false))
  proved require kept_final
}

// Whether each ruling that a run has gained, of whatever kind, passes the test.
inline fn all_added_rulings(old_run: Run?, run: Run, passes: fn(Ruling) -> Bool) -> Bool {
  all_added(old_run?.choices.size, run.choices, choice => passes(choice.ruling))
    and all_added(old_run?.renames.size, run.renames, rename => passes(rename.ruling))
    and all_added(old_run?.start_rulings.size, run.start_rulings, ruled => passes(ruled.ruling))
}

// Whether each item that a list has gained passes the test. A new run's lists have no `old_size`.
inline fn all_added<T>(old_size: Size?, items: [T], passes: fn(T) -> Bool) -> Bool {
  every i in (old_size else 0)..items.size { passes(items[i]) }
}

// This is false of a course that's added or removed.
fn is_only_renamed(old_course: Course?, new_course: Course?) -> Bool {
  old_course is some(earlier) and new_course is some(later) and later.judges_like(earlier)
}

// Whether the person with this id has the role at this event.
fn State.has_role(self, id: Str, role: Role, event: Str) -> Bool {
  @people.get(id) is some(person) and person.role == role and person.event == event
}

// Whether a new ruling is truly signed, and has a reason that can be seen.
fn State.may_record(self, tx: Tx, event: Str, ruling: Ruling) -> Bool {
  @may_sign(tx, event, ruling.juror_id, ruling.juror_name, ruling.at)
    and not ruling.reason.is_blank()
}

// Whether the change is made by one of the event's jurors, and these say truly who and when.
fn State.may_sign(self, tx: Tx, event: Str, juror_id: Str, juror_name: Str, at: Moment) -> Bool {
  @has_role(tx.user_id, :jury, event)
    and juror_id == tx.user_id
    and @people.get(tx.user_id)?.name == juror_name
    and at == tx.now
}

// Organizers look after the tokens of their own event's runners, and no others.
fn State.may_enter(self, id: Str, person: Person) -> Bool {
  person.role is :runner and @has_role(id, :organizer, person.event)
}
