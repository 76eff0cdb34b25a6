// These tests break each rule in `State.rules` on purpose. The routes never do, so nothing else
// would notice if a rule were weakened or removed.
import ./judging { Readout }
import ./runs { Download, Rename, StartRuling }

const ann_run: (Text, Text, Text) = ("cup", "long", "ann")

fn person(name: Str, role: Role, event: Str = "cup") -> Person {
  Person { event, name, role, token_hash: name }
}

fn download(seconds: Int) -> Download {
  readout = Readout { start: Moment.epoch(), finish: Moment.from_seconds(seconds), punches: [] }
  Download { readout, uploaded_by: "staff", uploaded_at: Moment.epoch() }
}

fn ruling(juror_id: Str) -> Ruling {
  Ruling { reason: "It was flat.", juror_id, juror_name: juror_id, at: Moment.epoch() }
}

fn lock(juror_id: Str) -> Lock { Lock { juror_id, juror_name: juror_id, at: Moment.epoch() } }

// Chooses Ann's first download once for each ruling.
fn choose_for_ann(edit state: State, rulings: [Ruling]) {
  _ = state.runs.update(ann_run, run => {
    for made in rulings { _ = run.choose(0, run.downloads.size, made) }
  })
}

fn record_for_ann(edit state: State, from: Str, to: Str, made: Ruling) {
  _ = state.runs.update(ann_run, run => run.record_rename(Rename { from, to, ruling: made }))
}

// Changes her name to Anne, whatever the record says.
fn rename_ann(edit state: State, made: Ruling, from: Str = "Ann", to: Str = "Anne") {
  _ = state.entries.update(("cup", "ann"), entry => { entry.name = "Anne" })
  record_for_ann(edit state, from, to, made)
}

fn rule_on_anns_start(edit state: State, made: Ruling) {
  ruled = StartRuling { start: Moment.epoch(), ruling: made }
  _ = state.runs.update(ann_run, run => run.record_start_ruling(ruled))
}

// Each role's name is also the id of someone who has it. Ann has run, and Bo hasn't.
fn event_under_way() -> State {
  var state = State {}
  for role in Role.all {
    state.people.put(role.name, person(role.name, role))
    state.people.put("other {role.name}", person("other {role.name}", role, "relay"))
  }

  for id in ["long", "short"] {
    state.courses.put(("cup", id), Course { name: id, controls: [31, 32] })
  }

  state.entries.put(("cup", "ann"), Entry { name: "Ann", course: "long", chip: 1 })
  state.entries.put(("cup", "bo"), Entry { name: "Bo", course: "short", chip: 2 })
  state.runs.put(ann_run, Run(download(600)))
  state.voids.put(("cup", 31), ruling("jury"))
  state
}

// Returns everyone whom the rules let make this edit, which is given their id.
fn who_may(make_edit: fn(edit State, Str)) -> List<Text> {
  who_may_from(event_under_way(), make_edit)
}

fn who_may_from(before: State, make_edit: fn(edit State, Str)) -> List<Text> {
  (before.people.all().keys() + ["admin"]).filter(id => {
    var after = copy before
    var tx = saved_state.fake_tx(id, Moment.epoch(), if id == "admin" { admin_role } else { 0 })
    make_edit(edit after, id)
    saved_state.run_rules(before, after, edit tx)
    tx.broken_rule is none
  })
}

test "only the admin makes events and officials" {
  expect who_may((state, _) => state.events.put("new", Event { name: "New" })) == ["admin"]
  expect who_may((state, _) => state.people.put("jo", person("jo", :jury))) == ["admin"]
  expect who_may((state, _) => state.people.put("jury", person("jo", :runner))) == ["admin"]
  expect who_may((state, _) => state.people.put("jo", person("jo", :runner)))
    == ["organizer", "admin"]
}

test "only organizers change courses and entries, until they've been run" {
  shorter = Course { name: "Shorter", controls: [31] }
  expect who_may((state, _) => state.courses.put(("cup", "short"), shorter)) == ["organizer"]
  expect who_may((state, _) => state.courses.put(("cup", "long"), shorter)).is_empty()
  expect who_may((state, _) => state.entries.remove(("cup", "bo"))) == ["organizer"]
  expect who_may((state, _) => state.entries.remove(("cup", "ann"))).is_empty()

  edited = each(
    Entry { name: "Bo", course: "long", chip: 1 },
    Entry { name: "Ann", course: "short", chip: 1 },
    Entry { name: "Ann", course: "long", chip: 3 },
    Entry { name: "Ann", course: "long", chip: 1, start: Moment.epoch() },
  )
  expect who_may((state, _) => state.entries.put(("cup", "ann"), edited)).is_empty()
}

test "nobody changes a course's timing or limit once it has been run, or is locked" {
  plain = Course { name: "Any", controls: [31, 32] }
  edited = each(Course { ..plain, timing: :allotted }, Course { ..plain, time_limit: 60 })
  expect who_may((state, _) => state.courses.put(("cup", "short"), edited)) == ["organizer"]
  expect who_may((state, _) => state.courses.put(("cup", "long"), edited)).is_empty()

  var locked = event_under_way()
  locked.locks.put("cup", lock("jury"))
  expect who_may_from(locked, (state, _) => state.courses.put(("cup", "short"), edited)).is_empty()
}

test "every entry has a course" {
  lost = Entry { name: "Cy", course: "none", chip: 3 }
  expect who_may((state, _) => state.entries.put(("cup", "cy"), lost)).is_empty()
  expect who_may((state, _) => state.courses.remove(("cup", "short"))).is_empty()
}

test "only finish staff add a download, and nobody alters one or starts a second run" {
  run = Run(download(500))
  expect who_may((state, _) => state.runs.put(("cup", "short", "bo"), run)) == ["finish_staff"]
  expect who_may((state, _) => state.runs.put(("cup", "short", "ann"), run)).is_empty()
  expect who_may((state, _) => state.runs.put(ann_run, run)).is_empty()
  expect who_may((state, _) => state.runs.remove(ann_run)).is_empty()
}

test "only the jury chooses a download" {
  expect who_may((state, id) => choose_for_ann(edit state, [ruling(id)])) == ["jury"]
}

test "nobody makes a ruling under another's id or name, or backdates it" {
  honest = ruling("jury")
  forged = each(
    Ruling { ..honest, juror_id: "someone else" },
    Ruling { ..honest, juror_name: "someone else" },
    Ruling { ..honest, at: Moment.epoch() - 1s },
  )

  expect who_may((state, _) => state.voids.put(("cup", 32), forged)).is_empty()
  expect who_may((state, _) => choose_for_ann(edit state, [forged])).is_empty()
  expect who_may((state, _) => choose_for_ann(edit state, [forged, honest])).is_empty()
  expect who_may((state, _) => rename_ann(edit state, forged)).is_empty()
  expect who_may((state, _) => rule_on_anns_start(edit state, forged)).is_empty()
}

test "only the jury renames a runner who has run, with a true record, and changes nothing else" {
  expect who_may((state, id) => rename_ann(edit state, ruling(id))) == ["jury"]
  expect who_may((state, id) => rename_ann(edit state, ruling(id), from: "Bo")).is_empty()
  expect who_may((state, id) => rename_ann(edit state, ruling(id), to: "Bo")).is_empty()
  expect who_may((state, id) => record_for_ann(edit state, "Ann", "Anne", ruling(id))).is_empty()

  chip_changers = who_may((state, id) => {
    rename_ann(edit state, ruling(id))
    _ = state.entries.update(("cup", "ann"), entry => { entry.chip = 3 })
  })

  expect chip_changers.is_empty()
}

test "nobody rewrites or removes a rename, or passes it off as the record of another" {
  var before = event_under_way()
  rename_ann(edit before, ruling("a colleague"))
  expect who_may_from(before, (state, _) => state.runs.put(ann_run, Run(download(600)))).is_empty()

  rewriters = who_may_from(before, (state, id) => {
    state.runs.put(ann_run, Run(download(600)))
    record_for_ann(edit state, "Ann", "Anne", ruling(id))
  })

  expect rewriters.is_empty()

  unrecorded = Entry { name: "Bo", course: "long", chip: 1 }
  expect who_may_from(before, (state, _) => state.entries.put(("cup", "ann"), unrecorded))
    .is_empty()
}

test "a first download can't bring a choice with it" {
  var run = Run(download(500))
  _ = run.choose(0, run.downloads.size, ruling("jury"))
  expect who_may((state, _) => state.runs.put(("cup", "short", "bo"), run)).is_empty()
}

test "a juror may choose again after a colleague, but nobody rewrites or removes a choice" {
  var before = event_under_way()
  choose_for_ann(edit before, [ruling("a colleague")])
  expect who_may_from(before, (state, id) => choose_for_ann(edit state, [ruling(id)])) == ["jury"]
  expect who_may_from(before, (state, _) => state.runs.put(ann_run, Run(download(600)))).is_empty()

  rewriters = who_may_from(before, (state, id) => {
    state.runs.put(ann_run, Run(download(600)))
    choose_for_ann(edit state, [ruling(id)])
  })

  expect rewriters.is_empty()
}

test "only the jury rules on a start, and nobody rewrites or removes a ruling" {
  var before = event_under_way()
  rule_on_anns_start(edit before, ruling("a colleague"))
  expect who_may_from(before, (state, id) => rule_on_anns_start(edit state, ruling(id))) == ["jury"]
  expect who_may_from(before, (state, _) => state.runs.put(ann_run, Run(download(600)))).is_empty()

  rewriters = who_may_from(before, (state, id) => {
    state.runs.put(ann_run, Run(download(600)))
    rule_on_anns_start(edit state, ruling(id))
  })

  expect rewriters.is_empty()
}

test "only the jury voids a control, and nobody rewrites a void" {
  expect who_may((state, id) => state.voids.put(("cup", 32), ruling(id))) == ["jury"]
  expect who_may((state, _) => state.voids.put(("cup", 32), ruling("someone else"))).is_empty()
  expect who_may((state, _) => state.voids.remove(("cup", 31))).is_empty()
  expect who_may((state, id) => state.voids.put(("cup", 31), Ruling {
    ..ruling(id),
    reason: "Oh.",
  })).is_empty()
}

test "only the jury locks the courses, truthfully, and nobody rewrites or removes a lock" {
  expect who_may((state, id) => state.locks.put("cup", lock(id))) == ["jury"]

  forged = each(
    Lock { ..lock("jury"), juror_id: "someone else" },
    Lock { ..lock("jury"), juror_name: "someone else" },
    Lock { ..lock("jury"), at: Moment.epoch() - 1s },
  )

  expect who_may((state, _) => state.locks.put("cup", forged)).is_empty()

  var locked = event_under_way()
  locked.locks.put("cup", lock("a colleague"))
  expect who_may_from(locked, (state, id) => state.locks.put("cup", lock(id))).is_empty()
  expect who_may_from(locked, (state, _) => state.locks.remove("cup")).is_empty()
}

test "a lock leaves only the names of its event's courses to change" {
  var locked = event_under_way()
  spare = Course { name: "Spare", controls: [31, 32] }
  locked.courses.put(("cup", "spare"), spare)
  locked.locks.put("cup", lock("jury"))

  (renamed, reordered) = (Course { ..spare, name: "Easy" }, Course { ..spare, controls: [32, 31] })
  expect who_may_from(locked, (state, _) => state.courses.put(("cup", "spare"), renamed))
    == ["organizer"]
  expect who_may_from(locked, (state, _) => state.courses.put(("cup", "spare"), reordered))
    .is_empty()
  expect who_may_from(locked, (state, _) => state.courses.remove(("cup", "spare"))).is_empty()
  expect who_may_from(locked, (state, _) => state.courses.put(("cup", "new"), spare)).is_empty()
  expect who_may_from(locked, (state, _) => state.courses.put(("relay", "new"), spare))
    == ["other organizer"]
}

test "nobody saves a new name or reason that's invisible" {
  name: Text = "\u{200B}"
  expect who_may((state, _) => state.events.put("new", Event { name })).is_empty()
  expect who_may((state, _) => state.people.put("jo", person(name, :jury))).is_empty()
  expect who_may((state, _) => state.courses.put(("cup", "short"), Course { name, controls: [31] }))
    .is_empty()
  expect who_may((state, _) => state.entries.put(("cup", "bo"), Entry {
    name,
    course: "short",
    chip: 2,
  })).is_empty()

  unexplained = Ruling { ..ruling("jury"), reason: "\u{200B}" }
  expect who_may((state, _) => state.voids.put(("cup", 32), unexplained)).is_empty()
  expect who_may((state, _) => choose_for_ann(edit state, [unexplained])).is_empty()
  expect who_may((state, _) => rename_ann(edit state, unexplained)).is_empty()
  expect who_may((state, _) => rule_on_anns_start(edit state, unexplained)).is_empty()
}

// Has the person with this id add one more to a list, which then has `size`.
fn grow(edit state: State, list: Str, size: Int, id: Str) {
  match list {
    "courses" => state.courses.put(("cup", "{size}"), Course { name: "More", controls: [31] })
    "entries" =>
      state.entries.put(("cup", "{size}"), Entry { name: "Cy", course: "long", chip: size })
    "voids" => state.voids.put(("cup", 100 + size), ruling(id))
    "choices" => choose_for_ann(edit state, [ruling(id)])
    "renames" => record_for_ann(edit state, "Ann", "Ann", ruling(id))
    "start rulings" => rule_on_anns_start(edit state, ruling(id))
    else => _ = state.runs.update(ann_run, run => {
      more = download(size)
      if run.find(more.readout) is none { run.add(more) }
    })
  }
}

test "each list can reach its limit, and nobody takes it further" {
  (list, at_first, limit, role) = each(
    ("courses", 2, 500, "organizer"),
    ("entries", 2, 20_000, "organizer"),
    ("voids", 1, 1_000, "jury"),
    ("downloads", 1, 20, "finish_staff"),
    ("choices", 0, 100, "jury"),
    ("renames", 0, 20, "jury"),
    ("start rulings", 0, 20, "jury"),
  )

  var before = event_under_way()
  for size in at_first + 1..limit { grow(edit before, list, size, role) }
  expect who_may_from(before, (state, id) => grow(edit state, list, limit, id)) == [role]

  grow(edit before, list, limit, role)
  expect who_may_from(before, (state, id) => grow(edit state, list, limit + 1, id)).is_empty()
}
