// Plays each scene in two worlds that differ only in Ann's secret. Outsiders then call every route,
// including any that's added later, and have to be sent the same bytes in both.
import server/scenarios { anonymous, Reply, TestClient }
import server/two_worlds
import ./scenes {
  choice_body, entry_body, Meet, new_meet, new_race, quick_run, rename_body, Runner, SentRun,
  timed_run, with_server,
}

with scenarios

data Scene { meet: Meet, ann: Runner, outsiders: List<TestClient> }

// Bo has finished the course that Ann is on.
fn set_up() -> Scene {
  meet = new_meet()
  course = meet.add_course([31, 32])
  (ann, bo) = (meet.enter("Ann", course, 1), meet.enter("Bo", course, 2))
  _ = meet.upload(2, [31, 32], 650)
  Scene { meet, ann, outsiders: [bo.client] }
}

// Chooses one of Ann's two downloads.
fn Scene.choose(self, download: Int, reason: Str) -> Reply {
  @meet.jury.post("/entries/{@ann.id}/choices", choice_body(download, 2, reason))
}

fn no_start() -> SentRun { timed_run(1, [], start: none) }
fn no_finish() -> SentRun { timed_run(1, [], finish: none) }

test "another runner can't tell why Ann's run didn't count" {
  set_time_limit(5m)
  other_fault = each(quick_run(1, [32], 700), no_start(), no_finish(), quick_run(1, [31, 32], -5))
  two_worlds.run(with_server, worlds => {
    scene = set_up()
    _ = worlds.secretly_either(
      owner: scene.ann.client,
      outsiders: scene.outsiders,
      () => scene.meet.upload(1, [31], 600),
      () => scene.meet.send(other_fault),
    )
  })
}

test "another runner can't tell which download the jury chose for Ann, or why" {
  set_time_limit(5m)
  two_worlds.run(with_server, worlds => {
    scene = set_up()
    _ = scene.meet.upload(1, [31], 600)
    _ = scene.meet.send(no_finish())
    _ = worlds.secretly_either(
      owner: scene.ann.client,
      outsiders: scene.outsiders,
      () => scene.choose(1, "The second read was cut short."),
      () => scene.choose(2, "She retired, and the first is someone else's."),
    )
  })
}

test "another runner sees only Ann's new name, and not the ruling behind it" {
  set_time_limit(5m)
  two_worlds.run(with_server, worlds => {
    scene = set_up()
    _ = scene.meet.upload(1, [31, 32], 600)
    (jury, path) = (scene.meet.jury, "/entries/{scene.ann.id}/renames")
    _ = worlds.secretly_either(
      owner: scene.ann.client,
      outsiders: scene.outsiders,
      () => jury.post(path, rename_body("Anne", "Misspelt on the form.")),
      () => {
        _ = jury.post(path, rename_body("Di", "Her sister ran."))
        jury.post(path, rename_body("Anne", "No, she ran herself."))
      },
    )
  })
}

test "another runner can't tell whether Ann's run counts only because of a void" {
  set_time_limit(5m)
  two_worlds.run(with_server, worlds => {
    scene = set_up()
    _ = scene.meet.void(32)
    _ = worlds.secretly_either(
      owner: scene.ann.client,
      outsiders: scene.outsiders,
      () => scene.meet.upload(1, [31], 600),
      () => scene.meet.upload(1, [31, 99, 32], 600),
    )
  })
}

test "another runner learns nothing of Ann's times but her whole seconds" {
  set_time_limit(5m)
  two_worlds.run(with_server, worlds => {
    scene = set_up()
    run = quick_run(1, [31, 32], 600)

    // She starts an hour earlier, is slower to each control, and takes half a second more.
    other_run = timed_run(1, [(31, "09:04"), (32, "09:09")], "09:00", "09:10:00.5")
    _ = worlds.secretly_either(
      owner: scene.ann.client,
      outsiders: scene.outsiders,
      () => scene.meet.send(run),
      () => scene.meet.send(other_run),
    )
  })
}

test "another runner can't tell that Ann was over time" {
  set_time_limit(5m)
  two_worlds.run(with_server, worlds => {
    race = new_race()
    _ = race.put_long("time_limit", "2400")
    _ = worlds.secretly_either(
      owner: race.ann.client,
      outsiders: [race.bob.client],
      () => race.read_chip(1, "10:00", "10:45:00"),
      () => race.read_chip(1, "10:00", controls: [31, 33]),
    )
  })
}

test "another runner can't tell that Ann's chip held an old run" {
  set_time_limit(5m)
  two_worlds.run(with_server, worlds => {
    race = new_race()
    _ = race.put_long("timing", `"allotted"`)
    race.allot(1, "23:00")
    _ = worlds.secretly_either(
      owner: race.ann.client,
      outsiders: [race.bob.client],
      () => race.read_chip(1, "10:00"),
      () => race.read_chip(1, "23:00", "23:40:00"),
    )
  })
}

test "another runner can't tell whether Ann is timed from her chip, the start list or a ruling" {
  set_time_limit(5m)
  is_ruled = each(false, true)
  two_worlds.run(with_server, worlds => {
    race = new_race()
    race.allot(1, "10:00")

    // She takes 40 minutes in each world.
    _ = worlds.secretly_either(
      owner: race.ann.client,
      outsiders: [race.bob.client],
      () => race.read_chip(1, "10:05", "10:45:00"),
      () => {
        if not is_ruled { return race.read_chip(1, none) }
        _ = race.read_chip(1, "10:01", "10:43:00")
        race.rule_start(race.ann.id, "10:03")
      },
    )
  })
}

test "another runner can't tell how many different downloads Ann has" {
  set_time_limit(5m)
  two_worlds.run(with_server, worlds => {
    scene = set_up()
    _ = scene.meet.upload(1, [31, 32], 600)
    _ = scene.meet.send(no_finish())
    _ = worlds.secretly_either(
      owner: scene.ann.client,
      outsiders: scene.outsiders,
      () => scene.meet.send(no_finish()),
      () => scene.meet.send(no_start()),
    )
  })
}

test "another event's people can't tell that Ann has run, or has a conflict" {
  set_time_limit(5m)
  two_worlds.run(with_server, worlds => {
    (scene, other) = (set_up(), new_meet("autumn"))
    cy = other.enter("Cy", other.add_course([31, 32]), 1)
    _ = worlds.secretly(
      owner: scene.ann.client,
      outsiders: [other.organizer, other.staff, other.jury, cy.client, anonymous()],
      () => {
        _ = scene.meet.send(no_start())
        scene.meet.upload(1, [31, 32], 600)
      },
    )

    // The search can't make this route work by itself, since it has the jury lock the courses.
    expect other.organizer.delete("/courses/{other.add_course([31], "Spare")}").status() == 204
  })
}

test "another event's people can't tell that Ann is entered, or has a token" {
  set_time_limit(5m)
  two_worlds.run(with_server, worlds => {
    (meet, other) = (new_meet(), new_meet("autumn"))
    course = meet.add_course([31, 32])
    cy = other.enter("Cy", other.add_course([31, 32]), 2)
    _ = worlds.secretly(owner: meet.organizer, outsiders: [other.organizer, cy.client], () => {
      entered = meet.organizer.post("/entries", entry_body("Ann", course, 1))
      _ = meet.organizer.post("/entries/{entered.text_at("id")}/token", "")
      entered
    })
  })
}
