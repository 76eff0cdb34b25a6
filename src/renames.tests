import tasks
import server/scenarios { kill, start, wait }
import ./scenes { admin, entry_body, new_meet, new_race, Race, refusal, rename_body, with_server }

with scenarios

test "the jury's rename shows everywhere, and stays on record" {
  with_server(() => {
    Race { meet, long, ann, bob, .. } = new_race()
    _ = meet.upload(1, [31, 32, 33], 2_400)
    renamed = meet.jury.post("/entries/{ann.id}/renames", rename_body("Anne"))
    expect renamed.status() == 201 and renamed.text_at("ruled_by") == "Jo"
    expect renamed.text_at("from") == "Ann" and renamed.text_at("to") == "Anne"
    expect renamed.text_at("reason") == "Misspelt on the form."
    expect ann.client.get("/entries/{ann.id}/downloads").json_at("renames") == "[{renamed.body}]"

    expect meet.results(long) == "1 Anne, no_download Bob, no_download Cy"
    own = ann.client.get("/me/result")
    expect own.text_at("name") == "Anne" and own.int_at("seconds") == 2_400
    expect meet.staff.get("/entries").text_at("entries.0.name") == "Anne"
    expect meet.upload(1, [31], 2_400).text_at("name") == "Anne"
    expect meet.jury.get("/conflicts").text_at("conflicts.0.name") == "Anne"
    expect refusal(meet.organizer.put("/entries/{ann.id}", entry_body("Ann", long, 1)))
      == "409 already_run"

    wait(1h)
    kill()
    start([])
    record = ann.client.get("/entries/{ann.id}/downloads")
    expect record.json_at("renames") == "[{renamed.body}]"
    expect record.is_time_near("renames.0.ruled_at", -1h)
    expect bob.client.get("/entries/{bob.id}/downloads").json_at("renames") == "[]"
  })
}

test "only the event's jury renames, with a reason, and only a runner who has a download" {
  with_server(() => {
    (Race { meet, long, ann, cy, .. }, other) = (new_race(), new_meet("autumn"))
    _ = meet.upload(1, [31, 32, 33], 2_400)
    (path, body) = ("/entries/{ann.id}/renames", rename_body("Anne"))
    for client in [meet.organizer, meet.staff, ann.client, admin()] {
      expect client.post(path, body).status() == 403
    }

    expect other.jury.post(path, body).status() == 404
    expect meet.jury.post(path, `{"name":"Anne"}`).status() == 400
    expect refusal(meet.jury.post("/entries/{cy.id}/renames", body)) == "409 no_download"
    expect meet.results(long) == "1 Ann, no_download Bob, no_download Cy"
  })
}

test "the jury can rename a runner 20 times, and they're listed oldest first" {
  with_server(() => {
    Race { meet, ann, .. } = new_race()
    _ = meet.upload(1, [31, 32, 33], 2_400)
    path = "/entries/{ann.id}/renames"
    for i in 0..20 {
      expect meet.jury.post(path, rename_body("Ann {i}")).status() == 201
    }

    expect refusal(meet.jury.post(path, rename_body("Anne"))) == "409 too_many_renames"

    record = ann.client.get("/entries/{ann.id}/downloads")
    expect record.int_at("renames.size") == 20
    for i in 0..20 { expect record.text_at("renames.{i}.to") == "Ann {i}" }
    expect ann.client.get("/me/result").text_at("name") == "Ann 19"
  })
}

test "of two renames at once, the later starts from the name that the earlier gave" {
  with_server(() => {
    Race { meet, ann, .. } = new_race()
    _ = meet.upload(1, [31, 32, 33], 2_400)
    statuses = simulate(only: [], () => tasks.map_index(2, i => {
      meet.jury.post("/entries/{ann.id}/renames", rename_body("Ann {i}")).status()
    }))

    record = ann.client.get("/entries/{ann.id}/downloads")
    expect statuses == [201, 201] and record.text_at("renames.0.from") == "Ann"
    expect record.text_at("renames.1.from") == record.text_at("renames.0.to")
    expect ann.client.get("/me/result").text_at("name") == record.text_at("renames.1.to")
  })
}
