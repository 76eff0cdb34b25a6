import server/scenarios { anonymous }
import ./scenes { admin, new_meet, new_race, Race, time_json, with_server }

with scenarios

fn row(entry: Str, name: Str, start: Str?) -> Text {
  json.object().put("entry", entry).put("name", name).raw("start", time_json(start)).finish()
}

test "the start list has the earliest first, ties in order of entry and nulls last" {
  with_server(() => {
    race = new_race()
    Race { meet, long, ann, bob, cy } = race
    race.allot(2, "10:04")
    _ = race.put_start(3, `"2027-05-01T12:02:00+02:00"`)
    di = race.enter_di(time_json("10:02")).text_at("id")
    _ = meet.enter("Ed", meet.add_course([31], "Short"), 5)

    rows = [
      row(cy.id, "Cy", "10:02"),
      row(di, "Di", "10:02"),
      row(bob.id, "Bob", "10:04"),
      row(ann.id, "Ann", none),
    ]

    expected = json.object()
      .put("course", long)
      .put("name", "Long")
      .raw("starts", "[{rows.join(",")}]")
      .finish()
    expect ann.client.get("/courses/{long}/starts").body == expected

    expect race.read_chip(2, "10:07").status() == 201
    expect ann.client.get("/courses/{long}/starts").body == expected
  })
}

test "a start list is given to, and kept from, the same callers as the results" {
  with_server(() => {
    (Race { meet, ann, .. }, other) = (new_race(), new_meet("autumn"))
    empty = meet.add_course([31], "Short")
    for client in [meet.organizer, meet.staff, meet.jury, ann.client] {
      expect client.get("/courses/{empty}/starts").json_at("starts") == "[]"
    }

    for (client, status) in [(other.organizer, 404), (admin(), 403), (anonymous(), 401)] {
      refused = client.get("/courses/{empty}/starts")
      expect refused.status() == status
      expect refused.body == client.get("/courses/{empty}/results").body
    }
  })
}
