import server/scenarios { wait }
import ./scenes { admin, choice_body, new_meet, new_race, Race, refusal, with_server }

with scenarios

test "the first download counts until the jury chooses another" {
  with_server(() => {
    meet = new_meet()
    course = meet.add_course([31, 32])
    ann = meet.enter("Ann", course, 1)
    _ = meet.upload(1, [31], 600)
    expect meet.upload(1, [31], 600).json_at("has_conflict") == "false"
    expect meet.jury.get("/conflicts").int_at("conflicts.size") == 0

    expect meet.upload(1, [31, 32], 600).json_at("has_conflict") == "true"
    expect meet.results(course) == "not_ranked Ann"
    expect ann.client.get("/me/result").json_at("has_conflict") == "true"
    expect meet.jury.get("/conflicts").text_at("conflicts.0.entry") == ann.id

    expect meet.choose(ann.id, 2, out_of: 2).status() == 201
    expect meet.results(course) == "1 Ann"
    record = ann.client.get("/entries/{ann.id}/downloads")
    expect record.int_at("counted") == 2 and record.int_at("downloads.size") == 2
    expect record.text_at("choices.0.reason") == "The other read was cut short."

    // A repeat doesn't reopen the matter. A new download does, but the choice stands meanwhile.
    _ = meet.upload(1, [31], 600)
    expect meet.jury.get("/conflicts").int_at("conflicts.size") == 0
    _ = meet.upload(1, [], 600)
    expect meet.jury.get("/conflicts").int_at("conflicts.size") == 1
    expect meet.results(course) == "1 Ann"

    expect meet.choose(ann.id, 1, out_of: 3).int_at("out_of") == 3
    expect meet.results(course) == "not_ranked Ann"
    expect ann.client.get("/entries/{ann.id}/downloads").int_at("choices.size") == 2
  })
}

test "only the event's jury chooses, and only a download that exists" {
  with_server(() => {
    (meet, other) = (new_meet(), new_meet("autumn"))
    ann = meet.enter("Ann", meet.add_course([31]), 1)
    path = "/entries/{ann.id}/choices"
    expect meet.jury.post(path, choice_body(1, out_of: 1)).text_at("error") == "unknown_download"

    for seconds in [600, 500] { _ = meet.upload(1, [31], seconds) }
    for client in [admin(), meet.organizer, meet.staff, ann.client] {
      expect client.post(path, choice_body(2, out_of: 2)).status() == 403
    }

    expect other.jury.post(path, choice_body(2, out_of: 2)).status() == 404
    expect ann.client.get("/conflicts").status() == 403
    for number in [Int.min_value(), 0, 3] {
      expect meet.jury.post(path, choice_body(number, out_of: 2)).text_at("error")
        == "unknown_download"
    }

    expect ann.client.get("/me/result").int_at("seconds") == 600
  })
}

test "a conflict names its runner and course, and a choice its juror and time" {
  with_server(() => {
    meet = new_meet()
    course = meet.add_course([31])
    ann = meet.enter("Ann", course, 1)
    for seconds in [600, 500] { _ = meet.upload(1, [31], seconds) }
    expect meet.jury.get("/conflicts").json_at("conflicts.0")
      == json.object().put("entry", ann.id).put("name", "Ann").put("course", course).finish()

    _ = meet.choose(ann.id, 2, out_of: 2)
    wait(1h)
    record = ann.client.get("/entries/{ann.id}/downloads")
    expect record.int_at("choices.0.download") == 2
    expect record.text_at("choices.0.ruled_by") == "spring jury"
    expect record.is_time_near("choices.0.ruled_at", -1h)
  })
}

test "the jury can choose 100 times for a runner" {
  with_server(() => {
    meet = new_meet()
    path = "/entries/{meet.enter("Ann", meet.add_course([31]), 1).id}/choices"
    _ = meet.upload(1, [31], 600)
    for _ in 0..100 {
      expect meet.jury.post(path, choice_body(1, out_of: 1)).status() == 201
    }

    expect meet.jury.post(path, choice_body(1, out_of: 1)).text_at("error") == "too_many_choices"
    expect meet.jury.post(path, choice_body(1, out_of: 2)).text_at("error") == "downloads_changed"
  })
}

test "a choice doesn't settle a download that came after the juror looked" {
  with_server(() => {
    Race { meet, ann, .. } = new_race()
    for seconds in [2_400, 2_460] { _ = meet.upload(1, [31, 32, 33], seconds) }
    expect meet.jury.get("/entries/{ann.id}/downloads").int_at("downloads.size") == 2

    _ = meet.upload(1, [31, 32, 33], 2_520)
    path = "/entries/{ann.id}/choices"
    expect meet.jury.post(path, `{"download":2,"reason":"It's the full one."}`).status() == 400
    for out_of in [2, 4, 1, 0, Int.min_value()] {
      expect refusal(meet.jury.post(path, choice_body(2, out_of))) == "409 downloads_changed"
    }

    expect refusal(meet.jury.post(path, choice_body(4, out_of: 4))) == "409 unknown_download"
    expect ann.client.get("/me/result").int_at("seconds") == 2_400
    expect ann.client.get("/entries/{ann.id}/downloads").json_at("choices") == "[]"
    expect meet.jury.get("/conflicts").int_at("conflicts.size") == 1

    expect meet.jury.post(path, choice_body(2, out_of: 3)).status() == 201
    expect ann.client.get("/me/result").int_at("seconds") == 2_460
    expect meet.jury.get("/conflicts").int_at("conflicts.size") == 0
  })
}
