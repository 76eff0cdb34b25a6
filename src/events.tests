import server/scenarios { anonymous }
import ./scenes { admin, appoint, new_meet, with_server, with_token }

with scenarios

test "only the admin adds an event" {
  with_server(() => {
    body = `{"name":"Spring Cup"}`
    expect anonymous().post("/events", body).status() == 401
    guesser = anonymous().with_header("authorization", "Bearer [REDACTED]")
    expect guesser.post("/events", body).status() == 401
    expect admin().post("/events", `{"name":" "}`).status() == 400
    expect admin().post("/events", body).text_at("name") == "Spring Cup"
  })
}

test "an official's token works until they're dismissed" {
  with_server(() => {
    (meet, other) = (new_meet(), new_meet("autumn"))
    expect admin().get("/events").int_at("events.size") == 2

    appointed = appoint(meet.id, "Jo", "jury")
    (id, jo) = (appointed.text_at("id"), with_token("jo", appointed.text_at("token")))
    expect jo.get("/me").text_at("role") == "jury"
    expect jo.get("/me").text_at("event.name") == "spring"

    listed = admin().get("/events/{meet.id}/officials")
    expect listed.int_at("officials.size") == 4 and not listed.contains(appointed.text_at("token"))

    expect admin().delete("/events/{other.id}/officials/{id}").status() == 404
    expect admin().delete("/events/{meet.id}/officials/{id}").status() == 204
    expect jo.get("/me").status() == 401
  })
}

test "a runner can't be dismissed, and their token outlasts the organizer who issued it" {
  with_server(() => {
    meet = new_meet()
    ann = meet.enter("Ann", meet.add_course([31, 32, 33]), 1)
    (officials, organizer) =
      ("/events/{meet.id}/officials", meet.organizer.get("/me").text_at("id"))
    expect admin().delete("{officials}/{ann.id}").status() == 404
    expect admin().delete("{officials}/{organizer}").status() == 204
    expect meet.organizer.get("/me").status() == 401
    expect ann.client.get("/me/result").status() == 200

    listed = admin().get(officials)
    roles =
      List.filled_by(listed.int_at("officials.size"), i => listed.text_at("officials.{i}.role"))
    expect roles == ["finish_staff", "jury"]
  })
}

test "no official can appoint a juror" {
  with_server(() => {
    meet = new_meet()
    for client in [meet.organizer, meet.staff, meet.jury] {
      expect client.post("/events/{meet.id}/officials", `{"name":"Jo","role":"jury"}`).status()
        == 403
    }
  })
}

test "an official needs an event and an official's role" {
  with_server(() => {
    expect appoint("nowhere", "Jo", "jury").status() == 404
    expect appoint(new_meet().id, "Jo", "runner").status() == 400
  })
}
