import server/scenarios { anonymous }
import ./scenes { admin, with_server }

with scenarios

test "only the admin adds an event" {
  with_server(() => {
    body = `{"name":"Spring Cup"}`
    expect anonymous().post("/events", body).status() == 401
    guesser = anonymous().with_header("authorization", "Bearer [REDACTED]")
    expect guesser.post("/events", body).status() == 401
    expect admin().post("/events", `{"name":" "}`).status() == 400
    expect admin().post("/events", body).text_at("name") == "Spring Cup"
  })
}
