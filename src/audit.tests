import server/scenarios { checkpoint }
import ./scenes { admin, appoint, new_race, Race, with_server }

with scenarios

test "a token that's pasted in place of an id isn't logged, and a removed entry's id is" {
  with_server(() => {
    Race { meet, ann, cy, .. } = new_race()
    jo_token = appoint(meet.id, "Jo", "jury").text_at("token")
    ann_token = meet.organizer.post("/entries/{ann.id}/token", "").text_at("token")

    since = checkpoint()
    expect admin().delete("/events/{meet.id}/officials/{jo_token}").status() == 404
    expect meet.organizer.post("/entries/{ann_token}/token", "").status() == 404
    expect meet.organizer.delete("/entries/{cy.id}").status() == 204
    expect since.was_logged(cy.id)
    expect not since.was_logged(jo_token) and not since.was_logged(ann_token)
  })
}
