import server/scenarios { anonymous, checkpoint, served_routes, wait }
import ./scenes { admin, admin_token, appoint, body_for, new_race, Race, with_server, Write }

with scenarios

test "a token that's pasted in place of an id isn't logged, and a removed entry's id is" {
  with_server(() => {
    Race { meet, ann, cy, .. } = new_race()
    jo_token = appoint(meet.id, "Jo", "jury").text_at("token")
    ann_token = meet.organizer.post("/entries/{ann.id}/token", "").text_at("token")

    since = checkpoint()
    expect admin().delete("/events/{meet.id}/officials/{jo_token}").status() == 404
    expect meet.organizer.post("/entries/{ann_token}/token", "").status() == 404
    expect meet.organizer.delete("/entries/{cy.id}").status() == 204
    expect since.was_logged(cy.id)
    expect not since.was_logged(jo_token) and not since.was_logged(ann_token)
  })
}

test "no token is logged, whoever sends it, in any part of any route's path or in its query" {
  set_time_limit(2m)
  with_server(() => {
    Race { meet, long, ann, bob, .. } = new_race()
    tokens: List<Text> = [
      admin_token,
      appoint(meet.id, "Jan", "jury").text_at("token"),
      meet.organizer.post("/entries/{bob.id}/token", "").text_at("token"),
    ]

    (token, since) = (tokens[each(0..3)], checkpoint())
    for (method, route) in served_routes() {
      parts =
        route.replace(":event", meet.id).replace(":id", ann.id).split('/').map(part => "{part}")
      for at in 1..=parts.size {
        path = (parts[..at] + [token] + parts[min(at + 1, parts.size)..]).join("/")
        for client in [admin(), meet.organizer, meet.staff, meet.jury, ann.client, anonymous()] {
          for query in ["", "?token={token}"] {
            _ = client.call(method, path + query, body_for(method, route, long))
          }
        }
      }
    }

    wait(2m)  // Refusals are logged in batches.
    expect since.was_logged("no_route") and since.places_reached(token) == []
  })
}

test "every change that has an id in its path logs it" {
  with_server(() => {
    for (method, route) in served_routes() {
      if method == "GET" or not route.contains(":id") { continue }

      race = new_race()
      Write { id, path, body } = race.prepare(method, route)
      since = checkpoint()
      statuses = [admin(), race.meet.organizer, race.meet.jury].map(
        client => client.call(method, path, body).status()
      )
      expect statuses.count(status => status < 300) == 1
      expect since.was_logged(id)
    }
  })
}
