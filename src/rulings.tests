// What the jury's kinds of ruling have in common.
import json
import server/scenarios { Reply }
import ./scenes { new_race, Race, refusal, rename_body, with_server }

with scenarios

// A choice, a rename and a start ruling on Ann's run.
fn rule_on_ann(race: Race) -> List<Reply> {
  [
    race.meet.choose(race.ann.id, 1, out_of: 1),
    race.meet.jury.post("/entries/{race.ann.id}/renames", rename_body("Anne")),
    race.rule_start(race.ann.id, "10:00"),
  ]
}

// The names of a reply's fields, in order.
fn fields(reply: Reply) -> Text {
  json.parse(reply.body).root().entries().map(member => "{member.name}").join(" ")
}

test "each ruling on a runner whose chip hasn't been read is refused in its own words" {
  with_server(() => {
    replies = rule_on_ann(new_race())
    expect replies.map(reply => "{refusal(reply)}: {reply.text_at("message")}") == [
      "409 unknown_download: This runner has no download with that number.",
      "409 no_download: This runner's chip hasn't been read. An organizer can change their name.",
      "409 no_download: This runner's chip hasn't been read. An organizer can change their allotted start.",
    ]
  })
}

test "each ruling's reply ends with its reason, juror and time, and has nothing nested" {
  with_server(() => {
    race = new_race()
    _ = race.read_chip(1, "10:00")
    voided = race.meet.void(32)
    replies = rule_on_ann(race) + [voided]
    expect replies.map(fields) == [
      "download out_of reason ruled_by ruled_at",
      "from to reason ruled_by ruled_at",
      "start reason ruled_by ruled_at",
      "control courses reason ruled_by ruled_at",
    ]

    for reply in replies { expect reply.body.count("\{") == 1 }
  })
}
