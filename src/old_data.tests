// old_data/ was written by the server as it was before it had locks or renames. It has one course
// and two entries, whose names are invisible, and a void and a choice, whose reasons are.
import server/scenarios { kill, start }
import ./scenes {
  course_body, entry_body, rename_body, start_ruling_body, with_server_on, with_token,
}

with scenarios

const state_0: [u8] = embed "old_data/state.0"
const state_1: [u8] = embed "old_data/state.1"
const state_end: [u8] = embed "old_data/state.end"

// These were issued for that data alone.
const organizer_token = "7d402c55c41592e76fa561df4988a155"
const jury_token = "a6df89e4c14bb2c348496ac5f9938946"

test "older data opens unlocked, and its invisible names and reasons are kept and still work" {
  files: [(Str, [u8])] = [
    ("data/state.0", state_0),
    ("data/state.1", state_1),
    ("data/state.end", state_end),
  ]
  with_server_on(files, () => {
    (organizer, jury) = (with_token("organizer", organizer_token), with_token("jury", jury_token))
    (courses, entries) = (jury.get("/courses"), jury.get("/entries"))
    course = courses.text_at("courses.0.id")
    (finisher, starter) = (entries.text_at("entries.0.id"), entries.text_at("entries.1.id"))
    expect courses.json_at("lock") == "null" and courses.text_at("courses.0.name") == "\u{2060}"
    expect jury.get("/courses/{course}/results").text_at("results.0.name") == "\u{FEFF}"
    expect jury.get("/voids").text_at("voids.0.reason") == "\u{200B}"
    record = jury.get("/entries/{finisher}/downloads")
    expect record.text_at("choices.0.reason") == "\u{200B}" and record.json_at("renames") == "[]"

    expect organizer.put("/courses/{course}", course_body("\u{2060}", [31, 32])).status() == 200
    expect organizer.put("/entries/{starter}", entry_body("\u{FEFF}", course, 9)).status() == 200
    expect organizer.put("/entries/{starter}", entry_body("\u{200B}", course, 9)).status() == 400
    expect organizer.post("/entries/{starter}/token", "").status() == 201
    expect jury.post("/lock", "").text_at("locked_by") == "\u{200D}"
    expect jury.post("/entries/{finisher}/renames", rename_body("Ann")).status() == 201

    kill()
    start([])
    expect jury.get("/entries/{finisher}/downloads").text_at("renames.0.from") == "\u{FEFF}"
  })
}

// old_data/before_starts/ was written by the server as it was before it had start lists, and so
// were the results beside it. Its course is locked. Ann won and was renamed, Bob took nine hours,
// Cy's chip has no start, and Di's hasn't been read.
const before_starts_0: [u8] = embed "old_data/before_starts/state.0"
const before_starts_1: [u8] = embed "old_data/before_starts/state.1"
const before_starts_end: [u8] = embed "old_data/before_starts/state.end"
const before_starts_results: [u8] = embed "old_data/before_starts/results.json"
const before_starts_jury_token = "19b22042d1a91096c3ab64523df55262"

test "data from before start lists opens with the defaults, and every result as it was" {
  files: [(Str, [u8])] = [
    ("data/state.0", before_starts_0),
    ("data/state.1", before_starts_1),
    ("data/state.end", before_starts_end),
  ]
  with_server_on(files, () => {
    jury = with_token("jury", before_starts_jury_token)
    (courses, entries) = (jury.get("/courses"), jury.get("/entries"))
    expect courses.text_at("courses.0.timing") == "chip"
    expect courses.json_at("courses.0.time_limit") == "null"
    expect courses.json_at("lock") == `{"locked_by":"Jo","locked_at":"2027-01-06T14:54:14.544Z"}`

    results = jury.get("/courses/{courses.text_at("courses.0.id")}/results")
    expect results.body.bytes == before_starts_results.trim()

    ids = List.filled_by(4, i => entries.text_at("entries.{i}.id"))
    for i, id in ids {
      expect entries.json_at("entries.{i}.start") == "null"
      expect jury.get("/entries/{id}/downloads").json_at("start_rulings") == "[]"
    }

    expect jury.get("/entries/{ids[0]}/downloads").json_at("renames")
      == `[{"from":"Ann","to":"Anne","reason":"Misspelt on the form.","ruled_by":"Jo","ruled_at":"2027-01-06T14:54:14.551Z"}]`
    expect jury.get("/entries/{ids[2]}/result").text_at("reason") == "no_start"

    expect jury.post("/entries/{ids[2]}/start-rulings", start_ruling_body("10:01")).status() == 201
    kill()
    start([])
    expect jury.get("/entries/{ids[2]}/result").int_at("seconds") == 2_340
  })
}
