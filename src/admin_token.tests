import server/scenarios { main_host, start_command }
import ./main
import ./scenes { with_token }

with scenarios

const letters = "abcdefghijklmnopqrstuvwxyzABCDEF"

// A scene's usual folder is there from the start.
const data_setting = "DATA=unmade"

fn has_data_folder() -> Bool {
  main_host().edit_disk(
    disk => (disk.folders.keys() + disk.files.keys()).any(path => path.contains("unmade"))
  )
}

// The server has to exit as it does for any bad setting, before it has written anything.
fn expect_refused(token: Str) {
  scenarios.run(
    main.main,
    autostart: false,
    settings: ["ADMIN_TOKEN={token}", data_setting],
    () => {
      server = start_command("")
      expect server.wait_for_exit(10s) == 2
      expect server.stderr().contains("ADMIN_TOKEN")
      expect not (server.stdout() + server.stderr()).contains(letters[..8])
      expect not has_data_folder()
    },
  )
}

fn expect_admitted(token: Str) {
  scenarios.run(main.main, settings: ["ADMIN_TOKEN={token}", data_setting], () => {
    expect with_token("admin", token).post("/events", `{"name":"Cup"}`).status() == 201
    expect has_data_folder()
  })
}

test "the server won't start with an admin token that ends in a newline, or has a space at an end" {
  expect_refused(each("{letters}\n", "{letters} ", " {letters}"))
}

test "an admin token can have a space in the middle" {
  expect_admitted("{letters[..16]} {letters[16..]}")
}

test "an admin token is required, and can have 16 to 2,048 bytes" {
  size = each(0, 15, 16, 2_048, 2_049)
  token = letters.repeat(65)[..size]
  if 16 <= size <= 2_048 { expect_admitted(token) } else { expect_refused(token) }
}

test "whatever character an admin token has, the server lets the admin in or doesn't start" {
  set_time_limit(2m)
  code = each(List.filled_by(0xFF, i => i + 1) + [0x200B, 0x2028, 0x3000, 0xFEFF, 0x1F9ED])
  character = Char.of(u32(code)) else panic("that's a character")
  at = each(0, 16, 32)
  token = "{letters[..at]}{character}{letters[at..]}"

  // No request can carry a control character in its token, or a space at either end.
  if code < 0x20 or 0x7F <= code <= 0x9F or (character == ' ' and at != 16) {
    expect_refused(token)
  } else {
    expect_admitted(token)
  }
}

// Nor can one carry bytes that aren't UTF-8.
expect not can_be_sent(concat([letters, [0xFF]]))
