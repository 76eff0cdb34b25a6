import server/scenarios { main_host, start_command }
import ./main
import ./scenes { with_token }

with scenarios

const letters = "abcdefghijklmnopqrstuvwxyzABCDEF"

// A scene's usual folder is there from the start.
const data_setting = "DATA=unmade"

fn has_data_folder() -> Bool {
  main_host().edit_disk(
    disk => (disk.folders.keys() + disk.files.keys()).any(path => path.contains("unmade"))
  )
}

// The server has to exit as it does for any bad setting, before it has written anything.
fn expect_refused(token: Str) {
  scenarios.run(
    main.main,
    autostart: false,
    settings: ["ADMIN_TOKEN={token}", data_setting],
    () => {
      server = start_command("")
      expect server.wait_for_exit(10s) == 2
      expect server.stderr().contains("ADMIN_TOKEN")
      expect not (server.stdout() + server.stderr()).contains(letters[..8])
      expect not has_data_folder()
    },
  )
}

fn expect_admitted(token: Str) {
  scenarios.run(main.main, settings: ["ADMIN_TOKEN={token}", data_setting], () => {
    expect with_token("admin", token).post("/events", `{"name":"Cup"}`).status() == 201
    expect has_data_folder()
  })
}

test "the server won't start with an admin token that ends in a newline, or has a space at an end" {
  expect_refused(each("{letters}\n", "{letters} ", " {letters}"))
}

test "an admin token can have a space in the middle" {
  expect_admitted("{letters[..16]} {letters[16..]}")
}

test "an admin token is required, and can have 16 to 2,048 bytes" {
  size = each(0, 15, 16, 2_048)
  token = letters.repeat(65)[..size]
  if 16 <= size { expect_admitted(token) } else { expect_refused(token) }
}
