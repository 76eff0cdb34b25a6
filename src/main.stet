// A server that judges orienteering runs. NOTES.md lists the rules that must always hold, and
// README.md says what checks each of them.

import cores
import settings
import system
import server/config
import server/http
import server/saved_state
import ./access
import ./admin_token { read_admin_token }
import ./events
import ./courses
import ./locks
import ./entries
import ./start_list
import ./delays
import ./downloads
import ./results
import ./own_result
import ./voids
import ./conflicts
import ./renames
import ./start_rulings
import ./privacy
import ./queries
import ./state { admin_role, database }

fn add_routes(edit router: http.Router<Text>) {
  // A route that reads is the admin's, or is listed beside the proof that it keeps secrets.
  claim before http.Router.adds(_, route, _) {
    route.writes or route.entry is :staff or privacy.covers(route.text)
  }

  events.add_routes(edit router)
  courses.add_routes(edit router)
  locks.add_routes(edit router)
  entries.add_routes(edit router)
  start_list.add_routes(edit router)
  delays.add_routes(edit router)
  downloads.add_routes(edit router)
  results.add_routes(edit router)
  own_result.add_routes(edit router)
  voids.add_routes(edit router)
  conflicts.add_routes(edit router)
  renames.add_routes(edit router)
  start_rulings.add_routes(edit router)
  router.health("/healthz", () => true)
}

fn main() {
  system.private_file_modes()  // so that this machine's other users can't read what it saves
  host = settings.host("HOST") else "127.0.0.1"
  port = settings.port("PORT") else 8080
  admin_key = read_admin_token()
  http_config = http.Config { max_body: 65_536, staff_role: admin_role }

  // Check the settings first, since opening the data may upgrade it, and that can't be undone.
  http_config.validate(host)
  with saved_state.Store = database.open() {
    cores.each(config.core_count(port), _ => {
      http.serve(
        host,
        port,
        http_config,
        request => access.sign_in(admin_key, request),
        http.coded_errors,
        add_routes,
        store: database.upkeep(),
        order: queries.NoQueryOnWrites {},
      )
    })
  }
}
