// A service that turns streetlight faults into crews' rounds. NOTES.md lists what must always hold,
// and rules.stet enforces it on every change.

import cores
import settings
import system
import server/config
import server/http
import server/saved_state
import ./adding
import ./checks
import ./ending
import ./faults
import ./hand_backs
import ./people
import ./planning
import ./register
import ./repairs
import ./rounds
import ./state { database }
import ./tickets

fn add_routes(edit router: http.Router<Text>) {
  people.add_routes(edit router)
  register.add_routes(edit router)
  tickets.add_routes(edit router)
  faults.add_routes(edit router)
  checks.add_routes(edit router)
  planning.add_routes(edit router)
  adding.add_routes(edit router)
  rounds.add_routes(edit router)
  repairs.add_routes(edit router)
  hand_backs.add_routes(edit router)
  ending.add_routes(edit router)
  router.health("/healthz", () => true)
}

// ADMIN_TOKENS lists the admins as name:token pairs, HOSTS lists the names that the server answers
// to, and DATA is the folder for its data.
fn main() {
  system.private_file_modes()  // so that this machine's other users can't read what it saves
  host = settings.host("HOST") else "127.0.0.1"
  port = settings.port("PORT") else 8080
  admins = config.tokens_from_env("ADMIN_TOKENS")
  http_config = http.Config { max_body: 65_536, logged_params: ["id"] }

  // Check the settings first, since opening the data may upgrade it, and that can't be undone.
  http_config.validate(host)
  with saved_state.Store = database.open() {
    cores.each(config.core_count(port), _ => {
      http.serve(
        host,
        port,
        http_config,
        request => people.sign_in(admins, request),
        http.coded_errors,
        add_routes,
        store: database.upkeep(),
      )
    })
  }
}
