// Forge a Card: players forge cards from fragments, and their decks duel each night. NOTES.md lists
// what must always hold, and README.md says how each of those is checked.

import cores
import settings
import system
import server/auth
import server/config
import server/http
import server/members
import server/saved_state
import server/saved_state_disk
import ./account_routes { designer_role }
import ./duel_routes
import ./night_routes
import ./player_routes
import ./spar_routes
import ./state { database }
import ./table_routes
import ./workshop_routes

// Each key keeps a reply of up to 3 KB on the disk for a day.
const store_options = saved_state.Options { max_idempotency_keys_per_caller: 1_000 }

fn add_routes(edit router: http.Router<Text>) {
  account_routes.add_routes(edit router)
  player_routes.add_routes(edit router)
  table_routes.add_routes(edit router)
  workshop_routes.add_routes(edit router)
  night_routes.add_routes(edit router)
  duel_routes.add_routes(edit router)
  spar_routes.add_routes(edit router)
  router.health("/healthz", () => true)
}

fn sign_in(request: http.SignInRequest) -> auth.SignIn<Text> {
  members.identify_caller(request, database.members())
}

// HOSTS lists the names that the server answers to, and DATA is the folder for its data.
fn main() {
  system.private_file_modes()  // so that this machine's other users can't read what it saves
  host = settings.host("HOST") else "127.0.0.1"
  port = settings.port("PORT") else 8080

  http_config = http.Config {
    max_body: 65_536,
    staff_role: designer_role,
    logged_params: ["id"],  // The log shows each write's :id, so it mustn't be a secret.
  }

  // Check the settings first, since opening the data may upgrade it, and that can't be undone.
  http_config.validate(host)
  with saved_state.Store = saved_state_disk.open(database, store_options) {
    members.add_admin_from_env("DESIGNER_NAME", "DESIGNER_PASSWORD", database, designer_role)
    cores.each(config.core_count(port), _ => {
      http.serve(
        host,
        port,
        http_config,
        sign_in,
        http.coded_errors,
        add_routes,
        store: database.upkeep(),
      )
    })
  }
}
