// An HTTP service for booking campsites. NOTES.md lists the rules that must always hold.

import cores
import settings
import system
import server/auth
import server/config
import server/http
import server/members
import server/private_rows
import server/saved_state
import ./access
import ./accounts
import ./bookings
import ./closures
import ./notices
import ./policy
import ./privacy
import ./all_bookings
import ./roles { ranger_role }
import ./sites
import ./state { database }

// Only these functions can get a reader for bookings and notices. Each does so for one camper, for
// a ranger, or for the rules.
claim never uses private_rows.read_as except [
  access.camper_for,
  access.writer_for,
  access.read_as_ranger,
  state.State.rules,
]

// The indexes open them too, and keep just a booking's site and nights, and a notice's position.
claim never uses private_rows.Private.read_for_index except [
  state.BookingIndexes.add_keys,
  state.NoticeIndexes.add_keys,
]

fn add_routes(edit router: http.Router<Text>) {
  accounts.add_routes(edit router)
  policy.add_routes(edit router)
  sites.add_routes(edit router)
  bookings.add_routes(edit router)
  closures.add_routes(edit router)
  notices.add_routes(edit router)
  all_bookings.add_routes(edit router)
  roles.add_routes(edit router)
  router.health("/healthz", () => true)
}

fn sign_in(request: http.SignInRequest) -> auth.SignIn<Text> {
  members.identify_caller(request, database.members())
}

// HOSTS lists the names that the server answers to, and DATA is the folder for its data.
fn main() {
  system.private_file_modes()  // so that this machine's other users can't read what it saves
  host = settings.host("HOST") else "127.0.0.1"
  port = settings.port("PORT") else 8080

  http_config = http.Config {
    max_body: 65_536,
    staff_role: ranger_role,
    logged_params: ["id"],  // The log shows each write's :id, so it mustn't be a secret.
  }

  // Check the settings first, since opening the data may upgrade it, and that can't be undone.
  http_config.validate(host)
  with saved_state.Store = database.open() {
    roles.add_head_ranger_from_env()
    cores.each(config.core_count(port), _ => {
      http.serve(
        host,
        port,
        http_config,
        sign_in,
        http.coded_errors,
        add_routes,
        store: database.upkeep(),
      )
    })
  }
}
