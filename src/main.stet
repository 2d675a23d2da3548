// A service that publishes a streamer's screen layouts once they're safe to show. NOTES.md lists
// what must always hold.

import cores
import settings
import system
import server/auth
import server/config
import server/http
import server/members
import server/private_rows
import server/saved_state
import ./access
import ./accounts
import ./arrivals { Arrivals }
import ./broadcast
import ./drafts
import ./helpers
import ./history
import ./keys
import ./previews
import ./privacy
import ./releases
import ./state { database }

// A studio's rows can only be read for those whom these functions let in, and by the rules.
claim never uses private_rows.read_as except [
  access.crew_for,
  access.crew_in_change,
  access.live_for_key,
  access.is_up_to_date,
  state.State.rules,
]

fn add_routes(edit router: http.Router<Text>) {
  accounts.add_routes(edit router)
  helpers.add_routes(edit router)
  drafts.add_routes(edit router)
  keys.add_routes(edit router)

  // These check frames, and the largest draft has about 48,000.
  router.with(http.Options { time_limit: 2m }, group => {
    previews.add_routes(edit group)
    releases.add_routes(edit group)
    history.add_routes(edit group)
    broadcast.add_routes(edit group)
  })

  router.health("/healthz", () => true)
}

fn sign_in(request: http.SignInRequest) -> auth.SignIn<Text> {
  members.identify_caller(request, database.members())
}

// HOSTS lists the names that the server answers to, and DATA is the folder for its data.
fn main() {
  system.private_file_modes()  // so that this machine's other users can't read what it saves
  host = settings.host("HOST") else "127.0.0.1"
  port = settings.port("PORT") else 8080

  // A check can take seconds, so one account may only have so many requests open.
  http_config = http.Config { max_body: 262_144, calls_per_tenant: 16, logged_params: ["studio"] }

  // Check the settings first, since opening the data may upgrade it, and that can't be undone.
  http_config.validate(host)
  with saved_state.Store = database.open(), Arrivals = arrivals.Counter.new() {
    // Up to four cores serve requests. They share what's provided above, and each has its own
    // copy of anything that's created inside this call.
    cores.each(config.core_count(port), _ => {
      http.serve(
        host,
        port,
        http_config,
        sign_in,
        http.coded_errors,
        add_routes,
        store: database.upkeep(),
      )
    })
  }
}
