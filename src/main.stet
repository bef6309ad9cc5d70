// The Season's Dig, an excavation game. game/ has its rules and uses no ports, routes/ has the HTTP
// API, state.stet has the stored data, and access.stet says who may do what.
//
// NOTES.md lists what must always hold, and README.md says what checks each of those rules.

import cores
import settings
import system
import server/auth
import server/config
import server/http
import server/members
import server/saved_state
import ./access
import ./game/soundness
import ./routes/accounts
import ./routes/chronologies
import ./routes/proposals
import ./routes/samples
import ./routes/scores
import ./routes/seasons
import ./routes/teams
import ./routes/trenches
import ./secrecy
import ./state { database }

fn add_routes(edit router: http.Router<Text>) {
  accounts.add_routes(edit router)
  seasons.add_routes(edit router)
  teams.add_routes(edit router)
  trenches.add_routes(edit router)
  samples.add_routes(edit router)
  chronologies.add_routes(edit router)
  proposals.add_routes(edit router)
  scores.add_routes(edit router)
  router.health("/healthz", () => true)
}

fn sign_in(request: http.SignInRequest) -> auth.SignIn<Text> {
  members.identify_caller(request, database.members())
}

pub fn main() {
  system.private_file_modes()  // so that this machine's other users can't read what it saves
  host = settings.host("HOST") else "127.0.0.1"
  port = settings.port("PORT") else 8080

  // The longest argument fits in a body with 100 findings, even if JSON escapes every byte of it.
  http_config = http.Config { max_body: 131_072, staff_role: access.instructor_role }

  // Check the settings first, since opening the data may upgrade it, and that can't be undone.
  http_config.validate(host)
  with saved_state.Store = database.open() {
    members.add_admin_from_env("ADMIN_NAME", "ADMIN_PASSWORD", database, access.admin_role)
    cores.each(config.core_count(port), _ => {
      http.serve(
        host,
        port,
        http_config,
        sign_in,
        http.coded_errors,
        add_routes,
        store: database.upkeep(),
      )
    })
  }
}
