// Who Else Studies This Gene: compares laboratories' sealed plans, and introduces those that
// overlap once both agree. state.stet has the data, and access.stet says who may see it.
//
// NOTES.md lists the rules that must always hold, and README.md says what's proved and what's
// tested.

import cores
import settings
import system
import server/auth
import server/config
import server/http
import server/members
import server/private_rows
import server/saved_state
import ./access
import ./closing
import ./curators
import ./routes/accounts
import ./routes/curation
import ./routes/membership
import ./routes/planning
import ./routes/results
import ./routes/schedule
import ./routes/sealing
import ./state { curator_role, database }

// These are the only ways to look inside a private row. package.stet keeps indexes out of them too.
claim never uses private_rows.read_as except [
  access.own_lab,
  access.lab_for_curator,
  access.own_entry,
  access.own_compared_entry,
  access.own_standing_plan,
  access.own_selection,
  access.introduction,
  access.unseal_for_closing,
  state.State.rules,
]

fn add_routes(edit router: http.Router<Text>) {
  accounts.add_routes(edit router)
  membership.add_routes(edit router)
  curation.add_routes(edit router)
  schedule.add_routes(edit router)
  sealing.add_routes(edit router)
  planning.add_routes(edit router)
  results.add_routes(edit router)
  closing.run_in_background(edit router)
  router.health("/healthz", () => true)
}

fn sign_in(request: http.SignInRequest) -> auth.SignIn<Text> {
  members.identify_caller(request, database.members())
}

// HOSTS lists the names that the server answers to, and DATA is the folder for its data.
fn main() {
  system.private_file_modes()  // so that this machine's other users can't read what it saves
  host = settings.host("HOST") else "127.0.0.1"
  port = settings.port("PORT") else 8080

  http_config = http.Config { max_body: 65_536, staff_role: curator_role }

  // Idempotency keys aren't kept, since anyone may join, and could fill the store with them. So
  // each write has to be safe to send twice.
  store_options = saved_state.Options { idempotency_key_ttl: 0s }

  // Check the settings first, since opening the data may upgrade it, and that can't be undone.
  http_config.validate(host)
  with saved_state.Store = database.open(store_options) {
    curators.appoint_from_env()
    cores.each(config.core_count(port), _ => {
      http.serve(
        host,
        port,
        http_config,
        sign_in,
        http.coded_errors,
        add_routes,
        store: database.upkeep(),
      )
    })
  }
}
