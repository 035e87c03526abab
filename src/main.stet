// The Winter Grafting Wood Exchange. NOTES.md lists what must always hold, and README.md says what
// checks each of those rules.

import cores
import settings
import system
import server/auth
import server/config
import server/http
import server/members
import server/private_rows
import server/saved_state
import ./access
import ./accounts
import ./closing
import ./entries
import ./exchanges
import ./join_code { JoinCode }
import ./leavers
import ./posting
import ./privacy
import ./releases
import ./results
import ./state { curator_role, database }
import ./supplies
import ./varieties

// These are the only ways to look inside an entry, a share or a supply.
claim never uses private_rows.read_as except [
  access.own_entry,
  access.own_share,
  access.own_parcels,
  access.own_posted,
  access.is_fair_change,
  access.is_release,
  access.varieties_grown,
  closing.work_out,
  leavers.leave_one_exchange,
  posting.mark_posted,
  releases.release,
  supplies.set_supply,
]

fn add_routes(edit router: http.Router<Text>) {
  accounts.add_routes(edit router)
  varieties.add_routes(edit router)
  exchanges.add_routes(edit router)
  entries.add_routes(edit router)
  results.add_routes(edit router)
  posting.add_routes(edit router)
  supplies.add_routes(edit router)
  releases.add_routes(edit router)
  leavers.add_tasks(edit router)
  closing.add_tasks(edit router)
  router.health("/healthz", () => true)
}

fn sign_in(request: http.SignInRequest) -> auth.SignIn<Text> {
  members.identify_caller(request, database.members())
}

// Idempotency keys are ignored. Every write here is safe to repeat, and each key would keep a copy
// of its reply in memory, which would let one member use up the room that the deal needs.
const store_options = saved_state.Options { idempotency_key_ttl: 0s }

// HOSTS lists the names that the server answers to, and DATA is the folder for its data.
fn main() {
  system.private_file_modes()  // so that this machine's other users can't read what it saves
  host = settings.host("HOST") else "127.0.0.1"
  port = settings.port("PORT") else 8080

  http_config = http.Config {
    max_body: 65_536,
    staff_role: curator_role,
    logged_params: ["name", "exchange"],
  }

  // Check the settings first, since opening the data may upgrade it, and that can't be undone.
  http_config.validate(host)
  code = JoinCode.from_env()
  with settings.Given = settings.give(code), saved_state.Store = database.open(store_options) {
    members.add_admin_from_env("CURATOR_NAME", "CURATOR_PASSWORD", database, role: curator_role)

    // Up to four cores serve requests. They share what's provided above, and each has its own
    // copy of anything that's created inside this call.
    cores.each(config.core_count(port), _ => {
      http.serve(
        host,
        port,
        http_config,
        sign_in,
        http.coded_errors,
        add_routes,
        store: database.upkeep(),
      )
    })
  }
}
