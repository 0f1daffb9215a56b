// A catalog of a cooperative's fiber equipment. NOTES.md lists the rules that must always hold.
import cores
import settings
import system
import server/auth
import server/config
import server/http
import server/members
import server/saved_state
import ./access
import ./accounts
import ./cuts
import ./free_ports
import ./households
import ./models
import ./port_swaps
import ./refusals
import ./replacements
import ./state { database }
import ./strands
import ./traces
import ./units

fn add_routes(edit router: http.Router<Text>) {
  // No other route is open to strangers.
  claim before http.Router.adds(_, route, _) {
    route.entry is :credential | :staff
      or route.text == "POST /login"
      or route.text == "GET /healthz"
  }

  accounts.add_routes(edit router)
  models.add_routes(edit router)
  units.add_routes(edit router)
  strands.add_routes(edit router)
  households.add_routes(edit router)
  traces.add_routes(edit router)
  cuts.add_routes(edit router)
  replacements.add_routes(edit router)
  free_ports.add_routes(edit router)
  port_swaps.add_routes(edit router)
  router.health("/healthz", () => true)
}

fn sign_in(request: http.SignInRequest) -> auth.SignIn<Text> {
  members.identify_caller(request, database.members())
}

// A technician can be without signal for days before they retry.
const key_days = 30
const keys_per_day = 100_000

const store_options = saved_state.Options {
  idempotency_key_ttl: 24h * key_days,
  max_idempotency_keys_per_caller: keys_per_day * key_days,
}

fn main() {
  system.private_file_modes()  // so that this machine's other users can't read what it saves
  host = settings.host("HOST") else "127.0.0.1"
  port = settings.port("PORT") else 8080
  http_config = http.Config {
    max_body: 65_536,
    max_kept_response: 4 << 20,  // so that a retried replacement can list 20,000 households again
    staff_role: access.admin_rank,
    logged_params: ["id"],
  }

  // Check the settings first, since opening the data may upgrade it, and that can't be undone.
  http_config.validate(host)
  with saved_state.Store = database.open(store_options) {
    rank = access.rank_for_new_admin(database.members().list().items)
    members.add_admin_from_env("ADMIN_NAME", "ADMIN_PASSWORD", database, role: rank)
    cores.each(config.core_count(port), _ => {
      http.serve(
        host,
        port,
        http_config,
        sign_in,
        refusals.respond,
        add_routes,
        store: database.upkeep(),
      )
    })
  }
}
