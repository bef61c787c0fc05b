// Sends a wind farm's work notices to the owners and tenants of the parcels nearby. NOTES.md lists
// what must always hold, and README.md says what makes sure of each.

import cores
import net
import settings
import system
import server/auth
import server/config
import server/http
import server/members
import server/saved_state
import ./accounts
import ./parcel_routes
import ./people_routes
import ./notice_routes
import ./work_routes
import ./state { admin_role, database, manager_role }

// No route makes anyone an admin, or raises an admin's rank.
claim before members.set_role(role: given) { given < admin_role }

fn add_routes(edit router: http.Router<Text>) {
  // Every route is for managers alone, but for these.
  claim before http.Router.adds(_, route, _) {
    match route.text {
      "POST /join" | "POST /login" | "GET /healthz" => true
      "POST /logout" | "POST /password" => route.entry is :credential
      "GET /inbox" | "GET /inbox/:id" | "POST /inbox/:id/acknowledge" => route.entry is :credential
      else => route.entry is :staff
    }
  }

  accounts.add_routes(edit router)
  people_routes.add_routes(edit router)
  parcel_routes.add_routes(edit router)
  work_routes.add_routes(edit router)
  notice_routes.add_routes(edit router)
  router.health("/healthz", () => true)
}

fn sign_in(request: http.SignInRequest) -> auth.SignIn<Text> {
  members.identify_caller(request, database.members())
}

const http_config = http.Config {
  max_body: 65_536,
  staff_role: manager_role,
  logged_params: ["id"],  // The log shows each write's :id, so it mustn't be a secret.
}

// A repeat is recognized for 7 days. The limit is on all of a caller's keys from that time, however
// they're spread over the days.
const store_options = saved_state.Options {
  idempotency_key_ttl: 24h * 7,
  max_idempotency_keys_per_caller: 700_000,
}

fn serve(host: Host, port: net.Port) {
  // The staff routes let managers in, and keep out landholders, whose role is 0.
  claim before http.serve(config: served) { served.staff_role == manager_role and manager_role > 0 }

  http.serve(
    host,
    port,
    http_config,
    sign_in,
    http.coded_errors,
    add_routes,
    store: database.upkeep(),
  )
}

// HOSTS lists the names that the server answers to, and DATA is the folder for its data.
fn main() {
  system.private_file_modes()  // so that this machine's other users can't read what it saves
  host = settings.host("HOST") else "127.0.0.1"
  port = settings.port("PORT") else 8080

  // Check the settings first, since opening the data may upgrade it, and that can't be undone.
  http_config.validate(host)
  with saved_state.Store = database.open(store_options) {
    accounts.add_admin_from_env()

    // Up to four cores serve requests. They share what's provided above, and each has its own
    // copy of anything that's created inside this call.
    cores.each(config.core_count(port), _ => serve(host, port))
  }
}
