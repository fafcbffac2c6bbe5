// A service that works out food rations person by person and day by day. NOTES.md lists the rules
// that must always hold, and README.md says how each is checked.

import cores
import settings
import system
import server/auth
import server/config
import server/http
import server/members
import server/saved_state
import ./access { Role }
import ./accounts
import ./distributions
import ./foods
import ./households
import ./parcels
import ./people
import ./rations
import ./state { database }

fn add_routes(edit router: http.Router<Text>) {
  // A stranger can only try to log in, or ask whether the service is up.
  claim before http.Router.adds(_, route, _) {
    route.entry is :login | :credential | :staff
      or route.text == "POST /login"
      or route.text == "GET /healthz"
  }

  accounts.add_routes(edit router)
  households.add_routes(edit router)
  people.add_routes(edit router)
  foods.add_routes(edit router)
  rations.add_routes(edit router)
  distributions.add_routes(edit router)
  parcels.add_routes(edit router)
  router.health("/healthz", () => true)
}

fn sign_in(request: http.SignInRequest) -> auth.SignIn<Text> {
  members.identify_caller(request, database.members())
}

// HOST and PORT say where to listen, and DATA is the folder for the data. ADMIN_NAME and
// ADMIN_PASSWORD make the first account.
fn main() {
  system.private_file_modes()  // so that this machine's other users can't read what it saves
  host = settings.host("HOST") else "127.0.0.1"
  port = settings.port("PORT") else 8080

  http_config = http.Config { staff_role: Role.admin.number, logged_params: ["id"] }

  // A distribution's parcels are saved in one change, which only its request's memory limits.
  store_options = saved_state.Options { max_change_bytes: system.no_limit }

  // Check the settings first, since opening the data may upgrade it, and that can't be undone.
  http_config.validate(host)
  with saved_state.Store = database.open(store_options) {
    members.add_admin_from_env("ADMIN_NAME", "ADMIN_PASSWORD", database, Role.admin.number)
    cores.each(config.core_count(port), _ => {
      http.serve(
        host,
        port,
        http_config,
        sign_in,
        http.coded_errors,
        add_routes,
        store: database.upkeep(),
      )
    })
  }
}
