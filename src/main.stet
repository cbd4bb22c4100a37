// The Coffee Cooperative Season: a harvest game, served over HTTP. NOTES.md lists what must always
// hold, and README.md says how each of those rules is checked.

import cores
import settings
import system
import server/account
import server/auth
import server/config
import server/http
import server/members
import server/saved_state
import ./accounts
import ./cooperative_routes
import ./farm_routes
import ./federation { Federation }
import ./season_routes
import ./state { database }

// The route that asks for the federation's code is the only way to sign up. package.stet rules out
// the library's other ways to make an account.
claim never uses account.sign_up_with_rules except [accounts.join]

fn add_routes(edit router: http.Router<Text>) {
  accounts.add_routes(edit router)
  season_routes.add_routes(edit router)
  farm_routes.add_routes(edit router)
  cooperative_routes.add_routes(edit router)
  router.background(() => state.run_clock())
  router.health("/healthz", () => true)
}

fn sign_in(request: http.SignInRequest) -> auth.SignIn<Text> {
  members.identify_caller(request, database.members())
}

// HOSTS lists the names that the server answers to, DATA is the folder for its data, and
// FEDERATION_CODE is what someone needs to sign up.
fn main() {
  system.private_file_modes()  // so that this machine's other users can't read what it saves
  host = settings.host("HOST") else "127.0.0.1"
  port = settings.port("PORT") else 8080
  federation = Federation.from_settings()

  http_config = http.Config {
    max_body: 65_536,
    logged_params: ["id"],  // The log shows each write's :id, so it mustn't be a secret.
  }

  // Check the settings first, since opening the data may upgrade it, and that can't be undone.
  http_config.validate(host)
  with settings.Given = settings.give(federation),
      saved_state.Store = database.open(state.store_options) {
    // Up to four cores serve requests. They share what's provided above, and each has its own
    // copy of anything that's created inside this call.
    cores.each(config.core_count(port), _ => {
      http.serve(
        host,
        port,
        http_config,
        sign_in,
        http.coded_errors,
        add_routes,
        store: database.upkeep(),
      )
    })
  }
}
