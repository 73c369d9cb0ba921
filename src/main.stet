// A service that sends price collectors to shops, and links their reports into a series for each
// product. NOTES.md lists the rules that must always hold.

// So the `where` of every type is proved, including that nobody rechecks their own report.
must only panic explicitly

import cores
import settings
import system
import server/auth
import server/config
import server/http
import server/members
import server/saved_state
import ./accounts
import ./baskets
import ./catalog
import ./indexes
import ./lists
import ./privacy
import ./rechecks
import ./replacements
import ./reports
import ./roles { Role }
import ./rounds
import ./series
import ./state { database }

fn add_routes(edit router: http.Router<Text>) {
  accounts.add_routes(edit router)
  catalog.add_routes(edit router)
  rounds.add_routes(edit router)
  lists.add_routes(edit router)
  reports.add_routes(edit router)
  rechecks.add_routes(edit router)
  replacements.add_routes(edit router)
  series.add_routes(edit router)
  baskets.add_routes(edit router)
  indexes.add_routes(edit router)
  router.health("/healthz", () => true)
}

fn sign_in(request: http.SignInRequest) -> auth.SignIn<Text> {
  members.identify_caller(request, database.members())
}

fn main() {
  system.private_file_modes()  // so that this machine's other users can't read what it saves
  host = settings.host("HOST") else "127.0.0.1"
  port = settings.port("PORT") else 8080
  http_config = http.Config {
    max_body: 65_536,
    staff_role: Role.analyst.rank,
    logged_params: ["id"],
  }

  // Check the settings first, since opening the data may upgrade it, and that can't be undone.
  http_config.validate(host)
  with saved_state.Store = database.open() {
    members.add_admin_from_env("ADMIN_NAME", "ADMIN_PASSWORD", database, role: Role.admin.rank)
    cores.each(config.core_count(port), _ => {
      http.serve(
        host,
        port,
        http_config,
        sign_in,
        http.coded_errors,
        add_routes,
        store: database.upkeep(),
      )
    })
  }
}
