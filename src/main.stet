// A pharmacy directory in four languages, none of which is the master. NOTES.md lists the rules
// that must always hold.
import cores
import settings
import system
import server/auth
import server/config
import server/http
import server/members
import server/saved_state
import ./access
import ./accounts
import ./assignments
import ./editing
import ./pharmacies
import ./reading
import ./state { database }
import ./upgrade
import ./work

fn add_routes(edit router: http.Router<Text>) {
  accounts.add_routes(edit router)
  assignments.add_routes(edit router)
  editing.add_routes(edit router)
  pharmacies.add_routes(edit router)
  reading.add_routes(edit router)
  work.add_routes(edit router)
  router.health("/healthz", () => true)
}

fn sign_in(request: http.SignInRequest) -> auth.SignIn<Text> {
  members.identify_caller(request, database.members())
}

pub fn main() {
  system.private_file_modes()  // so that this machine's other users can't read what it saves
  host = settings.host("HOST") else "127.0.0.1"
  port = settings.port("PORT") else 8080
  http_config = http.Config {
    max_body: 65_536,
    staff_role: access.admin_role,
    logged_params: ["pharmacy", "section", "member"],
  }

  // Check the settings first, since opening the data may upgrade it, and that can't be undone.
  http_config.validate(host)
  with saved_state.Store = database.open() {
    upgrade.fill_in_statements()
    accounts.add_admin()
    cores.each(config.core_count(port), _ => {
      http.serve(
        host,
        port,
        http_config,
        sign_in,
        http.coded_errors,
        add_routes,
        store: database.upkeep(),
      )
    })
  }
}
