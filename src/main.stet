// A server that books public sessions at a massage school. NOTES.md lists the rules that must
// always hold, and README.md says what checks each of them.

import cores
import settings
import system
import server/auth
import server/config
import server/http
import server/members
import server/saved_state
import ./absences
import ./access
import ./accounts
import ./availability
import ./mats
import ./menu
import ./people
import ./progress
import ./sessions
import ./sign_off
import ./state { database }
import ./suspension
import ./techniques

fn add_routes(edit router: http.Router<Text>) {
  accounts.add_routes(edit router)
  techniques.add_routes(edit router)
  menu.add_routes(edit router)
  mats.add_routes(edit router)
  people.add_routes(edit router)
  suspension.add_routes(edit router)
  availability.add_routes(edit router)
  absences.add_routes(edit router)
  sessions.add_routes(edit router)
  sign_off.add_routes(edit router)
  progress.add_routes(edit router)
  router.health("/healthz", () => true)
}

fn sign_in(request: http.SignInRequest) -> auth.SignIn<Text> {
  members.identify_caller(request, database.members())
}

// A name that's in use adds nobody. The library then warns unless that member has the rank that it
// was given, so it's given the lowest admin's.
fn add_admin() {
  everyone = database.members()
  is_taken = Env.get("ADMIN_NAME") is some(name) and everyone.by_name(name) is not none
  rank = if is_taken {
    access.first_admin_rank
  } else {
    access.rank_for_new_admin(everyone.list().items)
  }

  members.add_admin_from_env("ADMIN_NAME", "ADMIN_PASSWORD", database, role: rank)
}

pub fn main() {
  system.private_file_modes()  // so that this machine's other users can't read what it saves
  host = settings.host("HOST") else "127.0.0.1"
  port = settings.port("PORT") else 8080
  http_config = http.Config {
    max_body: 65_536,
    staff_role: access.first_admin_rank,
    logged_params: ["id", "name"],
  }

  // Check the settings first, since opening the data may upgrade it, and that can't be undone.
  http_config.validate(host)
  with saved_state.Store = database.open(saved_state.Options { members: accounts.options }) {
    add_admin()
    cores.each(config.core_count(port), _ => {
      http.serve(
        host,
        port,
        http_config,
        sign_in,
        http.coded_errors,
        add_routes,
        store: database.upkeep(),
      )
    })
  }
}
