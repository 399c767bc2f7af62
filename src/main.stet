// An escalation queue that passes urgent cases between regional shifts. NOTES.md lists the rules
// that must always hold, and README.md describes the API.

import cores
import settings
import system
import server/auth
import server/config
import server/http
import server/jobs
import server/members
import server/saved_state
import ./access { Role }
import ./dispatch
import ./old_data
import ./routes/cases
import ./routes/entries
import ./routes/handovers
import ./routes/passes
import ./routes/people
import ./routes/reports
import ./routes/shifts
import ./state { database }

fn add_routes(edit router: http.Router<Text>) {
  people.add_routes(edit router)
  cases.add_routes(edit router)
  shifts.add_routes(edit router)
  reports.add_routes(edit router)
  entries.add_routes(edit router)
  handovers.add_routes(edit router)
  passes.add_routes(edit router)
  router.background(() => {
    jobs.every(
      database,
      "sweep",
      dispatch.sweep_period,
      (state, tx) => dispatch.sweep(edit state, tx.now),
    )
  })

  router.health("/healthz", () => true)
}

fn sign_in(request: http.SignInRequest) -> auth.SignIn<Text> {
  members.identify_caller(request, database.members())
}

pub fn main() {
  system.private_file_modes()  // so that this machine's other users can't read what it saves
  host = settings.host("HOST") else "127.0.0.1"
  port = settings.port("PORT") else 8080
  http_config = http.Config {
    max_body: 65_536,
    logged_params: ["id"],
    staff_role: Int(Role.manager),
  }

  // Check the settings first, since opening the data may upgrade it, and that can't be undone.
  http_config.validate(host)
  options = saved_state.Options { members: members.Options { max_members: 2_000 } }
  with saved_state.Store = database.open(options) {
    old_data.move_asked()
    members.add_admin_from_env("ADMIN_NAME", "ADMIN_PASSWORD", database, role: Int(Role.admin))
    cores.each(config.core_count(port), _ => {
      http.serve(
        host,
        port,
        http_config,
        sign_in,
        http.coded_errors,
        add_routes,
        store: database.upkeep(),
      )
    })
  }
}
