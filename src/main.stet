// The Donated Machines, a repair bench game. NOTES.md lists the rules that must always hold, and
// README.md says what checks each of them.

import cores
import settings
import system
import server/auth
import server/config
import server/http
import server/members
import server/private_rows
import server/saved_state
import ./access
import ./accounts
import ./bench
import ./catalog
import ./passing_time
import ./reports
import ./secrecy
import ./state { database, lead_role }
import ./syllabus

// A volunteer's rows are read only for that volunteer, or for a lead technician.
claim never uses private_rows.read_as except [
  access.viewer_for,
  access.writer_for,
  access.supervisor_of,
]

fn add_routes(edit router: http.Router<Text>) {
  accounts.add_routes(edit router)
  catalog.add_routes(edit router)
  syllabus.add_routes(edit router)
  bench.add_routes(edit router)
  reports.add_routes(edit router)
  passing_time.add_tasks(edit router)
  router.health("/healthz", () => true)
}

fn sign_in(request: http.SignInRequest) -> auth.SignIn<Text> {
  members.identify_caller(request, database.members())
}

fn main() {
  system.private_file_modes()  // so that this machine's other users can't read what it saves
  host = settings.host("HOST") else "127.0.0.1"
  port = settings.port("PORT") else 8080
  pace = passing_time.pace_from_settings()
  http_config = http.Config { max_body: 262_144, staff_role: lead_role }

  // Check the settings first, since opening the data may upgrade it, and that can't be undone.
  http_config.validate(host)
  with saved_state.Store = database.open() {
    members.add_admin_from_env("LEAD_NAME", "LEAD_PASSWORD", database, role: lead_role)
    cores.each(config.core_count(port), _ => {
      with settings.Given = settings.give(pace) {
        http.serve(
          host,
          port,
          http_config,
          sign_in,
          http.coded_errors,
          add_routes,
          store: database.upkeep(),
        )
      }
    })
  }
}
