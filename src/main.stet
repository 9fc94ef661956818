// A proving ground for shops that integrate with a payments provider. README.md describes the API,
// and NOTES.md lists the rules that must always hold.

import cores
import settings
import system
import server/auth
import server/config
import server/http
import server/members
import server/private_rows
import server/saved_state
import ./access { Role }
import ./accounts
import ./attempt
import ./attempt_proofs
import ./attempt_routes
import ./flow_routes
import ./interference
import ./records
import ./report_routes
import ./state { database }

// The only way into a shop's rows is the function that checks who is asking.
claim never uses private_rows.read_as except [access.Viewer.open]

// Nothing marks a transition but an answer that came in on its route.
claim never uses attempt.Attempt.answer except [records.take_answer]
claim never uses records.take_answer except [attempt_routes.take_answer]

// Before adding a writer here, give its edits to the State a case in `interference.Write`.
claim never uses saved_state.Database.write except [
  accounts.set_admission,
  accounts.set_role,
  attempt_routes.start,
  attempt_routes.take_answer,
  flow_routes.add_scenario,
  flow_routes.publish,
]

claim never uses saved_state.Database.change except [members.add_admin_from_env]

fn add_routes(edit router: http.Router<Text>) {
  accounts.add_routes(edit router)
  flow_routes.add_routes(edit router)
  attempt_routes.add_routes(edit router)
  report_routes.add_routes(edit router)
  router.health("/healthz", () => true)
}

fn sign_in(request: http.SignInRequest) -> auth.SignIn<Text> {
  members.identify_caller(request, database.members())
}

fn main() {
  system.private_file_modes()  // so that this machine's other users can't read what it saves
  host = settings.host("HOST") else "127.0.0.1"
  port = settings.port("PORT") else 8080
  http_config = http.Config {
    max_body: 65_536,
    staff_role: Role.staff.rank,
    logged_params: ["id"],  // The log shows each write's :id, so it mustn't be a secret.
  }

  // Check the settings first, since opening the data may upgrade it, and that can't be undone.
  http_config.validate(host)
  with saved_state.Store = database.open() {
    members.add_admin_from_env("ADMIN_NAME", "ADMIN_PASSWORD", database, Role.admin.rank)
    cores.each(config.core_count(port), _ => {
      http.serve(
        host,
        port,
        http_config,
        sign_in,
        http.coded_errors,
        add_routes,
        store: database.upkeep(),
      )
    })
  }
}
