// A service that licenses borehole records by map polygon. NOTES.md lists the rules that must
// always hold, and README.md says what checks each of them.

import cores
import error
import json { Json }
import settings
import system
import server/auth
import server/config
import server/http
import server/members
import server/saved_state
import ./accounts
import ./boundary_routes
import ./download_list_routes
import ./pinning_promise
import ./privacy
import ./search
import ./state { database, steward_role }
import ./survey_routes

// The first steward outranks the others, and so can disable them.
const head_steward_role = steward_role + 1

fn add_routes(edit router: http.Router<Text>) {
  accounts.add_routes(edit router)
  survey_routes.add_routes(edit router)
  boundary_routes.add_routes(edit router)
  download_list_routes.add_routes(edit router)
  search.add_routes(edit router)
  router.health("/healthz", () => true)
}

fn sign_in(request: http.SignInRequest) -> auth.SignIn<Text> {
  members.identify_caller(request, database.members())
}

data Refusal is Json { error: Text, message: Text, field: Text? }

// An error's own message is a log line, which can't hold names that people chose, or many of them.
// So `would_reveal` comes with a sentence to fill in.
fn refuse(request: http.Request, failure: error.Error) -> http.Response {
  if failure.client_code() == "would_reveal" and failure.sentence() is some((sentence, values)) {
    var message = copy sentence
    for (name, value) in values { message = message.replace("\{{name}}", value) }

    path = error.field_of(failure)
    field: Text? = if path.is_empty() { none } else { path }
    return http.json(409, json.encode(Refusal { error: "would_reveal", message, field }))
  }

  http.coded_errors(request, failure)
}

fn main() {
  system.private_file_modes()  // so that this machine's other users can't read what it saves
  host = settings.host("HOST") else "127.0.0.1"
  port = settings.port("PORT") else 8080
  http_config = http.Config { max_body: 65_536, staff_role: steward_role, logged_params: ["id"] }

  // Check the settings first, since opening the data may upgrade it, and that can't be undone.
  http_config.validate(host)
  with saved_state.Store = database.open() {
    members.add_admin_from_env("STEWARD_NAME", "STEWARD_PASSWORD", database, head_steward_role)
    cores.each(config.core_count(port), _ => {
      http.serve(host, port, http_config, sign_in, refuse, add_routes, store: database.upkeep())
    })
  }
}
