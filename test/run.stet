// Runs the built server, for what a simulation can't show: real sockets, files and sizes.
import exec
import json { Json }
import settings
import web

data Login is Json { name: Text, password: Text }
data Session is Json { token: Text }

// Starts the server, and waits until it says that it's ready.
fn start() -> exec.Child {
  program = settings.program("PROGRAM") else panic("PROGRAM isn't set")
  options = exec.Start {
    output: :pipe,
    error: :inherit,
    overrides: exec.any_environment(),
    settings: [
      exec.EnvVar { name: "STEWARD_NAME", value: "head" },
      exec.EnvVar { name: "STEWARD_PASSWORD", value: "head password" },
    ],
  }

  :started(server) = exec.start(program, options) else panic("the server didn't start")
  if Exec.stream(server, :output)?.next() is none { panic("the server didn't start") }
  server
}

fn credentials(name: Str) -> Text { json.encode(Login { name, password: "{name} password" }) }

fn log_in(name: Str) -> web.Client {
  url = settings.url("URL") else panic("URL isn't set")
  var api = web.Client { site: web.site(url) }
  token = api.post_json<Session>("/login", credentials(name)).token
  api.auth = web.bearer_from_secret(copy token, url)
  api
}

data Account is Json { id: Text }

fn main() {
  var server = start()
  _ = log_in("head").post_json<Account>("/contractors", credentials("acme"))

  // The account is really on the disk.
  _ = exec.stop(server, :kill, 0s)
  server = start()
  _ = log_in("acme")
  if exec.stop(server, :term, 10s) is not :exited(0) { panic("the server didn't stop cleanly") }
}
