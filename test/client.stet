// What the scripts here share: starting the server, logging in, and the bodies that they send.
import exec
import json { Json }
import settings
import web

data Login is Json { name: Text, password: Text }
data Session is Json { token: Text }

// Starts the server, and waits until it says that it's ready.
pub fn start() -> exec.Child {
  program = settings.program("PROGRAM") else panic("PROGRAM isn't set")
  options = exec.Start {
    output: :pipe,
    error: :inherit,
    overrides: exec.any_environment(),
    settings: [
      exec.EnvVar { name: "STEWARD_NAME", value: "head" },
      exec.EnvVar { name: "STEWARD_PASSWORD", value: "head password" },
    ],
  }

  :started(server) = exec.start(program, options) else panic("the server didn't start")
  if Exec.stream(server, :output)?.next() is none { panic("the server didn't start") }
  server
}

pub fn credentials(name: Str) -> Text { json.encode(Login { name, password: "{name} password" }) }

pub fn log_in(name: Str) -> web.Client {
  url = settings.url("URL") else panic("URL isn't set")
  var api = web.Client { site: web.site(url) }
  token = api.post_json<Session>("/login", credentials(name)).token
  api.auth = web.bearer_from_secret(copy token, url)
  api
}

pub data Account is Json { id: Text }
pub data Added is Json { added: Int }

pub type Outline = List<(Int, Int)>
data District is Json { name: Text, boundary: Outline }

pub fn draw_city(steward: web.Client, boundary: Outline) {
  district = json.encode(District { name: "Istanbul", boundary })
  _ = steward.request("/districts/all", web.Request { method: "PUT", body: :json(district) })
}

pub data Point { x: Int, y: Int }
pub data Layer { soil: Text, bottom_cm: Int, description: Text }

pub data Borehole {
  id: Text,
  district: Text,
  position: Point,
  drilled_on: Text,
  layers: List<Layer>,
}

pub data Batch is Json { boreholes: List<Borehole> }

pub data Change {
  kind: Text,
  id: Text? = none,
  grant: Text? = none,
  area: Outline? = none,
  contractor: Text? = none,
  expires_at: Text? = none,
}

pub Change is Json { kind as "type" }
pub data Proposal is Json { change: Change, fingerprint: Text? = none }
