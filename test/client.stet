// What the scripts here and in slow/ share: running the server, and the requests that they send.
import exec
import json { Json }
import settings
import web

// Starts the server, and waits until it says that it's ready.
pub fn start() -> exec.Child {
  program = settings.program("PROGRAM") else panic("PROGRAM isn't set")
  options = exec.Start {
    output: :pipe,
    error: :inherit,
    overrides: exec.any_environment(),
    settings: [
      exec.EnvVar { name: "STEWARD_NAME", value: "head" },
      exec.EnvVar { name: "STEWARD_PASSWORD", value: "head password" },
    ],
  }

  :started(server) = exec.start(program, options) else panic("the server didn't start")
  if Exec.stream(server, :output)?.next() is none { panic("the server didn't start") }
  server
}

pub fn stop(server: exec.Child) {
  if exec.stop(server, :term, 10s) is not :exited(0) { panic("the server didn't stop cleanly") }
}

data Login is Json { name: Text, password: Text }
data Session is Json { token: Text }
data Account is Json { id: Text }

fn credentials(name: Str) -> Text { json.encode(Login { name, password: "{name} password" }) }

pub fn log_in(name: Str) -> web.Client {
  url = settings.url("URL") else panic("URL isn't set")
  var api = web.Client { site: web.site(url) }
  token = api.post_json<Session>("/login", credentials(name)).token
  api.auth = web.bearer_from_secret(copy token, url)
  api
}

// Returns the new account's id.
pub fn add_contractor(steward: web.Client, name: Str) -> Text {
  steward.post_json<Account>("/contractors", credentials(name)).id
}

// Returns the reply's body, which may be far longer than a client usually accepts.
pub fn post_for_long_reply(api: web.Client, path: Url, body: Str) -> List<u8> {
  api.request(path, web.Request { method: "POST", body: :json(body), max_body: 1 << 30 }).body
}

pub type Outline = List<(Int, Int)>
data District is Json { name: Text, boundary: Outline }

// The city is one district, which this draws or redraws.
pub fn draw_city(steward: web.Client, boundary: Outline) {
  district = json.encode(District { name: "Istanbul", boundary })
  _ = steward.request("/districts/all", web.Request { method: "PUT", body: :json(district) })
}

pub data Point { x: Int, y: Int }
pub data Layer { soil: Text, bottom_cm: Int, description: Text }

pub data Borehole {
  id: Text,
  district: Text,
  position: Point,
  drilled_on: Text,
  layers: List<Layer>,
}

pub data Batch is Json { boreholes: List<Borehole> }
data Added is Json { added: Int }

const one_layer: List<Layer> = [Layer { soil: "clay", bottom_cm: 100, description: "stiff" }]

pub fn borehole(id: Str, position: Point, layers: List<Layer> = one_layer) -> Borehole {
  Borehole { id, district: "all", position, drilled_on: "2026-05-04", layers }
}

pub fn add_batch(steward: web.Client, take boreholes: List<Borehole>) {
  _ = steward.post_json<Added>("/boreholes", json.encode(Batch { boreholes }))
}

pub data Change {
  kind: Text,
  id: Text? = none,
  grant: Text? = none,
  area: Outline? = none,
  contractor: Text? = none,
  expires_at: Text? = none,
}

pub Change is Json { kind as "type" }

pub fn grant(id: Str, contractor: Str, area: Outline) -> Change {
  Change { kind: "grant", id, area, contractor, expires_at: "9999-01-01T00:00:00Z" }
}

data Proposal is Json { change: Change, fingerprint: Text? = none }

pub data Entry { borehole: Text, downloaded: Bool, located: Bool }

pub data Impact {
  name: Text,
  gains: List<Entry>,
  losses: List<Entry>,
  losses_at_expiry: List<Entry>,
}

data Lists is Json { contractors: List<Impact> }
data Fingerprint is Json { fingerprint: Text }

// The lists may have millions of entries, so they're decoded only if a script asks for them.
pub type Preview { change: Change, body: List<u8> }

pub fn Preview.impacts(self) -> List<Impact> { json.decode<Lists>(@body).contractors }

pub fn Preview.entry_count(self) -> Int {
  (@body.utf8() else panic("the list isn't text")).count(`"borehole"`)
}

pub fn preview(steward: web.Client, change: Change) -> Preview {
  body = post_for_long_reply(steward, "/changes/preview", json.encode(Proposal { change }))
  Preview { change, body }
}

pub fn approve(steward: web.Client, listed: Preview) {
  fingerprint = json.decode<Fingerprint>(listed.body).fingerprint
  _ = steward.post("/changes", :json(json.encode(Proposal { change: listed.change, fingerprint })))
}

// Previews the change and makes it, and returns what was listed.
pub fn make_change(steward: web.Client, change: Change) -> Preview {
  listed = preview(steward, change)
  approve(steward, listed)
  listed
}
