// Runs the built server, and takes a whole city's boreholes from twenty contractors at once.
import exec
import json { Json }
import web
import ./client { Borehole, Change, Outline, Proposal }

const city_size = 100_000
const contractor_count = 20
const city: Outline = [(0, 0), (city_size, 0), (0, city_size)]

data Fingerprint is Json { fingerprint: Text }

// Previews the change and makes it. Returns how many entries were listed, without decoding them.
fn make_change(steward: web.Client, change: Change) -> Int {
  body = json.encode(Proposal { change })
  request = web.Request { method: "POST", body: :json(body), max_body: 1 << 30 }
  listed = steward.request("/changes/preview", request).body
  approval = Proposal { change, fingerprint: json.decode<Fingerprint>(listed).fingerprint }
  _ = steward.post("/changes", :json(json.encode(approval)))
  (listed.utf8() else panic("the list isn't text")).count(`"borehole"`)
}

// The boreholes are along the city's southern edge, and have the longest ids allowed.
fn add_boreholes(steward: web.Client) {
  client.draw_city(steward, city)
  for first in 0..city_size by 1_000 {
    boreholes = List.filled_by(1_000, i => Borehole {
      id: (first + i).zero_pad(64),
      district: "all",
      position: client.Point { x: first + i, y: 0 },
      drilled_on: "2026-05-04",
      layers: [client.Layer { soil: "clay", bottom_cm: 100, description: "stiff" }],
    })

    _ = steward.post_json<client.Added>("/boreholes", json.encode(client.Batch { boreholes }))
  }
}

fn main() {
  server = client.start()
  steward = web.Client { ..client.log_in("head"), timeout: 5m }

  // The grants come first, so that their own previews have nothing to list.
  for i in 0..contractor_count {
    contractor = steward.post_json<client.Account>("/contractors", client.credentials("firm{i}")).id
    grant = Change {
      kind: "grant",
      id: "g{i}",
      area: copy city,
      contractor,
      expires_at: "9999-01-01T00:00:00Z",
    }

    _ = make_change(steward, grant)
  }

  add_boreholes(steward)

  // A redraw checks every borehole for every contractor.
  client.draw_city(steward, [(0, 0), (city_size, 0), (city_size, city_size), (0, city_size)])
  losses = make_change(steward, Change { kind: "withdraw", id: "p", area: city })
  if losses != contractor_count * city_size { panic("the patch misses a loss") }

  left = make_change(steward, Change { kind: "withdraw", id: "again", area: city })
  if left != 0 { panic("the patch wasn't made") }
  if exec.stop(server, :term, 10s) is not :exited(0) { panic("the server didn't stop cleanly") }
}
