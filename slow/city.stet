// What the scripts here share: a city of 100 contractors and 100,000 boreholes.
import json { Json }
import math { tau }
import random
import web
import ../test/client { Borehole, Change, Outline, Point, Proposal }

pub const contractor_count = 100

fn rounded(n: F64) -> Int { n.round().to_int() else panic("that is off the grid") }

// It has 1,000 corners.
pub fn circle(radius: Int) -> Outline {
  List.filled_by(1_000, i => {
    angle = tau * F64(i) / 1_000.0
    (rounded(F64(radius) * angle.cos()), rounded(F64(radius) * angle.sin()))
  })
}

pub fn scatter(edit rng: random.Rng, count: Size) -> List<Point> {
  List.filled_by(count, _ => {
    Point { x: rng.below(1_400_001) - 700_000, y: rng.below(1_400_001) - 700_000 }
  })
}

// A borehole's id is its number.
pub fn id_of(number: Int) -> Text { number.zero_pad(8) }

pub fn add_batch(steward: web.Client, first: Int, positions: [Point]) {
  boreholes = List.filled_by(positions.size, i => Borehole {
    id: id_of(first + i),
    district: "all",
    position: positions[i],
    drilled_on: "2026-05-04",
    layers: [client.Layer { soil: "clay", bottom_cm: 100, description: "stiff" }],
  })

  _ = steward.post_json<client.Added>("/boreholes", json.encode(client.Batch { boreholes }))
}

pub data Entry { borehole: Text }
pub data Impact { name: Text, gains: List<Entry>, losses: List<Entry> }
pub data Preview is Json { contractors: List<Impact>, fingerprint: Text }

pub fn preview(steward: web.Client, change: Change) -> Preview {
  body = json.encode(Proposal { change })
  request = web.Request { method: "POST", body: :json(body), max_body: 1 << 30 }
  json.decode<Preview>(steward.request("/changes/preview", request).body)
}

pub fn approve(steward: web.Client, change: Change, listed: Preview) {
  approval = Proposal { change, fingerprint: listed.fingerprint }
  _ = steward.post("/changes", :json(json.encode(approval)))
}

// Makes the city, in which "firm3" is granted `areas[3]`. Returns where each borehole is.
pub fn found(steward: web.Client, boundary: Outline, areas: [List<Outline>]) -> List<Point> {
  client.draw_city(steward, boundary)

  // The grants come first, so that their own previews have nothing to list.
  for i, own in areas {
    contractor = steward.post_json<client.Account>("/contractors", client.credentials("firm{i}")).id
    for j, area in own {
      grant = Change {
        kind: "grant",
        id: "g{i}.{j}",
        area,
        contractor,
        expires_at: "9999-01-01T00:00:00Z",
      }

      approve(steward, grant, preview(steward, grant))
    }
  }

  var rng = random.new(1)
  positions = scatter(edit rng, 100_000)
  for first in 0..positions.size by 200 { add_batch(steward, first, positions[first..first + 200]) }

  positions
}

data District { boundary: Outline }
data DistrictList is Json { districts: List<District> }

// Returns how long it took.
pub fn redraw(steward: web.Client, boundary: Outline) -> Duration {
  started = Clock.monotonic()
  client.draw_city(steward, boundary)
  took = Clock.monotonic() - started
  drawn = steward.get_json<DistrictList>("/districts").districts
  if drawn != [District { boundary }] { panic("the district wasn't redrawn") }
  took
}

// Returns how long it took.
pub fn search(contractor: web.Client) -> Duration {
  started = Clock.monotonic()
  window = `{"window":{"min_x":0,"min_y":0,"max_x":20000,"max_y":20000}}`
  _ = contractor.post("/search", :json(window))
  Clock.monotonic() - started
}
