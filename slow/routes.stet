// Previews a city-wide patch, and redraws the city, where each contractor's grants are eight
// winding routes of 1,000 corners.
import math { tau }
import random
import web
import ../test/client { Change, Entry, Impact, Outline, Point }
import ./city

// How far north its middle is, every 3,000 steps from x = -750,000.
data Route { middles: List<Int> }

fn draw_route(edit rng: random.Rng) -> Route {
  (slope, phase) = (if rng.below(2) == 0 { 0.9 } else { -0.9 }, tau * rng.float())
  middles = List.filled_by(500, i => {
    city.rounded(slope * F64(3_000 * i - 750_000) + 60_000.0 * (phase + F64(i) / 25.0).sin())
  })

  Route { middles }
}

fn Route.side(self, offset: Int) -> Outline {
  List.filled_by(500, i => (3_000 * i - 750_000, @middles[i] + offset))
}

fn Route.outline(self) -> Outline { @side(-3_000) + @side(3_000).reversed() }

// This measures to the middle, and casts no ray. No borehole is beyond either end.
fn Route.holds(self, point: Point) -> Bool {
  (i, past) = ((point.x + 750_000) / 3_000, (point.x + 750_000) % 3_000)
  middle = @middles[i] * (3_000 - past) + @middles[i + 1] * past
  (point.y * 3_000 - middle).abs() <= 3_000 * 3_000
}

fn square(reach: Int) -> Outline {
  [(-reach, -reach), (reach, -reach), (reach, reach), (-reach, reach)]
}

fn expect_prompt(job: Str, took: Duration) {
  Console.print("The {job} took {took}.")
  if took > 1m { panic("that is over a minute") }
}

fn main() {
  server = client.start()
  steward = web.Client { ..client.log_in("head"), timeout: 6m }
  var rng = random.new(3)
  routes = List.filled_by(city.contractor_count, _ => List.filled_by(8, _ => draw_route(edit rng)))
  areas = routes.map(own => own.map(route => route.outline()))
  positions = city.build(steward, square(1_000_000), areas)

  patch = Change { kind: "withdraw", id: "p", area: square(1_000_000) }
  started = Clock.monotonic()
  listed = client.preview(steward, patch)
  expect_prompt("preview", Clock.monotonic() - started)

  impacts = listed.impacts()
  for i, own in routes {
    var losses = List<Entry>()
    for number, position in positions {
      if own.any(route => route.holds(position)) {
        losses.push(Entry { borehole: city.id_of(number), downloaded: false, located: false })
      }
    }

    if not impacts.has(Impact { name: "firm{i}", gains: [], losses, losses_at_expiry: [] }) {
      panic("a contractor's list is wrong")
    }
  }

  client.approve(steward, listed)
  expect_prompt("redraw", city.redraw(steward, square(1_000_005)))
  city.redraw_amid_work(steward, square(1_000_010), positions.size)
  client.stop(server)
}
