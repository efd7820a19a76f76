// Runs the built server, and takes a whole city's boreholes from twenty contractors at once.
import web
import ./client { Change, make_change, Outline, Point }

const city_size = 100_000
const contractor_count = 20
const city: Outline = [(0, 0), (city_size, 0), (0, city_size)]

// The boreholes are along the city's southern edge, and have the longest ids allowed.
fn add_boreholes(steward: web.Client) {
  client.draw_city(steward, city)
  for first in 0..city_size by 1_000 {
    boreholes = List.filled_by(1_000, i => {
      client.borehole((first + i).zero_pad(64), Point { x: first + i, y: 0 })
    })

    client.add_batch(steward, boreholes)
  }
}

fn main() {
  server = client.start()
  steward = web.Client { ..client.log_in("head"), timeout: 5m }

  // The grants come first, so that their own previews have nothing to list.
  for i in 0..contractor_count {
    contractor = client.add_contractor(steward, "firm{i}")
    _ = make_change(steward, client.grant("g{i}", contractor, city))
  }

  add_boreholes(steward)

  // A redraw checks every borehole for every contractor.
  client.draw_city(steward, [(0, 0), (city_size, 0), (city_size, city_size), (0, city_size)])
  losses = make_change(steward, Change { kind: "withdraw", id: "p", area: city }).entry_count()
  if losses != contractor_count * city_size { panic("the patch misses a loss") }

  left = make_change(steward, Change { kind: "withdraw", id: "again", area: city }).entry_count()
  if left != 0 { panic("the patch wasn't made") }
  client.stop(server)
}
