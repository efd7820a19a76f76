// What the scripts here share: a city of 100 contractors and 100,000 boreholes.
import json { Json }
import math { tau }
import random
import tasks
import web
import ../test/client { add_batch, Borehole, Change, make_change, Outline, Point }

pub const contractor_count = 100

pub fn rounded(n: F64) -> Int { n.round().to_int() else panic("that is off the grid") }

// It has 1,000 corners.
pub fn circle(radius: Int) -> Outline {
  List.filled_by(1_000, i => {
    angle = tau * F64(i) / 1_000.0
    (rounded(F64(radius) * angle.cos()), rounded(F64(radius) * angle.sin()))
  })
}

pub fn scatter(edit rng: random.Rng, count: Size) -> List<Point> {
  List.filled_by(count, _ => {
    Point { x: rng.below(1_400_001) - 700_000, y: rng.below(1_400_001) - 700_000 }
  })
}

// A borehole's id is its number.
pub fn id_of(number: Int) -> Text { number.zero_pad(8) }

pub fn numbered_from(first: Int, positions: [Point]) -> List<Borehole> {
  List.filled_by(positions.size, i => client.borehole(id_of(first + i), positions[i]))
}

// Builds the city, in which "firm3" is granted `areas[3]`. Returns where each borehole is.
pub fn build(steward: web.Client, boundary: Outline, areas: [List<Outline>]) -> List<Point> {
  client.draw_city(steward, boundary)

  // The grants come first, so that their own previews have nothing to list.
  for i, own in areas {
    contractor = client.add_contractor(steward, "firm{i}")
    for j, area in own {
      _ = make_change(steward, client.grant("g{i}.{j}", contractor, area))
    }
  }

  var rng = random.new(1)
  positions = scatter(edit rng, 100_000)
  for first in 0..positions.size by 200 {
    add_batch(steward, numbered_from(first, positions[first..first + 200]))
  }

  positions
}

data District { boundary: Outline }
data DistrictList is Json { districts: List<District> }

// Returns how long it took.
pub fn redraw(steward: web.Client, boundary: Outline) -> Duration {
  started = Clock.monotonic()
  client.draw_city(steward, boundary)
  took = Clock.monotonic() - started
  drawn = steward.get_json<DistrictList>("/districts").districts
  if drawn != [District { boundary }] { panic("the district wasn't redrawn") }
  took
}

// Returns how long it took.
pub fn search(contractor: web.Client) -> Duration {
  started = Clock.monotonic()
  window = `{"window":{"min_x":0,"min_y":0,"max_x":20000,"max_y":20000}}`
  _ = contractor.post("/search", :json(window))
  Clock.monotonic() - started
}

// Redraws the city while others work on it without a pause, and expects it to hold nobody up for
// long. `count` is how many boreholes there are.
pub fn redraw_amid_work(steward: web.Client, boundary: Outline, count: Int) {
  contractor = web.Client { ..client.log_in("firm0"), timeout: 6m }
  (took, added, longest) = tasks.race(
    () => redraw(steward, boundary) catch e { panic("the redraw was refused: {e}") },
    () => keep_editing(steward, count) catch e { panic("an edit was refused: {e}") },
    () => keep_searching(contractor) catch e { panic("a search was refused: {e}") },
  )

  Console.print("Amid {added} new boreholes, a redraw took {took}, and a search up to {longest}.")
  if longest > 3s { panic("a search was held up") }
}

// Draws single boreholes, full batches and changes to a grant. Returns how many boreholes it added.
fn keep_editing(steward: web.Client, first: Int) -> Int {
  var rng = random.new(2), added = 0
  while not tasks.is_canceled() {
    size = if rng.below(2) == 0 { 1 } else { 1_000 }
    batch = numbered_from(first + added, scatter(edit rng, size))
    tasks.uncanceled(6m, () => add_batch(steward, batch))
    added += size
    if rng.below(8) > 0 { continue }

    expires_at = "{9000 + rng.below(999)}-01-01T00:00:00Z"
    change = Change { kind: "set_expiry", grant: "g{rng.below(contractor_count)}.0", expires_at }
    _ = tasks.uncanceled(6m, () => make_change(steward, change)) catch e {
      // The redraw makes a change stale, if it's saved during that change's check.
      if tasks.sleep(1s) is :woke { fail e }
    }
  }

  added
}

// Returns the longest that a search took.
fn keep_searching(contractor: web.Client) -> Duration {
  var longest = 0s
  while tasks.sleep(100ms) is :woke {
    longest = max(longest, tasks.uncanceled(6m, () => search(contractor)))
  }

  longest
}
