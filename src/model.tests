// A slow, plain model of the spec, which calls none of the server's code. It keeps each area as the
// set of its grid points, on a grid that's small enough for boundaries to land on boreholes.
import json
import random

pub const side = 6

pub type Spot = (Int, Int)

// A triangle that isn't flat, and its points.
pub data Shape { corners: List<Spot>, spots: Set<Spot> }

fn twice_area(a: Spot, b: Spot, c: Spot) -> Int {
  (a.0 * (b.1 - c.1) + b.0 * (c.1 - a.1) + c.0 * (a.1 - b.1)).abs()
}

pub fn all_spots() -> List<Spot> { List.filled_by(side * side, i => (i / side, i % side)) }

// A point is in a triangle, or on it, if it splits it into three whose areas add up to the whole.
pub fn draw_shape(edit rng: random.Rng) -> Shape {
  loop {
    corners = List.filled_by(3, _ => (rng.below(side + 2) - 1, rng.below(side + 2) - 1))
    (a, b, c) = (corners[0], corners[1], corners[2])
    whole = twice_area(a, b, c)
    if whole == 0 { continue }

    spots = all_spots().filter(p => {
      twice_area(p, b, c) + twice_area(a, p, c) + twice_area(a, b, p) == whole
    })

    return Shape { corners, spots: Set.of(spots) }
  }
}

// A shape whose points are all on the small grid.
pub fn draw_district(edit rng: random.Rng) -> Shape {
  loop {
    shape = draw_shape(edit rng)
    if shape.corners.all(corner => shape.spots.has(corner)) { return shape }
  }
}

// Firms are numbered, and time is counted in whole days.
pub data Deal { firm: Int, spots: Set<Spot>, last_day: Int }
pub data Patch { firm: Int?, spots: Set<Spot> }

pub data Model {
  today: Int = 0,
  deals: Map<Text, Deal> = Map(),
  patches: Map<Text, Patch> = Map(),
  boreholes: Map<Text, Spot> = Map(),
  downloaded: Set<(Int, Text)> = Set(),
  looked_at: Set<(Int, Text)> = Set(),
  logs: Map<Text, DrillLog> = Map(),
  districts: Map<Text, Shape> = Map(),
  homes: Map<Text, Text> = Map(),  // each borehole's district
}

fn Model.granted(self, firm: Int) -> Set<Spot> {
  var spots = Set<Spot>()
  for _, deal in @deals {
    if deal.firm == firm and @today <= deal.last_day { spots.add_all(deal.spots) }
  }

  spots
}

// The ids of the boreholes that the firm may see.
pub fn Model.licensed(self, firm: Int) -> Set<Text> {
  var spots = @granted(firm)
  for _, patch in @patches {
    if (patch.firm else firm) == firm { spots = spots.difference(patch.spots) }
  }

  Set.of(@boreholes.keys().filter(id => spots.has(@boreholes[id])))
}

// At first every spot has one borehole, which is named after it.
pub fn Model.new() -> Model {
  Model { boreholes: Map.of(all_spots(), spot => ("{spot.0}_{spot.1}", spot)) }
}

// The last day of the longest of the firm's deals that cover the borehole.
fn Model.held_until(self, firm: Int, id: Str) -> Int {
  covering = @deals.values().filter(it => it.firm == firm and it.spots.has(@boreholes[id]))
  covering.map(it => it.last_day).max() else panic("the borehole isn't licensed")
}

// What the step from `before` gives and takes, written as in "acme +0_1 -2_2* ~3_0", where a tilde
// is a borehole that's kept, but for less long.
pub fn Model.listing(self, before: Model, names: [Text]) -> Text {
  var words = List<Text>()
  for firm, name in names {
    (had, has) = (before.licensed(firm), @licensed(firm))
    var later = had.intersection(has)
    later.retain(id => @held_until(firm, id) < before.held_until(firm, id))
    if had != has or not later.is_empty() { words.push(name) }
    for (sign, ids) in [("+", has.difference(had)), ("-", had.difference(has)), ("~", later)] {
      for id in ids.keys().sorted() { words.push("{sign}{id}{@mark(firm, id)}") }
    }
  }

  words.join(" ")
}

fn Model.mark(self, firm: Int, id: Text) -> Str {
  if @downloaded.has((firm, id)) { "*" } else if @looked_at.has((firm, id)) { "^" } else { "" }
}

// What the firm has been sent, written as in "+0_1 -2_2", where a plus is still licensed.
pub fn Model.downloads(self, firm: Int) -> Text {
  licensed = @licensed(firm)
  ids = @boreholes.keys().filter(id => @downloaded.has((firm, id))).sorted()
  ids.map(id => "{if licensed.has(id) { "+" } else { "-" }}{id}").join(" ")
}

// The firm's own list of the same, written as in "+0_1(3,4) -2_2". It places only what's licensed.
pub fn Model.own_downloads(self, firm: Int) -> Text {
  licensed = @licensed(firm)
  ids = @boreholes.keys().filter(id => @downloaded.has((firm, id))).sorted()
  words = ids.map(id => {
    (x, y) = @boreholes[id]
    if licensed.has(id) { "+{id}({x},{y})" } else { "-{id}" }
  })

  words.join(" ")
}

// Whether the borehole is outside the firm's grants, and has no alternative among `places`.
fn Model.is_pinned(self, firm: Int, id: Str, places: Set<Spot>) -> Bool {
  (at, district, granted) = (@boreholes[id], @districts[@homes[id]], @granted(firm))
  free = district.spots.intersection(places).difference(granted)
  not granted.has(at) and not free.any(spot => {
    distance = max((spot.0 - at.0).abs(), (spot.1 - at.1).abs())
    distance == 1 or (distance > 1 and district.corners.has(spot))
  })
}

// The boreholes that the step from `before` pins for the firm, unless they were pinned there.
pub fn Model.newly_pinned(self, before: Model, firm: Int) -> List<Text> {
  @boreholes.keys().filter(id => {
    was_pinned =
      before.boreholes.get(id) == @boreholes[id] and before.is_pinned(firm, id, Set.of(all_spots()))
    @is_pinned(firm, id, before.districts[@homes[id]].spots) and not was_pinned
  })
}

// What was found in a borehole. Each layer is 1 cm thick.
pub data DrillLog { date: Text, soils: List<Text> }

fn draw_date(edit rng: random.Rng) -> Text {
  "202{rng.below(2)}-0{1 + rng.below(2)}-0{1 + rng.below(2)}"
}

fn draw_soils(edit rng: random.Rng) -> List<Text> {
  soils: List<Text> = ["fill", "peat", "clay", "rock"]
  List.filled_by(1 + rng.below(3), _ => soils[rng.below(soils.size)])
}

pub fn draw_log(edit rng: random.Rng) -> DrillLog {
  DrillLog { date: draw_date(edit rng), soils: draw_soils(edit rng) }
}

// Walks along the edge in steps that are fine enough to land on its point nearest to any spot.
fn passes_near(from: Spot, to: Spot, spot: Spot, within: Int) -> Bool {
  (east, north) = (to.0 - from.0, to.1 - from.1)
  steps = max(east * east + north * north, 1)
  for step in 0..=steps {
    gap = ((from.0 - spot.0) * steps + east * step, (from.1 - spot.1) * steps + north * step)
    if gap.0.pow(2) + gap.1.pow(2) <= (within * steps).pow(2) { return true }
  }

  false
}

// Draws a search's shape. Returns its JSON member, and its spots.
fn draw_ground(edit rng: random.Rng) -> (Text, List<Spot>) {
  match rng.below(4) {
    0 => {
      (x, y) = (rng.below(side), rng.below(side))
      member = "\"window\":\{\"min_x\":{x - 2},\"min_y\":{y},\"max_x\":{x},\"max_y\":{y + 3}}"
      (member, all_spots().filter(at => x - 2 <= at.0 <= x and y <= at.1 <= y + 3))
    }
    1 => {
      shape = draw_shape(edit rng)
      ("\"area\":{json.encode(shape.corners)}", shape.spots.keys())
    }
    else => {
      line =
        List.filled_by(1 + rng.below(4), _ => (rng.below(side + 2) - 1, rng.below(side + 2) - 1))
      within = rng.below(3)
      edges = List.filled_by(line.size, i => (line[i], line.get(i + 1) else line[i]))
      member = "\"corridor\":\{\"line\":{json.encode(line)},\"within\":{within}}"
      (
        member,
        all_spots().filter(at => edges.any(((from, to)) => passes_near(from, to, at, within))),
      )
    }
  }
}

// Draws a search. Returns its JSON members, and the ids that it finds for the firm, in order.
pub fn Model.draw_search(self, edit rng: random.Rng, firm: Int) -> (List<Text>, List<Text>) {
  (ground, spots) = draw_ground(edit rng)
  var members: List<Text> = [ground]
  var ids = @licensed(firm).keys().sorted().filter(id => spots.has(@boreholes[id]))
  if rng.below(3) == 0 {
    depth = rng.below(4)
    members.push("\"min_depth_cm\":{depth}")
    ids.retain(id => @logs[id].soils.size >= depth)
  }

  if rng.below(3) == 0 {
    soils = draw_soils(edit rng)
    members.push("\"soils\":{json.encode(soils)}")
    ids.retain(id => soils.any(soil => @logs[id].soils.has(soil)))
  }

  if rng.below(3) == 0 {
    date = draw_date(edit rng)
    members.push("\"drilled_since\":\"{date}\"")
    ids.retain(id => @logs[id].date >= date)
  }

  (members, ids)
}
