// Polygons on the grid. A polygon includes its boundary.
import error
import server/store
import ./grid { bounds_of, Coordinate, Edge, Point, Rectangle }

const max_corners = 1_000

// A polygon's corners as [x, y] pairs, which is how clients send and receive them.
pub type Outline = List<(Coordinate, Coordinate)>

// About the square root of `max_corners`, which balances the runs against the edges in one. Runs
// are saved, so changing this takes a new version of Polygon.
const run_length = 32

// `ring` has the corners in order, and then the first one again. `runs` has the bounds of each
// `run_length` edges in turn, so that a point needn't be tested against those that are far from it.
pub type Polygon { ring: List<Point>, pub readonly bounds: Rectangle, runs: List<Rectangle> }
  claim @ring.size >= 1 and @ring[0] == @ring[@ring.size - 1]
  claim every corner in @ring { @bounds.contains(corner) }
  claim are_runs_of(@runs, @ring)

spec fn are_runs_of(runs: [Rectangle], ring: [Point]) -> Bool {
  runs.size == (ring.size + run_length - 2) / run_length and every n, run in runs {
    every i in n * run_length..min((n + 1) * run_length + 1, ring.size) { run.contains(ring[i]) }
  }
}

fn runs_of(ring: [Point]) -> List<Rectangle> {
  require ring.size >= 1
  claim are_runs_of(result, ring)

  List.filled_by((ring.size + run_length - 2) / run_length, n => {
    bounds_of(ring[n * run_length..min((n + 1) * run_length + 1, ring.size)])
  })
}

pub Polygon is store.Row {
  version = 2

  fn upgrade(take old: PolygonV1) -> Polygon {
    Polygon { ring: old.ring, bounds: old.bounds, runs: runs_of(old.ring) }
  }
}

// A polygon as it was saved before it had runs.
type PolygonV1 { ring: List<Point>, bounds: Rectangle }
  claim @ring.size >= 1 and @ring[0] == @ring[@ring.size - 1]
  claim every corner in @ring { @bounds.contains(corner) }

pub PolygonV1 is store.Row
pub Polygon is Equal

// The corners may go either way around, and the first may be repeated at the end. An outline that
// touches itself is refused, since people disagree about what's inside one.
pub fn Polygon.new(outline: Outline) -> Polygon {
  // The corners are exactly those that were sent, in order, without any that's repeated at once.
  claim if succeeds {
    sent = outline.map(((x, y)) => Point { x, y }).deduped()
    result.ring == if sent.first() == sent.last() { sent } else { sent + sent[..1] }
  }

  var ring = outline.map(((x, y)) => Point { x, y })
  ring.dedup()
  if ring.first() == ring.last() { _ = ring.pop() }
  if not 3 <= ring.size <= max_corners { fail bad_polygon("a polygon needs 3 to 1,000 corners") }

  first = ring[0]
  ring.push(first)
  if touches_itself(ring) { fail bad_polygon("a polygon can't cross or touch itself") }

  Polygon { ring, bounds: bounds_of(ring), runs: runs_of(ring) }
}

pub spec fn is_polygon(outline: Outline) -> Bool { Polygon.new(outline) succeeds }

// Whether the outline makes a polygon that holds the point.
pub spec fn encloses(outline: Outline, point: Point) -> Bool {
  Polygon.new(outline) returns polygon and polygon.contains(point)
}

fn bad_polygon(take reason: error.Sentence) -> error.Error {
  error.bad_request(reason, code: "bad_polygon")
}

fn touches_itself(ring: [Point]) -> Bool {
  edges = List.filled_by(ring.size - 1, i => Edge { start: ring[i], end: ring[i + 1] })
  for i, edge in edges {
    // Neighbors share a corner, so they're only at fault if one doubles back along the other.
    next = edges[(i + 1) % edges.size]
    if edge.contains(next.end) or next.contains(edge.start) { return true }

    // The last edge is the first one's neighbor.
    for j in i + 2..if i == 0 { edges.size - 1 } else { edges.size } {
      if edge.meets(edges[j]) { return true }
    }
  }

  false
}

pub fn Polygon.outline(self) -> Outline {
  @ring[..@ring.size - 1].map(corner => (corner.x, corner.y))
}

pub spec fn Polygon.has_corner(self, point: Point) -> Bool { @ring.has(point) }

pub fn Polygon.find_corner(self, is_wanted: pure fn(Point) -> Bool) -> Point? {
  claim if result is some(corner) { @has_corner(corner) and is_wanted(corner) }
  claim if result is none {
    every corner: Point { not (@has_corner(corner) and is_wanted(corner)) }
  }

  @ring.first_where(is_wanted)
}

pub spec fn Polygon.edge(self, i: Int) -> Edge {
  require 1 <= i < @ring.size

  Edge { start: @ring[i - 1], end: @ring[i] }
}

pub spec fn Polygon.has_on_boundary(self, point: Point) -> Bool {
  any i in 1..@ring.size { @edge(i).contains(point) }
}

// Whether an odd number of the edges before `end` pass east of the point.
spec fn Polygon.has_odd_crossings(self, point: Point, end: Int) -> Bool {
  if end <= 1 or end > @ring.size { return false }
  @has_odd_crossings(point, end - 1) != @edge(end - 1).passes_east_of(point)
}

// A point is inside if it's on an edge, or if a ray from it crosses an odd number of edges.
pub fn Polygon.contains(self, point: Point) -> Bool {
  claim result == (@has_on_boundary(point) or @has_odd_crossings(point, @ring.size))
  claim if result { @bounds.contains(point) }

  if not @bounds.contains(point) {
    proof crossings_outside(self, @bounds, point, 0, @ring.size - 1)
    return false
  }

  var is_inside = false
  for n, run in @runs {
    // `is_inside` is the parity of the edges so far, and none of them holds the point.
    invariant is_inside == @has_odd_crossings(point, min(n * run_length + 1, @ring.size))
    invariant every j in 1..min(n * run_length + 1, @ring.size) { not @edge(j).contains(point) }

    (first, last) = (n * run_length, min((n + 1) * run_length, @ring.size - 1))
    proof crossings_outside(self, run, point, first, last)

    // The ray misses the run, or passes right through it, or else starts within it.
    if point.y < run.min_y or run.max_y < point.y or run.max_x < point.x { continue }
    if point.x < run.min_x {
      if passes_level(@ring[first], @ring[last], point) { is_inside = not is_inside }
      continue
    }

    for i in first + 1..last + 1 {
      invariant is_inside == @has_odd_crossings(point, i)
      invariant every j in 1..i { not @edge(j).contains(point) }

      edge = Edge { start: @ring[i - 1], end: @ring[i] }
      if edge.contains(point) { return true }
      if edge.passes_east_of(point) { is_inside = not is_inside }
    }
  }

  is_inside
}

// Whether a path between these corners passes the point's level an odd number of times.
fn passes_level(start: Point, end: Point, point: Point) -> Bool {
  (start.y > point.y) != (end.y > point.y)
}

// From outside the bounds of some edges, only a ray from the west meets any, and it meets each one
// that passes its level. So whether it crosses an odd number depends only on the two ends.
proof fn crossings_outside(
  polygon: Polygon,
  bounds: Rectangle,
  point: Point,
  first: Int,
  last: Int,
) {
  require 0 <= first <= last < polygon.ring.size
  require every i in first..last + 1 { bounds.contains(polygon.ring[i]) }
  claim if not bounds.contains(point) {
    (polygon.has_odd_crossings(point, first + 1) != polygon.has_odd_crossings(point, last + 1))
      == (point.x < bounds.min_x and passes_level(polygon.ring[first], polygon.ring[last], point))
  }

  if last > first { crossings_outside(polygon, bounds, point, first, last - 1) }
}
