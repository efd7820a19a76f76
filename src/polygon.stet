// Polygons on the grid. A polygon includes its boundary.
import error
import server/store
import ./grid { Coordinate, Edge, Point, Rectangle }

const max_corners = 1_000

// A polygon's corners as [x, y] pairs, which is how clients send and receive them.
pub type Outline = List<(Coordinate, Coordinate)>

// `ring` has the corners in order, and then the first one again.
pub type Polygon { ring: List<Point>, pub readonly bounds: Rectangle }
  claim @ring.size >= 1 and @ring[0] == @ring[@ring.size - 1]
  claim every corner in @ring { @bounds.contains(corner) }

pub Polygon is store.Row
pub Polygon is Equal

// The corners may go either way around, and the first may be repeated at the end. An outline that
// touches itself is refused, since people disagree about what's inside one.
pub fn Polygon.new(outline: Outline) -> Polygon {
  // The corners are exactly those that were sent, in order, without any that's repeated at once.
  claim if succeeds {
    sent = outline.map(((x, y)) => Point { x, y }).deduped()
    result.ring == if sent.first() == sent.last() { sent } else { sent + sent[..1] }
  }

  var ring = outline.map(((x, y)) => Point { x, y })
  ring.dedup()
  if ring.first() == ring.last() { _ = ring.pop() }
  if not 3 <= ring.size <= max_corners { fail bad_polygon("a polygon needs 3 to 1,000 corners") }

  first = ring[0]
  ring.push(first)
  if touches_itself(ring) { fail bad_polygon("a polygon can't cross or touch itself") }

  var bounds = first.bounds()
  for corner in ring { bounds = bounds.including(corner) }

  Polygon { ring, bounds }
}

pub spec fn is_polygon(outline: Outline) -> Bool { Polygon.new(outline) succeeds }

// Whether the outline makes a polygon that holds the point.
pub spec fn encloses(outline: Outline, point: Point) -> Bool {
  Polygon.new(outline) returns polygon and polygon.contains(point)
}

fn bad_polygon(take reason: error.Sentence) -> error.Error {
  error.bad_request(reason, code: "bad_polygon")
}

fn touches_itself(ring: [Point]) -> Bool {
  edges = List.filled_by(ring.size - 1, i => Edge { start: ring[i], end: ring[i + 1] })
  for i, edge in edges {
    // Neighbors share a corner, so they're only at fault if one doubles back along the other.
    next = edges[(i + 1) % edges.size]
    if edge.contains(next.end) or next.contains(edge.start) { return true }

    // The last edge is the first one's neighbor.
    for j in i + 2..if i == 0 { edges.size - 1 } else { edges.size } {
      if edge.meets(edges[j]) { return true }
    }
  }

  false
}

pub fn Polygon.outline(self) -> Outline {
  @ring[..@ring.size - 1].map(corner => (corner.x, corner.y))
}

pub spec fn Polygon.has_corner(self, point: Point) -> Bool { @ring.has(point) }

pub fn Polygon.find_corner(self, is_wanted: pure fn(Point) -> Bool) -> Point? {
  claim if result is some(corner) { @has_corner(corner) and is_wanted(corner) }
  claim if result is none {
    every corner: Point { not (@has_corner(corner) and is_wanted(corner)) }
  }

  @ring.first_where(is_wanted)
}

pub spec fn Polygon.edge(self, i: Int) -> Edge {
  require 1 <= i < @ring.size

  Edge { start: @ring[i - 1], end: @ring[i] }
}

pub spec fn Polygon.has_on_boundary(self, point: Point) -> Bool {
  any i in 1..@ring.size { @edge(i).contains(point) }
}

// Whether an odd number of the edges before `end` pass east of the point.
spec fn Polygon.has_odd_crossings(self, point: Point, end: Int) -> Bool {
  if end <= 1 or end > @ring.size { return false }
  @has_odd_crossings(point, end - 1) != @edge(end - 1).passes_east_of(point)
}

// A point is inside if it's on an edge, or if a ray from it crosses an odd number of edges.
pub fn Polygon.contains(self, point: Point) -> Bool {
  claim result == (@has_on_boundary(point) or @has_odd_crossings(point, @ring.size))
  claim if result { @bounds.contains(point) }

  if not @bounds.contains(point) {
    proof crossings_outside_bounds(self, point, @ring.size)
    return false
  }

  var is_inside = false
  for i in 1..@ring.size {
    // `is_inside` is the parity of the edges so far, and none of them holds the point.
    invariant is_inside == @has_odd_crossings(point, i)
    invariant every j in 1..i { not @edge(j).contains(point) }

    edge = Edge { start: @ring[i - 1], end: @ring[i] }
    if edge.contains(point) { return true }
    if edge.passes_east_of(point) { is_inside = not is_inside }
  }

  is_inside
}

// Only a ray from the west of the bounds meets any edge, and it meets each one that passes its
// level. So the count is even once the ring is back where it began.
proof fn crossings_outside_bounds(polygon: Polygon, point: Point, end: Int) {
  require not polygon.bounds.contains(point), 1 <= end <= polygon.ring.size
  claim polygon.has_odd_crossings(point, end)
    == (point.x < polygon.bounds.min_x
      and (polygon.ring[0].y > point.y) != (polygon.ring[end - 1].y > point.y))

  if end > 1 { crossings_outside_bounds(polygon, point, end - 1) }
}
