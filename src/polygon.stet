// Polygons on the grid. A polygon includes its boundary.
import error
import server/store
import ./grid { Coordinate, Edge, Point, Rectangle }

const max_corners = 1_000

// A polygon's corners as [x, y] pairs, which is how clients send and receive them.
pub type Outline = List<(Coordinate, Coordinate)>

// `ring` has the corners in order, and then the first one again.
pub type Polygon { ring: List<Point>, pub readonly bounds: Rectangle }

pub Polygon is store.Row
pub Polygon is Equal

// The corners may go either way around, and the first may be repeated at the end. An outline that
// touches itself is refused, since people disagree about what's inside one.
pub fn Polygon.new(outline: Outline) -> Polygon {
  var ring = outline.map(((x, y)) => Point { x, y })
  first = ring.first() else fail bad_polygon("a polygon needs 3 to 1,000 corners")
  ring.push(first)
  ring.dedup()
  if not 3 <= ring.size - 1 <= max_corners {
    fail bad_polygon("a polygon needs 3 to 1,000 corners")
  }

  if touches_itself(ring) { fail bad_polygon("a polygon can't cross or touch itself") }

  var bounds = first.bounds()
  for corner in ring { bounds = bounds.including(corner) }

  Polygon { ring, bounds }
}

fn bad_polygon(take reason: error.Sentence) -> error.Error {
  error.bad_request(reason, code: "bad_polygon")
}

fn touches_itself(ring: [Point]) -> Bool {
  edges = List.filled_by(ring.size - 1, i => Edge { start: ring[i], end: ring[i + 1] })
  for i, edge in edges {
    // Neighbors share a corner, so they're only at fault if one doubles back along the other.
    next = edges[(i + 1) % edges.size]
    if edge.contains(next.end) or next.contains(edge.start) { return true }

    // The last edge is the first one's neighbor.
    for j in i + 2..if i == 0 { edges.size - 1 } else { edges.size } {
      if edge.meets(edges[j]) { return true }
    }
  }

  false
}

pub fn Polygon.outline(self) -> Outline {
  @ring[..@ring.size - 1].map(corner => (corner.x, corner.y))
}

// A point is inside if it's on an edge, or if a ray from it crosses an odd number of edges.
pub fn Polygon.contains(self, point: Point) -> Bool {
  if not @bounds.contains(point) { return false }

  var is_inside = false
  for i in 1..@ring.size {
    edge = Edge { start: @ring[i - 1], end: @ring[i] }
    if edge.contains(point) { return true }
    if edge.passes_east_of(point) { is_inside = not is_inside }
  }

  is_inside
}
