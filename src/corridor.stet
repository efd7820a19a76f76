// The ground within some distance of a line. Its ends and bends are round.
import ./grid { bounds_of, Coordinate, Distance, Edge, Point, Rectangle }

// A line's points as [x, y] pairs, joined in order. It may repeat points or cross itself.
pub type Line = List<(Coordinate, Coordinate)>
  where 1 <= it.size <= 1_000, "must be 1 to 1,000 points"

// Each edge ends at one of the line's points. The first has no length, so one point gives a circle.
pub type Corridor { edges: List<Edge>, within: Distance, pub readonly bounds: Rectangle }
  claim every edge in @edges {
    surrounds(@bounds, edge.start, @within) and surrounds(@bounds, edge.end, @within)
  }

spec fn surrounds(bounds: Rectangle, point: Point, within: Distance) -> Bool {
  around = point.bounds().widened(within)
  bounds.min_x <= around.min_x
    and bounds.min_y <= around.min_y
    and around.max_x <= bounds.max_x
    and around.max_y <= bounds.max_y
}

pub fn Corridor.new(line: Line, within: Distance) -> Corridor {
  // It holds what's that close to the line's first point, or to the edge between any two in a row.
  claim every point: Point {
    result.holds(point)
      == (joining(line[0], line[0]).passes_within(point, within)
        or any i in 1..line.size { joining(line[i - 1], line[i]).passes_within(point, within) })
  }

  points = line.map(((x, y)) => Point { x, y })
  edges = List.filled_by(points.size, i => Edge { start: points[max(i - 1, 0)], end: points[i] })
  Corridor { edges, within, bounds: bounds_of(points).widened(within) }
}

spec fn joining(start: (Coordinate, Coordinate), end: (Coordinate, Coordinate)) -> Edge {
  Edge { start: Point { x: start.0, y: start.1 }, end: Point { x: end.0, y: end.1 } }
}

pub spec fn Corridor.holds(self, point: Point) -> Bool {
  any edge in @edges { edge.passes_within(point, @within) }
}

pub fn Corridor.contains(self, point: Point) -> Bool {
  claim result == @holds(point)

  prove every edge in @edges {
    if edge.passes_within(point, @within) {
      edge.is_near(point, @within) and @bounds.contains(point)
    }
  }

  @bounds.contains(point) and @edges.any(edge => edge.is_near(point, @within))
}
