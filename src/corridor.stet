// The ground within some distance of a line. Its ends and bends are round.
import ./grid { Coordinate, Distance, Edge, Point, Rectangle }

// A line's points as [x, y] pairs, joined in order. It may repeat points or cross itself.
pub type Line = List<(Coordinate, Coordinate)>
  where 1 <= it.size <= 1_000, "must be 1 to 1,000 points"

// Each edge ends at one of the line's points. The first has no length, so one point gives a circle.
pub type Corridor { edges: List<Edge>, within: Distance, pub readonly bounds: Rectangle }

pub fn Corridor.new(line: Line, within: Distance) -> Corridor {
  points = line.map(((x, y)) => Point { x, y })
  edges = List.filled_by(points.size, i => Edge { start: points[max(i - 1, 0)], end: points[i] })

  var bounds = points[0].bounds()
  for point in points { bounds = bounds.including(point) }

  Corridor { edges, within, bounds: bounds.widened(within) }
}

pub fn Corridor.contains(self, point: Point) -> Bool {
  @bounds.contains(point) and @edges.any(edge => edge.is_near(point, @within))
}
