// Points, rectangles and straight edges on the whole-number grid. Nothing here divides or rounds.
must not panic

part grid_lemmas

import json { Json }

// This range keeps the products in `turn` within 64 bits.
pub type Coordinate = Int where -1_000_000_000 <= it <= 1_000_000_000

pub type Distance = Int where 0 <= it <= 1_000_000

pub data Point is Json { x: Coordinate, y: Coordinate }

// An upright rectangle, which includes its sides.
pub data Rectangle is Json {
  min_x: Coordinate,
  min_y: Coordinate,
  max_x: Coordinate,
  max_y: Coordinate,
} where min_x <= max_x and min_y <= max_y, "can't have a minimum above its maximum"

pub fn Rectangle.contains(self, point: Point) -> Bool {
  @min_y <= point.y <= @max_y and @min_x <= point.x <= @max_x
}

pub const whole_grid = Rectangle {
  min_x: -1_000_000_000,
  min_y: -1_000_000_000,
  max_x: 1_000_000_000,
  max_y: 1_000_000_000,
}

claim every point: Point { whole_grid.contains(point) }

pub fn Rectangle.overlaps(self, other: Rectangle) -> Bool {
  @min_x <= other.max_x
    and other.min_x <= @max_x
    and @min_y <= other.max_y
    and other.min_y <= @max_y
}

// Returns the smallest rectangle that holds this one and the point.
pub fn Rectangle.including(self, point: Point) -> Rectangle {
  Rectangle {
    min_x: min(@min_x, point.x),
    min_y: min(@min_y, point.y),
    max_x: max(@max_x, point.x),
    max_y: max(@max_y, point.y),
  }
}

// Moves every side out by the margin, but no farther than the grid goes.
pub fn Rectangle.widened(self, margin: Distance) -> Rectangle {
  Rectangle {
    min_x: max(@min_x - margin, whole_grid.min_x),
    min_y: max(@min_y - margin, whole_grid.min_y),
    max_x: min(@max_x + margin, whole_grid.max_x),
    max_y: min(@max_y + margin, whole_grid.max_y),
  }
}

pub fn Point.bounds(self) -> Rectangle { Rectangle { min_x: @x, min_y: @y, max_x: @x, max_y: @y } }

// Returns the smallest rectangle that holds all of the points.
pub fn bounds_of(points: [Point]) -> Rectangle {
  require points.size >= 1
  claim every point in points { result.contains(point) }

  var bounds = points[0].bounds()
  for point in points { bounds = bounds.including(point) }

  bounds
}

// The eight points around this one, or fewer at the edge of the grid.
pub fn Point.neighbors(self) -> List<Point> {
  claim every other: Point {
    result.has(other) == (other != self and -1 <= other.x - @x <= 1 and -1 <= other.y - @y <= 1)
  }

  steps = [(-1, -1), (-1, 0), (-1, 1), (0, -1), (0, 1), (1, -1), (1, 0), (1, 1)]
  steps.filter_map(((east, north)) => {
    Point { x: try Coordinate.of(@x + east), y: try Coordinate.of(@y + north) }
  })
}

fn Point.squared_distance(self, other: Point) -> Int {
  (other.x - @x) * (other.x - @x) + (other.y - @y) * (other.y - @y)
}

pub data Edge { start: Point, end: Point }

// Positive if the point is to the left of the edge's line, negative to its right, and 0 on it.
fn Edge.turn(self, point: Point) -> Int {
  (@end.x - @start.x) * (point.y - @start.y) - (@end.y - @start.y) * (point.x - @start.x)
}

// Whether the point is exactly the fraction `part / whole` of the way along the edge.
pub spec fn Edge.reaches(self, point: Point, part: Int, whole: Int) -> Bool {
  0 <= part <= whole
    and whole > 0
    and (point.x - @start.x) * whole == (@end.x - @start.x) * part
    and (point.y - @start.y) * whole == (@end.y - @start.y) * part
}

pub fn Edge.contains(self, point: Point) -> Bool {
  claim every part: Int, whole: Int {
    if @reaches(point, part, whole) { result }
  }

  claim if result {
    @reaches(point, (point.x - @start.x).abs(), (@end.x - @start.x).abs())
      or @reaches(point, (point.y - @start.y).abs(), (@end.y - @start.y).abs())
      or @reaches(point, 0, 1)
  }

  min(@start.y, @end.y) <= point.y <= max(@start.y, @end.y)
    and min(@start.x, @end.x) <= point.x <= max(@start.x, @end.x)
    and @turn(point) == 0
}

spec fn square(n: Int) -> Int { n * n }

// Whether (x, y) is that close to the place that's the fraction `part / whole` of the way from
// (0, 0) to (east, north). Both sides are multiplied by `whole`, so that nothing is divided.
spec fn is_close(
  x: Int,
  y: Int,
  east: Int,
  north: Int,
  within: Int,
  part: Int,
  whole: Int,
) -> Bool {
  0 <= part <= whole
    and whole > 0
    and square(x * whole - east * part) + square(y * whole - north * part) <= square(within * whole)
}

// Whether some place on the edge, even one between the grid's points, is that close to the point.
pub spec fn Edge.passes_within(self, point: Point, within: Int) -> Bool {
  opaque
  (x, y) = (point.x - @start.x, point.y - @start.y)
  any part: Int, whole: Int {
    is_close(x, y, @end.x - @start.x, @end.y - @start.y, within, part, whole)
  }
}

// Whether the shortest distance from the point to the edge is at most `within`.
pub fn Edge.is_near(self, point: Point, within: Distance) -> Bool {
  claim result == @passes_within(point, within)
  claim if result {
    @start.bounds().including(@end).widened(within).contains(point)
  }

  proof is_near_is_exact(self, point, within)

  // This is how far along the edge the point is, times the edge's length.
  along = (@end.x - @start.x) * (point.x - @start.x) + (@end.y - @start.y) * (point.y - @start.y)
  squared_length = @start.squared_distance(@end)
  if along <= 0 { return @start.squared_distance(point) <= within * within }
  if along >= squared_length { return @end.squared_distance(point) <= within * within }

  // And this is how far it is to one side, times the same.
  aside = i128(@turn(point))
  aside * aside <= i128(within * within) * squared_length
}

// Whether the edge crosses the ray that runs east from the point. An end that's level with the ray
// counts as below it, so a corner on the ray isn't counted twice.
pub fn Edge.passes_east_of(self, point: Point) -> Bool {
  if @start.y <= point.y < @end.y { return @turn(point) > 0 }
  @end.y <= point.y < @start.y and @turn(point) < 0
}

// Whether the two edges have any point in common, even one between the grid's.
pub fn Edge.meets(self, other: Edge) -> Bool {
  (@separates(other) and other.separates(self))
    or @contains(other.start)
    or @contains(other.end)
    or other.contains(@start)
    or other.contains(@end)
}

// Whether the other edge's ends are on opposite sides of this edge's line.
fn Edge.separates(self, other: Edge) -> Bool {
  @turn(other.start).sign() * @turn(other.end).sign() < 0
}
