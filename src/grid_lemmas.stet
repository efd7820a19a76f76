// Proves that `Edge.is_near` measures to the edge's nearest place.
part of grid

// The place that `is_near` measures to is on the edge, and no other place is nearer.
proof fn is_near_is_exact(edge: Edge, point: Point, within: Distance) {
  claim edge.passes_within(point, within) == edge.is_nearest_place_within(point, within)
  claim if edge.passes_within(point, within) {
    edge.start.bounds().including(edge.end).widened(within).contains(point)
  }

  (x, y) = (point.x - edge.start.x, point.y - edge.start.y)
  (east, north) = (edge.end.x - edge.start.x, edge.end.y - edge.start.y)
  along = east * x + north * y
  squared_length = east * east + north * north

  prove every part: Int, whole: Int {
    if is_close(x, y, east, north, within, part, whole) {
      edge.is_nearest_place_within(point, within)
        and min(east, 0) - within <= x <= max(east, 0) + within
        and min(north, 0) - within <= y <= max(north, 0) + within
    }
  } by {
    stays_in_range(x, east, y * whole - north * part, within, part, whole)
    stays_in_range(y, north, x * whole - east * part, within, part, whole)
    if along <= 0 {
      start_is_nearest(x, y, east, north, within, part, whole)
    } else if along >= squared_length {
      start_is_nearest(x - east, y - north, -east, -north, within, whole - part, whole)
    } else {
      foot_is_nearest(x, y, east, north, within, part, whole)
    }
  }

  if edge.is_nearest_place_within(point, within) {
    if along <= 0 {
      // The nearest place is the start, the end, or straight across from the point.
      prove is_close(x, y, east, north, within, 0, 1)
    } else if along >= squared_length {
      prove is_close(x, y, east, north, within, 1, 1)
    } else {
      foot_is_near(x, y, east, north, within, along, squared_length)
    }
  }
}

// What `is_near` works out, in numbers of any size.
spec fn Edge.is_nearest_place_within(self, point: Point, within: Int) -> Bool {
  (x, y) = (point.x - @start.x, point.y - @start.y)
  (east, north) = (@end.x - @start.x, @end.y - @start.y)
  if east * x + north * y <= 0 { return square(x) + square(y) <= square(within) }
  if east * x + north * y >= square(east) + square(north) {
    return square(x - east) + square(y - north) <= square(within)
  }

  square(east * y - north * x) <= square(within) * (square(east) + square(north))
}

// In the lemmas below, the edge runs from (0, 0) to (east, north), and the point is (x, y).

proof fn start_is_nearest(
  x: Int,
  y: Int,
  east: Int,
  north: Int,
  within: Int,
  part: Int,
  whole: Int,
) {
  require east * x + north * y <= 0
  require is_close(x, y, east, north, within, part, whole)
  claim square(x) + square(y) <= square(within)

  prove square(east * part) + square(north * part) >= 0
  prove (square(x) + square(y)) * square(whole) <= square(within) * square(whole)
}

// By Pythagoras, the gap to any place on the line is at least the gap straight across to it.
proof fn foot_is_nearest(
  x: Int,
  y: Int,
  east: Int,
  north: Int,
  within: Int,
  part: Int,
  whole: Int,
) {
  require is_close(x, y, east, north, within, part, whole)
  claim square(east * y - north * x) <= square(within) * (square(east) + square(north))

  squared_length = square(east) + square(north)
  gap = square(x * whole - east * part) + square(y * whole - north * part)
  slide = (east * x + north * y) * whole - squared_length * part
  prove gap * squared_length == square(slide) + square(east * y - north * x) * square(whole)
  prove square(slide) >= 0
  mul_monotonic(gap, square(within * whole), squared_length)
  cancel(square(east * y - north * x), square(within) * squared_length, square(whole))
}

// The place that's straight across from the point is the fraction `part / whole` of the way along.
proof fn foot_is_near(x: Int, y: Int, east: Int, north: Int, within: Int, part: Int, whole: Int) {
  require 0 < part < whole, part == east * x + north * y, whole == square(east) + square(north)
  require square(east * y - north * x) <= square(within) * whole
  claim is_close(x, y, east, north, within, part, whole)

  aside = east * y - north * x

  // The gap to that place is at right angles to the edge.
  prove x * whole - east * part == -north * aside and y * whole - north * part == east * aside
  mul_monotonic(square(aside), square(within) * whole, whole)
}

proof fn stays_in_range(x: Int, east: Int, other_gap: Int, within: Int, part: Int, whole: Int) {
  require 0 <= part <= whole, whole > 0, within >= 0
  require square(x * whole - east * part) + square(other_gap) <= square(within * whole)
  claim min(east, 0) - within <= x <= max(east, 0) + within

  root_is_bounded(x * whole - east * part, within * whole)
}

proof fn root_is_bounded(n: Int, bound: Int) {
  require bound >= 0, square(n) <= square(bound)
  claim -bound <= n <= bound
}

proof fn cancel(low: Int, high: Int, factor: Int) {
  require factor > 0, low * factor <= high * factor
  claim low <= high
}
