import math { tau }
import random
import tasks

const far = 1_000_000_000

fn holds(outline: Outline, x: Coordinate, y: Coordinate) -> Bool {
  Polygon(outline).contains(Point { x, y })
}

// Draws the grid from (0, 0) to (6, 4), with north at the top.
fn picture(outline: Outline) -> List<Text> {
  List.filled_by(5, row => {
    List.filled_by(7, x => if holds(outline, x, 4 - row) { "#" } else { "." }).join("")
  })
}

test "a notched polygon holds its edges and corners, and nothing in the notch" {
  outline: Outline = [(0, 0), (6, 0), (6, 4), (3, 1), (0, 4)]
  expected: List<Text> = ["#.....#", "##...##", "###.###", "#######", "#######"]
  expect picture(outline) == expected
  expect picture(outline.reversed()) == expected
}

test "a ray through a corner is counted once" {
  expect picture([(3, 0), (5, 2), (3, 4), (1, 2)])
    == ["...#...", "..###..", ".#####.", "..###..", "...#..."]
}

test "a point that misses the longest edge by less than a billionth of a step is outside" {
  below: Outline = [(-far, -far), (far, -far), (far, far - 1)]
  expect holds(below, far, far - 1)
  expect not holds(below, -far + 1, -far + 1)
  expect holds(below, far - 1, far - 2)

  diagonal: Outline = [(-far, -far), (far, -far), (far, far)]
  expect holds(diagonal, far - 1, far - 1) and not holds(diagonal, far - 1, far)
}

test "a repeated corner is dropped" {
  expect Polygon([(0, 0), (4, 0), (4, 0), (0, 4), (0, 0)]).outline() == [(0, 0), (4, 0), (0, 4)]
}

test "an outline with no clear inside is refused" {
  outlines: List<Outline> = [
    [],
    [(0, 0), (0, 0), (0, 0)],
    [(0, 0), (4, 4)],
    [(0, 0), (2, 2), (4, 4)],                          // flat
    [(0, 0), (3, 3), (3, 0), (0, 3)],                  // crosses between the grid's points
    [(0, 0), (4, 0), (6, 0), (4, 0), (0, 4)],          // has a spike
    [(0, 0), (4, 0), (4, 4), (2, 0), (0, 4)],          // has a corner on an edge
    [(0, 0), (2, 2), (4, 0), (4, 4), (2, 2), (0, 4)],  // visits a corner twice
  ]

  expect Polygon(outlines[each(0..8)]) fails error.Error { status: 400, .. }
}

test "a polygon has at most 1,000 corners" {
  expect Polygon(List.filled_by(1_000, x => (x, x * x))).outline().size == 1_000
  expect Polygon(List.filled_by(1_001, x => (x, x * x))) fails error.Error { status: 400, .. }
}

// Pick's theorem counts a polygon's grid points from its area, without casting any ray.
test "a polygon holds as many points as Pick's theorem says" (seed: u64) {
  var rng = random.new(seed), outline: Outline = [(0, 0), (8, 1), (3, 8)]
  for _ in 0..30 {
    var larger = copy outline
    larger.insert(rng.below(outline.size), (rng.below(9), rng.below(9)))
    outline = Polygon(larger).outline() catch _ { continue }
  }

  var twice_area = 0, on_boundary = 0
  for i, (x, y) in outline {
    (next_x, next_y) = outline[(i + 1) % outline.size]
    twice_area += x * next_y - next_x * y
    on_boundary += (next_x - x).abs().gcd((next_y - y).abs())
  }

  polygon = Polygon(outline)
  var held = 0
  for x in -1..10 {
    for y in -1..10 {
      if polygon.contains(Point { x, y }) { held += 1 }
    }
  }

  expect 2 * held == twice_area.abs() + on_boundary + 2
}

fn rounded(n: F64) -> Coordinate {
  n.round().to_int(-far, far) else panic("that is off the grid")
}

// A winding route, a wavy ring or a comb of 1,000 corners, which is turned to any angle.
fn draw_long_outline(edit rng: random.Rng) -> Outline {
  (kind, phase, turn) = (rng.below(3), tau * rng.float(), tau * rng.float())
  List.filled_by(1_000, i => {
    (along, side) = (F64(min(i, 999 - i)), F64(i / 500))
    (x, y) = match kind {
      0 => (3e3 * along, 6e4 * (phase + along / 25.0).sin() + 6e3 * side)
      1 => {
        (angle, radius) = (tau * F64(i) / 1e3, 1e6 + 5e4 * (phase + F64(i) / 8.0).sin())
        (radius * angle.cos(), radius * angle.sin())
      }
      else => (3e3 * along, 5e5 * side + 5e4 * F64(i % 2))
    }

    (rounded(x * turn.cos() - y * turn.sin()), rounded(x * turn.sin() + y * turn.cos()))
  })
}

// Every preview, redraw, batch and search spends its time on this. A test's CPU time is counted in
// calls and loop passes, so it's the same on any machine.
test "a point is tested against only a small part of a long outline" (seed: u64) {
  var rng = random.new(seed)
  polygon = Polygon(draw_long_outline(edit rng))
  Rectangle { min_x, min_y, max_x, max_y } = polygon.bounds
  points = List.filled_by(2_000, _ => {
    Point { x: min_x + rng.below(max_x - min_x), y: min_y + rng.below(max_y - min_y) }
  })

  // Passing over every edge would take several times this long.
  limits = tasks.Limits { cpu: :total(10ms) }
  held = tasks.isolated(limits: limits, () => points.count(point => polygon.contains(point)))
  expect held < points.size
}

test "a polygon that was saved without runs is read as the same polygon" (seed: u64) {
  var rng = random.new(seed)
  polygon = Polygon(draw_long_outline(edit rng))
  expect Polygon.upgrade(PolygonV1 { ring: polygon.ring, bounds: polygon.bounds }) == polygon
}
