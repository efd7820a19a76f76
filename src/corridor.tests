import big
import random

const far = 1_000_000_000

fn holds(line: Line, within: Distance, x: Coordinate, y: Coordinate) -> Bool {
  Corridor(line, within).contains(Point { x, y })
}

// Draws the grid from (0, 0) to (9, 7), with north at the top.
fn picture(line: Line, within: Distance) -> List<Text> {
  List.filled_by(8, row => {
    List.filled_by(10, x => if holds(line, within, x, 7 - row) { "#" } else { "." }).join("")
  })
}

test "a corridor's ends and bends are round, and its line isn't closed" {
  expect picture([(2, 2), (7, 2), (7, 5)], 2) == [
    ".......#..",
    "......###.",
    ".....#####",
    "..########",
    ".#########",
    "##########",
    ".########.",
    "..######..",
  ]

  expect not holds([(0, 0), (8, 0), (8, 8)], 2, 4, 4)
}

test "a corridor with no width misses a point that's less than a billionth of a step away" {
  line: Line = [(-far, -far), (far, far - 1)]
  expect holds(line, 0, far, far - 1)
  expect not holds(line, 0, -far + 1, -far + 1) and holds(line, 1, -far + 1, -far + 1)
}

test "a corridor's bounds are its line's, widened as far as the grid goes" {
  expect Corridor([(3, 9), (7, -2), (5, 5)], 4).bounds
    == Rectangle { min_x: -1, min_y: -6, max_x: 11, max_y: 13 }
  expect Corridor([(-far, far)], 4).bounds
    == Rectangle { min_x: -far, min_y: far - 4, max_x: -far + 4, max_y: far }
}

// Finds the nearest point of the edge as a fraction, and measures to it in integers of any size.
fn is_plainly_near(from: (Int, Int), to: (Int, Int), at: (Int, Int), within: Int) -> Bool {
  (east, north) = (to.0 - from.0, to.1 - from.1)
  whole = max(east * east + north * north, 1)
  part = ((at.0 - from.0) * east + (at.1 - from.1) * north).clamp(0, whole)
  gap_x = i128(at.0 - from.0) * whole - i128(east) * part
  gap_y = i128(at.1 - from.1) * whole - i128(north) * part
  square(gap_x).add(square(gap_y)).compare(square(i128(within) * whole)) <= 0
}

fn square(n: i128) -> big.Integer { big.Integer.from_i128(n).mul(big.Integer.from_i128(n)) }

test "at any scale, a corridor holds a point just when its nearest point is near enough" (
  seed: u64,
) {
  var rng = random.new(seed)
  for reach in [4, 1_000, far - 1_000_000] {
    line: Line = List.filled_by(1 + rng.below(3), _ => {
      (rng.below(2 * reach + 1) - reach, rng.below(2 * reach + 1) - reach)
    })

    // The point is beside the line, and is tried on both sides of the least width that holds it.
    (from, to) = (line[0], line[rng.below(min(line.size, 2))])
    (eighths, aside) = (rng.below(9), min(reach, 700_000))
    x = from.0 + (to.0 - from.0) * eighths / 8 + rng.below(2 * aside + 1) - aside
    y = from.1 + (to.1 - from.1) * eighths / 8 + rng.below(2 * aside + 1) - aside

    var low = 0, high = 1_000_000
    while low < high {
      middle = (low + high) / 2
      if holds(line, middle, x, y) { high = middle } else { low = middle + 1 }
    }

    edges = List.filled_by(line.size, i => (line[i], line.get(i + 1) else line[i]))
    expect edges.any(((start, end)) => is_plainly_near(start, end, (x, y), low))
    expect low == 0 or not edges.any(((start, end)) => is_plainly_near(start, end, (x, y), low - 1))
  }
}
