import ./grid { Coordinate }

const start = Moment.epoch()

fn square(low: Coordinate, high: Coordinate) -> Polygon {
  Polygon([(low, low), (high, low), (high, high), (low, high)])
}

fn grant_of(take area: Polygon, lasting: Duration = 1h) -> Grant {
  Grant { contractor: "acme", area, expires_at: start + lasting }
}

// Draws the diagonal from (0, 0) to (9, 9).
fn diagonal(license: License, now: Moment = start) -> Text {
  List
    .filled_by(10, i => if license.covers(Point { x: i, y: i }, now) { "#" } else { "." })
    .join("")
}

test "a granted boundary is inside, and an excluded boundary is excluded" {
  patch = Patch { contractor: none, area: square(3, 5) }
  expect diagonal(License { grants: [grant_of(square(1, 8))], patches: [] }) == ".########."
  expect diagonal(License { grants: [grant_of(square(1, 8))], patches: [patch] }) == ".##...###."
}

test "a patch beats every grant, even where their boundaries coincide" {
  grants: List<Grant> = [grant_of(square(0, 3)), grant_of(square(3, 5)), grant_of(square(2, 7))]
  expect diagonal(License { grants, patches: [Patch { contractor: none, area: square(3, 5) }] })
    == "###...##.."
}

test "a trim keeps its own boundary, and adds nothing beyond the grant" {
  trimmed = Grant { ..grant_of(square(1, 6)), trims: [square(4, 9)] }
  expect diagonal(License { grants: [trimmed], patches: [] }) == "....###..."
}

test "each grant ends at the moment that it expires" {
  license = License { grants: [grant_of(square(0, 5)), grant_of(square(4, 7), 2h)], patches: [] }
  expect diagonal(license, start + 1h - 1us) == "########.."
  expect diagonal(license, start + 1h) == "....####.."
  expect diagonal(license, start + 2h) == ".........."
}
