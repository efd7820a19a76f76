// What can happen between a drawing's review and its save, which is too brief for a scene to aim
// at.
import time
import ./borehole { Layer }
import ./boundaries { NewGrant }
import ./grid { Coordinate, Point }
import ./state { Contractor }

const start = Moment.epoch()

fn square(side: Coordinate) -> District {
  District { name: "E", boundary: Polygon([(0, 0), (side, 0), (side, side), (0, side)]) }
}

// The one borehole is at (9, 9), well inside its district.
fn example() -> State {
  var state = State()
  state.contractors.put("acme", Contractor { name: "acme" })
  state.survey.put_district("E", square(20))
  layers: List<Layer> = [Layer { soil: :clay, bottom_cm: 100 }]
  position = Point { x: 9, y: 9 }
  borehole = Borehole { district: "E", position, drilled_on: time.date(start), layers }
  state.survey.put_borehole("E1", borehole)
  state
}

// For one second, Acme holds all of `square(9)` but the borehole's corner.
fn example_with_grant() -> State {
  before = example()
  grant = NewGrant {
    id: "g",
    contractor: "acme",
    area: [(0, 0), (9, 0), (9, 8), (8, 9), (0, 9)],
    expires_at: start + 1s,
  }

  var state = copy before
  _ = state.boundaries.apply(:grant(grant), start)
  state.count_revision(before)
  state
}

test "a redraw is refused for a grant that's made after its review" {
  drawing = review_drawing(example(), "E", square(9), start)
  var state = example_with_grant()
  expect put_district(edit state, drawing, start) fails error.Error { status: 409, .. }
}

test "a redraw isn't refused for a grant that expires after its review" {
  var state = example_with_grant()
  drawing = review_drawing(state, "E", square(9), start)
  expect put_district(edit state, drawing, start + 999ms) fails error.Error { status: 409, .. }
  put_district(edit state, drawing, start + 1s)
  expect state.survey.districts.get("E") == square(9)
}
