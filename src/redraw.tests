// What can happen between a drawing's review and its save, which is too brief for a scene to aim
// at.
import tasks
import ./boundaries { NewGrant, Revocation }
import ./grid { Coordinate }
import ./samples { change_state, drill, start }
import ./state { Contractor }
import ./survey_edits { put_district }

fn square(side: Coordinate) -> District {
  District { name: "E", boundary: Polygon([(0, 0), (side, 0), (side, side), (0, side)]) }
}

// The one borehole is at (9, 9), well inside its district.
fn example() -> State {
  var state = State()
  state.contractors.put("acme", Contractor { name: "acme" })
  state.survey.put_district("E", square(20))
  drill(edit state, "E1", 9, 9)
  state
}

// For one second, Acme holds all of `square(9)` but the borehole's corner.
fn example_with_grant() -> State {
  var state = example()
  grant = NewGrant {
    id: "g",
    contractor: "acme",
    area: [(0, 0), (9, 0), (9, 8), (8, 9), (0, 9)],
    expires_at: start + 1s,
  }

  change_state(edit state, draft => { _ = draft.boundaries.apply(:grant(grant), start) })
  state
}

test "a redraw is refused for a grant that's made after its review" {
  drawing = review(example(), "E", square(9), start)
  var state = example_with_grant()
  expect put_district(edit state, drawing, start) fails error.Error { status: 409, .. }
}

test "a redraw isn't refused for a grant that expires after its review" {
  var state = example_with_grant()
  drawing = review(state, "E", square(9), start)
  expect put_district(edit state, drawing, start + 999ms) fails error.Error { status: 409, .. }
  put_district(edit state, drawing, start + 1s)
  expect state.survey.districts.get("E") == square(9)
}

fn refusal_of(state: State, drawing: Drawing, now: Moment = start) -> Text {
  var draft = copy state

  // allow(lost-edit): this is a dry run
  put_district(edit draft, drawing, now) catch refusal { return copy refusal.client_code() }
  "accepted"
}

test "a redraw is judged by where each borehole is when it's saved" {
  var state = example_with_grant()
  drill(edit state, "E1", 5, 5)
  var drawing = review(state, "E", square(9), start)
  (id, catches_up) = (each("E0", "E1", "E2"), each(false, true))
  for (at, expected) in [
    (9, "would_reveal"),
    (10, "stranded"),
    (9, "would_reveal"),
    (8, "accepted"),
  ] {
    drill(edit state, Id.of(id) else panic("an id"), at, at)
    expect refusal_of(state, drawing) == expected
    if catches_up { drawing = drawing.caught_up(state, start) }
  }
}

test "a redraw is refused if a grant's expiry after its review leaves a borehole pinned" {
  var state = example_with_grant()
  brief = NewGrant {
    id: "brief",
    contractor: "acme",
    area: square(9).boundary.outline(),
    expires_at: start + 500ms,
  }

  change_state(edit state, draft => { _ = draft.boundaries.apply(:grant(brief), start) })
  drawing = review(state, "E", square(9), start)
  expect refusal_of(state, drawing, start + 499ms) == "accepted"
  expect refusal_of(state, drawing, start + 500ms) == "would_reveal"
}

test "a redraw is judged against the outline that another has saved since its review" {
  var state = example()
  beyond = District { name: "E", boundary: Polygon([(9, 9), (20, 9), (20, 20), (9, 20)]) }
  drawing = review(state, "E", beyond, start)
  expect refusal_of(state, drawing) == "accepted"

  other = review(state, "E", square(9), start)
  change_state(edit state, draft => put_district(edit draft, other, start))
  expect refusal_of(state, drawing) == "would_reveal"
}

// A test's CPU time is counted in calls and loop passes, so it's the same on any machine.
test "saving a redraw doesn't repeat its review, whatever has changed since" {
  var state = example()
  area = square(20).boundary.outline()
  for i in 0..1_000 { drill(edit state, "E{i}", i % 20, i / 50) }
  for i in 0..100 {
    state.contractors.put("f{i}", Contractor { name: "f{i}" })
    grant = NewGrant { id: "g{i}", contractor: "f{i}", area, expires_at: start + 1s * (i + 1) }
    _ = state.boundaries.apply(:grant(grant), start)
  }

  drawing = review(state, "E", square(25), start)
  (before, meanwhile) = (copy state, each("batch", "correction", "revocation", "expiry"))
  match meanwhile {
    "batch" => for i in 0..10 { drill(edit state, "new{i}", i, 20) }
    "correction" => drill(edit state, "E1", 20, 20)
    "revocation" => _ = state.boundaries.apply(:revoke(Revocation { grant: "g0" }), start)
    else => {}
  }

  state.count_revision(before)
  now = if meanwhile == "expiry" { start + 1s } else { start }

  // The review took several times this long.
  limits = tasks.Limits { cpu: :total(10ms) }
  expect tasks.isolated(limits: limits, () => refusal_of(state, drawing, now)) == "accepted"
}
