// What can happen between a review and its commit, which is too brief for a scene to aim at.
import ./boundaries { NewGrant, Revocation }
import ./polygon { Polygon }
import ./samples { change_state, drill, patch, start }
import ./state { Contractor }
import ./survey { District }

fn reviewed_at_start(state: State, change: Change) -> Review {
  review(state, change, preview(state, change, start).fingerprint, start)
}

fn save(edit state: State, reviewed: Review, now: Moment) {
  change_state(edit state, draft => commit(edit draft, reviewed, now))
}

// For one second, Acme's grant "g" reaches to x = 9. It holds the borehole "near", and not "far".
fn example() -> State {
  var state = State()
  state.contractors.put("acme", Contractor { name: "acme" })
  boundary = Polygon([(0, 0), (99, 0), (0, 99)])
  state.survey.put_district("E", District { name: "E", boundary })
  drill(edit state, "near", 9, 0)
  drill(edit state, "far", 10, 0)

  grant = NewGrant {
    id: "g",
    contractor: "acme",
    area: [(0, 0), (9, 0), (0, 9)],
    expires_at: start + 1s,
  }

  save(edit state, reviewed_at_start(state, :grant(grant)), start)
  state
}

test "a review lapses when another change gets in first" {
  var state = State()
  (first, second) = (reviewed_at_start(state, patch("p")), reviewed_at_start(state, patch("q")))
  save(edit state, first, start)
  expect save(edit state, second, start) fails error.Error { status: 409, .. }
}

test "a review lapses when a grant expires" {
  var state = example()
  reviewed = reviewed_at_start(state, patch("p"))
  expect save(edit state, reviewed, start + 1s) fails error.Error { status: 409, .. }
  save(edit state, reviewed, start + 999ms)
}

const revocation = Change.revoke(Revocation { grant: "g" })

test "a review lapses when a borehole is added, or corrected into or out of its list" {
  var state = example()
  reviewed = reviewed_at_start(state, revocation)
  match each(0..3) {
    0 => drill(edit state, "new", 9, 0)
    1 => drill(edit state, "far", 9, 0)
    else => drill(edit state, "near", 10, 0)
  }

  expect save(edit state, reviewed, start) fails error.Error { status: 409, .. }
  expect state.boundaries.grants.has("g")

  save(edit state, reviewed_at_start(state, revocation), start)
  expect not state.boundaries.grants.has("g")
}

test "a review outlasts a download, a look and a new contractor" {
  var state = example()
  reviewed = reviewed_at_start(state, revocation)
  change_state(edit state, draft => draft.downloads.put(("acme", "near"), start))
  change_state(edit state, draft => draft.looks.put(("acme", "near"), start))
  change_state(edit state, draft => draft.contractors.put("bora", Contractor { name: "bora" }))
  save(edit state, reviewed, start)
  expect not state.boundaries.grants.has("g")
}
