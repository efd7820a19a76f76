// What can happen between a review and its commit, which is too brief for a scene to aim at.
import ./boundaries { NewGrant, NewPatch }
import ./state { Contractor, steward_role }

const start = Moment.epoch()

fn patch(id: Id) -> Change { :withdraw(NewPatch { id, area: [(0, 0), (9, 0), (0, 9)] }) }

fn reviewed_at_start(state: State, change: Change) -> Review {
  review(state, change, preview(state, change, start).fingerprint, start)
}

// Commits as the store would, which counts the revision.
fn save(edit state: State, reviewed: Review, now: Moment) {
  before = copy state
  commit(edit state, reviewed, now)
  state.count_revision(before)
}

test "a review lapses when another change gets in first" {
  var state = State()
  (first, second) = (reviewed_at_start(state, patch("p")), reviewed_at_start(state, patch("q")))
  save(edit state, first, start)
  expect save(edit state, second, start) fails error.Error { status: 409, .. }
}

test "a review lapses when a grant expires" {
  var state = State()
  state.contractors.put("acme", Contractor { name: "acme" })
  grant = NewGrant {
    id: "g",
    contractor: "acme",
    area: [(0, 0), (9, 0), (0, 9)],
    expires_at: start + 1s,
  }

  save(edit state, reviewed_at_start(state, :grant(grant)), start)

  reviewed = reviewed_at_start(state, patch("p"))
  expect save(edit state, reviewed, start + 1s) fails error.Error { status: 409, .. }
  save(edit state, reviewed, start + 999ms)
}
