// What can happen between a review and its commit, which is too brief for a scene to aim at.
import ./boundaries { NewGrant, NewPatch, Revocation }
import ./polygon { Polygon }
import ./samples { change_state, drill, start }
import ./state { Contractor }
import ./survey { District }

fn patch(id: Id) -> Change { :withdraw(NewPatch { id, area: [(0, 0), (9, 0), (0, 9)] }) }

fn reviewed_at_start(state: State, change: Change) -> Review {
  review(state, change, preview(state, change, start).fingerprint, start)
}

fn save(edit state: State, reviewed: Review, now: Moment) {
  change_state(edit state, draft => commit(edit draft, reviewed, now))
}

// For one second, Acme's grant "g" reaches to x = 9. It holds the borehole "near", and not "far".
fn example() -> State {
  var state = State()
  state.contractors.put("acme", Contractor { name: "acme" })
  boundary = Polygon([(0, 0), (99, 0), (0, 99)])
  state.survey.put_district("E", District { name: "E", boundary })
  drill(edit state, "near", 9, 0)
  drill(edit state, "far", 10, 0)

  grant = NewGrant {
    id: "g",
    contractor: "acme",
    area: [(0, 0), (9, 0), (0, 9)],
    expires_at: start + 1s,
  }

  save(edit state, reviewed_at_start(state, :grant(grant)), start)
  state
}

test "a review lapses when another change gets in first" {
  var state = State()
  (first, second) = (reviewed_at_start(state, patch("p")), reviewed_at_start(state, patch("q")))
  save(edit state, first, start)
  expect save(edit state, second, start) fails error.Error { status: 409, .. }
}

test "a review lapses when a grant expires" {
  var state = example()
  reviewed = reviewed_at_start(state, patch("p"))
  expect save(edit state, reviewed, start + 1s) fails error.Error { status: 409, .. }
  save(edit state, reviewed, start + 999ms)
}

const revocation = Change.revoke(Revocation { grant: "g" })

test "a review lapses when a borehole is added, or corrected into or out of its list" {
  var state = example()
  reviewed = reviewed_at_start(state, revocation)
  match each(0..3) {
    0 => drill(edit state, "new", 9, 0)
    1 => drill(edit state, "far", 9, 0)
    else => drill(edit state, "near", 10, 0)
  }

  expect save(edit state, reviewed, start) fails error.Error { status: 409, .. }
  expect state.boundaries.grants.has("g")

  save(edit state, reviewed_at_start(state, revocation), start)
  expect not state.boundaries.grants.has("g")
}

test "a review outlasts a download, a look and a new contractor" {
  var state = example()
  reviewed = reviewed_at_start(state, revocation)
  change_state(edit state, draft => draft.downloads.put(("acme", "near"), start))
  change_state(edit state, draft => draft.looks.put(("acme", "near"), start))
  change_state(edit state, draft => draft.contractors.put("bora", Contractor { name: "bora" }))
  save(edit state, reviewed, start)
  expect not state.boundaries.grants.has("g")
}

// Each bit says whether one of two contractors has one of two boreholes on one of their three
// lists.
fn impacts_from(bits: Int) -> List<Impact> {
  names: List<Text> = ["acme", "bora"]
  all = List.filled_by(2, i => Impact {
    contractor: names[i],
    name: names[i],
    gains: entries_from(bits >> (6 * i)),
    losses: entries_from(bits >> (6 * i + 2)),
    losses_at_expiry: entries_from(bits >> (6 * i + 4)),
  })

  all.filter(impact => not impact.is_empty())
}

fn entries_from(bits: Int) -> List<Entry> {
  var entries = List<Entry>()
  if (bits & 1) != 0 {
    entries.push(Entry { borehole: "a", downloaded: false, located: false })
  }

  if (bits & 2) != 0 {
    entries.push(Entry { borehole: "b", downloaded: false, located: false })
  }

  entries
}

test "a fingerprint differs with the change, its count, and who gains or loses which borehole" {
  var fingerprints = Set<Text>()
  for (change, times_ended) in [(patch("p"), 0), (patch("p"), 1), (patch("q"), 0)] {
    for bits in 0..4_096 {
      fingerprints.add(fingerprint_of(change, times_ended, impacts_from(bits)))
    }
  }

  expect fingerprints.size == 3 * 4_096
}
