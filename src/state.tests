// These tests break each rule in `State.rules` on purpose. The routes never do, so nothing else
// would notice if a rule were weakened or removed.
import ./boundaries { Change, NewGrant, NewPatch, Revocation }
import ./polygon { Outline, Polygon }
import ./samples { borehole_at, start }
import ./survey { District }

// Ann is licensed for "near" and "seen" for an hour, and has downloaded "seen" after a look.
fn example() -> State {
  var state = State {}
  state.contractors.put("ann", Contractor { name: "ann" })
  boundary = Polygon([(0, 0), (99, 0), (0, 99)])
  state.survey.put_district("E", District { name: "E", boundary })
  state.survey.put_borehole("near", borehole_at(1, 0))
  state.survey.put_borehole("seen", borehole_at(2, 0))
  state.survey.put_borehole("far", borehole_at(20, 0))

  area: Outline = [(0, 0), (9, 0), (0, 9)]
  grant = NewGrant { id: "first", contractor: "ann", area, expires_at: start + 1h }
  _ = state.boundaries.apply(:grant(grant), start)
  state.looks.put(("ann", "seen"), start - 2h)
  state.downloads.put(("ann", "seen"), start - 1h)
  state
}

fn is_allowed(user_id: Str, role: Int, make_edit: fn(edit State), now: Moment = start) -> Bool {
  before = example()
  var after = copy before, tx = saved_state.fake_tx(user_id, now, role)
  make_edit(edit after)
  saved_state.run_rules(before, after, edit tx)
  tx.broken_rule is none
}

test "only a steward changes the contractors" {
  role = each(0, steward_role)
  allowed = is_allowed("ann", role, state => state.contractors.put("bo", Contractor { name: "bo" }))
  expect allowed == (role == steward_role)
}

test "only a steward changes the survey" {
  role = each(0, steward_role)
  district = District { name: "E", boundary: Polygon([(0, 0), (50, 0), (0, 50)]) }
  allowed = is_allowed("ann", role, state => state.survey.put_district("E", district))
  expect allowed == (role == steward_role)
  expect is_allowed("ann", role, state => state.survey.put_borehole("far", borehole_at(3, 0)))
    == allowed
}

test "only a steward changes the boundaries" {
  (role, now) = (each(0, steward_role), Moment.epoch())
  area: Outline = [(0, 0), (9, 0), (0, 9)]
  change = each(
    Change.grant(NewGrant { id: "g", contractor: "ann", area, expires_at: now + 1h }),
    Change.withdraw(NewPatch { id: "p", area }),
  )

  allowed = is_allowed("ann", role, state => { _ = state.boundaries.apply(change, now) })
  expect allowed == (role == steward_role)
}

test "a change that was made is never forgotten" {
  revocation = Change.revoke(Revocation { grant: "first" })
  expect is_allowed("head", steward_role, state => {
    _ = state.boundaries.apply(revocation, start)
  })

  expect not is_allowed("head", steward_role, state => state.boundaries = Boundaries())
}

test "a grant is made only to a contractor" {
  contractor = each("ann", "bo")
  area: Outline = [(0, 0), (9, 0), (0, 9)]
  change = Change.grant(NewGrant { id: "g", contractor, area, expires_at: start + 1h })
  allowed = is_allowed("head", steward_role, state => { _ = state.boundaries.apply(change, start) })
  expect allowed == (contractor == "ann")
}

test "a contractor is never removed" {
  expect not is_allowed("head", steward_role, state => state.contractors.remove("ann"))
}

test "a contractor downloads only what they're licensed for" {
  expect is_allowed("ann", 0, state => state.downloads.put(("ann", "near"), start))
  expect not is_allowed("ann", 0, state => state.downloads.put(("ann", "far"), start))
  expect not is_allowed("ann", 0, state => state.downloads.put(("bo", "near"), start))
  expect not is_allowed("bo", 0, state => state.downloads.put(("bo", "near"), start))
  expect not is_allowed("ann", 0, state => state.downloads.put(("ann", "near"), start), start + 1h)
}

test "a download is never forgotten" {
  expect not is_allowed("ann", 0, state => state.downloads.remove(("ann", "seen")))
  expect not is_allowed("ann", 0, state => state.downloads.put(("ann", "seen"), start))
}

test "a contractor looks only at what they're licensed for" {
  expect is_allowed("ann", 0, state => state.looks.put(("ann", "near"), start))
  expect not is_allowed("ann", 0, state => state.looks.put(("ann", "far"), start))
  expect not is_allowed("ann", 0, state => state.looks.put(("bo", "near"), start))
  expect not is_allowed("bo", 0, state => state.looks.put(("bo", "near"), start))
  expect not is_allowed("ann", 0, state => state.looks.put(("ann", "near"), start), start + 1h)
}

test "a look is never forgotten" {
  expect not is_allowed("ann", 0, state => state.looks.remove(("ann", "seen")))
  expect not is_allowed("ann", 0, state => state.looks.put(("ann", "seen"), start))
}
