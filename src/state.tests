// These tests break each rule in `State.rules` on purpose. The routes never do, so nothing else
// would notice if a rule were weakened or removed.
import ./boundaries { Change, NewGrant, NewPatch }
import ./polygon { Outline, Polygon }
import ./survey { District }

fn is_allowed(user_id: Str, role: Int, make_edit: fn(edit State)) -> Bool {
  before = State {}
  var after = copy before, tx = saved_state.fake_tx(user_id, Moment.epoch(), role)
  make_edit(edit after)
  saved_state.run_rules(before, after, edit tx)
  tx.broken_rule is none
}

test "only a steward changes the contractors" {
  role = each(0, steward_role)
  allowed = is_allowed("ann", role, state => state.contractors.put("bo", Contractor { name: "bo" }))
  expect allowed == (role == steward_role)
}

test "only a steward changes the survey" {
  role = each(0, steward_role)
  district = District { name: "Fatih", boundary: Polygon([(0, 0), (9, 0), (0, 9)]) }
  allowed = is_allowed("ann", role, state => state.survey.put_district("fatih", district))
  expect allowed == (role == steward_role)
}

test "only a steward changes the boundaries" {
  (role, now) = (each(0, steward_role), Moment.epoch())
  area: Outline = [(0, 0), (9, 0), (0, 9)]
  change = each(
    Change.grant(NewGrant { id: "g", contractor: "ann", area, expires_at: now + 1h }),
    Change.withdraw(NewPatch { id: "p", area }),
  )

  allowed = is_allowed("ann", role, state => state.boundaries.apply(change, now))
  expect allowed == (role == steward_role)
}
