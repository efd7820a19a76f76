// The one way by which a steward edits the survey. No edit may pin a borehole.
import ./borehole { Borehole }
import ./holding { are_all_holdings, Holding }
import ./id { Id }
import ./pinning { would_pin_at }
import ./pins
import ./polygon
import ./redraw { Drawing }
import ./state { State }
import ./survey { District }

// Adds a borehole, or corrects one.
pub fn put_borehole(
  edit state: State,
  id: Id,
  borehole: Borehole,
  holdings: [Holding],
  now: Moment,
) {
  proved require are_all_holdings(holdings, state)
  claim succeeds
    == ((old state).survey.districts.row(borehole.district) is some(home)
      and home.boundary.contains(borehole.position)
      and not would_pin_at(old state, id, borehole.position, home.boundary, none, now))

  // The survey has its own refusals for a borehole that isn't in its district.
  if state.survey.districts.get(borehole.district) is some(District { boundary, .. })
      and boundary.contains(borehole.position) {
    pins.check_position(state, holdings, id, borehole.position, boundary, now)
  }

  state.survey.put_borehole(id, borehole)
}

// Adds a district, or redraws one.
pub fn put_district(edit state: State, drawing: Drawing, now: Moment) {
  if drawing.caught_up(state, now).refusal is some(reason) { fail reason }
  state.survey.put_district(drawing.id, drawing.district)
}
