// The one way by which a steward edits the survey. No edit may pin a borehole.
import error
import ./borehole { Borehole }
import ./holding { are_all_holdings, Holding }
import ./id { Id }
import ./pinning { would_pin_at, would_redraw_pin }
import ./pins { Clearance }
import ./polygon { Polygon }
import ./state { State }
import ./survey { District }

// Adds a borehole, or corrects one.
pub fn put_borehole(
  edit state: State,
  id: Id,
  borehole: Borehole,
  holdings: [Holding],
  now: Moment,
) {
  proved require are_all_holdings(holdings, state)
  claim succeeds
    == ((old state).survey.districts.row(borehole.district) is some(home)
      and home.boundary.contains(borehole.position)
      and not would_pin_at(old state, id, borehole.position, home.boundary, none, now))

  // The survey has its own refusals for a borehole that isn't in its district.
  if state.survey.districts.get(borehole.district) is some(District { boundary, .. })
      and boundary.contains(borehole.position) {
    pins.check_position(state, holdings, id, borehole.position, boundary, now)
  }

  state.survey.put_borehole(id, borehole)
}

// A district as a steward drew it, and whether that would have pinned a borehole at one revision
// and time. Finding that out can take longer than other writers should wait, so it's done before
// the store's change begins.
pub type Drawing {
  id: Id,
  district: District,
  revision: Int,
  at: Moment,
  refusal: error.Error?,
  cleared: Clearance?,
}

pub fn review_drawing(state: State, id: Id, district: District, now: Moment) -> Drawing {
  review(state, id, district, none, now)
}

// Brings the review up to date, by checking what has changed since.
pub fn Drawing.caught_up(self, state: State, now: Moment) -> Drawing {
  if state.is_unchanged_since(@revision, @at, now) { return self }
  review(state, @id, @district, @cleared, now)
}

// Adds a district, or redraws one.
pub fn put_district(edit state: State, drawing: Drawing, now: Moment) {
  if drawing.caught_up(state, now).refusal is some(reason) { fail reason }
  state.survey.put_district(drawing.id, drawing.district)
}

// A boundary that leaves out a borehole passes here, since the survey has its own refusal for that.
fn review(state: State, id: Id, district: District, earlier: Clearance?, now: Moment) -> Drawing {
  claim (result.refusal is not none)
    == (state.survey.districts.row(id)?.boundary != some(district.boundary)
      and not state.survey.would_strand(id, district.boundary)
      and would_redraw_pin(state, id, district.boundary, now))

  boundary = district.boundary
  drawing = Drawing {
    id,
    district,
    revision: state.revision,
    at: now,
    refusal: none,
    cleared: none,
  }

  District { boundary: former, .. } = state.survey.districts.get(id) else return drawing
  if boundary == former or state.survey.would_strand(id, boundary) { return drawing }

  (refusal, cleared) = pins.check_redraw(state, id, boundary, former, earlier, now)
  Drawing { ..drawing, refusal, cleared }
}
