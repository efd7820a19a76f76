// Whether redrawing a district would pin a borehole. Finding that out can take longer than other
// writers should wait, so it's done before the store's change begins. The route calls `review`, and
// then `Drawing.caught_up` for whatever was saved meanwhile. `survey_edits.put_district` catches up
// once more inside the change, and saves the district.
import error
import ./grid { Point }
import ./holding { all_holdings, Holding }
import ./id { Id }
import ./pinning { would_pin_at, would_redraw_pin }
import ./pins
import ./polygon { Polygon }
import ./state { State }
import ./survey { District }

// A district as a steward drew it, and whether that would have pinned a borehole at one revision
// and time.
pub type Drawing {
  pub readonly id: Id,
  pub readonly district: District,
  pub readonly refusal: error.Error?,
  revision: Int,
  at: Moment,
  cleared: Clearance?,
}

// A boundary that leaves out a borehole passes here, since the survey has its own refusal for that.
pub fn review(
  state: State,
  id: Id,
  district: District,
  now: Moment,
  earlier: Clearance? = none,
) -> Drawing {
  claim (result.refusal is not none)
    == (state.survey.districts.row(id)?.boundary != some(district.boundary)
      and not state.survey.would_strand(id, district.boundary)
      and would_redraw_pin(state, id, district.boundary, now))

  boundary = district.boundary
  drawing = Drawing {
    id,
    district,
    refusal: none,
    revision: state.revision,
    at: now,
    cleared: none,
  }

  District { boundary: former, .. } = state.survey.districts.get(id) else return drawing
  if boundary == former or state.survey.would_strand(id, boundary) { return drawing }

  (refusal, cleared) = check_boreholes(state, id, boundary, former, earlier, now)
  Drawing { ..drawing, refusal, cleared }
}

// Brings the review up to date, by checking what has changed since.
pub fn Drawing.caught_up(self, state: State, now: Moment) -> Drawing {
  if state.is_unchanged_since(@revision, @at, now) { return self }
  review(state, @id, @district, now, @cleared)
}

// Checks each borehole of a district that's redrawn, until it finds one to refuse. Where `earlier`
// has cleared a position, that's tested only against the holdings that have changed since.
fn check_boreholes(
  state: State,
  district: Id,
  boundary: Polygon,
  former: Polygon,
  earlier: Clearance?,
  now: Moment,
) -> (error.Error?, Clearance) {
  proved require state.survey.districts.row(district)?.boundary == some(former)
  proved require every id: Id {
    if state.survey.stored(id) is some(borehole) and borehole.district == district {
      boundary.bounds.contains(borehole.position)
    }
  }

  claim (result.0 is not none) == would_redraw_pin(state, district, boundary, now)

  holdings = all_holdings(state)
  changed = holdings.filter(holding => {
    not (earlier is some(it) and it.applies(boundary, former, holding, now))
  })

  var positions = Set<Point>()
  sites = state.survey.sites_in(boundary.bounds)
  for i, site in sites {
    invariant every checked in sites[..i] {
      checked.district != district
        or not would_pin_at(state, checked.id, checked.position, boundary, former, now)
    }

    if site.district != district { continue }

    is_cleared = earlier is some(it) and it.positions.has(site.position)
    due = if is_cleared { changed } else { holdings }
    pins.check_position(state, due, site.id, site.position, boundary, now, former) catch refusal {
      return (refusal, Clearance { boundary, former, holdings, at: now, positions })
    }

    positions.add(site.position)
  }

  (none, Clearance { boundary, former, holdings, at: now, positions })
}

// The positions that a review has found to be safe, so that catching up needn't check them again.
pub type Clearance {
  boundary: Polygon,
  former: Polygon,
  holdings: List<Holding>,
  at: Moment,
  positions: Set<Point>,
}
  claim every position: Point {
    if @positions.has(position) {
      every holding in @holdings {
        not holding.is_pinned_by_redraw(position, @boundary, @former, @at)
      }
    }
  }

// Whether what was found still goes for these outlines and this holding.
fn Clearance.applies(
  self,
  boundary: Polygon,
  former: Polygon,
  holding: Holding,
  now: Moment,
) -> Bool {
  claim if result {
    every position: Point {
      if @positions.has(position) {
        not holding.is_pinned_by_redraw(position, boundary, former, now)
      }
    }
  }

  @boundary == boundary
    and @former == former
    and @holdings.has(holding)
    and holding.is_same_at(@at, now)
}
