// What it means to pin a borehole, for claims. A summary counts hidden boreholes, so it would place
// one that had nowhere else to be. src/pins.stet and src/redraw.stet check for that.
import ./boundaries { Boundaries, Change }
import ./grid { Point }
import ./id { Id }
import ./polygon { Polygon }
import ./state { State }
import ./survey { Survey }

// Whether `other` would be an alternative to the position, if no grant held it. `boundary` is the
// district's, and `former` is the one that it replaces, in a redraw.
pub spec fn is_candidate(
  other: Point,
  position: Point,
  boundary: Polygon,
  former: read Polygon?,
) -> Bool {
  is_neighbor = -1 <= other.x - position.x <= 1 and -1 <= other.y - position.y <= 1
  other != position
    and boundary.contains(other)
    and (is_neighbor or boundary.has_corner(other))
    and if former is some(it) { it.contains(other) } else { true }
}

// Whether a borehole at this position is outside the granted ground, with no alternative. This is
// the whole rule, and the rest of this file only says whose ground and which borehole.
pub spec fn is_pinned_at(
  position: Point,
  boundary: Polygon,
  former: read Polygon?,
  is_granted: fn(Point) -> Bool,
) -> Bool {
  not is_granted(position) and every other: Point {
    if is_candidate(other, position, boundary, former) { is_granted(other) }
  }
}

// The same, for a borehole where the survey has it.
spec fn is_pinned_in(survey: Survey, id: Id, is_granted: fn(Point) -> Bool) -> Bool {
  survey.stored(id) is some(borehole)
    and survey.districts.row(borehole.district) is some(home)
    and is_pinned_at(borehole.position, home.boundary, none, is_granted)
}

pub spec fn is_pinned(
  survey: Survey,
  boundaries: Boundaries,
  contractor: Str,
  id: Id,
  now: Moment,
) -> Bool {
  is_pinned_in(survey, id, point => boundaries.have_granted(contractor, point, now))
}

// Whether the change is a grant or a renewal that would pin a borehole that isn't pinned already.
pub spec fn would_pin(state: State, change: Change, now: Moment) -> Bool {
  change is :grant(_) | :set_expiry(_) and any contractor: Text, id: Id {
    is_pinned_in(
      state.survey,
      id,
      point => state.boundaries.would_grant(change, contractor, point, now),
    ) and not is_pinned(state.survey, state.boundaries, contractor, id, now)
  }
}

// Whether the borehole would be pinned at this position for someone with no grants, or for a
// contractor for whom it isn't pinned there already.
pub spec fn would_pin_at(
  state: State,
  id: Id,
  position: Point,
  boundary: Polygon,
  former: read Polygon?,
  now: Moment,
) -> Bool {
  is_pinned_at(position, boundary, former, _ => false) or any contractor: Text {
    would_pin_for(state, contractor, id, position, boundary, former, now)
  }
}

pub spec fn would_pin_for(
  state: State,
  contractor: Str,
  id: Id,
  position: Point,
  boundary: Polygon,
  former: read Polygon?,
  now: Moment,
) -> Bool {
  State { contractors, survey, boundaries, .. } = state
  contractors.row(contractor) is not none
    and is_pinned_at(
      position,
      boundary,
      former,
      point => boundaries.have_granted(contractor, point, now),
    )
    and not (survey.place_of(id) == some(position)
      and is_pinned(survey, boundaries, contractor, id, now))
}

// Whether the new boundary would pin one of the district's boreholes.
pub spec fn would_redraw_pin(state: State, district: Id, boundary: Polygon, now: Moment) -> Bool {
  state.survey.districts.row(district) is some(former) and any id: Id {
    state.survey.stored(id) is some(borehole)
      and borehole.district == district
      and would_pin_at(state, id, borehole.position, boundary, former.boundary, now)
  }
}
