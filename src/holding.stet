// The ground that a contractor's grants hold, and whether it leaves a borehole an alternative.
import ./boundaries { Boundaries }
import ./grid { Point }
import ./id { Id }
import ./license { Grant }
import ./pinning { is_candidate, is_pinned, is_pinned_at }
import ./polygon { Polygon }
import ./state { State }
import ./survey { Survey }

// One contractor's grants, which are read once and then tested against many points.
pub type Holding { pub readonly contractor: Text, grants: List<Grant> }

pub fn Holding.new(boundaries: Boundaries, contractor: Str) -> Holding {
  claim result.contractor == contractor and result.is_from(boundaries)

  Holding { contractor, grants: boundaries.grants_to(contractor) }
}

pub spec fn Holding.is_from(self, boundaries: Boundaries) -> Bool {
  every point: Point, now: Moment {
    @covers(point, now) == boundaries.have_granted(@contractor, point, now)
  }
}

pub fn all_holdings(state: State) -> List<Holding> {
  claim are_all_holdings(result, state)

  state.contractors.all().keys().map(contractor => Holding(state.boundaries, contractor))
}

pub spec fn are_all_holdings(holdings: [Holding], state: State) -> Bool {
  (every holding in holdings { holding.is_from(state.boundaries) }) and every contractor: Text {
    (state.contractors.row(contractor) is not none)
      == any holding in holdings { holding.contractor == contractor }
  }
}

pub fn Holding.covers(self, point: Point, now: Moment) -> Bool {
  @grants.any(grant => grant.covers(point, now))
}

// Whether each grant is live at both of these moments, or at neither.
pub fn Holding.is_same_at(self, one: Moment, other: Moment) -> Bool {
  @grants.all(grant => grant.is_live(one) == grant.is_live(other))
}

// Whether a borehole here would be pinned for this contractor. Only a redraw has a `former`
// boundary.
pub fn Holding.pins(
  self,
  position: Point,
  boundary: Polygon,
  now: Moment,
  former: read Polygon? = none,
) -> Bool {
  claim result == is_pinned_at(position, boundary, former, point => @covers(point, now))
  claim every boundaries: Boundaries {
    if @is_from(boundaries) {
      result == is_pinned_at(
        position,
        boundary,
        former,
        point => boundaries.have_granted(@contractor, point, now),
      )
    }
  }

  not @covers(position, now)
    and find_alternative(position, boundary, former, other => not @covers(other, now)) is none
}

// Whether the survey has the borehole at this position, and it's pinned there.
pub fn Holding.already_pins(self, survey: Survey, id: Id, position: Point, now: Moment) -> Bool {
  claim every boundaries: Boundaries {
    if @is_from(boundaries) {
      result
        == (survey.place_of(id) == some(position)
          and is_pinned(survey, boundaries, @contractor, id, now))
    }
  }

  site = survey.site(id) else return false
  site.position == position
    and survey.districts.read(site.district, home => { @pins(position, home.boundary, now) })
      is some(true)
}

// Whether redrawing `former` as `boundary` pins a borehole here that wasn't pinned already.
pub spec fn Holding.is_pinned_by_redraw(
  self,
  position: Point,
  boundary: Polygon,
  former: Polygon,
  now: Moment,
) -> Bool {
  is_pinned_at(position, boundary, some(former), point => @covers(point, now))
    and not is_pinned_at(position, former, none, point => @covers(point, now))
}

// Returns an alternative to the position among the points that are free, if it has one.
pub fn find_alternative(
  position: Point,
  boundary: Polygon,
  former: read Polygon?,
  is_free: pure fn(Point) -> Bool,
) -> Point? {
  claim if result is some(other) {
    is_candidate(other, position, boundary, former) and is_free(other)
  }

  claim if result is none {
    every other: Point {
      not (is_candidate(other, position, boundary, former) and is_free(other))
    }
  }

  for other in position.neighbors() {
    if is_free(other) and is_within(other, boundary, former) { return other }
  }

  boundary.find_corner(
    other => other != position and is_free(other) and is_within(other, boundary, former)
  )
}

fn is_within(point: Point, boundary: Polygon, former: read Polygon?) -> Bool {
  boundary.contains(point) and if former is some(it) { it.contains(point) } else { true }
}
