// The checks that stop a steward from pinning a borehole. src/pinning.stet says what that means.
import error
import ./boundaries { Boundaries, Change }
import ./grid { Point, Rectangle, whole_grid }
import ./id { Id }
import ./pinning {
  is_candidate, is_pinned, is_pinned_at, would_pin, would_pin_at, would_pin_for, would_redraw_pin,
}
import ./polygon { Polygon }
import ./state { State }
import ./survey { Survey }
import ./license { Grant }

// Returns an alternative to the position among the points that are free, if it has one.
fn find_alternative(
  position: Point,
  boundary: Polygon,
  former: read Polygon?,
  is_free: pure fn(Point) -> Bool,
) -> Point? {
  claim if result is some(other) {
    is_candidate(other, position, boundary, former) and is_free(other)
  }

  claim if result is none {
    every other: Point {
      not (is_candidate(other, position, boundary, former) and is_free(other))
    }
  }

  for other in position.neighbors() {
    if is_free(other) and is_within(other, boundary, former) { return other }
  }

  boundary.find_corner(
    other => other != position and is_free(other) and is_within(other, boundary, former)
  )
}

fn is_within(point: Point, boundary: Polygon, former: read Polygon?) -> Bool {
  boundary.contains(point) and if former is some(it) { it.contains(point) } else { true }
}

// One contractor's grants, which are read once and then tested against many points.
pub type Holding { contractor: Text, grants: List<Grant> }

fn Holding.new(boundaries: Boundaries, contractor: Str) -> Holding {
  claim result.contractor == contractor and result.is_from(boundaries)

  Holding { contractor, grants: boundaries.grants_to(contractor) }
}

spec fn Holding.is_from(self, boundaries: Boundaries) -> Bool {
  every point: Point, now: Moment {
    @covers(point, now) == boundaries.have_granted(@contractor, point, now)
  }
}

fn Holding.covers(self, point: Point, now: Moment) -> Bool {
  @grants.any(grant => grant.covers(point, now))
}

fn Holding.pins(
  self,
  position: Point,
  boundary: Polygon,
  now: Moment,
  former: read Polygon? = none,
) -> Bool {
  claim result == is_pinned_at(position, boundary, former, point => @covers(point, now))
  claim every boundaries: Boundaries {
    if @is_from(boundaries) {
      result == is_pinned_at(
        position,
        boundary,
        former,
        point => boundaries.have_granted(@contractor, point, now),
      )
    }
  }

  not @covers(position, now)
    and find_alternative(position, boundary, former, other => not @covers(other, now)) is none
}

pub fn all_holdings(state: State) -> List<Holding> {
  claim are_all_holdings(result, state)

  state.contractors.all().keys().map(contractor => Holding(state.boundaries, contractor))
}

pub spec fn are_all_holdings(holdings: [Holding], state: State) -> Bool {
  (every holding in holdings { holding.is_from(state.boundaries) }) and every contractor: Text {
    (state.contractors.row(contractor) is not none)
      == any holding in holdings { holding.contractor == contractor }
  }
}

// Refuses a grant or a renewal that would pin a borehole. `changed` is what the change makes of the
// boundaries, and differs from them only within `reach`.
pub fn check_change(
  state: State,
  change: Change,
  changed: Boundaries,
  reach: Rectangle,
  now: Moment,
) {
  proved require state.boundaries.accept(change, now)
  proved require every contractor: Text, point: Point {
    is_granted = changed.have_granted(contractor, point, now)
    is_granted == state.boundaries.would_grant(change, contractor, point, now)
      and (reach.contains(point)
        or is_granted == state.boundaries.have_granted(contractor, point, now))
  }

  claim fails == would_pin(state, change, now)

  contractor: Text = match change {
    :grant(new) => new.contractor
    :set_expiry(new) => {
      grant = state.boundaries.grants.get(new.grant) else return
      if grant.is_live(now) { return }  // It holds the same ground as it did.
      grant.contractor
    }
    :trim(_) | :revoke(_) | :withdraw(_) | :restore(_) => return
  }

  (before, after) = (Holding(state.boundaries, contractor), Holding(changed, contractor))
  for site in state.survey.sites_in(whole_grid) {
    // An alternative may be a distant corner, so it's the district that has to be within reach.
    is_newly_pinned = state.survey.districts.read(site.district, home => {
      reach.overlaps(home.boundary.bounds)
        and after.pins(site.position, home.boundary, now)
        and not before.pins(site.position, home.boundary, now)
    })

    if is_newly_pinned is some(true) { fail would_reveal(state, site.id, [contractor]) }
  }
}

// Refuses a position that would pin the borehole, in a district with this boundary. In a redraw,
// `former` is the one that it replaces. `holdings` may leave out anyone who's known not to be
// concerned.
pub fn check_position(
  state: State,
  holdings: [Holding],
  id: Id,
  position: Point,
  boundary: Polygon,
  now: Moment,
  former: read Polygon? = none,
) {
  proved require every holding in holdings {
    holding.is_from(state.boundaries) and state.contractors.row(holding.contractor) is not none
  }

  proved require every contractor: Text {
    if would_pin_for(state, contractor, id, position, boundary, former, now) {
      any holding in holdings { holding.contractor == contractor }
    }
  }

  claim fails == would_pin_at(state, id, position, boundary, former, now)

  // One alternative does for nearly everyone, which saves testing the outlines again for each.
  spare = find_alternative(position, boundary, former, _ => true)
  concerned = holdings.filter(holding => {
    not (spare is some(other) and not holding.covers(other, now))
      and holding.pins(position, boundary, now, former)
      and not holding.already_pins(state.survey, id, position, now)
  })

  if spare is none or not concerned.is_empty() {
    fail would_reveal(state, id, concerned.map(holding => holding.contractor))
  }
}

// What the check of a redraw has found so far, so that another check needn't repeat it.
pub type Clearance {
  boundary: Polygon,
  former: Polygon,
  holdings: List<Holding>,
  at: Moment,
  positions: Set<Point>,
}
  claim every position: Point {
    if @positions.has(position) {
      every holding in @holdings {
        not holding.is_newly_pinned(position, @boundary, @former, @at)
      }
    }
  }

spec fn Holding.is_newly_pinned(
  self,
  position: Point,
  boundary: Polygon,
  former: Polygon,
  now: Moment,
) -> Bool {
  is_pinned_at(position, boundary, some(former), point => @covers(point, now))
    and not is_pinned_at(position, former, none, point => @covers(point, now))
}

// Whether what was found still goes for these outlines and this holding.
fn Clearance.applies(
  self,
  boundary: Polygon,
  former: Polygon,
  holding: Holding,
  now: Moment,
) -> Bool {
  claim if result {
    every position: Point {
      if @positions.has(position) { not holding.is_newly_pinned(position, boundary, former, now) }
    }
  }

  @boundary == boundary
    and @former == former
    and @holdings.has(holding)
    and holding.grants.all(grant => grant.is_live(@at) == grant.is_live(now))
}

// Checks each borehole of a district that's redrawn, until it finds one to refuse. Where `earlier`
// has cleared a position, that's tested only against the holdings that have changed since.
pub fn check_redraw(
  state: State,
  district: Id,
  boundary: Polygon,
  former: Polygon,
  earlier: Clearance?,
  now: Moment,
) -> (error.Error?, Clearance) {
  proved require state.survey.districts.row(district)?.boundary == some(former)
  proved require every id: Id {
    if state.survey.stored(id) is some(borehole) and borehole.district == district {
      boundary.bounds.contains(borehole.position)
    }
  }

  claim (result.0 is not none) == would_redraw_pin(state, district, boundary, now)

  holdings = all_holdings(state)
  changed = holdings.filter(holding => {
    not (earlier is some(it) and it.applies(boundary, former, holding, now))
  })

  var positions = Set<Point>()
  sites = state.survey.sites_in(boundary.bounds)
  for i, site in sites {
    invariant every checked in sites[..i] {
      checked.district != district
        or not would_pin_at(state, checked.id, checked.position, boundary, former, now)
    }

    if site.district != district { continue }

    is_cleared = earlier is some(it) and it.positions.has(site.position)
    due = if is_cleared { changed } else { holdings }
    check_position(state, due, site.id, site.position, boundary, now, former) catch refusal {
      return (refusal, Clearance { boundary, former, holdings, at: now, positions })
    }

    positions.add(site.position)
  }

  (none, Clearance { boundary, former, holdings, at: now, positions })
}

// Whether the survey has the borehole at this position, and it's pinned there.
fn Holding.already_pins(self, survey: Survey, id: Id, position: Point, now: Moment) -> Bool {
  claim every boundaries: Boundaries {
    if @is_from(boundaries) {
      result
        == (survey.place_of(id) == some(position)
          and is_pinned(survey, boundaries, @contractor, id, now))
    }
  }

  site = survey.site(id) else return false
  site.position == position
    and survey.districts.read(site.district, home => { @pins(position, home.boundary, now) })
      is some(true)
}

fn would_reveal(state: State, id: Id, contractors: [Text]) -> error.Error {
  names = contractors.filter_map(contractor => state.contractors.read(contractor, it => it.name))
  whom = if names.is_empty() { "anyone" } else { names.join(", ") }
  refusal = error.conflict("that would pin a borehole", code: "would_reveal")
  sentence: Literal = `that would reveal the position of {borehole} to {whom}`
  error.with_sentence(refusal, sentence, [("borehole", id), ("whom", whom)])
}
