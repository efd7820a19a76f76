// The two checks that stop a steward from pinning a borehole: one of a change to a grant, and one
// of a borehole's position. src/pinning.stet says what pinning means.
import error
import ./boundaries { Boundaries, Change }
import ./grid { Point, Rectangle, whole_grid }
import ./holding { find_alternative, Holding }
import ./id { Id }
import ./pinning { would_pin, would_pin_at, would_pin_for }
import ./polygon { Polygon }
import ./state { State }
import ./survey
import ./license

// Refuses a grant or a renewal that would pin a borehole. `changed` is what the change makes of the
// boundaries, and differs from them only within `reach`.
pub fn check_change(
  state: State,
  change: Change,
  changed: Boundaries,
  reach: Rectangle,
  now: Moment,
) {
  proved require state.boundaries.accept(change, now)
  proved require every contractor: Text, point: Point {
    is_granted = changed.have_granted(contractor, point, now)
    is_granted == state.boundaries.would_grant(change, contractor, point, now)
      and (reach.contains(point)
        or is_granted == state.boundaries.have_granted(contractor, point, now))
  }

  claim fails == would_pin(state, change, now)

  contractor: Text = match change {
    :grant(new) => new.contractor
    :set_expiry(new) => {
      grant = state.boundaries.grants.get(new.grant) else return
      if grant.is_live(now) { return }  // It holds the same ground as it did.
      grant.contractor
    }
    :trim(_) | :revoke(_) | :withdraw(_) | :restore(_) => return
  }

  (before, after) = (Holding(state.boundaries, contractor), Holding(changed, contractor))
  for site in state.survey.sites_in(whole_grid) {
    // An alternative may be a distant corner, so it's the district that has to be within reach.
    is_newly_pinned = state.survey.districts.read(site.district, home => {
      reach.overlaps(home.boundary.bounds)
        and after.pins(site.position, home.boundary, now)
        and not before.pins(site.position, home.boundary, now)
    })

    if is_newly_pinned is some(true) { fail would_reveal(state, site.id, [contractor]) }
  }
}

// Refuses a position that would pin the borehole, in a district with this boundary. In a redraw,
// `former` is the one that it replaces. `holdings` may leave out anyone who's known not to be
// concerned.
pub fn check_position(
  state: State,
  holdings: [Holding],
  id: Id,
  position: Point,
  boundary: Polygon,
  now: Moment,
  former: read Polygon? = none,
) {
  proved require every holding in holdings {
    holding.is_from(state.boundaries) and state.contractors.row(holding.contractor) is not none
  }

  proved require every contractor: Text {
    if would_pin_for(state, contractor, id, position, boundary, former, now) {
      any holding in holdings { holding.contractor == contractor }
    }
  }

  claim fails == would_pin_at(state, id, position, boundary, former, now)

  // One alternative does for nearly everyone, which saves testing the outlines again for each.
  spare = find_alternative(position, boundary, former, _ => true)
  concerned = holdings.filter(holding => {
    not (spare is some(other) and not holding.covers(other, now))
      and holding.pins(position, boundary, now, former)
      and not holding.already_pins(state.survey, id, position, now)
  })

  if spare is none or not concerned.is_empty() {
    fail would_reveal(state, id, concerned.map(holding => holding.contractor))
  }
}

fn would_reveal(state: State, id: Id, contractors: [Text]) -> error.Error {
  names = contractors.filter_map(contractor => state.contractors.read(contractor, it => it.name))
  whom = if names.is_empty() { "anyone" } else { names.join(", ") }
  refusal = error.conflict("that would pin a borehole", code: "would_reveal")
  sentence: Literal = `that would reveal the position of {borehole} to {whom}`
  error.with_sentence(refusal, sentence, [("borehole", id), ("whom", whom)])
}
