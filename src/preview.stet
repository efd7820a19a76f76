// The lists of what a boundary change would do to each contractor. The parts of this module have
// their specs and their fingerprint, and make the change once a steward approves it.
part preview_specs, preview_fingerprint, preview_approval, preview_promise

import codec
import error
import json { Json }
import sha256
import ./boundaries { Boundaries, Change }
import ./grid { Point, Rectangle }
import ./id { Id }
import ./order { are_rising_by }
import ./pinning { would_pin }
import ./pins
import ./state { may_see, State }
import ./survey { Site, Survey }

pub data Entry { borehole: Id, downloaded: Bool, located: Bool }

// What one contractor would gain and lose, in the order of the boreholes' ids. The last list is
// what they'd keep for now, but lose sooner than they would have.
pub data Impact {
  contractor: Text,
  name: Text,
  gains: List<Entry>,
  losses: List<Entry>,
  losses_at_expiry: List<Entry>,
}

fn Impact.is_empty(self) -> Bool {
  @gains.is_empty() and @losses.is_empty() and @losses_at_expiry.is_empty()
}

// A contractor who would gain and lose nothing is left out. The fingerprint identifies the change
// together with its lists, and is good until that change is made or its grant is revoked.
pub data Preview is Json { contractors: List<Impact>, fingerprint: Text }

// Makes the change to a copy of the boundaries, so that a preview can't disagree with the real one.
pub fn preview(state: State, change: Change, now: Moment) -> Preview {
  claim succeeds
    == (state.boundaries.accept(change, now)
      and names_no_stranger(state, change)
      and not would_pin(state, change, now))
  claim if succeeds { is_well_formed(result.contractors, state) }
  claim if succeeds {
    result.fingerprint
      == fingerprint_of(change, state.boundaries.times_ended(change), result.contractors)
  }

  claim if succeeds {
    every contractor: Text, id: Id {
      if state.contractors.row(contractor) is not none {
        sees = may_see(state.survey, state.boundaries, contractor, id, now)
        would_see = state.survey.place_of(id) is some(position)
          and state.boundaries.would_allow(change, contractor, position, now)
        has_gain(result.contractors, contractor, id) == (would_see and not sees)
          and has_loss(result.contractors, contractor, id) == (sees and not would_see)
      }
    }
  }

  claim if succeeds {
    every contractor: Text, id: Id {
      if state.contractors.row(contractor) is not none {
        has_loss_at_expiry(result.contractors, contractor, id)
          == (state.survey.place_of(id) is some(position)
            and state.boundaries.would_cut_short(change, contractor, position, now))
      }
    }
  }

  if change.contractor() is some(contractor) and not state.contractors.has(contractor) {
    fail error.bad_request("there's no such contractor", code: "unknown_contractor")
  }

  var changed = copy state.boundaries

  // allow(lost-edit): this is a dry run
  reach = changed.apply(change, now)
  pins.check_change(state, change, changed, reach, now)

  contractors = impacts(state, changed, reach, now)
  fingerprint = fingerprint_of(change, state.boundaries.times_ended(change), contractors)
  Preview { contractors, fingerprint }
}

// Compares the boundaries with `changed`, which differ from them only within `reach`.
fn impacts(state: State, changed: Boundaries, reach: Rectangle, now: Moment) -> List<Impact> {
  proved require every contractor: Text, point: Point, at: Moment {
    if not reach.contains(point) {
      changed.allow(contractor, point, at) == state.boundaries.allow(contractor, point, at)
    }
  }

  claim is_well_formed(result, state)
  claim every impact in result {
    lists(impact.gains, state, changed, state.boundaries, impact.contractor, now)
      and lists(impact.losses, state, state.boundaries, changed, impact.contractor, now)
  }

  claim every impact in result {
    lists_cut_short(impact.losses_at_expiry, state, changed, impact.contractor, now)
  }

  claim every contractor: Text {
    if state.contractors.row(contractor) is not none {
      (any impact in result { impact.contractor == contractor })
        or (lists([], state, changed, state.boundaries, contractor, now)
          and lists([], state, state.boundaries, changed, contractor, now)
          and lists_cut_short([], state, changed, contractor, now))
    }
  }

  sites = state.survey.sites_in(reach)
  prove every contractor: Text, at: Moment {
    has_every_difference(sites, state.survey, changed, state.boundaries, contractor, at)
      and has_every_difference(sites, state.survey, state.boundaries, changed, contractor, at)
  }

  all = state.contractors.all().to_list().map(((contractor, account)) => {
    impact_on(contractor, account.name, state, changed, sites, now)
  })

  prove every contractor: Text {
    if state.contractors.row(contractor) is not none {
      any impact in all { impact.contractor == contractor }
    }
  }

  prove are_by_contractor(all)
  proof filter_keeps_order(all)
  all.filter(impact => not impact.is_empty())
}

proof fn filter_keeps_order(all: [Impact]) {
  require are_by_contractor(all)
  claim are_by_contractor(all.filter(impact => not impact.is_empty()))
}

fn impact_on(
  contractor: Str,
  name: Str,
  state: State,
  changed: Boundaries,
  sites: [Site],
  now: Moment,
) -> Impact {
  proved require are_rising_by(sites, site => site.id) and every at: Moment {
    has_every_difference(sites, state.survey, changed, state.boundaries, contractor, at)
      and has_every_difference(sites, state.survey, state.boundaries, changed, contractor, at)
  }

  claim result.contractor == contractor and result.name == name
  claim lists(result.gains, state, changed, state.boundaries, contractor, now)
  claim lists(result.losses, state, state.boundaries, changed, contractor, now)
  claim lists_cut_short(result.losses_at_expiry, state, changed, contractor, now)
  claim are_well_formed(result.gains, state, contractor)
    and are_well_formed(result.losses, state, contractor)
    and are_well_formed(result.losses_at_expiry, state, contractor)

  (before, after) = (state.boundaries.license(contractor), changed.license(contractor))
  var impact = Impact { contractor, name, gains: [], losses: [], losses_at_expiry: [] }

  // Many changes are to one contractor's ground, and the others' lists need no borehole tested.
  if before == after { return impact }

  // A patch never expires, so only a change to the grants can bring a loss forward.
  may_end_sooner = before.grants != after.grants
  for i, site in sites {
    invariant lists_up_to(i, impact.gains, sites, state, contractor, point => {
      not before.covers(point, now) and after.covers(point, now)
    })

    invariant lists_up_to(i, impact.losses, sites, state, contractor, point => {
      before.covers(point, now) and not after.covers(point, now)
    })

    invariant lists_up_to(i, impact.losses_at_expiry, sites, state, contractor, point => {
      may_end_sooner and after.ends_before(before, point, now)
    })

    match (before.covers(site.position, now), after.covers(site.position, now)) {
      (false, true) => impact.gains.push(entry_for(state, contractor, site.id))
      (true, false) => impact.losses.push(entry_for(state, contractor, site.id))
      (true, true) => if may_end_sooner and after.ends_before(before, site.position, now) {
        impact.losses_at_expiry.push(entry_for(state, contractor, site.id))
      }
      (false, false) => {}
    }
  }

  impact
}

// A full record has the position too, so what's downloaded is located with no look.
fn entry_for(state: State, contractor: Str, id: Id) -> Entry {
  downloaded = state.downloads.has((contractor, id))
  Entry { borehole: id, downloaded, located: downloaded or state.looks.has((contractor, id)) }
}
