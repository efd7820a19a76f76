// What a boundary change would do to each contractor.
import error
import json { Json }
import ./boundaries { Change }
import ./id { Id }
import ./license { License }
import ./state { State }
import ./survey { Site }

pub data Entry { borehole: Id }

// What one contractor would gain and lose, in the order of the boreholes' ids.
pub data Impact { contractor: Text, name: Text, gains: List<Entry>, losses: List<Entry> }

// A contractor who would gain and lose nothing is left out.
pub data Preview is Json { contractors: List<Impact> }

// Makes the change to a copy of the boundaries, so that a preview can't disagree with the real one.
pub fn preview(state: State, change: Change, now: Moment) -> Preview {
  if change.contractor() is some(contractor) and not state.contractors.has(contractor) {
    fail error.bad_request("there's no such contractor", code: "unknown_contractor")
  }

  var changed = copy state.boundaries

  // allow(lost-edit): this is a dry run
  changed.apply(change, now)

  sites = state.survey.sites()
  var contractors = List<Impact>()
  for (contractor, account) in state.contractors.all().to_list() {
    (before, after) = (state.boundaries.license(contractor), changed.license(contractor))
    if before == after { continue }

    gains = only_in(after, before, sites, now).map(site => Entry { borehole: site.id })
    losses = only_in(before, after, sites, now).map(site => Entry { borehole: site.id })
    if gains.is_empty() and losses.is_empty() { continue }
    contractors.push(Impact { contractor, name: account.name, gains, losses })
  }

  Preview { contractors }
}

// Returns the sites that one license covers and the other doesn't.
fn only_in(license: License, other: License, sites: [Site], now: Moment) -> List<Site> {
  sites.filter(site => license.covers(site.position, now) and not other.covers(site.position, now))
}
