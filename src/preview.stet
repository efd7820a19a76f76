// What a boundary change would do to each contractor. A change is made only through `commit`, for a
// steward who shows that they were given that list.
import codec
import error
import json { Json }
import sha256
import ./boundaries { Change }
import ./id { Id }
import ./license { License }
import ./state { State }
import ./survey { Site }

pub data Entry { borehole: Id, downloaded: Bool }

// What one contractor would gain and lose, in the order of the boreholes' ids.
pub data Impact { contractor: Text, name: Text, gains: List<Entry>, losses: List<Entry> }

// A contractor who would gain and lose nothing is left out. The fingerprint identifies the change
// together with its gains and losses.
pub data Preview is Json { contractors: List<Impact>, fingerprint: Text }

// Makes the change to a copy of the boundaries, so that a preview can't disagree with the real one.
pub fn preview(state: State, change: Change, now: Moment) -> Preview {
  if change.contractor() is some(contractor) and not state.contractors.has(contractor) {
    fail error.bad_request("there's no such contractor", code: "unknown_contractor")
  }

  var changed = copy state.boundaries

  // allow(lost-edit): this is a dry run
  reach = changed.apply(change, now)

  sites = state.survey.sites_in(reach)
  var contractors = List<Impact>()
  for (contractor, account) in state.contractors.all().to_list() {
    (before, after) = (state.boundaries.license(contractor), changed.license(contractor))
    if before == after { continue }

    gains = entries(state, contractor, only_in(after, before, sites, now))
    losses = entries(state, contractor, only_in(before, after, sites, now))
    if gains.is_empty() and losses.is_empty() { continue }
    contractors.push(Impact { contractor, name: account.name, gains, losses })
  }

  Preview { contractors, fingerprint: fingerprint_of(change, contractors) }
}

fn entries(state: State, contractor: Str, sites: [Site]) -> List<Entry> {
  sites.map(site => Entry {
    borehole: site.id,
    downloaded: state.downloads.has((contractor, site.id)),
  })
}

// This leaves out what's been downloaded, or a contractor could hold off a change by downloading
// one more record after each preview.
fn fingerprint_of(change: Change, contractors: [Impact]) -> Text {
  var hash = sha256.Sha256()
  hash.add(json.encode(change))
  for impact in contractors {
    gains = impact.gains.map(entry => entry.borehole)
    losses = impact.losses.map(entry => entry.borehole)
    hash.add(json.encode((impact.contractor, gains, losses)))
  }

  codec.hex(hash.digest())
}

// Returns the sites that one license covers and the other doesn't.
fn only_in(license: License, other: License, sites: [Site], now: Moment) -> List<Site> {
  sites.filter(site => license.covers(site.position, now) and not other.covers(site.position, now))
}

// Whether a steward's fingerprint was still right at one revision and time. Finding that out can
// take longer than other writers should wait, so it's done before the store's change begins.
pub type Review { change: Change, revision: Int, at: Moment, verdict: Verdict }
type Verdict = as_listed | different | refused(error.Error)

pub fn review(state: State, change: Change, fingerprint: Str, now: Moment) -> Review {
  // A refusal is put off until `commit`. A retry of a change that was already made would otherwise
  // be refused here, before its idempotency key had been looked at.
  verdict: Verdict = {
    if preview(state, change, now).fingerprint == fingerprint { :as_listed } else { :different }
  } catch refusal {
    :refused(refusal)
  }

  Review { change, revision: state.revision, at: now, verdict }
}

// Makes the change, unless its list may differ from the one that the steward was given.
pub fn commit(edit state: State, reviewed: Review, now: Moment) {
  if reviewed.verdict is :refused(refusal) { fail refusal }

  is_current = reviewed.revision == state.revision
    and not state.boundaries.has_expiry_between(reviewed.at, now)
  if reviewed.verdict is :different or not is_current {
    fail error.conflict("that preview is out of date, so get a new one", code: "stale_preview")
  }

  _ = state.boundaries.apply(reviewed.change, now)
}
