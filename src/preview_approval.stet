// The one way by which a change is made: for a steward whose fingerprint shows that they were given
// its list.
part of preview

// Whether a steward's fingerprint was still right at one revision and time. Finding that out can
// take longer than other writers should wait, so it's done before the store's change begins.
pub type Review { change: Change, revision: Int, at: Moment, verdict: Verdict }
type Verdict = as_listed | different | refused(error.Error)

pub fn review(state: State, change: Change, fingerprint: Str, now: Moment) -> Review {
  claim result.change == change and result.revision == state.revision and result.at == now
  claim (result.verdict is :as_listed)
    == (preview(state, change, now) returns listed and listed.fingerprint == fingerprint)

  // A refusal is put off until `commit`. A retry of a change that was already made would otherwise
  // be refused here, before its idempotency key had been looked at.
  verdict: Verdict = {
    if preview(state, change, now).fingerprint == fingerprint { :as_listed } else { :different }
  } catch refusal {
    :refused(refusal)
  }

  Review { change, revision: state.revision, at: now, verdict }
}

// Makes the change, unless its list may differ from the one that the steward was given.
pub fn commit(edit state: State, reviewed: Review, now: Moment) {
  claim succeeds
    == (reviewed.verdict is :as_listed
      and reviewed.revision == old state.revision
      and (old state.boundaries).have_same_live_grants(reviewed.at, now)
      and (old state.boundaries).accept(reviewed.change, now))
  claim if fails { identical(state, old state) }
  claim identical(state.survey, old state.survey)
  claim if succeeds {
    state.boundaries.times_ended(reviewed.change)
      == (old state.boundaries).times_ended(reviewed.change) + 1
  }

  claim if succeeds {
    every contractor: Text, point: Point, at: Moment {
      state.boundaries.allow(contractor, point, at)
        == (old state.boundaries).would_allow(reviewed.change, contractor, point, at)
    }
  }

  if reviewed.verdict is :refused(refusal) { fail refusal }

  is_current = state.is_unchanged_since(reviewed.revision, reviewed.at, now)
  if reviewed.verdict is :different or not is_current {
    fail error.conflict("that preview is out of date, so get a new one", code: "stale_preview")
  }

  _ = state.boundaries.apply(reviewed.change, now)
}
