// Proves that a change does just what its preview listed, once. Nothing calls this code.
part of preview

// A change is reviewed against `seen` at one moment, and committed to `current` at another. Other
// changes may have been saved in between, and the clock may have moved either way.
pub fn commit_does_what_was_listed(
  seen: State,
  edit current: State,
  change: Change,
  fingerprint: Str,
  reviewed_at: Moment,
  now: Moment,
) -> ProofOnly<Bool> fails nothing {
  // `State.rules` keeps both of these true.
  proved require current.revision != seen.revision or current.has_same_map(seen)
  proved require seen.knows_every_grantee()
  claim result

  before = copy current
  commit(edit current, review(seen, change, fingerprint, reviewed_at), now) catch _ {
    return proof_only(identical(current, before))
  }

  // Nothing that decides access has changed since the review.
  prove before.has_same_map(seen)
  prove every contractor: Text, point: Point {
    before.boundaries.allow(contractor, point, now)
      == seen.boundaries.allow(contractor, point, reviewed_at)
  }

  prove every contractor: Text, point: Point {
    current.boundaries.allow(contractor, point, now)
      == seen.boundaries.would_allow(change, contractor, point, reviewed_at)
  }

  listed = preview(seen, change, reviewed_at) catch _ { return proof_only(false) }
  proof_only(
    listed.fingerprint == fingerprint and every contractor: Text,
    id: Id {
      saw = may_see(before.survey, before.boundaries, contractor, id, now)
      sees = may_see(current.survey, current.boundaries, contractor, id, now)
      has_gain(listed.contractors, contractor, id) == (sees and not saw)
        and has_loss(listed.contractors, contractor, id) == (saw and not sees)
    },
  )
}

// A fingerprint is accepted only if it's of the count that its own commit then raises.
// `State.rules` never lets a count go back, so the same one can't be accepted again.
pub fn commit_uses_up_its_approval(
  seen: State,
  edit current: State,
  change: Change,
  fingerprint: Str,
  reviewed_at: Moment,
  now: Moment,
) -> Bool fails nothing {
  proved require current.revision != seen.revision or current.has_same_map(seen)
  claim result

  count = current.boundaries.times_ended(change)
  commit(edit current, review(seen, change, fingerprint, reviewed_at), now) catch _ { return true }

  listed = preview(seen, change, reviewed_at) catch _ { return false }
  fingerprint == fingerprint_of(change, count, listed.contractors)
    and current.boundaries.times_ended(change) > count
}

// No change of any type takes a borehole, at once or at any later moment, unless it was in a list
// that was approved.
pub fn commit_takes_only_what_was_listed(
  seen: State,
  edit current: State,
  change: Change,
  fingerprint: Str,
  reviewed_at: Moment,
  now: Moment,
) -> ProofOnly<Bool> fails nothing {
  proved require current.revision != seen.revision or current.has_same_map(seen)
  proved require seen.knows_every_grantee()
  claim result

  before = copy current
  commit(edit current, review(seen, change, fingerprint, reviewed_at), now) catch _ {
    return proof_only(true)
  }

  listed = preview(seen, change, reviewed_at) catch _ { return proof_only(false) }
  proof_only(
    every contractor: Text, id: Id,
    at: Moment {
      if now <= at
          and may_see(before.survey, before.boundaries, contractor, id, at)
          and not may_see(current.survey, current.boundaries, contractor, id, at) {
        has_loss(listed.contractors, contractor, id)
          or has_loss_at_expiry(listed.contractors, contractor, id)
      }
    },
  )
}

// A preview's own fingerprint is accepted, if nothing has happened since.
pub fn current_preview_is_accepted(edit state: State, change: Change, now: Moment) -> Bool
    fails nothing {
  claim result

  listed = preview(state, change, now) catch _ { return true }
  commit(edit state, review(state, change, listed.fingerprint, now), now) catch _ { return false }
  true
}
