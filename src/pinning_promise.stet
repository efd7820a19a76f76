// Proves that, of the six changes, only a trim or a revocation can newly pin a borehole. Nothing
// calls this code.
import ./boundaries { Change }
import ./id { Id }
import ./pinning { is_pinned }
import ./preview { commit, review }
import ./state { State }

pub fn only_taking_ground_away_pins(
  edit state: State,
  change: Change,
  fingerprint: Str,
  now: Moment,
) -> ProofOnly<Bool> fails nothing {
  claim result

  before = copy state
  commit(edit state, review(state, change, fingerprint, now), now) catch _ {
    return proof_only(true)
  }

  proof_only(
    change is :trim(_) | :revoke(_) or every contractor: Text,
    id: Id {
      if is_pinned(state.survey, state.boundaries, contractor, id, now) {
        is_pinned(before.survey, before.boundaries, contractor, id, now)
      }
    },
  )
}
