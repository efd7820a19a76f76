// How long an approval lasts while other changes are made, and ids are used again.
import random
import server/scenarios { kill, Reply, start }
import ../main { with_server }
import ./helpers/bodies {
  april, grant, new_year, rectangle, restore, revoke, set_expiry, trim, withdraw,
}
import ./helpers/replies { expect_refusal, expect_stale }
import ./helpers/requests { add_firm, approve, make, preview_of, visible_to }
import ./helpers/setups { draw_city, draw_e, drill, drill_a_row }

test "an old approval can't undo a revocation, or a new grant" with scenarios {
  with_server(() => {
    head = draw_e()
    acme = add_firm(head, "Acme")
    drill(head, "A", 10, 10)
    change = grant("g", acme, rectangle(0, 0, 50, 50))
    previews = List.filled_by(2, _ => preview_of(head, change))
    expect approve(head, change, previews[0]).status() == 204
    revocation = preview_of(head, revoke("g"))
    expect approve(head, revoke("g"), revocation).status() == 204
    for previewed in previews { expect_stale(approve(head, change, previewed)) }

    kill()
    start([])
    for previewed in previews { expect_stale(approve(head, change, previewed)) }

    expect visible_to(acme) == ""

    anew = preview_of(head, change)
    _ = make(head, grant("other", acme, rectangle(60, 60, 70, 70)))
    _ = make(head, withdraw("g", acme, rectangle(80, 80, 90, 90)))  // A patch may share its id.
    expect approve(head, change, anew).status() == 204
    expect_stale(approve(head, revoke("g"), revocation))
    expect visible_to(acme) == "A"
  })
}

test "an approval of the same grant, written another way, can't undo a revocation" with scenarios {
  with_server(() => {
    head = draw_e()
    acme = add_firm(head, "Acme")
    reversed = grant("g", acme, "[[0,9],[9,0],[0,0]]")
    previewed = preview_of(head, reversed)
    _ = make(head, grant("g", acme, "[[0,0],[9,0],[0,9]]"))
    _ = make(head, revoke("g"))
    expect_stale(approve(head, reversed, previewed))
  })
}

test "an approval for a revoked grant can't change another firm's grant that has its id"
    with scenarios {
  with_server(() => {
    head = draw_e()
    drill(head, "A", 10, 10)
    (acme, bora) = (add_firm(head, "Acme"), add_firm(head, "Bora"))
    _ = make(head, grant("g", acme, rectangle(0, 0, 50, 50), new_year(2040)))
    renewal = set_expiry("g", new_year(2045))
    changes = [copy renewal, trim("g", rectangle(0, 0, 70, 70))]
    previews = changes.map(change => preview_of(head, change))
    _ = make(head, revoke("g"))
    for i, change in changes {
      expect_refusal(approve(head, change, previews[i]), "unknown_grant")
    }

    _ = make(head, grant("g", bora, rectangle(60, 60, 90, 90), new_year(2028)))
    for i, change in changes { expect_stale(approve(head, change, previews[i])) }

    kill()
    start([])
    for i, change in changes { expect_stale(approve(head, change, previews[i])) }

    own = bora.client.get("/me/grants")
    expect own.text_at("grants.0.expires_at") == "2028-01-01T00:00:00.000Z"
    expect own.json_at("grants.0.trims") == "[]"
    _ = make(head, renewal)
  })
}

test "an approval ends with its grant, even if that's made again exactly, and not with another"
    with scenarios {
  with_server(() => {
    head = draw_e()
    drill(head, "A", 10, 10)
    acme = add_firm(head, "Acme")
    original = grant("g", acme, rectangle(0, 0, 50, 50), new_year(2040))
    _ = make(head, original)
    previewed = preview_of(head, set_expiry("g", new_year(2045)))
    _ = make(head, revoke("g"))
    _ = make(head, original)
    expect_stale(approve(head, set_expiry("g", new_year(2045)), previewed))

    anew = preview_of(head, set_expiry("g", new_year(2046)))
    _ = make(head, trim("g", rectangle(0, 0, 40, 40)))
    _ = make(head, grant("h", acme, rectangle(60, 60, 70, 70), new_year(2040)))
    _ = make(head, revoke("h"))
    expect approve(head, set_expiry("g", new_year(2046)), anew).status() == 204
  })
}

test "an approval outlasts any change of another type, or to another grant or patch"
    with scenarios {
  with_server(() => {
    head = draw_e()
    (acme, area) = (add_firm(head, "Acme"), rectangle(0, 0, 20, 20))
    for id in ["x", "y"] { _ = make(head, grant(id, acme, area)) }

    for id in ["p", "q"] { _ = make(head, withdraw(id, none, area)) }

    changes = [("x", "p"), ("y", "q")].flat_map(((id, patch)) => [
      grant("new-{id}", acme, area),
      trim(id, area),
      set_expiry(id, april),
      withdraw(id, none, area),
      revoke(id),
      restore(patch),
    ])

    previews = changes.map(change => preview_of(head, change))
    for i, change in changes { expect approve(head, change, previews[i]).status() == 204 }
  })
}

// The ids are few, so that the same change keeps becoming possible again.
test "in any run of changes, an approval works once, and a new one always does" (seed: u64)
    with scenarios {
  set_time_limit(120s)
  with_server(() => {
    head = draw_city()
    drill_a_row(head)
    (acme, area) = (add_firm(head, "acme"), rectangle(0, 0, 20, 20))
    changes = ["x", "y"].flat_map(id => [
      grant(id, acme, area),
      trim(id, area),
      set_expiry(id, april),
      revoke(id),
      withdraw(id, none, area),
      restore(id),
    ])

    var rng = random.new(seed), used = List<(Text, Reply)>()
    for _ in 0..40 {
      change = changes[rng.below(changes.size)]
      fresh = preview_of(head, change)
      for (made, previewed) in used {
        if made != change { continue }
        again = approve(head, change, previewed)
        if fresh.status() == 200 { expect_stale(again) } else { expect again.body == fresh.body }
      }

      if fresh.status() == 200 {
        expect approve(head, change, fresh).status() == 204
        used.push((change, fresh))
      }
    }
  })
}

// A change, and the name of the grant or patch that it's to.
data Proposed { change: Text, target: Text, does: Effect }

type Effect = add | alter | remove

// The steps are those that made its grant or patch, and that last made its change, if any did.
data Unused { proposed: Proposed, previewed: Reply, steps: (Int?, Int?) }

// There are no boreholes, so every list is empty, and can't be why an approval is stale.
test "an unused approval lasts just until its grant or patch is gone, or its change is made" (
  seed: u64,
) with scenarios {
  set_time_limit(120s)
  with_server(() => {
    head = draw_e()
    (acme, area) = (add_firm(head, "acme"), rectangle(0, 0, 20, 20))
    choices = ["x", "y"].flat_map(id => [
      Proposed { change: grant(id, acme, area), target: "grant {id}", does: :add },
      Proposed { change: trim(id, area), target: "grant {id}", does: :alter },
      Proposed { change: set_expiry(id, april), target: "grant {id}", does: :alter },
      Proposed { change: revoke(id), target: "grant {id}", does: :remove },
      Proposed { change: withdraw(id, none, area), target: "patch {id}", does: :add },
      Proposed { change: restore(id), target: "patch {id}", does: :remove },
    ])

    var rng = random.new(seed), unused = List<Unused>()
    var added_at = Map<Text, Int>(), made_at = Map<Text, Int>()
    for step in 0..60 {
      possible = choices.filter(it => added_at.has(it.target) != (it.does is :add))
      proposed = possible[rng.below(possible.size)]
      (change, target) = (proposed.change, proposed.target)
      steps: (Int?, Int?) = (added_at.get(target), made_at.get(change))
      for it in possible {
        if rng.below(4) > 0 { continue }
        steps_now: (Int?, Int?) = (added_at.get(it.target), made_at.get(it.change))
        unused.push(Unused {
          proposed: it,
          previewed: preview_of(head, it.change),
          steps: steps_now,
        })
      }

      // The change is made by the oldest approval that's still good, or else by a new one.
      var is_made = false
      for it in unused.filter(it => it.proposed == proposed) {
        if is_made { break }
        reply = approve(head, change, it.previewed)
        is_made = it.steps == steps
        if is_made { expect reply.status() == 204 } else { expect_stale(reply) }
      }

      unused.retain(it => it.proposed != proposed)
      if not is_made { _ = make(head, change) }

      made_at[change] = step
      if proposed.does is :add { added_at[target] = step }
      if proposed.does is :remove { _ = added_at.swap_remove(target) }
    }
  })
}
