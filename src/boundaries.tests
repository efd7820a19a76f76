import ./grid { Coordinate, Point }

const start = Moment.epoch()

fn square(low: Coordinate, high: Coordinate) -> Outline {
  [(low, low), (high, low), (high, high), (low, high)]
}

fn grant_to(contractor: Str, id: Id, take area: Outline) -> Change {
  :grant(NewGrant { id, contractor, area, expires_at: start + 1h })
}

// Acme has the grant "a" and Bora has "b", over the same ground.
fn two_grants() -> Boundaries {
  var boundaries = Boundaries()
  _ = boundaries.apply(grant_to("acme", "a", square(1, 8)), start)
  _ = boundaries.apply(grant_to("bora", "b", square(1, 8)), start)
  boundaries
}

// Draws the contractor's share of the diagonal from (0, 0) to (9, 9).
fn Boundaries.diagonal(self, contractor: Str, now: Moment = start) -> Text {
  license = @license(contractor)
  List
    .filled_by(10, i => if license.covers(Point { x: i, y: i }, now) { "#" } else { "." })
    .join("")
}

test "trims add up, and a trim or a revocation touches only its own grant" {
  var boundaries = two_grants()
  _ = boundaries.apply(:trim(Trim { grant: "a", keep: square(3, 9) }), start)
  _ = boundaries.apply(:trim(Trim { grant: "a", keep: square(0, 6) }), start)
  expect boundaries.diagonal("acme") == "...####..."

  _ = boundaries.apply(:revoke(Revocation { grant: "a" }), start)
  expect boundaries.diagonal("acme") == ".........."
  expect boundaries.diagonal("bora") == ".########."
}

test "a patch holds against later grants until it's restored" {
  var boundaries = two_grants()
  _ = boundaries.apply(
    :withdraw(NewPatch { id: "p", contractor: "acme", area: square(2, 3) }),
    start,
  )
  _ = boundaries.apply(:withdraw(NewPatch { id: "q", area: square(6, 7) }), start)
  _ = boundaries.apply(grant_to("acme", "c", square(0, 9)), start)
  expect boundaries.diagonal("acme") == "##..##..##"
  expect boundaries.diagonal("bora") == ".#####..#."

  _ = boundaries.apply(:restore(Restoration { patch: "q" }), start)
  expect boundaries.diagonal("acme") == "##..######"
}

test "an expired grant can be renewed, and keeps its trims" {
  var boundaries = two_grants()
  _ = boundaries.apply(:trim(Trim { grant: "a", keep: square(3, 9) }), start)
  later = start + 2h
  _ = boundaries.apply(:set_expiry(NewExpiry { grant: "a", expires_at: later + 1h }), later)
  expect boundaries.diagonal("acme", later) == "...######."
  expect boundaries.diagonal("bora", later) == ".........."
}

fn refusal(change: Change, now: Moment = start) -> Text {
  var boundaries = two_grants()
  _ = boundaries.apply(:withdraw(NewPatch { id: "p", area: square(2, 3) }), start)
  _ = boundaries.apply(change, now) catch failure { return copy failure.client_code() }
  "accepted"
}

test "a change that makes no sense is refused" {
  expect refusal(grant_to("bora", "a", square(0, 1))) == "id_taken"
  expect refusal(grant_to("bora", "c", square(0, 0))) == "bad_polygon"
  expect refusal(grant_to("bora", "c", square(0, 1)), start + 1h) == "already_expired"
  expect refusal(:set_expiry(NewExpiry { grant: "a", expires_at: start })) == "already_expired"
  expect refusal(:trim(Trim { grant: "c", keep: square(0, 1) })) == "unknown_grant"
  expect refusal(:revoke(Revocation { grant: "c" })) == "unknown_grant"
  expect refusal(:withdraw(NewPatch { id: "p", area: square(0, 1) })) == "id_taken"
  expect refusal(:restore(Restoration { patch: "q" })) == "unknown_patch"
}
