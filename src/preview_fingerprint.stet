// A fingerprint is how a steward shows which list they were given. Changing what's hashed, or how,
// ends every unused approval.
part of preview

// Raising `times_ended` ends every fingerprint that was issued for the change until then.
// This leaves out what's been downloaded or located, or a contractor could hold off a change by
// asking for one more record after each preview.
fn fingerprint_of(change: Change, times_ended: Int, contractors: [Impact]) -> Text {
  var hash = sha256.Sha256()
  hash.add(json.encode((change, times_ended)))
  for impact in contractors {
    gains = impact.gains.map(entry => entry.borehole)
    losses = impact.losses.map(entry => entry.borehole)
    losses_at_expiry = impact.losses_at_expiry.map(entry => entry.borehole)
    hash.add(json.encode((impact.contractor, gains, losses, losses_at_expiry)))
  }

  codec.hex(hash.digest())
}
