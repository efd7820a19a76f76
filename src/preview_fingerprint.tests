import ./samples { patch }

// Each bit says whether one of two contractors has one of two boreholes on one of their three
// lists.
fn impacts_from(bits: Int) -> List<Impact> {
  names: List<Text> = ["acme", "bora"]
  all = List.filled_by(2, i => Impact {
    contractor: names[i],
    name: names[i],
    gains: entries_from(bits >> (6 * i)),
    losses: entries_from(bits >> (6 * i + 2)),
    losses_at_expiry: entries_from(bits >> (6 * i + 4)),
  })

  all.filter(impact => not impact.is_empty())
}

fn entries_from(bits: Int) -> List<Entry> {
  var entries = List<Entry>()
  if (bits & 1) != 0 {
    entries.push(Entry { borehole: "a", downloaded: false, located: false })
  }

  if (bits & 2) != 0 {
    entries.push(Entry { borehole: "b", downloaded: false, located: false })
  }

  entries
}

test "a fingerprint differs with the change, its count, and who gains or loses which borehole" {
  var fingerprints = Set<Text>()
  for (change, times_ended) in [(patch("p"), 0), (patch("p"), 1), (patch("q"), 0)] {
    for bits in 0..4_096 {
      fingerprints.add(fingerprint_of(change, times_ended, impacts_from(bits)))
    }
  }

  expect fingerprints.size == 3 * 4_096
}
