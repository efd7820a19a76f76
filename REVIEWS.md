# Reviews

## 2027-01-07, of f6d5af4

Two bugs, both at a whole city's size. Neither loses data or sends a wrong record.

**Tried,** through the built server on 4 cores:
- About 11,000 random steps against a separate model with exact fractions, on a small grid and on
  the largest, with restarts: polygons, corridors, filters, paging, summaries, all six changes,
  their lists and marks, pinning, and a contractor's own list. All agreed.
- Odd ids, names, dates, numbers and cursors, repeated or unknown fields, strangers, contractors on
  stewards' routes, and disabled accounts.
- One approval sent eight times at once, retries across a restart, a kill during 4,000 downloads, a
  download that waits past its grant's expiry, a second server on the same data, and a file cut
  short.
- 100,000 boreholes, with 100 contractors, 1,000 districts, 3,000 patches or 20 trims, and a 4 MB
  batch.

### Bugs

**1. A large redraw is refused if a borehole is added during its check and someone is searching.**
- *Input.* District E and each of 100 contractors' grants are a 1,000-corner circle of radius
  1,000,000, with 100,000 boreholes inside. That's the size in README.md's "Speed". Redraw E with a
  radius a few steps larger. Two seconds later, add one borehole at (1,1). Meanwhile a contractor
  searches every two seconds.
- *Right answer.* 204. NOTES.md says "A redraw isn't refused for such an edit or expiry. It's checked
  again while other writes wait", and README.md gives it 60 s.
- *What it did.* After 39 s it answered 503 `unavailable`, and E kept its old outline. One search
  waited 10 s. That happened both times, and once more with single downloads in place of searches.
  With only the searches it's made in 20 s, and with only the added borehole in 38 s.

**2. A city-wide preview takes minutes once there are many small patches.**
- *Input.* District E and each of 100 contractors' grants are the square within ±1,000,000, with
  100,000 boreholes scattered within ±700,000. Withdraw 3,000 scattered 10 by 10 squares from
  everyone, as README.md tells stewards to hide a borehole by a patch. Preview withdrawing all of E.
- *Right answer.* The list in seconds. It takes 4 to 5 s with no patches, and these cover almost no
  ground. README.md's only slower case is a 1,000-corner patch.
- *What it did.* The list took 162 s. It took about 40 s with 1,000 patches, and 92 s with 2,000.

### For the owner to decide

Each of these follows the rules as they're written, and each was seen. District E is (0,0)-(100,100).

1. **One accepted grant can still place a hidden borehole,** against SPEC.md's "never", and outside
   the limit that README.md gave. H is at (50,0). Grant Acme (0,0), (49,0), (50,1), (51,0), (100,0),
   (100,99), (99,100), (0,100), which leaves out only (50,0) and (100,100). It's made, since that
   corner is H's alternative. But a borehole at the corner would have none, so it's refused there,
   whether it or the grant comes first. Acme's search counts 1, so if they know the rule they know
   that H is at (50,0). Should an alternative have to be a place where a borehole would be accepted?
2. **Two changes can take a downloaded borehole years early, with both previews empty.** Acme holds g
   and h, both (0,0)-(50,50) until 2040, and has downloaded A at (10,10). Shorten g to 3 s ahead, and
   then revoke h. Neither preview lists anything, and Acme loses A 3 s later. You chose not to list a
   borehole that another grant keeps, since that grant "ends when it was agreed to". Here g's new end
   was approved only while h hid the loss. Is that what rule 10 should allow?
3. **An unused approval can change another contractor's grant that has the same id.** Preview renewing
   Acme's g until 2045, which lists nobody. Revoke g, and grant Bora other ground as g until 2028. The
   old approval gets 204, and Bora holds that ground until 2045. Should a revocation end every
   approval for its grant?
4. **A steward can approve a loss as "not downloaded" when it has been.** Preview g's revocation, let
   Acme download A, and send the approval. It gets 204, with no word of the download. You've already
   accepted this.
5. **"Not located" doesn't mean that they don't know where it is.** With `limit` 1 and a borehole
   whose id comes earlier, a look's `next` tells whether A is in the window. Windows ending at x = 36
   and 37 gave away A's x, and a preview still marked it as not located. You've accepted this too.
6. **A tight trim places a borehole,** as README.md warns, and its preview doesn't say so. The summary
   of a district with one borehole also gives that one's depth and main soil.
7. **A body is limited to 64 KiB, except for boreholes, which README.md doesn't say.** A 1,000-corner
   grant with seven-digit coordinates gets 413 if its JSON is indented by four spaces. It's accepted
   with two.
