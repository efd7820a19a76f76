# Reviews

## 2027-01-07, of f6d5af4

Two bugs, both at a whole city's size. Neither loses data or sends a wrong record.

**Tried,** through the built server on 4 cores:
- About 11,000 random steps against a separate model with exact fractions, on a small grid and on
  the largest, with restarts: polygons, corridors, filters, paging, summaries, all six changes,
  their lists and marks, pinning, and a contractor's own list. All agreed.
- Odd ids, names, dates, numbers and cursors, repeated or unknown fields, strangers, contractors on
  stewards' routes, and disabled accounts.
- One approval sent eight times at once, retries across a restart, a kill during 4,000 downloads, a
  download that waits past its grant's expiry, a second server on the same data, and a file cut
  short.
- 100,000 boreholes, with 100 contractors, 1,000 districts, 3,000 patches or 20 trims, and a 4 MB
  batch.

### Bugs

**1. A large redraw is refused if a borehole is added during its check and someone is searching.**
- *Input.* District E and each of 100 contractors' grants are a 1,000-corner circle of radius
  1,000,000, with 100,000 boreholes inside. That's the size in README.md's "Speed". Redraw E with a
  radius a few steps larger. Two seconds later, add one borehole at (1,1). Meanwhile a contractor
  searches every two seconds.
- *Right answer.* 204. NOTES.md says "A redraw isn't refused for such an edit or expiry. It's checked
  again while other writes wait", and README.md gives it 60 s.
- *What it did.* After 39 s it answered 503 `unavailable`, and E kept its old outline. One search
  waited 10 s. That happened both times, and once more with single downloads in place of searches.
  With only the searches it's made in 20 s, and with only the added borehole in 38 s.

**2. A city-wide preview takes minutes once there are many small patches.**
- *Input.* District E and each of 100 contractors' grants are the square within ±1,000,000, with
  100,000 boreholes scattered within ±700,000. Withdraw 3,000 scattered 10 by 10 squares from
  everyone, as README.md tells stewards to hide a borehole by a patch. Preview withdrawing all of E.
- *Right answer.* The list in seconds. It takes 4 to 5 s with no patches, and these cover almost no
  ground. README.md's only slower case is a 1,000-corner patch.
- *What it did.* The list took 162 s. It took about 40 s with 1,000 patches, and 92 s with 2,000.

### For the owner to decide

Each of these follows the rules as they're written, and each was seen. District E is (0,0)-(100,100).

1. **One accepted grant can still place a hidden borehole,** against SPEC.md's "never", and outside
   the limit that README.md gave. H is at (50,0). Grant Acme (0,0), (49,0), (50,1), (51,0), (100,0),
   (100,99), (99,100), (0,100), which leaves out only (50,0) and (100,100). It's made, since that
   corner is H's alternative. But a borehole at the corner would have none, so it's refused there,
   whether it or the grant comes first. Acme's search counts 1, so if they know the rule they know
   that H is at (50,0). Should an alternative have to be a place where a borehole would be accepted?
2. **Two changes can take a downloaded borehole years early, with both previews empty.** Acme holds g
   and h, both (0,0)-(50,50) until 2040, and has downloaded A at (10,10). Shorten g to 3 s ahead, and
   then revoke h. Neither preview lists anything, and Acme loses A 3 s later. You chose not to list a
   borehole that another grant keeps, since that grant "ends when it was agreed to". Here g's new end
   was approved only while h hid the loss. Is that what rule 10 should allow?
3. **An unused approval can change another contractor's grant that has the same id.** Preview renewing
   Acme's g until 2045, which lists nobody. Revoke g, and grant Bora other ground as g until 2028. The
   old approval gets 204, and Bora holds that ground until 2045. Should a revocation end every
   approval for its grant?
4. **A steward can approve a loss as "not downloaded" when it has been.** Preview g's revocation, let
   Acme download A, and send the approval. It gets 204, with no word of the download. You've already
   accepted this.
5. **"Not located" doesn't mean that they don't know where it is.** With `limit` 1 and a borehole
   whose id comes earlier, a look's `next` tells whether A is in the window. Windows ending at x = 36
   and 37 gave away A's x, and a preview still marked it as not located. You've accepted this too.
6. **A tight trim places a borehole,** as README.md warns, and its preview doesn't say so. The summary
   of a district with one borehole also gives that one's depth and main soil.
7. **A body is limited to 64 KiB, except for boreholes, which README.md doesn't say.** A 1,000-corner
   grant with seven-digit coordinates gets 413 if its JSON is indented by four spaces. It's accepted
   with two.

## 2027-01-07, second review, of 6e0d539

Two bugs, both of speed, on one input. Neither loses data or sends a wrong record. The first
review's bugs and questions weren't tried again, and the code hasn't changed since.

**Tried,** through the built server on 4 cores, where the first review didn't look:
- Data saved by three earlier builds (df6d87c, 4b8cdd3 and 8a97b6f), after a kill and after a clean
  stop. Records, boundaries, marks, sessions and retries all carried over.
- The data folder behind a link, or moved, removed or replaced while in use (see 4, below), a disk
  that refuses writes and then recovers, and twelve 20 MB searches at once in 256 MB of memory.
  Four of those got a 500 that says "it may have been done", and were marked as downloaded.
- A steward who's disabled during their own change, SIGTERM during a change, and three city-wide
  previews at once.
- Ten million downloads, with a preview and a restart, 4,000 grants of 1,000 corners, the largest
  records, and grants that are long, thin routes.
- 20,000 random outlines against a separate exact test of which are refused. All agreed.
- Timing. A look along a 1,000-point corridor took the same time, within 1%, over 10,000 hidden
  boreholes as beside them.
- Turkish names, expiries with offsets and leap seconds, wrong methods, and README.md's example.

### Bugs

*Input for both.* District E is the square within ±1,000,000, with 100,000 boreholes scattered within
±700,000. There are 100 contractors and no patches. Each grant is a winding route across the city,
with 1,000 corners, and holds about 0.4% of the boreholes. For i from 0 to 499, its middle is at
x = 3,000i − 750,000 and y = ±0.9x + 60,000 sin(p + i/25), and its sides are 3,000 above and below
that. Each grant has its own sign and p. The runs with one and two routes each had up to 8,000 more
boreholes, from trying batches.

**1. With a few routes each, a city-wide patch takes minutes to preview, or can't be previewed.**
- *Input.* Preview withdrawing the square E from everyone.
- *Right answer.* The list in seconds. It takes 5 s when each contractor holds all of E as a square,
  and that list is over 100 times as long.
- *What it did.* With two routes each, it took 87 s. With eight each, it answered 504 after 300 s on
  an idle server. So there's no fingerprint, and that patch can't be made.

**2. With the same routes, a redraw takes minutes, or can't be made.**
- *Input.* Redraw E as a square that's up to five steps larger on each side.
- *Right answer.* 204 in seconds. Nothing is pinned, and no borehole or grant is near either outline.
- *What it did.* It took 46 s with one route each, and 96 s with two. With eight each, it answered
  503 after 300 s on an idle server, and E kept its old outline. README.md does give 46 s and a limit
  of CPU time, but not that the time grows with each grant, and a redraw can't be sent in parts.

### For the owner to decide

Each of these was seen. None breaks a rule as it's written.

1. **Nobody can shut out the head steward's account.** If a thief gets its password and changes it,
   they keep every record and boundary. Restarting with another `STEWARD_PASSWORD` doesn't reset it.
   Restarting with another `STEWARD_NAME` makes a second head, who gets 403 `outranked` for disabling
   the first. Should there be a way back?
2. **A contractor who forgets their password loses their account.** No route resets one, and the name
   stays taken. A new account needs new grants, and its previews mark what the firm already has as
   neither downloaded nor located. Should a steward be able to set a new password?
3. **Two contracts in a row can place a hidden borehole,** as README.md warns. E is (0,0)-(100,100),
   with H at (50,50). Acme's grants leave out only (50,50) and (0,0). After those expire, their new
   ones leave out only (50,50) and (100,100). All are accepted, and both times the summary counts one
   hidden borehole, so it's at (50,50).
4. **Swapping the data folder under a running server can lose a download's mark.** The folder was
   moved aside, and a copy put in its place. The next download got 200, and later ones 503. After a
   restart on the copy, that download wasn't listed. That's the store's way, but README.md doesn't
   say to stop the server first, or how to back it up.
5. **A full batch is refused once there are many such routes.** With six each, 1,000 boreholes got
   422 `over_cpu`, as README.md's 2 s allows. The refusal says to send fewer, and 300 were accepted.
