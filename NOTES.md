# Notes

## Open questions about the spec
None.

## Rules that must always hold
1. A contractor is sent a borehole's record or position only while it's inside one of their
   unexpired grants, and outside every patch that's withdrawn from them.
2. A point on a granted boundary is inside, and a point on an excluded boundary is excluded, with no
   rounding.
3. No search, look or selection reveals the position of a borehole that the caller isn't licensed
   for: no reply depends on where in its district it is. It can still be placed within the limit
   that README.md gives under "Pinned boreholes".
4. A search and a look find exactly the same licensed boreholes, with no rounding, and each of them
   once, however many grants cover it.
5. No boundary changes until a steward has been given the exact list of the boreholes that each
   contractor would gain, lose at once or lose sooner than they would have, with those already
   downloaded or located marked.
6. No contractor is sent a borehole's position without its being remembered as located, or its
   layers without its being remembered as downloaded. Both are for good.
7. Only stewards change boreholes, districts and boundaries.
8. Every grant is to a contractor, and no account, district or borehole is ever removed.
9. Only ground that's taken away or expires can newly pin a borehole.
10. An approval makes one change at most, and only to the grant that was previewed.
11. A contractor's list has each of their own downloads exactly once, and nobody else's. Reading it
    changes nothing.
12. A redraw that breaks no rule isn't refused because others are adding boreholes or searching.

## Other rules
**Grants and patches**
- A grant starts when it's made, and ends at `expires_at` itself, by the machine's clock. Its expiry
  has to be in the future. Expiring needs no preview.
- A trim's boundary is a granted boundary, so it counts as inside. To enlarge an area, add a grant.
- A patch beats every grant, old or new, until a steward restores it.
- Making a change ends every approval so far of that type for that grant or patch, even one with
  another outline or expiry. A revocation ends those of every type for its grant. Other approvals
  are left alone.

**Searches and downloads**
- A summary is of a whole district, including the searcher's licensed boreholes, and is the same for
  everyone. It has the count, the mean depth to the nearest meter and the soil with the greatest
  total thickness. So it does tell that a district has boreholes that the searcher can't see.
- A search or a look summarizes each district whose bounding rectangle meets its shape's, on every
  page. A corridor's is its line's, widened by `within` on every side.
- A page leaves out a borehole that leaves the license or stops matching during the search or look.
  So a page may be short, or empty, and still have a `next`.
- A refused request marks nothing as downloaded or located.
- A list of downloads starts again from its first page if `from` isn't one of that list's own
  `next`s.

**The survey**
- A borehole names its district, and has to be inside it or on its boundary. Districts may overlap,
  and one can't be redrawn to leave out its own borehole.
- Correcting a borehole needs no preview, even if that moves it across a boundary.
- A redraw is judged as things stand when it's saved, so no edit or expiry makes it stale.
- A borehole is "already pinned there" if it keeps its id and position, even in another district. A
  second borehole at the same point is refused.
- `would_reveal` names every contractor for whom its borehole would be newly pinned, or "anyone" if
  that's only the imagined one. It comes after the other refusals of that change, record or
  outline, but before `stale_preview`.

**Accounts**
- A steward holds no license, so their searches and looks return only summaries, and all of their
  selection is unavailable. What they read through their own routes isn't a download.
- Any steward can disable a contractor, but only the head steward can disable a steward. A disabled
  contractor keeps their grants, and still appears in previews.

**Requests**
- An id is 1 to 64 ASCII letters, digits, dots, dashes or underscores, and begins with a letter or a
  digit. Case matters. A revoked grant's or a restored patch's id may be used again.
- A polygon's corners may go either way around, and the first may be repeated at the end. One that's
  flat, or crosses or touches itself, is refused.
- A shape or a filter that's null counts as left out. A soil may be listed twice. A field that
  isn't known gets 400 `unknown_name`, on every route.
- A search with two shapes gets `bad_request`, even if one is a bad polygon. So does a corner that's
  off the grid, in any polygon.
- A selection's limit of 200 ids counts repeats. A text that can't be an id gets `bad_request` for
  the whole selection.
