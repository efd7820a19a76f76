# Notes

## Open questions about the spec
None.

## Rules that must always hold
1. A contractor is sent a record, in full or in a look, only while its borehole is inside one of
   their unexpired grants, and outside every patch that's withdrawn from them. The same goes for a
   position in their list of downloads.
2. A point on a granted boundary is inside, and a point on an excluded boundary is excluded, with no
   rounding.
3. No search reveals the exact position of a borehole that the searcher isn't licensed for. A
   borehole can still be placed within the limit that README.md gives under "Pinned boreholes".
4. A search returns each record once, however many grants cover it.
5. No boundary changes until a steward has been given the exact list of the boreholes that each
   contractor would gain or lose, with those already downloaded or located marked.
6. No contractor is sent a borehole's position without its being remembered as located, or its
   layers without its being remembered as downloaded. Both are for good.
7. Only stewards change boreholes, districts and boundaries.
8. Every grant is to a contractor, and no contractor or borehole is ever removed.
9. Only ground that's taken away or expires can newly pin a borehole.
10. No change to a grant or patch makes a contractor lose a borehole, at once or sooner than they
    would have, unless its preview listed it.
11. An approval makes one change at most.
12. A search and a look agree on exactly which licensed boreholes match, each once, with no
    rounding.
13. No shape, filter or selection makes a reply depend on where in its district an unlicensed
    borehole is.
14. A contractor's list has each of their own downloads exactly once, and nobody else's.
15. Reading that list changes nothing.
16. An approval changes only the grant that was previewed.
17. A redraw that breaks no rule isn't refused because others are adding boreholes or searching.

## Other rules
- A grant ends at `expires_at` itself, by the machine's clock. It starts when it's made, and its
  expiry has to be in the future. Expiring needs no preview.
- A preview's `gains` and `losses` compare access at that moment.
- A change gets `stale_preview` if the survey or a boundary changes, or any grant expires, while its
  list is being checked. So a large change can't be made while an import is running.
- A redraw isn't refused for such an edit or expiry. It's judged as things stand when it's saved,
  and other writes wait only while what has just changed is checked.
- A download or a look after a preview doesn't cancel it. The marks are as of the preview, and the
  contractor's list of downloads has any later downloads.
- Every full record that a contractor is sent counts as downloaded, even by a search. A look isn't a
  download, and a refused request marks nothing.
- The marks record what was sent, and not what a contractor could work out about a licensed borehole
  from filters or `next`.
- An entry in a contractor's own list has a null `position` while it isn't licensed, moved or not,
  since anything else would tell whether it had moved.
- A list of downloads starts again from its first page if `from` isn't one of that list's own
  `next`s.
- Making a change ends every approval so far of that type for that grant or patch, even one with
  another outline or expiry. A revocation ends those of every type for its grant. Other approvals
  are left alone.
- A patch beats every grant, old or new, until a steward restores it.
- Contractors see their own grants and trims, and never a patch.
- A trim's boundary is a granted boundary, so it counts as inside. To enlarge an area, add a grant.
- A polygon's corners may go either way around, and the first may be repeated at the end. One that's
  flat, or crosses or touches itself, is refused.
- A summary needs an account, which a steward makes.
- A summary is of a whole district, including the searcher's licensed boreholes, and is the same for
  everyone. It has the count, the mean depth to the nearest meter and the soil with the greatest
  total thickness. So it does tell that a district has boreholes that the searcher can't see.
- A page leaves out a borehole that leaves the license or stops matching during the search or look.
  So a page may be short, or empty, and still have a `next`.
- A search or a look summarizes each district whose bounding rectangle meets its shape's, on every
  page, whatever the filters. A corridor's is its line's, widened by `within` on every side.
- A shape or a filter that's null counts as left out. A soil may be listed twice. A field that
  isn't known gets 400 `unknown_name`, as on every route.
- A search with two shapes gets `bad_request`, even if one is a bad polygon. So does a corner that's
  off the grid, as in a grant.
- A selection's limit of 200 ids counts repeats. A text that can't be an id gets `bad_request` for
  the whole selection.
- A borehole names its district, and has to be inside it or on its boundary. Districts may overlap,
  and one can't be redrawn to leave out its own borehole.
- Boreholes, districts and accounts are never deleted.
- Correcting a borehole needs no preview, even if that moves it across a boundary, and it stays
  downloaded or located by whoever had it.
- A borehole is "already pinned there" if it keeps its id and position, even in another district. A
  second borehole at the same point is refused.
- `would_reveal` names every contractor for whom its borehole would be newly pinned, or "anyone" if
  that's only the imagined one. It comes after the other refusals of that change, record or
  outline, but before `stale_preview`.
- An id is 1 to 64 ASCII letters, digits, dots, dashes or underscores, and begins with a letter or a
  digit. Case matters. A revoked grant's or a restored patch's id may be used again.
- A steward holds no license, so their searches and looks return only summaries, and all of their
  selection is unavailable. What they read through their own routes isn't a download.
- Any steward can disable a contractor, but only the head steward can disable a steward. A disabled
  contractor keeps their grants, and still appears in previews.
