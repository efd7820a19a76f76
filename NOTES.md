# Notes

## Open questions about the spec
- **Does a withdrawn patch beat an overlapping grant?** Here it does. A patch is withdrawn from one
  contractor or from all of them, and no grant, old or new, opens it until a steward restores it.
- **May contractors see the outline of a withdrawn patch?** Here they may not, since a patch that's
  drawn tightly around a borehole would give away its position.
- **What counts as downloaded?** Here, every full record that a contractor is sent, even by a search.
- **Does a download between a preview and its change cancel the preview?** Here it doesn't, or a
  contractor could hold off a withdrawal by downloading one more record each time.
- **Who is the "anyone" with a coarse view?** Here, anyone with an account, which a steward makes.

## Rules that must always hold
1. A contractor is sent a full record only while its borehole is inside one of their unexpired
   grants, and outside every patch that's withdrawn from them.
2. A point on a granted boundary is inside, and a point on an excluded boundary is excluded, with no
   rounding.
3. No search reveals the exact position of a borehole that the searcher isn't licensed for.
4. A search returns each record once, however many grants cover it.
5. No boundary changes until a steward has been given the exact list of the boreholes that each
   contractor would gain or lose, with those already downloaded marked.
6. Every record that a contractor is sent is remembered as downloaded, for good.
7. Only stewards change boreholes, districts and boundaries.
