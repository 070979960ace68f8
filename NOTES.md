# Notes

## Open questions about the spec
- **Should `1 ... 0` step down through fractions?** Textbooks often draw the identity's second row as
  `0 1 ... 0`, and mean zeros. The spec says that each run is constant or steps evenly, so here it
  steps.
- **May the two ends of a run share a cell,** as in `1 ... n` at size 1? Here they may not: that size
  is too small for the drawing.
- **What fills a region that has no large zero?** Here, the one evenly stepping rule that fits all of
  its border, if the region is closed in. A blank is never taken for zero.

## Rules that must always hold
1. Every cell of the result has exactly one value.
2. What I wrote is never changed: each entry is in the result, in a cell of its own.
3. Each run is constant or steps evenly, from the entry at one end to the entry at the other.
4. Runs that meet agree there, or else I get no matrix.
5. A large zero fills its own region, and no other.
6. Nothing is made up: a size that's too small, or a region with no determined value, is refused with
   an explanation, and no part of a matrix is printed.
7. The printed rules give the printed matrix.
