# Notes

## Open questions
- **What density applies where regions overlap?** SPEC.md doesn't say. A zero always wins, since it promises that such a region holds no points. Otherwise the region that's listed last wins.
- **May two points share a cell?** Yes. Binomial draws place each point independently, so each has a number that tells it from the others.
- **Does a removal renumber the other points?** No, since a game would save those numbers.
- **How many removals and regions must it take?** SPEC.md only says "a small overlay". There's no limit on either, so a million removals are slow, and thousands of crossing regions can use up the memory. REVIEWS.md has the alternatives, and three smaller questions.

## Rules that must always hold
1. There are exactly as many points as I asked for, less those that I removed, and all are on the grid.
2. The same seed and settings give me the same answers, whatever I asked before, and in every later version.
3. The counts of disjoint boxes add up exactly to the count of their union.
4. A box's listing has each of its points once, and is as long as its count.
5. A region of zero density holds no points. With a background of zero, nor does any cell outside my regions.
6. A point that I removed is in no answer, and no other point moves or changes its number.
7. No point is nearer than the ones that I'm told are nearest.
8. On a line, the numbers are in order of position.
9. I'm only told that there's no room if I asked for points and no cell may hold one.
10. Every call ends, and none panics.
11. A query doesn't go one by one through a run of points that I removed.
12. No box and no coordinate makes a call on a box panic.
13. The two parts of a cut share no cell, and together have exactly the cells of the box.

## Other rules
- A region may be empty or reach beyond the grid. Only its cells on the grid count.
- A total of zero needs no room, so it's accepted even on an empty grid.
- A negative total, density or limit is the caller's mistake, which its type refuses. A negative number or index just finds nothing.
- Since a box leaves out its `high`, no point has the largest Int as a coordinate.
