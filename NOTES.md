# Notes

## Open questions
None.

## Rules that must always hold
1. There are exactly as many points as I asked for, less those that I removed, and all are on the grid.
2. The same seed and settings give me the same answers, whatever I asked before, and in every later version.
3. A region of zero density holds no points. With a background of zero, nor does any cell outside my regions.
4. I'm only told that there's no room if I asked for points and no cell may hold one.
5. On a line, the numbers are in order of position.
6. A point that I removed is in no answer, and no other point moves or changes its number.
7. The listing of a box, a wrapping box or a scan has each of its points once, and is as long as its count.
8. The counts of disjoint boxes add up exactly to the count of their union, as do those of a circle and the rings around it. Wrapping boxes are disjoint if they share no cell once they're wrapped.
9. A scan has exactly the points left whose true distance is in its range, for every centre and radius.
10. A wrapping box has exactly the points left whose cells it lands on, each with its usual number and position. Whatever is beyond an edge of the grid comes back in at the opposite edge, however far away it is. So moving the box by the grid's width along any axis changes none of its answers, and a box that lies wholly on the grid gives the same answers as without wrapping. Nothing wraps unless I ask for it.
11. No point is nearer than the ones that I'm told are nearest. Going outward gives each point that's left exactly once, in that same order, wherever I stop and resume.
12. The two parts of a cut share no cell, and together have exactly the cells of the box.
13. Every call ends, and none panics, whatever the box or the coordinates, unless I pass a negative total, density or limit, or an axis that the box doesn't have. The other exceptions are that memory can run out, and that `new` can run out of stack on about a thousand axes, or on hundreds with many regions. No query runs out of stack on a scatter that I could define.
14. A query doesn't go one by one through a run of points that I removed.
15. A scan costs its edges, and not its contents or its hole. A wrapping box takes about as long as asking about its pieces myself.
16. Going outward works points out as I need them, and resuming doesn't go through the points that I've passed.
17. Asking for the nearest takes about as long as going outward for them, or less, however my regions lie, and regions that are far away don't slow down finding the points beside me. It takes little memory beyond its answer, however far away the points are.

## Other rules
- A region may be empty or reach beyond the grid. Only its cells on the grid count.
- A box wraps at the edges of the grid, and not those of my regions. On an empty grid it has no points.
- An index counts from 0, in any listing. A negative number or index just finds nothing.
- The "small overlay" of SPEC.md is about 100,000 removals. More are allowed, and may be slow.
- A point that I restore after I've passed it, going outward, isn't given when I resume.
- Since a box leaves out its `high`, no point has the largest Int as a coordinate.
