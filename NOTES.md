# Notes

## Open questions
None.

## Rules that must always hold
1. There are exactly as many points as I asked for, less those that I removed, and all are on the grid.
2. The same seed and settings give me the same answers, whatever I asked before, and in every later version.
3. The counts of disjoint boxes add up exactly to the count of their union. Wrapping boxes are disjoint if they share no cell once they're wrapped.
4. A box's listing has each of its points once, and is as long as its count.
5. A region of zero density holds no points. With a background of zero, nor does any cell outside my regions.
6. A point that I removed is in no answer, and no other point moves or changes its number.
7. No point is nearer than the ones that I'm told are nearest.
8. On a line, the numbers are in order of position.
9. I'm only told that there's no room if I asked for points and no cell may hold one.
10. Every call ends, and none panics, unless I pass a negative total, density or limit, or an axis that the box doesn't have. The other exceptions are that memory can run out, and that `new` can run out of stack on about a thousand axes, or on hundreds with many regions. No query runs out of stack on a scatter that I could define.
11. A query doesn't go one by one through a run of points that I removed.
12. No box and no coordinate makes a call on a box panic.
13. The two parts of a cut share no cell, and together have exactly the cells of the box.
14. A scan has exactly the points left whose true distance is in its range, for every centre and radius. So its listing matches its count, and the counts of a circle and of the rings around it add up exactly to the whole.
15. Going outward gives each point that's left exactly once, in the same order as asking for the nearest, wherever I stop and resume.
16. A scan costs its edges, and not its contents or its hole. Going outward works points out as I need them, and resuming doesn't go through the points that I've passed.
17. A wrapping box has exactly the points left whose cells it lands on, when whatever is beyond an edge of the grid comes back in at the opposite edge, however far away it is. Each has its usual number and position. Nothing wraps unless I ask for it.
18. A box that lies wholly on the grid gives the same answers with wrapping as without.
19. Moving a wrapping box by the grid's width along any axis changes none of its answers.
20. A wrapping box takes about as long as asking about its pieces myself.
21. Regions that are far away don't slow down finding the points beside me. Asking for the nearest takes about as long as going outward for them, or less, however my regions lie.
22. Asking for the nearest takes little memory beyond its answer, however far away the points are.

## Other rules
- A region may be empty or reach beyond the grid. Only its cells on the grid count.
- A total of zero needs no room, so it's accepted even on an empty grid.
- An index counts from 0, in a wrapping box as in any other.
- A box wraps at the edges of the grid, and not those of my regions. On an empty grid it has no points.
- A negative total, density or limit is the caller's mistake, which its type refuses. A negative number or index just finds nothing.
- A small overlay is about 100,000 removals. More are allowed, and may be slow. `removed` stays a plain list.
- Regions have no limit and no second layout, even though they can use up the memory.
- Grids with thousands of axes needn't work.
- A query may cost as much as the edge of its box or scan, of the circle that it resumes from, or of the hole that removals have left, however small its answer is.
- Going outward may keep the edge that it has reached in memory, even though that can use it up, very far out or on many axes.
- A point that I restore after I've passed it, going outward, isn't given when I resume.
- Since a box leaves out its `high`, no point has the largest Int as a coordinate.
