# Reviews

## 2027-01-09: an independent review
I found no wrong answer, and two bugs of one kind, in which queries took minutes. Both are now fixed, and tests/speed.tests covers them.

### What I tried
- 1,500 random scatters on 1, 2, 3, 4 and 6 axes, with regions, runs of removals and coordinates up to the ends of Int, against a model in Python. Every count, listing, index, nearest point and `NoRoom` matched, and the counts had the right mean and spread. Development and optimized builds gave the same points.
- README.md's example, as an importer, and no axes, 100,000 copies of a region, a million nearest points, crowded cells that tie, and targets far off the grid.
- Each gap that README.md names. `big`'s division matched Python's to the last bit on 20,000 pairs, and the others are under "What the owner was asked".
- What the claims permit. They fix every answer once the points are placed. But they'd allow any placing among the cells that have room, which the tests cover, and any amount of time, which nothing covered.

### Bugs
1. **A listing slows down with each point that's removed from its start.** Define a billion timestamps on `[0]` to `[31_536_000_000]` with seed 1. Take `points(grid).get(0)`, remove it, and repeat, which is the obvious way to use them up, since Stet refuses a removal inside a `for` over a listing. 100,000 rounds should take under a second, as they do with `nth(grid, 0)` (0.36 s). But 10,000 took 5 s, 20,000 took 22 s, and 100,000 hadn't finished after nine minutes.
2. **So does `nearest`, where a cell is crowded.** Define a trillion points on `[0, 0]` to `[1000, 1000]` with seed 1. Take `nearest([7, 7])`, remove it, and repeat, as README.md and the demo do. Each answer is just the cell's next number, so 100,000 rounds should take under a second. They took 123 s.

### What the owner was asked
The owner has answered all five, and NOTES.md and README.md have the rules. `width` and `cut` stay in the interface, and now take any box.

None of these gives a wrong answer. The times are for a trillion points.
1. **Is it acceptable that regions which cross or nest can use up the memory?** On a plane, 1,000 roads each way took 4 s and 1.3 GB to set up, and in space, 100 walls each way took 8 s and 2.5 GB. 10,000 nested cubes took 4 s and 1.2 GB, and 15 on 12 axes took 15 s and 5 GB. `new` stores every piece that the edges cut the grid into, and has no limit. Cutting it another way would move saved points. The alternatives are a limit on pieces that makes `new` fail, or a second layout that users opt in to.
2. **Is it acceptable that some small answers are slow?** An empty slab one cell thick, across the whole of space, took 3 s to count. With points spread thinly, taking and removing the nearest 100,000 one at a time takes 6 s on a plane and 40 s in space even after those fixes, where one call finds them all in 0.05 s. Each query has to look along the whole edge of its box, or of the hole. An iterator that goes outward from a target would help with the second. `nearest` on a grid of 10^6 by 10^6 by 3 × 10^16 took 0.9 s, and on 20 axes 3 s.
3. **How many removals is "a small overlay"?** A million in random order took 74 s, since each shifts a sorted list. A tree would mend that, but `removed` would no longer be a plain list.
4. **Should `Bounds.width` and `Bounds.cut` be in the interface?** README.md doesn't offer them, but importers can call them. Their `require` lines make them panic on an axis that's inside out, though every other call takes that as an empty box. Hiding them would break any importer that uses them.
5. **Does anyone need thousands of axes?** With one region, `new` worked on 1,000 axes, and ran out of stack and panicked on 2,000.

## 2027-01-09: a second review, after scans, going outward and wrapping
I found no bug. Two slow cases are for the owner to decide.

### What I tried
- 5,000 random scatters on 1, 2, 3, 4, 7 and 20 axes, against a model in Python that checks every point. They had regions, runs of removals, crowded cells that tie, and coordinates and radii up to the ends of Int. All 74,000 boxes, wrapping boxes, scans and searches matched, in their counts, listings, indexes and resuming. Development and optimized builds gave the same output.
- Wrapping boxes that are flat, inside out, far off the grid, and within a cell of the grid's width. Wide ones gave each point once, as NOTES.md's open question says. A corner, a slab and all but one layer of space took about as long as their pieces or a plain box of that size, or less.
- Counts across overlapping regions, over 2,000 seeds. They had the right mean and spread, with up to the largest total.
- `nearest` and `outward` in a void, beside a dense core, on flat grids, in crowded cells and from far off the grid. Also a million tiled regions, no axes, and a chance too small for a float.
- README.md's example as an importer. Importers on 1, 3, 5, 8 and 16 axes all passed `stet release`.
- What the claims permit. They still fix every answer once the points are placed, and still allow any placing and any amount of time or memory. A negative total, density or limit panics, as README.md says. I didn't repeat the gaps that the owner answered above.

### For the owner to decide
Neither gives a wrong answer. Both are with seed 42 and a trillion points in space, from -1,000,000,000 to 1,000,000,000 on each axis.
1. **Is it acceptable that removing points as you go outward takes minutes?** README.md says to leave the loop, remove the point, and resume after its number. From `[7, 7, 7]`, 10,000 rounds of that took 6 s, and 100,000 took four to five minutes. Taking and removing `nearest` each time took 94 s, and asking for them all at once and then removing them took 0.5 s. NOTES.md lets each resume cost its circle's edge, so I don't count this as a bug. But the way that README.md recommends is the slowest of the three, and it doesn't say so.
2. **Is it acceptable that a target far off the grid is slow, even on a cube?** From `[1_000_000_000_000_000_000, 5, 5]`, the nearest 1,000 took 6 to 9 s. Going outward for the same points took 28 to 36 s and 3.1 GB, where from `[7, 7, 5]` it takes 1 ms. At 10^15 on that axis it took 2.4 s and 250 MB, and at 10^12 it took 0.06 s. A target well off to one side was fast. NOTES.md lets going outward use up the memory "very far out", but README.md only warns of billions of points, thin grids, holes and many axes. It may matter more now that a ship's coordinates "just keep growing", since these two calls don't wrap.

## 2027-01-09: a third review, of other targets, importers and regions far apart
I found no wrong answer, and nothing that I count as a bug. One panic and two slow cases are for the owner to decide.

### What I tried
- The tests as Wasm and as JavaScript. The pinned points are the same in both. One test, of a ball of a billion points, ran out of its 30 s as JavaScript, and Wasm doesn't run the tests of speed.
- The benchmark from before wrapping, built against the code then and now. Every answer was the same, and the times differed by no more than noise.
- Importers on 0, 6, 12, 20, 32 and 64 axes, which all passed `stet release`.
- Saving to JSON and loading as README.md says, with the lowest seed, the largest grid, total and density, and 100,000 removals. A negative density in the file is refused as it's read. Restoring in a copy leaves the original alone, and four cores query one scatter with 10,000 regions nearly four times as fast as one.
- Randomness below the level of a box: the counts of single cells on grids of odd width, the low bits of coordinates, consecutive points, repeated positions, the gaps between timestamps and neighbouring seeds. All were as chance would have them.
- About 35,000 random scatters of a trillion points, on a plane and in space, with up to six square regions of very different sizes and densities. `nearest` and `outward` always agreed on the first point and the thousandth. Timing those, and more with no background, led to 2 and 3 below.
- The gap that README.md names about the stack, on 100 to 999 axes.

### For the owner to decide
1. **Is it acceptable that `nearest` panics on just under a thousand axes?** Take seed 1, 10,000 points, the grid `[0; 950]` to `[1000; 950]`, and one region from `[1; 950]` to `[999; 950]` of density 2. `new`, `count`, `nth` and `outward` work, but `nearest([500; 950])` panics with "The recursion is too deep". It should give point 1410, as `outward` does. The same works on 900 axes, though there it panicked too with the largest total, in a task. Rule 10 of NOTES.md only lets `new` run out of stack, so either that rule or `nearest` is wrong. I don't count it, since README.md names the gap, and this is close to the thousands of axes that needn't work.
2. **Is it acceptable that `nearest` can take seconds for points that are right beside the target?** Take seed 42, a trillion points, the grid `[0; 3]` to `[4 × 10^18; 3]` and no background. Put four cubes of side 10^9 and density 1 in a row, with their low corners at `[i × 10^18, 0, 0]` for i from 0 to 3. From `[2 × 10^18, 500_000_000, 500_000_000]`, on the third cube's face, the nearest 1,000 take 0.6 ms. From one cell to the west they take 2.8 s, where `outward` gives the same points in 0.8 ms. With 10^15 in place of 10^18 it's 1 s. Random regions with a background did the same, at up to 0.4 s. README.md's warnings don't cover this, since everything is a cube and nothing is removed, and it says that `outward` is slower still where `nearest` is slow. No such call took minutes, but a ship that asked on every frame would stall.
3. **The second review's far target is as slow on the grid, so does that change its answer?** Take seed 42, a trillion points, a grid from -10^18 to 10^18 in space, no background, and one region from -10^9 to 10^9. From `[10^18 - 1, 5, 5]`, the nearest 1,000 took 5 s, and going outward for them took 27 s and 3.1 GB. So keeping a ship's coordinates on the grid doesn't avoid it.
