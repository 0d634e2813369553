# scatter
This package scatters an exact number of random points over an enormous grid, without storing them. It works out only the points that you ask about, so a trillion take no more memory than ten, and the same seed always gives the same points. Use it for the stars of a game, or for the timestamps of a database test.

Add it to a Stet project with `stet add PATH/TO/THIS/FOLDER vast/scatter`. This program defines a trillion stars from the seed 42, and then counts and lists those in one box.

```stet
import vast/scatter { Bounds, Scatter }

fn main() {
  galaxy = Bounds { low: [-1_000_000_000; 3], high: [1_000_000_000; 3] }
  stars = Scatter.new(42, galaxy, 1_000_000_000_000)

  sector = Bounds { low: [0, 0, 0], high: [300_000, 300_000, 300_000] }
  Console.print("The sector has {stars.count(sector)} stars.")
  for star in stars.points(sector) {
    Console.print("Star {star.number} is at {star.position}.")
  }
}
```

It prints:

```text
The sector has 5 stars.
Star 875000061043 is at [202609, 125167, 81098].
Star 875000061052 is at [57231, 246671, 177413].
Star 875000061056 is at [256551, 261072, 288494].
Star 875000061057 is at [255302, 55119, 437].
Star 875000061059 is at [245001, 283457, 52822].
```

Regions make some places denser than others. You can also find the points nearest to a position, and remove any point by its number.

```stet
import vast/scatter { Bounds, Region, Scatter }

fn main() {
  world = Bounds { low: [0, 0], high: [10_000, 10_000] }
  forest = Bounds { low: [0, 0], high: [1000, 1000] }
  var trees = Scatter.new(7, world, 1_000_000, [Region { bounds: forest, density: 50 }])
  Console.print("The forest has {trees.count(forest)} trees.")

  for tree in trees.nearest([500, 500], 2) {
    _ = trees.remove(tree.number)
    Console.print("Felling the one at {tree.position} leaves {trees.count(forest)}.")
  }
}
```

It prints:

```text
The forest has 336130 trees.
Felling the one at [500, 500] leaves 336129.
Felling the one at [500, 499] leaves 336128.
```

For a longer example, demo/main.stet draws and mines a galaxy. Build it with `stet build demo/main.stet -o tmp/demo`, and run `tmp/demo`.

## Calls
A grid has any number of axes, and its coordinates are Ints. A `Bounds` includes `low` and not `high`, and is empty if it's flat or inside out. A `Point` has a `number`, from 0 up to the total, and a `position`. Points fall independently, so two may share a cell. On a line, the numbers are in order of position, so `position(500_000_000)` is the median of a billion timestamps.

| Call | What it does |
|-|-|
| `Scatter.new(seed, grid, total, regions, background)` | Defines the points. The last two are optional. It fails with `NoRoom` if there are points and no cell may hold one, so a total of 0 fits even an empty grid. |
| `count(box)` | Counts the points in a box. |
| `points(box, first)` | Goes through them in order of number, working each out as it's needed. To resume, pass the next number as `first`. |
| `nth(box, index)` | Returns the one at an index of that listing. |
| `nearest(target, limit)` | Returns the nearest points in a straight line, or just one by default. A tie goes to the lower number. |
| `outward(target, after)` | Goes through all the points in that same order, working each out as it's needed. To resume, pass the number of the last one that you saw as `after`, even if you've since removed it. A number that never existed finds nothing. |
| `count_within(scan)`, `points_within(scan, first)`, `nth_within(scan, index)` | Do for a scan what `count`, `points` and `nth` do for a box. |
| `count_wrapping(box)`, `points_wrapping(box, first)`, `nth_wrapping(box, index)` | Do the same for a box that wraps around the grid's edges. No other call wraps. |
| `position(number)`, `has(number)` | Say where a point is, and whether it's there. |
| `remove(number)`, `restore(number)` | Take a point out of every answer, and put it back. No other point moves or changes its number. |
| `total()`, `remaining()`, `removed`, `grid` | Give the number defined, the number left, the removed numbers and the grid. |

These are the calls on a `Bounds`. Each takes any box and any coordinates. Axes are numbered from 0.

| Call | What it does |
|-|-|
| `is_empty()` | Says whether the box has no cells. |
| `has(position)` | Says whether a cell is in it. |
| `overlaps(other)` | Says whether two boxes share a cell. |
| `covers(other)` | Says whether none of the other's edges is outside this box's. It goes by the edges even if the other is empty. |
| `width(axis)` | Returns `high` less `low` on that axis, as a `u64`, or 0 if that's negative. The other axes don't matter. |
| `cut(axis, at)` | Returns two boxes: the cells whose coordinate on that axis is less than `at`, and then the rest. A part with no cells may be any empty box, so test it with `is_empty()`. |

**A `Scan`,** such as `Scan { centre: [7, 7], radius: 500 }`, has the cells whose straight-line distance from its `centre` is at most its `radius`, and more than its `inner_radius` if you give one. So it's a circle or a ring on a plane, and a ball or a shell in space. `scan.has(position)` says whether a cell is in it. Distances are exact, and any centre and radii will do. A radius of 0 has just the centre's cell. A scan is empty if its radius is negative, or is no more than its inner radius. A negative inner radius leaves nothing out.

**To wrap a box,** pass it to one of the `_wrapping` calls. Whatever part of it is beyond an edge of the grid comes back in at the opposite edge, on every axis, however far away it is. On a grid from 0 to 100, coordinate 100 is 0 again, and -1 is 99. So to cross that edge, ask for 95 to 105, or -5 to 5. The box from 95 to 5 is inside out, and still empty. Points come in order of number, with their usual positions on the grid. Each comes once, even if the box is wider than the grid.

**Densities** are whole numbers, and only their ratios matter. Cells outside every region have the `background` density, which is 1 unless you pass another. Where regions overlap, the last one wins, except that a zero always wins. So to have points only inside your regions, pass `background: 0`, and not a zero region that covers the grid.

**To remove the points in a box,** loop over `points(box).list()`, since a scatter can't change while a listing of it is in use. The same goes for a scan or a wrapping box.

**To remove points as you go outward,** collect their numbers in one pass, and remove them afterwards. This mines the nearest 100,000 of the first example's stars, once `stars` is a `var`.

```stet
var mined = List<Int>()
for star in stars.outward([7, 7, 7]) {
  mined.push(star.number)
  if mined.size == 100_000 { break }
}

for number in mined { _ = stars.remove(number) }
```

**To save a scatter,** keep the arguments of `new` and the list `removed`. To load it, call `new` and `remove` each of those numbers, in the list's own order, which is much the fastest. Changing any argument, even the total or one region, may move every point.

## Speed
Each box's points are divided between its halves by a binomial draw, which depends only on the seed and on which box it is. A query descends only where it looks. All the times in this section are from one run of bench/main.stet, on one core, with a trillion points.

| | On a line | On a plane | In space |
|-|-:|-:|-:|
| A position, or `nth` on the whole grid | 2 µs | 2 µs | 2 µs |
| Counting a box of a thousand | 3 µs | 8 µs | 17 µs |
| Counting a box of a billion | 4 µs | 6 ms | 0.13 s |
| Counting a box of half the points | 5 µs | 0.14 s | 8 s |
| Listing a million points of a box | 64 ms | 17 ms | 20 ms |
| Counting a wrapping box of a thousand | 4 µs | 11 µs | 27 µs |
| Counting a wrapping box of a billion | 4 µs | 7 ms | 0.14 s |
| Listing a million points of a wrapping box | 63 ms | 15 ms | 19 ms |
| Counting a scan of a thousand | 4 µs | 15 µs | 42 µs |
| Counting a scan of a billion | 7 µs | 13 ms | 0.4 s |
| Listing a million points of a scan | 66 ms | 28 ms | 37 ms |
| The nearest point | 3 µs | 3 µs | 4 µs |
| The nearest thousand | 0.14 ms | 0.16 ms | 0.17 ms |
| The first point going outward | 5 µs | 5 µs | 7 µs |
| The first thousand going outward | 0.3 ms | 0.4 ms | 0.5 ms |
| The first million going outward | 0.24 s | 0.37 s | 0.44 s |
| Resuming outward after the first thousand | 10 µs | 30 µs | 0.1 ms |
| Resuming outward after the first billion | 11 µs | 34 ms | 1.1 s |

Each `nth` call takes about as long as its count at most. The wrapping boxes lie across the grid's corner, and take about as long as asking about their 2, 4 or 8 pieces yourself. Regions that are far away don't slow `nearest` down: from just outside one of four galaxies that are 10^18 apart, the nearest thousand take 0.14 ms. Ten thousand small regions take 0.09 s to set up, and a removal takes about 3 µs among 100,000 others.

## Slow cases
These calls give the right answer, but can take minutes or use up the memory, however small that answer is. The figures are for a trillion points unless they say otherwise. They were measured separately, on machines that differ in speed by about a factor of two, so take them as rough.

**A large box or scan costs its edges.** An exact count has to look at the points along them, so a square costs about the square root of its count, and a cube the two-thirds power. The same goes for `nth`. A box of 2^55 points takes 30 s on a plane, and is out of reach in space. A scan of half a trillion takes 0.5 s on a plane and 54 s in space. Ask about smaller shapes where you can. An edge that's on or beyond the grid's costs nothing.

**A thin box or ring is all edge,** so it's slow to count or list even if it's empty. A slab across the whole of space takes 3 s. A ring has two edges, so a thin shell is as slow as its ball. Ask about just the stretch that you need.

**Starting a listing again searches its edges again.** Taking the first point of a small box's listing and removing it, 100,000 times, takes 10 s on a plane and 39 s in space. Pass the next number as `first`, which takes 0.4 s.

**Resuming outward searches the whole edge of the circle that you've reached.** In space, that takes 52 s after 100 billion points. Leaving the loop to remove each of 100,000 points, and resuming after its number, takes four or five minutes. Keep the iterator while you can, and remove the points afterwards, as "Calls" shows, which takes 0.5 s.

**Going outward keeps that edge in memory,** unlike the other queries, and can use it all up. In space, it needs 30 MB after 50 million points, 200 MB after a billion, and 4 GB after 100 billion. If you don't need the points in order of distance, list a scan.

**`nearest` has to look all around any hole that removals have left.** Taking and removing the nearest 100,000 one at a time takes 6 s on a plane and 40 s in space. Ask for them all at once, which takes 0.05 s.

**A long, thin grid slows `nearest` down.** In space, it takes 25 µs on a grid that's a thousand times wider than it's deep, and 5 s on one that's a trillion times longer than it's wide. Keep the grid and the regions roughly square.

**A target that's far from every point is slow,** since a great many points are then almost equally near. It's the distance from the points that matters, and not whether the target is on the grid, so it's just as slow from inside a huge grid whose points are all that far away. From far away, ask for `nearest`, which needs no more than 13 MB, and don't go outward. These times are for the first thousand points, among those that fill the cube from -10^9 to 10^9.

| From | `nearest` | `outward` |
|-|-:|-:|
| `[10^12, 5, 5]` | 0.01 s | 0.04 s and 9 MB |
| `[10^15, 5, 5]` | 0.5 s | 2 s and 250 MB |
| `[10^18, 5, 5]` | 5 to 9 s | 23 to 31 s and 3.1 GB |

**Many axes slow down both `nearest` and `outward`.** Wherever `nearest` is slow, `outward` takes about three or four times as long, and also up to 300 MB for each second. On 16 axes, its first three points took 2 s and 650 MB. On 20, where `nearest` took 84 s, it used up 24 GB. Use `nearest` there, or fewer axes. Grids with thousands of axes aren't supported, since `new` can run out of stack.

**Many removals in scattered order are slow.** Each takes 8 bytes, and time in proportion to the others, so a million take about 70 s in all. Remove them in ascending order where you can, which takes 0.07 s.

**Regions that cross or nest can use up the memory.** `new` stores every piece that their edges cut the grid into, and has no limit on those. A thousand roads each way on a plane take 4 s and 1.3 GB, and fifteen nested regions on 12 axes take 15 s and 5 GB. Use fewer regions, or keep them small and apart.

## What's proved
The compiler proves these for every input, on grids with one, two and three axes. Where it says (proved.stet), that file has the law.

**Placing the points**
- `Scatter.new` fails with `NoRoom` exactly when there are points to place and no cell of the grid has a positive density.
- Each number below the total has one position, which is on the grid and outside every region of zero density. With `background: 0`, it's inside a region of positive density.
- On a line, the numbers are in order of position, with any regions.
- Removing or restoring a point changes nothing about any other.

**Boxes, wrapping boxes and scans**
- Counting, listing and indexing give just what you'd get by checking every point's position and leaving out the removed ones. So a listing matches its count (proved.stet), and `remaining` is the grid's count.
- If you divide a box into boxes that share no cell, their counts add up to its count (proved.stet).
- A wrapping box of any size, anywhere, has just the points whose cells it lands on. Each comes once, at its usual position.
- A box that's wholly on the grid gives the same answers with wrapping as without. Moving a wrapping box by the grid's width along any axis changes none of its answers (proved.stet).
- A scan has just the cells whose exact distance is in its range, for any centre and radii. The counts of a circle and of the rings around it add up to that of the whole (proved.stet).

**The nearest points**
- `nearest` gives the nearest points that are left, in order of exact distance. A tie goes to the lower number.
- `outward` gives each point that's left exactly once, in the same order as `nearest`, wherever you stop and resume (proved.stet).
- With `after`, it gives just the points that follow that one, even if you've removed it. If it never existed, it gives none.

**Measuring and cutting a box**
- `width` and `cut` give just what their table says, for any box and any `at`. So the two parts of a cut share no cell, and together have exactly the cells of the box (proved.stet).
- If `at` is between the box's edges, or on one, each part is the box with one edge moved to `at`. Otherwise, one part is the box itself.

**Ending without a panic**
- Every call under "Calls" ends. So does each step of a listing or an outward search, and each of those runs out of points in the end.
- None of them panics, except as the next list says. No query recurses, so none runs out of stack because the scatter's tree is deep. No box and no coordinate makes a call on a box panic (proved.stet).

Answers can't depend on the order of queries, since a query only reads the scatter, and the package has no cache and does no input or output.

**Where the proofs stop**
- They say which cells a point may be in, and not which of those it gets. That the points are random, and stay put in later versions, is only tested.
- Nothing is proved about how much time or memory a call takes, so a call can still be very slow, or run out of memory. "Slow cases" has examples.
- No proof rules out running out of stack in `new`. Tests try 20,000 nested regions on a line, and a region on 1,000 axes. It does run out with one region on 1,100 axes, or about 750 in a development build, and with four nested ones on 1,000, or a thousand on 500.
- `new` works out chances by dividing big integers, and Stet's `big` package makes no claim about that division. So each result's range is checked at run time, and `new` would panic if it were wrong.
- A negative total, density or limit is the caller's mistake, as is an axis that the box doesn't have. Each panics if the compiler doesn't catch it.
- The proofs assume the claims of Stet's standard library and of `big`. They take `Bounds.has` as the meaning of being in a box, and that call itself is only tested.

## What's only tested
- The points are random and follow the densities, and the last of several overlapping regions wins. The tests compare the draws with the exact distribution, up to the largest total. Chances are worked out in 64-bit floats.
- A seed keeps giving the same points. tests/placement.tests pins points from thousands of scatters on 1, 2, 3 and 5 axes, and the tests in src/ pin the draws on both sides of each change of method. An edit that moves only very rare points could still get past them.
- A box's `is_empty`, `has`, `overlaps` and `covers` give the right answers. They're compared with the cells of every pair of small boxes on a plane. Whether a box covers an empty one is tried on just two examples.
- `nearest` keeps up with going outward, among galaxies of many shapes and with or without a background. It needs little memory from far away or on many axes.
- A query jumps over a run of removed numbers, and doesn't go through them.
- A wrapping box doesn't go through a crowded cell, and has no edge to search if it goes all the way round. How its time compares with that of its pieces is only measured, by the benchmark.
- A scan doesn't cost its contents or its hole. Going outward starts and resumes at once in a crowded cell, and resuming doesn't go through the points that it has passed.
- The calls work on grids with more than three axes, of which the tests try only a few.
