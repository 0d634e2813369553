// Laws about several calls. This file is only here for its proofs, and users can't import it.

import ./scatter { Bounds, Count, Point, Region, Scan, Scatter }
import ./src/wrapping

// The counts of disjoint boxes add up to the count of their union.
pub fn counts_add_up<n>(points: Scatter<n>, parts: [Bounds<n>], whole: Bounds<n>) -> Bool {
  claim if tiles(parts, whole) { result }

  counts = parts.map(part => points.count(part))
  prove if tiles(parts, whole) {
    parts.sum(part => count_below(points, part, points.total()))
      == count_below(points, whole, points.total())
  } by {
    add_up_below(points, parts, whole, points.total())
  }

  prove every part in parts {
    points.numbers_in(part).size == count_below(points, part, points.total())
  }

  counts.sum() == points.count(whole)
}

// A listing is as long as its box's count, and has the same point at each index as `nth`.
pub fn list_of<n>(points: Scatter<n>, box: Bounds<n>) -> List<Point<n>> {
  claim if points.count(box) returns count { result.size == count }
  claim every index, point in result {
    if points.nth(box, index) returns found { found == point }
  }

  claim every point in result {
    box.has(point.position)
      and points.has(point.number)
      and if points.position(point.number) returns position { position == point.position }
  }

  claim never panics
  claim terminates

  points.points(box).list()
}

// The same goes for a scan.
pub fn list_within<n>(points: Scatter<n>, scan: Scan<n>) -> List<Point<n>> {
  claim if points.count_within(scan) returns count { result.size == count }
  claim every index, point in result {
    if points.nth_within(scan, index) returns found { found == point }
  }

  claim every point in result {
    scan.has(point.position)
      and points.has(point.number)
      and if points.position(point.number) returns position { position == point.position }
  }

  claim never panics
  claim terminates

  points.points_within(scan).list()
}

// The same goes for a wrapping box, whose points are given where they are on the grid.
pub fn list_wrapping<n>(points: Scatter<n>, box: Bounds<n>) -> List<Point<n>> {
  claim if points.count_wrapping(box) returns count { result.size == count }
  claim every index, point in result {
    if points.nth_wrapping(box, index) returns found { found == point }
  }

  claim every point in result {
    points.grid.has(point.position)
      and points.has(point.number)
      and if points.position(point.number) returns position { position == point.position }
  }

  claim never panics
  claim terminates

  points.points_wrapping(box).list()
}

// A box that lies wholly on the grid gives the same answers with wrapping as without.
pub fn same_on_the_grid<n>(points: Scatter<n>, box: Bounds<n>, first: Int, index: Int) -> Bool {
  require points.grid.covers(box)

  claim result

  proof select_the_same_on_the_grid(points, box, 0)
  proof select_the_same_on_the_grid(points, box, max(first, 0))
  points.count_wrapping(box) == points.count(box)
    and points.nth_wrapping(box, index) == points.nth(box, index)
    and points.points_wrapping(box, first).list() == points.points(box, first).list()
}

// Moving a wrapping box by the grid's width along any axis changes none of its answers.
pub fn same_a_lap_on<n>(
  points: Scatter<n>,
  box: Bounds<n>,
  axis: Int,
  first: Int,
  index: Int,
) -> Bool {
  require 0 <= axis < n

  claim result

  var moved = box
  moved.low[axis] = Int(i128(box.low[axis]) + points.grid.width(axis))
  moved.high[axis] = Int(i128(box.high[axis]) + points.grid.width(axis))
  proof select_the_same_a_lap_on(points, box, moved, 0)
  proof select_the_same_a_lap_on(points, box, moved, max(first, 0))
  points.count_wrapping(moved) == points.count_wrapping(box)
    and points.nth_wrapping(moved, index) == points.nth_wrapping(box, index)
    and points.points_wrapping(moved, first).list() == points.points_wrapping(box, first).list()
}

// The counts of a circle and of the rings around it add up to the count of the whole. The circle
// has the first radius, and each ring goes from one radius to the next.
pub fn rings_add_up<n>(points: Scatter<n>, centre: [Int; n], radii: [Int]) -> Bool {
  require radii.size > 0

  claim if radii.is_sorted() { result }

  var sum = points.count_within(Scan { centre, radius: radii[0] })
  for at in 1..radii.size {
    invariant if radii.is_sorted() {
      sum == points.numbers_within(Scan { centre, radius: radii[at - 1] }, 0).size
    }

    ring = Scan { centre, radius: radii[at], inner_radius: radii[at - 1] }
    spec circle = Scan { centre, radius: ring.inner_radius }
    spec whole = Scan { centre, radius: ring.radius }
    prove if radii.is_sorted() {
      points.numbers_within(circle, 0).size + points.numbers_within(ring, 0).size
        == points.numbers_within(whole, 0).size
    } by {
      add_one_ring(points, circle, ring, whole, 0)
    }

    sum += points.count_within(ring)
  }

  sum == points.count_within(Scan { centre, radius: radii[radii.size - 1] })
}

// Going outward gives the same points as `nearest`, in the same order, and ends where that runs
// out. That's so even if it stops after each of the points in `stops`, and resumes from its number.
pub fn outward_is_nearest<n>(
  points: Scatter<n>,
  target: [Int; n],
  limit: Count,
  stops: [Int],
) -> Bool {
  claim result

  nearest = points.nearest(target, limit)
  var outward = points.outward(target)
  for at, point in nearest {
    invariant outward.target == target
    invariant every other: Point<n> {
      outward.times_to_come(other) == Int(
        points.has(other.number)
          and other.position == points.position_of(other.number)
          and (at == 0 or points.is_nearer(target, nearest[at - 1].number, other.number))
      )
    }

    prove outward.times_to_come(point) == 1
    prove every other: Point<n> {
      if outward.times_to_come(other) > 0 {
        other == point or points.is_nearer(target, point.number, other.number)
      }
    }

    spec before = outward
    given = outward.next() else return false
    prove before.times_to_come(given) > 0
    prove not points.is_nearer(target, point.number, given.number)
    if given != point { return false }
    if stops.has(point.number) { outward = points.outward(target, point.number) }
  }

  nearest.size == limit or outward.next() is none
}

// No box and no coordinate makes a call on a box panic. A function's own claim couldn't say so,
// since it leaves out whatever that function's `require` does.
pub fn call_on_any_box<n>(box: Bounds<n>, other: Bounds<n>, cell: [Int; n], axis: Int, at: Int) {
  require 0 <= axis < n

  claim never panics
  claim terminates

  _ = (box.is_empty(), box.has(cell), box.overlaps(other), box.covers(other))
  _ = (box.width(axis), box.cut(axis, at))
}

// The two parts of a cut share no cell, and together have exactly the cells of the box.
pub fn parts_of<n>(box: Bounds<n>, axis: Int, at: Int) -> [Bounds<n>; 2] {
  require 0 <= axis < n

  claim tiles(result, box)
  claim never panics

  (lower, upper) = box.cut(axis, at)
  [lower, upper]
}

// Generic code is proved only for the sizes that something calls it with.
pub fn on_a_line(grid: Bounds<1>, regions: [Region<1>]) { call_everything(grid, regions) }
pub fn on_a_plane(grid: Bounds<2>, regions: [Region<2>]) { call_everything(grid, regions) }
pub fn in_space(grid: Bounds<3>, regions: [Region<3>]) { call_everything(grid, regions) }

fn call_everything<n>(grid: Bounds<n>, regions: [Region<n>]) {
  var points = Scatter.new(0, grid, 1, regions)
  _ = (points.remove(0), points.restore(0))
  _ = (points.position(0), points.nth(grid, 0), points.nearest(grid.low), points.remaining())
  var listing = points.points(grid)
  _ = listing.next()
  _ = (counts_add_up(points, [grid], grid), list_of(points, grid))
  var in_wrapping = points.points_wrapping(grid)
  _ = (in_wrapping.next(), points.nth_wrapping(grid, 0), list_wrapping(points, grid))
  _ = (same_on_the_grid(points, grid, 0, 0), same_a_lap_on(points, grid, 0, 0, 0))
  scan = Scan { centre: grid.low, radius: 0 }
  var in_scan = points.points_within(scan)
  _ = (in_scan.next(), points.nth_within(scan, 0), list_within(points, scan))
  _ = rings_add_up(points, grid.low, [0])
  _ = outward_is_nearest(points, grid.low, 1, [0])
  call_on_any_box(grid, grid, grid.low, 0, 0)
  _ = parts_of(grid, 0, 0)
}

// Whether each cell of the whole is in just one of the parts, and no other cell is in any.
pub spec fn tiles<n>(parts: [Bounds<n>], whole: Bounds<n>) -> Bool {
  every position: [Int; n] {
    parts.count(part => part.has(position)) == Int(whole.has(position))
  }
}

spec fn count_below<n>(points: Scatter<n>, box: Bounds<n>, end: Int) -> Int {
  range_list(0, end)
    .count(number => box.has(points.position_of(number)) and not points.removed.has(number))
}

proof fn add_up_below<n>(points: Scatter<n>, parts: [Bounds<n>], whole: Bounds<n>, end: Int) {
  require tiles(parts, whole), end >= 0

  claim parts.sum(part => count_below(points, part, end)) == count_below(points, whole, end)
  decreases end

  if end == 0 { return }
  add_up_below(points, parts, whole, end - 1)
  add_one_point(points, parts, end - 1)
}

proof fn add_one_point<n>(points: Scatter<n>, parts: [Bounds<n>], number: Int) {
  require number >= 0

  claim parts.sum(part => count_below(points, part, number + 1))
    == parts.sum(part => count_below(points, part, number))
      + if points.removed.has(number) {
        0
      } else {
        parts.count(part => part.has(points.position_of(number)))
      }

  if parts.size > 0 { add_one_point(points, parts[..parts.size - 1], number) }
}

proof fn add_one_ring<n>(
  points: Scatter<n>,
  circle: Scan<n>,
  ring: Scan<n>,
  whole: Scan<n>,
  first: Int,
) {
  require every cell: [Int; n] {
    Int(circle.has(cell)) + Int(ring.has(cell)) == Int(whole.has(cell))
  }

  claim points.numbers_within(circle, first).size + points.numbers_within(ring, first).size
    == points.numbers_within(whole, first).size
  decreases points.total() - first

  if first < points.total() {
    add_one_ring(points, circle, ring, whole, first + 1)
    range_list_join(first, first + 1, points.total())
  }
}

proof fn select_the_same_on_the_grid<n>(points: Scatter<n>, box: Bounds<n>, first: Int) {
  require points.grid.covers(box), first >= 0

  claim points.numbers_wrapping(box, first) == points.numbers_from(box, first)
  decreases points.total() - first

  if first < points.total() {
    wrapping.on_the_grid(box, points.grid, points.position_of(first))
    select_the_same_on_the_grid(points, box, first + 1)
    range_list_join(first, first + 1, points.total())
  }
}

proof fn select_the_same_a_lap_on<n>(
  points: Scatter<n>,
  box: Bounds<n>,
  moved: Bounds<n>,
  first: Int,
) {
  require wrapping.is_moved_by_a_lap(box, moved, points.grid), first >= 0

  claim points.numbers_wrapping(moved, first) == points.numbers_wrapping(box, first)
  decreases points.total() - first

  if first < points.total() {
    wrapping.a_lap_on(box, moved, points.grid, points.position_of(first))
    select_the_same_a_lap_on(points, box, moved, first + 1)
    range_list_join(first, first + 1, points.total())
  }
}
