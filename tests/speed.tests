// No proof covers how long a query takes, so these limit it. The limits that are just about
// `nearest` are in nearest_costs.tests.

import scatter { Bounds, Point, Scan, Scatter }
import ./helpers { first_outward, quickly, trillion }
import ./model

test "timestamps can be used up from the start of a listing" {
  year = Bounds { low: [0], high: [31_536_000_000] }
  var times = Scatter.new(1, year, 1_000_000_000)
  for number in 0..10_000 {
    expect quickly(() => times.points(year).get(0))?.number == number
    _ = times.remove(number)
  }
}

// A grid's side is from one cell, which has every point, to far more cells than there are points.
type SideBits = Int where 0 <= it <= 40
type Number = Int where 0 <= it < trillion - run_size

// No query can go through this many points quickly.
const run_size = 50_000

// Removes a run of numbers from the start of some point's cell, and aims every kind of query there.
fn query_across_a_run<n>(seed: Int, bits: SideBits, chosen: Number) {
  grid = Bounds { low: [0; n], high: [1 << bits; n] }
  var points = Scatter.new(seed, grid, trillion)
  target = points.position(chosen) else panic("it exists")
  cell = model.box_of(target)
  first = points.nth(cell, 0)?.number else panic("the chosen point is there")
  left_in_cell = max(0, points.count(cell) - run_size)
  after = first + run_size
  for number in first..after { _ = points.remove(number) }

  expect quickly(() => points.position(first)) is none
  expect quickly(() => points.count(grid)) == trillion - run_size
  expect quickly(() => points.nth(grid, first))?.number == after
  expect quickly(() => points.points(grid, first).get(0))?.number == after

  next_in_cell: Int? = if left_in_cell > 0 { after } else { none }
  expect quickly(() => points.count(cell)) == left_in_cell
  expect quickly(() => points.nth(cell, 0))?.number == next_in_cell
  expect quickly(() => points.points(cell).get(0))?.number == next_in_cell

  var lap_on = copy cell
  lap_on.low[0] += 1 << bits
  lap_on.high[0] += 1 << bits
  expect quickly(() => points.count_wrapping(lap_on)) == left_in_cell
  expect quickly(() => points.nth_wrapping(lap_on, 0))?.number == next_in_cell
  expect quickly(() => points.points_wrapping(lap_on).get(0))?.number == next_in_cell

  scan = Scan { centre: target, radius: 0 }
  expect quickly(() => points.count_within(scan)) == left_in_cell
  expect quickly(() => points.nth_within(scan, 0))?.number == next_in_cell
  expect quickly(() => points.points_within(scan).get(0))?.number == next_in_cell

  [nearest] = quickly(() => points.nearest(target)) else panic("there are points left")
  expect if left_in_cell > 0 { nearest.number == after } else { nearest.position != target }
  expect quickly(() => points.outward(target).get(0)) == nearest
  expect quickly(() => points.outward(target, first).get(0)) == nearest
}

test "no query goes through a run of removed points" (seed: Int, bits: SideBits, chosen: Number) {
  query_across_a_run<1>(seed, bits, chosen)
  query_across_a_run<2>(seed, bits, chosen)
  query_across_a_run<3>(seed, bits, chosen)
}

test "a box that misses a grid of one crowded cell doesn't go through its points" {
  points = Scatter.new(1, model.box_of([3, 3]), trillion)
  beside = model.box_of([4, 3])
  expect quickly(() => points.count(beside)) == 0
  expect quickly(() => points.nth(beside, 0)) is none
  expect quickly(() => points.points(beside).count()) == 0
}

test "a wrapping box that goes all the way round has no edge to search" {
  points = Scatter.new(1, Bounds { low: [0; 3], high: [1_000_000; 3] }, trillion)
  all = each(
    Bounds { low: [333_333; 3], high: [1_333_333; 3] },
    Bounds { low: [Int.min_value(); 3], high: [Int.max_value(); 3] },
  )
  expect quickly(() => points.count_wrapping(all)) == trillion
  expect quickly(() => points.nth_wrapping(all, trillion - 1))?.number == trillion - 1
  expect quickly(() => points.points_wrapping(all, trillion - 1).count()) == 1

  flat = Bounds { low: [900_000, 900_000, 333_333], high: [1_100_000, 1_100_000, 333_333] }
  expect quickly(() => points.count_wrapping(flat)) == 0
  expect quickly(() => points.nth_wrapping(flat, 0)) is none
  expect quickly(() => points.points_wrapping(flat).count()) == 0
}

test "a wrapping box doesn't go through its crowded cells, or those between its pieces" {
  points = Scatter.new(1, Bounds { low: [0, 0], high: [3, 3] }, trillion)
  corners = Bounds { low: [-1, -1], high: [1, 1] }
  count = quickly(() => points.count_wrapping(corners))
  expect count == [[0, 0], [0, 2], [2, 0], [2, 2]].sum(cell => points.count(model.box_of(cell)))
  expect quickly(() => points.nth_wrapping(corners, count - 1))?.position == [2, 2]

  after_one = points.count(model.box_of([0, 0]))
  expect quickly(() => points.points_wrapping(corners, after_one).get(0))?.position == [0, 2]
}

test "a scan doesn't cost its contents or its hole" {
  points = Scatter.new(1, Bounds { low: [0; 3], high: [1_000_000; 3] }, trillion)

  // These edges are off the grid.
  all = Scan { centre: [500_000; 3], radius: 900_000 }
  expect quickly(() => points.count_within(all)) == trillion
  expect quickly(() => points.nth_within(all, trillion - 1))?.number == trillion - 1
  expect quickly(() => points.points_within(all, trillion - 1).count()) == 1

  // One ring has the grid in its hole, and the others have no cells.
  none_at_all = each(
    Scan { ..all, radius: Int.max_value(), inner_radius: all.radius },
    Scan { ..all, radius: 400_000, inner_radius: 400_000 },
    Scan { ..all, radius: 400_000, inner_radius: 400_001 },
    Scan { ..all, radius: -400_000 },
  )
  expect quickly(() => points.count_within(none_at_all)) == 0
  expect quickly(() => points.nth_within(none_at_all, 0)) is none
  expect quickly(() => points.points_within(none_at_all).count()) == 0
}

test "a ring doesn't go through the crowded cells that it leaves out" {
  points = Scatter.new(1, Bounds { low: [0, 0], high: [3, 3] }, trillion)
  corners = Scan { centre: [1, 1], radius: 2, inner_radius: 1 }
  count = quickly(() => points.count_within(corners))
  expect count == [[0, 0], [0, 2], [2, 0], [2, 2]].sum(cell => points.count(model.box_of(cell)))
  expect quickly(() => points.nth_within(corners, count - 1))?.position == [2, 2]

  after_one = points.count(model.box_of([0, 0]))
  expect quickly(() => points.points_within(corners, after_one).get(0))?.position == [0, 2]
}

test "going outward starts and resumes at once, though a cell holds half a trillion" {
  points = Scatter.new(1, Bounds { low: [0, 0], high: [2, 1] }, trillion)
  expect quickly(() => first_outward(points, [5, 0], 2))
    == [499_999_766_975, 499_999_766_976].map(number => Point { number, position: [1, 0] })
  expect quickly(() => first_outward(points, [5, 0], 2, after: 999_999_999_999))
    == [0, 1].map(number => Point { number, position: [0, 0] })
  expect quickly(() => first_outward(points, [5, 0], 2, after: 499_999_766_974)).is_empty()
  expect quickly(() => first_outward(points, [5, 0], 2, after: 777_777_777_777))
    == [777_777_777_778, 777_777_777_779].map(number => Point { number, position: [1, 0] })
}

test "resuming doesn't go through the points that it has passed" {
  // A line's circle has no edge to speak of, and nor has one that only cuts a corner.
  line = Scatter.new(1, Bounds { low: [0], high: [1 << 60] }, trillion)
  expect quickly(() => line.outward([0], trillion / 2).get(0))?.number == trillion / 2 + 1

  square = Scatter.new(1, Bounds { low: [0, 0], high: [1 << 60, 1 << 60] }, trillion)
  [in_corner] = square.nearest([1 << 60, 1 << 60]) else panic("there are points")
  expect quickly(() => square.outward([0, 0], in_corner.number).count()) < 10
}
