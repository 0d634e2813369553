// These define and query some very deep trees. No proof says that `new` has enough stack for them.

import scatter { Bounds, Region, Scan, Scatter }
import ./model

// The regions close in on the origin, and grow denser so that each still gets some points.
fn answers_at_the_bottom<n>(levels: Int) -> Bool {
  grid = Bounds { low: [Int.min_value(); n], high: [Int.max_value(); n] }
  regions = List.filled_by(levels, level => {
    Region { bounds: Bounds { low: [0; n], high: [levels - level; n] }, density: 1 + level * level }
  })

  points = Scatter.new(1, grid, Int.max_value(), regions, background: 0)
  cell = Bounds { low: [0; n], high: [1; n] }
  first = points.points(cell).get(0) else return false
  points.count(cell) > 0
    and points.nth(cell, 0) == first
    and points.nth_wrapping(cell, 0) == first
    and points.nearest(cell.low) == [first]
    and points.outward(cell.low).get(0) == first
    and points.nth_within(Scan { centre: cell.low, radius: 0 }, 0) == first
    and points.position(first.number) == cell.low
}

test "every query reaches the innermost of many nested regions" {
  expect answers_at_the_bottom<1>(20_000)
  expect answers_at_the_bottom<2>(2000)
  expect answers_at_the_bottom<3>(500)
}

test "every query reaches a leaf of the largest scatter, with a region on 50 axes" {
  grid = Bounds { low: [Int.min_value(); 50], high: [Int.max_value(); 50] }
  core = Bounds { low: [Int.min_value() + 1; 50], high: [Int.max_value() - 1; 50] }
  points = Scatter.new(1, grid, Int.max_value(), [Region { bounds: core, density: 2 }])
  position = try points.position(1 << 62)
  cell = model.box_of(position)
  expect points.count(cell) == 1
  expect points.nth(cell, 0)?.number == 1 << 62
  expect points.points(cell).map(point => point.number) == [1 << 62]
}
