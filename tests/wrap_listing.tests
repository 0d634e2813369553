import scatter { Bounds, Point, Scatter }
import ./helpers { thousand }
import ./model { Corners, Total, World }

// Whether every answer about a wrapping box agrees with this list.
fn has_just<n>(points: Scatter<n>, box: Bounds<n>, expected: [Point<n>], first: Int) -> Bool {
  points.count_wrapping(box) == expected.size
    and points.points_wrapping(box).list() == expected
    and points.points_wrapping(box, first).list() == expected.filter(point => point.number >= first)
    and points.nth_wrapping(box, -1) is none
    and points.nth_wrapping(box, Int.max_value()) is none
    and (expected.size + 1).all_below(
      index => points.nth_wrapping(box, index) == expected.get(index)
    )
}

fn lists_like_the_model<n>(points: Scatter<n>, box: Bounds<n>, first: Int) -> Bool {
  has_just(points, box, model.points_wrapping(points, box), first)
}

test "wrapping on a line lists the model's points" (world: World<1>, at: Corners<1>, first: Total) {
  expect lists_like_the_model(world.scatter(), at.box(), first)
}

test "wrapping on a plane lists the model's points" (
  world: World<2>,
  at: Corners<2>,
  first: Total,
) {
  expect lists_like_the_model(world.scatter(), at.box(), first)
}

test "wrapping in space lists the model's points" (world: World<3>, at: Corners<3>, first: Total) {
  expect lists_like_the_model(world.scatter(), at.box(), first)
}

test "wrapping with any coordinates at all lists the model's points" (
  seed: Int,
  grid: Bounds<2>,
  box: Bounds<2>,
  first: Int,
) {
  points = Scatter.new(seed, grid, if grid.is_empty() { 0 } else { 100 })
  expect lists_like_the_model(points, box, first)
}

test "a wrapping box that falls into 2^40 pieces lists the model's points" {
  points = Scatter.new(1, Bounds { low: [0; 40], high: [100; 40] }, 200)
  box = Bounds { low: [50; 40], high: [148; 40] }
  expect 0 < points.count_wrapping(box) < 200 and lists_like_the_model(points, box, 100)
}

test "wrapping changes nothing on the grid" (world: World<2>, at: Corners<2>, first: Total) {
  points = world.scatter()
  var box = at.box()
  for axis in 0..2 {
    box.low[axis] = box.low[axis].clamp(points.grid.low[axis], points.grid.high[axis] - 1)
    box.high[axis] = box.high[axis].clamp(points.grid.low[axis] + 1, points.grid.high[axis])
  }

  expect has_just(points, box, points.points(box).list(), first)
}

test "moving a wrapping box by whole laps changes none of its answers" (
  world: World<2>,
  at: Corners<2>,
  laps: [i32; 2],
) {
  points = world.scatter()
  var moved = at.box()
  for axis in 0..2 {
    distance = Int(points.grid.width(axis)) * laps[axis]
    moved.low[axis] += distance
    moved.high[axis] += distance
  }

  expect has_just(points, moved, points.points_wrapping(at.box()).list(), world.total / 2)
}

fn numbers(points: Scatter<2>, box: Bounds<2>, first: Int = 0) -> List<Int> {
  points.points_wrapping(box, first).map(point => point.number)
}

const east = Bounds { low: [95, 40], high: [105, 50] }
const corner = Bounds { low: [-5, -5], high: [5, 5] }
const in_corner = [0, 2, 3, 6, 326, 329, 336, 653, 656, 664, 988, 989, 992, 997]

test "a wrapping box across an edge" {
  points = thousand()
  expect points.count_wrapping(east) == 9 and points.count(east) == 3
  expect numbers(points, east) == [76, 77, 78, 80, 81, 82, 735, 740, 741]
  expect points.points_wrapping(east).get(0) == Point { number: 76, position: [2, 42] }
}

fn expect_the_whole_corner(points: Scatter<2>) {
  expect points.count_wrapping(corner) == 14 and numbers(points, corner) == in_corner
  expect numbers(points, corner, 660) == [664, 988, 989, 992, 997]
  expect points.nth_wrapping(corner, 14) is none and points.nth_wrapping(corner, -1) is none

  expect points.nth_wrapping(corner, 7) == Point { number: 653, position: [96, 4] }
  expect points.nth_wrapping(corner, 8) == Point { number: 656, position: [99, 0] }
}

test "a wrapping box across a corner" { expect_the_whole_corner(thousand()) }

test "a wrapping box across a corner has the points of its four pieces" {
  points = thousand()
  pieces =
    [[0, 0], [0, 95], [95, 0], [95, 95]].map(low => Bounds { low, high: [low[0] + 5, low[1] + 5] })
  merged = pieces.flat_map(piece => points.points(piece).list()).sorted_by(point => point.number)
  expect has_just(points, corner, merged, 660)
}

test "wrapping boxes that are far off the grid, on it, inside out and flat" {
  points = thousand()
  far = Bounds { low: [1095, -260], high: [1105, -250] }
  expect points.points_wrapping(far).list() == points.points_wrapping(east).list()

  middle = Bounds { low: [45, 45], high: [55, 55] }
  expect points.count_wrapping(middle) == 11 and points.count(middle) == 11
  expect has_just(points, Bounds { low: [95, 40], high: [5, 50] }, [], 0)
  expect has_just(points, Bounds { low: [100, 40], high: [100, 50] }, [], 0)
}

test "a wrapping box that's as wide as the grid, or wider, has each point once" {
  points = thousand()
  band = points.points(Bounds { low: [0, 40], high: [100, 50] }).list()
  wide = Bounds { low: [each(30, Int.min_value()), 40], high: [each(130, 131, 999), 50] }
  expect has_just(points, wide, band, 500)
}

test "removed points leave a wrapping box, and restored ones come back" {
  var points = thousand()
  expect points.remove(2) and points.remove(988)
  expect points.count_wrapping(corner) == 12 and points.nth_wrapping(corner, 9)?.number == 989

  expect points.restore(2) and points.restore(988)
  expect_the_whole_corner(points)
}

test "a night shift among a billion times of day" {
  times = Scatter.new(7, Bounds { low: [1000], high: [87_400] }, 1_000_000_000)
  shift = Bounds { low: [87_000], high: [88_000] }
  expect times.count_wrapping(shift) == 11_570_834
  expect times.nth_wrapping(shift, 6_940_031) == Point { number: 6_940_031, position: [1599] }
  expect times.nth_wrapping(shift, 6_940_032) == Point { number: 995_369_198, position: [87_000] }
}
