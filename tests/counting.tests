import scatter { Bounds, Scatter }
import ./helpers { trillion }
import ./model { Corners, World }
import ./statistics { is_even, is_good_fit }

fn counts_like_the_model<n>(world: World<n>, boxes: [Corners<n>]) -> Bool {
  points = world.scatter()
  points.count(points.grid)
      == world.total - Set.of(world.removed).count(number => number < world.total)
    and boxes.all(
      corners => points.count(corners.box()) == model.points_in(points, corners.box()).size
    )
}

test "a count on a line is the model's" (world: World<1>, boxes: [Corners<1>; 4]) {
  expect counts_like_the_model(world, boxes)
}

test "a count on a plane is the model's" (world: World<2>, boxes: [Corners<2>; 4]) {
  expect counts_like_the_model(world, boxes)
}

test "a count in space is the model's" (world: World<3>, boxes: [Corners<3>; 4]) {
  expect counts_like_the_model(world, boxes)
}

test "a count with any coordinates at all is the model's" (
  seed: Int,
  grid: Bounds<2>,
  box: Bounds<2>,
) {
  points = Scatter.new(seed, grid, if grid.is_empty() { 0 } else { 100 })
  expect points.count(box) == model.points_in(points, box).size
}

test "a box that's flat or inside out is empty" {
  points = Scatter.new(1, Bounds { low: [0, 0], high: [10, 10] }, 1000)
  expect points.count(Bounds { low: [0, 5], high: [10, each(5, 4, -20)] }) == 0
}

test "the tiles of a box add up to its count, among a trillion points" {
  points = Scatter.new(3, Bounds { low: [0, 0], high: [1_000_000_007, 999_999_937] }, trillion)
  var tiles = List<Int>()
  for x in 5_000_000..5_600_000 by 100_000 {
    for y in 70_000..670_000 by 100_000 {
      tiles.push(points.count(Bounds { low: [x, y], high: [x + 100_000, y + 100_000] }))
    }
  }

  expect tiles.sum()
    == points.count(Bounds { low: [5_000_000, 70_000], high: [5_600_000, 670_000] })
  expect is_even(tiles) and 355_000 < tiles.sum() < 365_000
}

test "a trillion points in a few cells are counted without visiting them" {
  points = Scatter.new(4, Bounds { low: [0], high: [7] }, trillion)
  cells = List.filled_by(7, x => points.count(Bounds { low: [x], high: [x + 1] }))
  expect cells.sum() == trillion and is_even(cells)
}

// Points that clumped together, or kept apart, would have the right mean and the wrong spread.
test "from seed to seed, a box's count varies as it would for independent points" {
  var tallies = [0; 13]
  for seed in 0..5000 {
    points = Scatter.new(seed, Bounds { low: [0, 0], high: [1001, 999] }, 600)
    tallies[min(points.count(Bounds { low: [450, 400], high: [550, 500] }), 12)] += 1
  }

  chance = 100.0 * 100.0 / (1001.0 * 999.0)
  var expected = List<F64>(), share = 5000.0 * (1.0 - chance).powi(600)
  for count in 0..12 {
    expected.push(share)
    share *= F64(600 - count) / F64(count + 1) * chance / (1.0 - chance)
  }

  expected.push(5000.0 - expected.sum())
  expect is_good_fit(tallies, expected)
}
