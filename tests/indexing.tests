import scatter { Bounds, Scatter }
import ./model { Corners, World }

fn indexes_like_the_model<n>(world: World<n>, corners: Corners<n>) -> Bool {
  points = world.scatter()
  [corners.box(), points.grid].all(box => {
    expected = model.points_in(points, box)
    points.nth(box, -1) is none
      and points.nth(box, Int.max_value()) is none
      and (expected.size + 1).all_below(index => points.nth(box, index) == expected.get(index))
  })
}

test "an index on a line finds the model's point" (world: World<1>, box: Corners<1>) {
  expect indexes_like_the_model(world, box)
}

test "an index on a plane finds the model's point" (world: World<2>, box: Corners<2>) {
  expect indexes_like_the_model(world, box)
}

test "an index in space finds the model's point" (world: World<3>, box: Corners<3>) {
  expect indexes_like_the_model(world, box)
}

test "half of a billion timestamps come before their median" {
  year = Bounds { low: [0], high: [365 * 86_400 * 1_000_000_000] }
  times = Scatter.new(7, year, 1_000_000_000)
  median = try times.nth(year, 500_000_000)
  expect times.count(Bounds { low: [0], high: median.position }) == 500_000_000
}

test "an index steps over the removals in a crowded cell" {
  cell = Bounds { low: [3, 3], high: [4, 4] }
  var points = Scatter.new(8, cell, Int.max_value())
  for number in [0, 1, 5, Int.max_value() - 1] { _ = points.remove(number) }
  expect [0, 2, 3, 1 << 60].map(index => points.nth(cell, index)?.number else -1)
    == [2, 4, 6, (1 << 60) + 3]
  expect points.nth(cell, Int.max_value() - 5)?.number == Int.max_value() - 2
  expect points.nth(cell, Int.max_value() - 4) is none
}
