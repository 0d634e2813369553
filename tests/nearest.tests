import scatter { Bounds, Scatter }
import ./helpers { trillion }
import ./model { Coordinate, World }

fn finds_like_the_model<n>(points: Scatter<n>, target: [Int; n]) -> Bool {
  expected = model.by_distance(points, target)
  [0, 1, 2, 7, 50, Int.max_value()].all(limit => {
    points.nearest(target, limit) == expected[..min(limit, expected.size)]
  })
}

test "the nearest on a line are the model's" (world: World<1>, x: Coordinate) {
  expect finds_like_the_model(world.scatter(), [x])
}

test "the nearest on a plane are the model's" (world: World<2>, x: Coordinate, y: Coordinate) {
  expect finds_like_the_model(world.scatter(), [x, y])
}

test "the nearest in space are the model's, from anywhere" (world: World<3>, target: [Int; 3]) {
  expect finds_like_the_model(world.scatter(), target)
}

test "distances across the largest grid don't overflow" (seed: Int, target: [Int; 3]) {
  grid = Bounds { low: [Int.min_value(); 3], high: [Int.max_value(); 3] }
  expect finds_like_the_model(Scatter.new(seed, grid, 100), target)
}

test "among a trillion points, each is nearest to itself until it's removed" {
  var points = Scatter.new(9, Bounds { low: [0; 3], high: [1 << 50; 3] }, trillion)
  position = try points.position(777_777_777_777)
  found = points.nearest(position, 2)
  expect found[0].number == 777_777_777_777
  _ = points.remove(777_777_777_777)
  expect points.nearest(position) == [found[1]]
}

test "crowded cells that tie give their lowest numbers" {
  var points = Scatter.new(10, Bounds { low: [0, 0], high: [2, 2] }, Int.max_value())
  _ = points.remove(1)
  expect points.nearest([-5, -5], 3).map(point => point.number) == [0, 2, 3]
}
