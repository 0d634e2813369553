import scatter { Bounds, Outward, Scatter }
import ./model { Coordinate, World }

fn goes_like_the_model<n>(points: Scatter<n>, target: [Int; n]) -> Bool {
  points.outward(target).list() == model.by_distance(points, target)
}

test "going outward on a line is the model's" (world: World<1>, x: Coordinate) {
  expect goes_like_the_model(world.scatter(), [x])
}

test "going outward on a plane is the model's" (world: World<2>, x: Coordinate, y: Coordinate) {
  expect goes_like_the_model(world.scatter(), [x, y])
}

test "going outward in space is the model's, from anywhere" (world: World<3>, target: [Int; 3]) {
  expect goes_like_the_model(world.scatter(), target)
}

test "so is going across the largest grid, on five axes" (seed: Int, target: [Int; 5]) {
  grid = Bounds { low: [Int.min_value(); 5], high: [Int.max_value(); 5] }
  expect goes_like_the_model(Scatter.new(seed, grid, 100), target)
}

test "an empty grid has nothing to go through" {
  points = Scatter.new(1, Bounds { low: [5, 5], high: [0, 9] }, 0)
  expect points.outward([0, 0]).get(0) is none
}

// Returns the numbers of the next few points.
fn first_few<n>(take outward: Outward<n>, count: Size) -> List<Int> {
  var numbers = List<Int>()
  for point in take outward {
    numbers.push(point.number)
    if numbers.size == count { break }
  }

  numbers
}

test "among a trillion points, the first are those that are nearest" (seed: Int) {
  points = Scatter.new(seed, Bounds { low: [0; 3], high: [20_000; 3] }, 1_000_000_000_000)
  expect first_few(points.outward([777; 3]), 300)
    == points.nearest([777; 3], 300).map(point => point.number)
}

fn thousand() -> Scatter<2> {
  Scatter.new(1, Bounds { low: [0, 0], high: [100, 100] }, 1000)
}

test "going outward through a thousand points" {
  points = thousand()
  expect first_few(points.outward([50, 50]), 11)
    == [402, 744, 231, 222, 232, 393, 746, 397, 584, 230, 398]
  expect points.outward([50, 50]).count() == 1000
}
