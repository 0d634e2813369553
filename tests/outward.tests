import scatter { Bounds, Point, Scatter }
import ./helpers { first_outward, galaxy, numbers_of, thousand, trillion }
import ./model { Coordinate, World }

fn goes_like_the_model<n>(points: Scatter<n>, target: [Int; n]) -> Bool {
  points.outward(target).list() == model.by_distance(points, target)
}

test "going outward on a line is the model's" (world: World<1>, x: Coordinate) {
  expect goes_like_the_model(world.scatter(), [x])
}

test "going outward on a plane is the model's" (world: World<2>, x: Coordinate, y: Coordinate) {
  expect goes_like_the_model(world.scatter(), [x, y])
}

test "going outward in space is the model's, from anywhere" (world: World<3>, target: [Int; 3]) {
  expect goes_like_the_model(world.scatter(), target)
}

test "going outward across the largest grid, on five axes, is the model's" (
  seed: Int,
  target: [Int; 5],
) {
  grid = Bounds { low: [Int.min_value(); 5], high: [Int.max_value(); 5] }
  expect goes_like_the_model(Scatter.new(seed, grid, 100), target)
}

// Resumes after each point in turn, whether or not it has been removed.
fn resumes_like_the_model<n>(world: World<n>, target: [Int; n]) -> Bool {
  points = world.scatter()
  var rest = model.by_distance(points, target)
  for point in model.by_distance(World { ..world, removed: [] }.scatter(), target) {
    if rest.first() == point { rest.remove(0) }
    if first_outward(points, target, 3, after: point.number) != rest.first_items(3) { return false }
    if point.number % 50 == 0 and points.outward(target, point.number).list() != rest {
      return false
    }
  }

  [-1, world.total, Int.min_value(), Int.max_value()].all(
    number => points.outward(target, number).get(0) is none
  )
}

test "resuming on a line is the model's" (world: World<1>, x: Coordinate) {
  expect resumes_like_the_model(world, [x])
}

test "resuming on a plane is the model's" (world: World<2>, x: Coordinate, y: Coordinate) {
  expect resumes_like_the_model(world, [x, y])
}

test "resuming in space is the model's, from anywhere" (world: World<3>, target: [Int; 3]) {
  expect resumes_like_the_model(world, target)
}

test "crowded cells that tie are resumed in order of number, up to the largest" {
  points = Scatter.new(10, Bounds { low: [0, 0], high: [2, 2] }, Int.max_value())
  second_cell = try points.nth(Bounds { low: [1, 0], high: [2, 1] }, 0)
  expect first_outward(points, [-5, -5], 1, after: second_cell.number - 1) == [second_cell]
  expect points.outward([-5, -5], Int.max_value() - 3).map(point => point.number)
    == [Int.max_value() - 2, Int.max_value() - 1]
  expect numbers_of(first_outward(points, [5, 5], 1, after: Int.max_value() - 1))
    == [points.count(model.box_of([0, 0]))]
}

test "going outward on an empty grid finds nothing" {
  points = Scatter.new(1, Bounds { low: [5, 5], high: [0, 9] }, 0)
  expect points.outward([0, 0]).get(0) is none
}

test "among a trillion points, going outward begins with the nearest" (seed: Int) {
  points = Scatter.new(seed, Bounds { low: [0; 3], high: [20_000; 3] }, trillion)
  expect first_outward(points, [777; 3], 300) == points.nearest([777; 3], 300)
}

test "going outward through a thousand points" {
  points = thousand()
  expect numbers_of(first_outward(points, [50, 50], 11))
    == [402, 744, 231, 222, 232, 393, 746, 397, 584, 230, 398]
  expect points.outward([50, 50]).count() == 1000
}

test "resuming among a thousand points" {
  points = thousand()
  expect numbers_of(first_outward(points, [50, 50], 3, after: 222)) == [232, 393, 746]
  expect points.outward([50, 50], each(-1, 1000)).get(0) is none
}

test "resuming after a point that has been removed, and again once it's restored" {
  var points = thousand()
  expect points.remove(222) and points.remove(393)
  expect numbers_of(first_outward(points, [50, 50], 3, after: 222)) == [232, 746, 397]

  expect points.restore(222) and points.restore(393)
  expect numbers_of(first_outward(points, [50, 50], 3, after: 222)) == [232, 393, 746]
  expect points.outward([50, 50]).list() == thousand().outward([50, 50]).list()
}

test "a point that's restored after it was passed isn't given on resuming" {
  var points = thousand()
  expect points.remove(402)
  expect numbers_of(first_outward(points, [50, 50], 3)) == [744, 231, 222]

  expect points.restore(402)
  expect numbers_of(first_outward(points, [50, 50], 3, after: 222)) == [232, 393, 746]
  expect points.outward([50, 50], after: 222).all(point => point.number != 402)
  expect numbers_of(first_outward(points, [50, 50], 1)) == [402]
}

test "mining as README.md recommends, by going outward once and then removing" {
  set_time_limit(120s)
  var stars = galaxy<3>()
  mined = numbers_of(first_outward(stars, [7, 7, 7], 100_000))
  for number in mined { _ = stars.remove(number) }
  expect mined.last() == 875000077200 and stars.remaining() == 999_999_900_000
  expect stars.nearest([7, 7, 7])
    == [Point { number: 553571377939, position: [32_096, -5_758_217, -137_078] }]
}
