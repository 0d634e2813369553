import scatter { Bounds, Scatter }
import ./helpers { trillion }
import ./model { Corners, Total, World }

fn lists_like_the_model<n>(world: World<n>, corners: Corners<n>, first: Int) -> Bool {
  points = world.scatter()
  [corners.box(), points.grid].all(box => {
    expected = model.points_in(points, box)
    points.points(box).list() == expected
      and points.points(box, first).list() == expected.filter(point => point.number >= first)
  })
}

test "a listing on a line is the model's" (world: World<1>, box: Corners<1>, first: Total) {
  expect lists_like_the_model(world, box, first)
}

test "a listing on a plane is the model's" (world: World<2>, box: Corners<2>, first: Total) {
  expect lists_like_the_model(world, box, first)
}

test "a listing in space is the model's" (world: World<3>, box: Corners<3>, first: Int) {
  expect lists_like_the_model(world, box, first)
}

test "a listing among a trillion points matches its count, and their positions" (seed: Int) {
  points = Scatter.new(seed, Bounds { low: [0; 3], high: [999_999_937; 3] }, trillion)
  box = Bounds { low: [499_800_000; 3], high: [500_200_000; 3] }
  listed = points.points(box).list()
  expect listed.size == points.count(box) and listed.size > 0
  expect listed.all(point => box.has(point.position))
  expect listed.all(point => points.position(point.number) == point.position)
}

test "a listing that's too long to finish can start anywhere" {
  grid = Bounds { low: [0, 0], high: [each(1, 1 << 60); 2] }
  points = Scatter.new(6, grid, Int.max_value())
  expect points.points(grid).get(20)?.number == 20
  expect points.points(grid, Int.max_value() - 2).map(point => point.number)
    == [Int.max_value() - 2, Int.max_value() - 1]
}
