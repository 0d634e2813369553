import scatter { Bounds, Scan, Scatter }
import ./helpers { galaxy, thousand, trillion }
import ./model { Radius, Ring, World }

fn counts_like_the_model<n>(points: Scatter<n>, scans: [Scan<n>]) -> Bool {
  scans.all(scan => points.count_within(scan) == model.points_within(points, scan).size)
}

test "a scan's count on a line is the model's" (world: World<1>, ring: Ring<1>) {
  expect counts_like_the_model(world.scatter(), ring.scans())
}

test "a scan's count on a plane is the model's" (world: World<2>, ring: Ring<2>) {
  expect counts_like_the_model(world.scatter(), ring.scans())
}

test "a scan's count in space is the model's" (world: World<3>, ring: Ring<3>) {
  expect counts_like_the_model(world.scatter(), ring.scans())
}

test "any scan's count on any grid is the model's" (seed: Int, grid: Bounds<2>, scan: Scan<2>) {
  expect counts_like_the_model(Scatter.new(seed, grid, if grid.is_empty() { 0 } else { 100 }), [
    scan,
  ])
}

test "any scan's count on the largest grid is the model's" (seed: Int, scan: Scan<3>) {
  grid = Bounds { low: [Int.min_value(); 3], high: [Int.max_value(); 3] }
  widest = Scan { ..scan, radius: Int.max_value() }
  expect counts_like_the_model(Scatter.new(seed, grid, 200), [scan, widest])
}

test "a circle and the rings around it add up to the whole" (seed: Int, radii: List<Radius>) {
  points = Scatter.new(seed, Bounds { low: [-12, -12], high: [12, 12] }, trillion)
  var counted = 0, inner_radius = -3
  for radius in radii.sorted().map(radius => Int(radius)) + [Int.max_value()] {
    counted += points.count_within(Scan { centre: [5, -14], radius, inner_radius })
    expect counted == points.count_within(Scan { centre: [5, -14], radius })
    inner_radius = radius
  }

  expect counted == trillion
}

test "circles and rings among a thousand points" {
  points = thousand()
  expect [5, 25, -5].map(radius => points.count_within(Scan { centre: [50, 50], radius }))
    == [10, 202, 0]
  expect points.count_within(Scan { centre: [50, 50], radius: 25, inner_radius: 5 }) == 192
  expect [4, 5, 9, -1].map(inner_radius => points.count_within(Scan {
    centre: [50, 50],
    radius: 5,
    inner_radius,
  })) == [1, 0, 0, 10]

  expect points.count_within(Scan { centre: [20, 70], radius: 0 }) == 1
  expect points.count_within(Scan { centre: [-10, 50], radius: 15 }) == 7
  expect points.count_within(Scan { centre: [-10, 50], radius: Int.max_value() }) == 1000
}

test "a circle of a billion points" {
  stars = galaxy<2>()
  circle = Scan { centre: [1234, 5678], radius: 35_000_000 }
  expect stars.count_within(circle) == 962_074_702

  last = try stars.nth_within(circle, 962_074_701)
  expect stars.points_within(circle, last.number).list() == [last]
  expect stars.nth_within(circle, 962_074_702) is none
}

test "a ball of a billion points, a smaller one, and the shell between them" {
  stars = galaxy<3>()
  ball = Scan { centre: [1234, 5678, 9], radius: 125_000_000 }
  expect stars.count_within(ball) == 1_022_623_729
  expect stars.count_within(Scan { ..ball, radius: 12_500_000 }) == 1_023_283
  expect stars.count_within(Scan { ..ball, inner_radius: 12_500_000 }) == 1_021_600_446
}
