import parallel
import scatter { Bounds, Point, Region, Scatter }
import ./helpers { trillion }
import ./model { Coordinate, Corners, Ring, Total, World }

type Query =
  | count(Corners<2>)
  | list(Corners<2>)
  | nth(Corners<2>, Total)
  | nearest(Coordinate, Coordinate)
  | position(Total)
  | wrapping(Corners<2>)
  | scan(Ring<2>)
  | outward(Coordinate, Coordinate, Total)

type Answer = count(Int) | points(List<Point<2>>) | point(Point<2>?) | position([Int; 2]?)

fn ask(points: Scatter<2>, query: Query) -> Answer {
  match query {
    :count(corners) => :count(points.count(corners.box()))
    :list(corners) => :points(points.points(corners.box()).list())
    :nth(corners, index) => :point(points.nth(corners.box(), index))
    :nearest(x, y) => :points(points.nearest([x, y], 3))
    :position(number) => :position(points.position(number))
    :wrapping(corners) => :points(points.points_wrapping(corners.box()).list())
    :scan(ring) => :points(points.points_within(ring.scans()[1]).list())
    :outward(x, y, after) => :point(points.outward([x, y], after).get(2))
  }
}

test "answers don't depend on the order of queries, or of removals" (
  world: World<2>,
  queries: List<Query>,
) {
  one = world.scatter()
  other = World { ..world, removed: world.removed.reversed() }.scatter()
  answers = queries.map(query => ask(one, query))
  expect queries.reversed().map(query => ask(other, query)) == answers.reversed()
}

test "several cores can query one scatter at once" (world: World<2>, queries: List<Query>) {
  points = world.scatter()
  expect parallel.map(queries, query => ask(points, query))
    == queries.map(query => ask(points, query))
}

// Users save a seed in place of their points, so these answers must never change.
test "a seed gives the points that it always has" {
  times = Scatter.new(2027, Bounds { low: [0], high: [1 << 55] }, 1_000_000_000)
  expect times.position(123_456_789) == [4_447_537_174_947_759]

  grid = Bounds { low: [-1_000_000_000_000; 3], high: [1_000_000_000_001; 3] }
  regions = [
    Region {
      bounds: Bounds { low: [-90_000_000_000; 3], high: [70_000_000_000; 3] },
      density: 900,
    },
    Region { bounds: Bounds { low: [0; 3], high: [30_000_000_000; 3] }, density: 0 },
    Region { bounds: Bounds { low: [-5_000_000; 3], high: [0; 3] }, density: 20_000_000 },
  ]

  stars = Scatter.new(-42, grid, trillion, regions)
  expect stars.count(regions[2].bounds) == 231
  expect stars.position(999_999_999_999) == [999_650_043_461, 999_977_489_225, 999_828_403_846]
  expect stars.nearest([1; 3])[0].number == 141_993_860_247

  var digest = 0
  for number in 0..stars.total() by 1_000_000_007 {
    for coordinate in try stars.position(number) { digest = digest *% 31 +% coordinate }
  }

  expect digest == 4_055_641_498_560_300_150
}
