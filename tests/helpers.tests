// The scatters that several files test, and the ways that they ask about them. What the answers are
// compared with is in model.tests.

import scatter { Bounds, Point, Scatter }
import tasks

pub const trillion = 1_000_000_000_000

// Returns a thousand points on a small plane.
pub fn thousand() -> Scatter<2> {
  Scatter.new(1, Bounds { low: [0, 0], high: [100, 100] }, 1000)
}

// Returns a trillion stars, from -10^9 to 10^9 on each axis.
pub fn galaxy<n>() -> Scatter<n> {
  Scatter.new(42, Bounds { low: [-1_000_000_000; n], high: [1_000_000_000; n] }, trillion)
}

// Goes outward for this many points, or until they run out.
pub fn first_outward<n>(
  points: Scatter<n>,
  target: [Int; n],
  count: Size,
  after: Int? = none,
) -> List<Point<n>> {
  var outward = points.outward(target, after), found = List<Point<n>>()
  while found.size < count and outward.next() is some(point) { found.push(point) }
  found
}

pub fn numbers_of<n>(points: [Point<n>]) -> List<Int> { points.map(point => point.number) }

// Returns a query's answer, and fails if that takes longer than the limit. A test measures the time
// in steps, so it's the same on every machine.
pub fn quickly<T: Owned + Copy>(query: fn() -> T, limit: Duration = 200us) -> T {
  tasks.isolated(limits: tasks.Limits { cpu: :total(limit) }, () => query())
}
