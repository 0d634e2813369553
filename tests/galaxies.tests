// Asks for the nearest points among galaxies that are far apart, and limits what that costs. A test
// measures the time in steps, so it's the same on every machine.

import scatter { Bounds, Point, Region, Scatter }
import tasks

const trillion = 1_000_000_000_000
const far = 1_000_000_000_000_000_000
const side = 1_000_000_000
const middle = side / 2

// Returns four cubes in a row along one axis.
fn in_a_row(axis: Int, apart: Int, density: Int, background: Int) -> Scatter<3> {
  galaxies = List.filled_by(4, index => {
    var bounds = Bounds { low: [0; 3], high: [side; 3] }
    bounds.low[axis] += index * apart
    bounds.high[axis] += index * apart
    Region { bounds, density }
  })

  Scatter.new(42, Bounds { low: [0; 3], high: [4 * apart; 3] }, trillion, galaxies, background)
}

fn within<T: Owned + Copy>(limit: Duration, query: fn() -> T) -> T {
  tasks.isolated(limits: tasks.Limits { cpu: :total(limit) }, () => query())
}

fn first_outward<n>(points: Scatter<n>, target: [Int; n], count: Size) -> List<Point<n>> {
  var found = List<Point<n>>()
  for point in points.outward(target) {
    found.push(point)
    if found.size == count { break }
  }

  found
}

// Returns the nearest thousand, which have to take about as long as going outward for them.
fn nearest_thousand(points: Scatter<3>, target: [Int; 3]) -> List<Point<3>> {
  nearest = within(8ms, () => points.nearest(target, 1000))
  expect nearest == within(8ms, () => first_outward(points, target, 1000))
  nearest
}

test "the nearest are quick from one cell outside a galaxy" {
  nearest = nearest_thousand(in_a_row(0, far, 1, 0), [2 * far - 1, middle, middle])
  expect nearest[0].number == 513392769662 and nearest[999].number == 593750101018
  expect nearest[0].position == [2_000_000_000_000_063_413, 499_935_035, 499_958_406]
}

test "the nearest are quick as a ship approaches it" {
  nearest = nearest_thousand(in_a_row(0, far, 1, 0), [2 * far - 100_000_000, middle, middle])
  expect nearest[0].number == 566964401569 and nearest[999].number == 593750106698
}

test "the nearest are quick if the row is along another axis" {
  nearest = nearest_thousand(in_a_row(2, far, 1, 0), [middle, middle, 2 * far - 1])
  expect nearest[0].number == 526785712413 and nearest[999].number == 633928508323
}

test "the nearest are quick with a background" {
  nearest = nearest_thousand(in_a_row(0, trillion, far, 1), [2 * trillion - 1, middle, middle])
  expect nearest[0].number == 593750066246 and nearest[999].number == 566964178000
}
