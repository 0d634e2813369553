// No proof covers the time or the memory that `nearest` takes, so these limit both.

import scatter { Bounds, Point, Region, Scatter }
import sim
import tasks
import ./helpers { first_outward, galaxy, quickly, trillion }
import ./model

test "the nearest take little memory from far away, where going outward takes 250 MB" {
  set_time_limit(120s)
  points = galaxy<3>()
  nearest = tasks.isolated(
    limits: tasks.Limits { memory: 2 << 20 },
    () => points.nearest([1_000_000_000_000_000, 5, 5], 1000),
  )
  expect nearest[0].number == 946429393754 and nearest[999].number == 839098434161
}

test "the nearest take little memory on many axes, where a great many nodes are about as near" {
  points = Scatter.new(42, Bounds { low: [0; 14], high: [1_000_000_000; 14] }, trillion)
  nearest = tasks.isolated(
    limits: tasks.Limits { memory: 1 << 20 },
    () => points.nearest([512_345_678; 14], 3),
  )
  expect nearest[2].number == 272504649478
}

test "a crowded cell can be mined, nearest first" {
  var stars = Scatter.new(1, Bounds { low: [0, 0], high: [1000, 1000] }, trillion)
  first = try stars.nth(model.box_of([7, 7]), 0)
  for number in first.number..first.number + 10_000 {
    expect quickly(() => stars.nearest([7, 7])).map(star => star.number) == [number]
    _ = stars.remove(number)
  }
}

const far = 1_000_000_000_000_000_000
const side = 1_000_000_000
const middle = side / 2

// Returns four cubes in a row along one axis.
fn in_a_row(axis: Int, apart: Int, density: Int, background: Int) -> Scatter<3> {
  galaxies = List.filled_by(4, index => {
    var bounds = Bounds { low: [0; 3], high: [side; 3] }
    bounds.low[axis] += index * apart
    bounds.high[axis] += index * apart
    Region { bounds, density }
  })

  Scatter.new(42, Bounds { low: [0; 3], high: [4 * apart; 3] }, trillion, galaxies, background)
}

// Returns the nearest thousand, which have to take about as long as going outward for them.
fn nearest_thousand(points: Scatter<3>, target: [Int; 3]) -> List<Point<3>> {
  nearest = quickly(() => points.nearest(target, 1000), limit: 8ms)
  expect nearest == quickly(() => first_outward(points, target, 1000), limit: 8ms)
  nearest
}

test "the nearest are quick from one cell outside a galaxy" {
  nearest = nearest_thousand(in_a_row(0, far, 1, 0), [2 * far - 1, middle, middle])
  expect nearest[0].number == 513392769662 and nearest[999].number == 593750101018
  expect nearest[0].position == [2_000_000_000_000_063_413, 499_935_035, 499_958_406]
}

test "the nearest are quick as a ship approaches a galaxy" {
  nearest = nearest_thousand(in_a_row(0, far, 1, 0), [2 * far - 100_000_000, middle, middle])
  expect nearest[0].number == 566964401569 and nearest[999].number == 593750106698
}

test "the nearest are quick beside a row of galaxies along the last axis" {
  nearest = nearest_thousand(in_a_row(2, far, 1, 0), [middle, middle, 2 * far - 1])
  expect nearest[0].number == 526785712413 and nearest[999].number == 633928508323
}

test "the nearest are quick beside a galaxy that has a background" {
  nearest = nearest_thousand(in_a_row(0, trillion, far, 1), [2 * trillion - 1, middle, middle])
  expect nearest[0].number == 593750066246 and nearest[999].number == 566964178000
}

// With so few places, galaxies are often in a row, or nested.
type Place = Int where 0 <= it <= 3
type SideBits = Int where 20 <= it <= 30
type ApartBits = Int where 30 <= it <= 60
type GapBits = Int where 0 <= it <= 30
type DensityBits = Int where 0 <= it <= 60
type Wanted = Int where 1 <= it <= 1000
data Galaxy<n> { place: [Place; n], side_bits: [SideBits; n], density_bits: DensityBits }

data Sky<n> { seed: Int, apart_bits: ApartBits, galaxies: [Galaxy<n>; 6], has_background: Bool }

fn Sky.regions(self) -> List<Region<n>> {
  @galaxies.map(drawn => {
    var bounds = Bounds { low: [0; n], high: [0; n] }
    for axis in 0..n {
      bounds.low[axis] = Int(drawn.place[axis]) << @apart_bits
      bounds.high[axis] = bounds.low[axis] + (1 << drawn.side_bits[axis])
    }

    Region { bounds, density: 1 << drawn.density_bits }
  })
}

// Returns a query's answer, or none if it runs out of time.
fn if_within<T: Owned + Copy>(limit: Duration, query: fn() -> T) -> T? {
  quickly(query, limit) catch tasks.StopReport { reason: :cpu, .. } { return none }
}

// Finds about how long going outward takes, and allows `nearest` twice that. There's nothing to
// keep up with where going outward is slow, as it is far from every point.
fn expect_to_keep_up<n>(points: Scatter<n>, target: [Int; n], count: Wanted) {
  for limit in [250us, 500us, 1ms, 2ms, 4ms, 8ms, 16ms] {
    found = if_within(limit, () => first_outward(points, target, count)) else continue
    expect quickly(() => points.nearest(target, count), limit: limit * 2) == found
    return
  }
}

// Approaches each galaxy from both sides.
fn approach<n>(sky: Sky<n>, gap_bits: GapBits, count: Wanted) {
  sim.allow_panics(1000)  // Running out of time counts as one.
  grid = Bounds { low: [0; n], high: [4 << sky.apart_bits; n] }
  regions = sky.regions()
  points = Scatter.new(sky.seed, grid, trillion, regions, Int(sky.has_background))
  gap = 1 << gap_bits
  for index, region in regions {
    Bounds { low, high } = region.bounds
    axis = index % n
    var target = [0; n]
    for other in 0..n { target[other] = low[other] + (high[other] - low[other]) / 2 }
    for outside in [low[axis] - gap, high[axis] - 1 + gap] {
      target[axis] = outside
      expect_to_keep_up(points, target, count)
    }
  }
}

test "the nearest keep up with going outward on a plane" (
  sky: Sky<2>,
  gap: GapBits,
  count: Wanted,
) {
  approach(sky, gap, count)
}

test "the nearest keep up with going outward in space" (sky: Sky<3>, gap: GapBits, count: Wanted) {
  approach(sky, gap, count)
}
