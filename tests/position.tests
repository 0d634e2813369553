import scatter { Bounds, NoRoom, Region, Scatter }
import ./model { World }
import ./statistics { is_even }

test "every number below the total has a position on the grid, and no other has" (
  seed: Int,
  grid: Bounds<2>,
  total: scatter.Count,
  number: Int,
) {
  if grid.is_empty() and total > 0 {
    expect Scatter.new(seed, grid, total) fails NoRoom {}
    return
  }

  points = Scatter.new(seed, grid, total)
  expect points.total() == total
  for tried in [number, -1, 0, total / 2, total - 1, total] {
    match points.position(tried) {
      some(position) => expect 0 <= tried < total and grid.has(position)
      none => expect tried < 0 or tried >= total
    }
  }
}

test "the largest total fits on the largest grid, and in a single cell" {
  grid = each(
    Bounds { low: [Int.min_value(); 3], high: [Int.max_value(); 3] },
    Bounds { low: [-7, 0, 7], high: [-6, 1, 8] },
  )

  points = Scatter.new(1, grid, Int.max_value())
  expect grid.has(try points.position(each(0, 1 << 62, Int.max_value() - 1)))
}

test "on a line, the numbers are in order of position" {
  times = Scatter.new(2, Bounds { low: [0], high: [each(10, 1000, 1 << 60)] }, 500)
  expect List.filled_by(500, number => times.position(number) else panic("it exists")).is_sorted()
}

test "on a line, the numbers stay in order among regions and removals" (world: World<1>) {
  points = world.scatter()
  expect model.points_in(points, points.grid).map(point => point.position).is_sorted()
}

test "the middle number is the median of a billion timestamps, with a rush and a gap" (seed: Int) {
  day = Bounds { low: [0], high: [86_400_000] }
  regions = [
    Region { bounds: Bounds { low: [60_000_000], high: [70_000_000] }, density: 20 },
    Region { bounds: Bounds { low: [10_000_000], high: [20_000_000] }, density: 0 },
  ]

  times = Scatter.new(seed, day, 1_000_000_000, regions)
  [median] = try times.position(500_000_000)
  expect times.count(Bounds { low: [0], high: [median] }) <= 500_000_000
  expect times.count(Bounds { low: [0], high: [median + 1] }) > 500_000_000
}

test "every cell of a grid with odd sides is as likely as the next" {
  total = each(3, 40, 1500)
  var tallies = [0; 35]
  for seed in 0..6000 / total {
    points = Scatter.new(seed, Bounds { low: [-2, 10], high: [3, 17] }, total)
    for number in 0..total {
      [x, y] = try points.position(number)
      tallies[(x + 2) * 7 + y - 10] += 1
    }
  }

  expect is_even(tallies)
}

test "another seed gives other points" {
  grid = Bounds { low: [0, 0], high: [1 << 40, 1 << 40] }
  expect Scatter.new(1, grid, 1000).position(5) != Scatter.new(2, grid, 1000).position(5)
}
