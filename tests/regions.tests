import scatter { Bounds, NoRoom, Region, Scan, Scatter }
import ./helpers { numbers_of }
import ./model { Density, Patch }
import ./statistics { is_good_fit }

// With this many points, a cell's count is within a few millionths of its share.
const crowd = 1_000_000_000_000_000_000

fn gives_each_cell_its_share<n>(
  seed: Int,
  grid: Bounds<n>,
  patches: [Patch<n>],
  background: Density,
) -> Bool {
  regions = patches.map(patch => patch.region())
  cells = model.cells_of(grid)
  weight = cells.sum(cell => model.density_at(cell, regions, background))
  points = Scatter.new(seed, grid, crowd, regions, background) catch NoRoom(_) {
    return weight == 0
  }

  weight > 0 and cells.all(cell => {
    share = F64(crowd) * F64(model.density_at(cell, regions, background)) / F64(weight)
    count = points.count(model.box_of(cell))
    (F64(count) - share).abs() <= 7.0 * share.sqrt()
  })
}

test "each cell of a line gets its density's share" (
  seed: Int,
  patches: List<Patch<1>>,
  background: Density,
) {
  expect gives_each_cell_its_share(seed, Bounds { low: [-10], high: [11] }, patches, background)
}

test "each cell of a plane gets its density's share" (
  seed: Int,
  patches: List<Patch<2>>,
  background: Density,
) {
  expect gives_each_cell_its_share(
    seed,
    Bounds { low: [-6, -5], high: [7, 6] },
    patches,
    background,
  )
}

test "each cell in space gets its density's share" (
  seed: Int,
  patches: List<Patch<3>>,
  background: Density,
) {
  grid = Bounds { low: [-2, -1, -3], high: [3, 2, 1] }
  expect gives_each_cell_its_share(seed, grid, patches, background)
}

test "with no background, every point is in a region of positive density" (
  seed: Int,
  grid: Bounds<2>,
  regions: List<Region<2>>,
) {
  points = Scatter.new(seed, grid, 50, regions, background: 0) catch NoRoom(_) { return }
  expect points.points(grid).count() == 50
  expect points.points(grid).all(point => model.density_at(point.position, regions, 0) > 0)
}

test "the one cell that zeros leave is room enough, and without it there's none" {
  (low, high) = (Int.min_value(), Int.max_value())
  grid = Bounds { low: [low, low], high: [high, high] }
  var zeros = [
    Bounds { low: [low, low], high: [5, high] },
    Bounds { low: [6, low], high: [high, high] },
    Bounds { low: [low, low], high: [high, 7] },
    Bounds { low: [low, 8], high: [high, high] },
  ].map(bounds => Region { bounds, density: 0 })

  cell = Bounds { low: [5, 7], high: [6, 8] }
  expect Scatter.new(1, grid, crowd, zeros).count(cell) == crowd
  zeros.push(Region { bounds: cell, density: 0 })
  expect Scatter.new(1, grid, 1, zeros) fails NoRoom {}
}

test "a region of zero density holds no points, with any coordinates and in any order" (
  seed: Int,
  regions: List<Region<3>>,
) {
  grid = Bounds { low: [Int.min_value(); 3], high: [Int.max_value(); 3] }
  points = Scatter.new(seed, grid, 200, regions) catch NoRoom(_) { return }
  expect points.points(grid).count() == 200
  expect points.points(grid).all(point => model.density_at(point.position, regions, 1) > 0)
}

test "a lone point picks its region by weight" {
  regions = [
    Region { bounds: Bounds { low: [0], high: [10] }, density: 6 },
    Region { bounds: Bounds { low: [20], high: [30] }, density: 3 },
  ]

  var tallies = [0; 3]
  for seed in 0..2000 {
    [x] = try Scatter.new(seed, Bounds { low: [0], high: [30] }, 1, regions).position(0)
    tallies[x / 10] += 1
  }

  expect is_good_fit(tallies, [1200.0, 200.0, 600.0])
}

test "one cell can hold every point of a grid with more cells than a float can count" {
  grid = Bounds { low: [Int.min_value(); 20], high: [Int.max_value(); 20] }
  cell = Bounds { low: [5; 20], high: [6; 20] }
  regions = [Region { bounds: cell, density: Int.max_value() }]
  expect Scatter.new(1, grid, crowd, regions, background: 0).count(cell) == crowd
  expect Scatter.new(1, grid, crowd, regions).count(cell) == 0
}

test "a faint background keeps its share beside a very dense region" {
  dense = Region { bounds: Bounds { low: [0], high: [1] }, density: crowd / 100 }
  faint = Bounds { low: [1], high: [2] }
  var sum = 0
  for seed in 0..100 {
    sum += Scatter.new(seed, Bounds { low: [0], high: [2] }, crowd, [dense]).count(faint)
  }

  expect 9600 < sum < 10_400
}

test "regions that are empty or off the grid change nothing" {
  grid = Bounds { low: [0, 0], high: [100, 100] }
  bounds = each(Bounds { low: [50, 60], high: [70, 40] }, Bounds { low: [100, 0], high: [200, 50] })
  expect Scatter.new(1, grid, 50, [Region { bounds, density: each(0, 9) }]).points(grid).list()
    == Scatter.new(1, grid, 50).points(grid).list()
}

test "no points need no room" {
  grid = Bounds { low: [0, 0], high: [each(-1, 0, 9), 9] }
  points = Scatter.new(1, grid, 0, background: 0)
  expect points.count(grid) == 0 and points.points(grid).count() == 0
  expect points.nth(grid, 0) is none and points.nearest([0, 0]) == []
}

test "from inside a void, a scan and the nearest find only the points around it" {
  points = Scatter.new(3, Bounds { low: [0, 0], high: [100, 100] }, 1000, [
    Region { bounds: Bounds { low: [40, 40], high: [60, 60] }, density: 0 },
    Region { bounds: Bounds { low: [30, 30], high: [70, 70] }, density: 9 },
  ])

  expect points.count_within(Scan { centre: [50, 50], radius: 9 }) == 0
  expect points.count_within(Scan { centre: [50, 50], radius: 11 }) == 13

  nearest = points.nearest([50, 50], 4)
  expect numbers_of(nearest) == [704, 703, 525, 701] and nearest[0].position == [60, 50]
}

test "a point has no room without regions or a background, and the failure says so" {
  expect Scatter.new(1, Bounds { low: [0, 0], high: [10, 10] }, 1, background: 0) fails NoRoom {}
  expect "{NoRoom {}}" == "no cell of the grid may hold a point"
}
