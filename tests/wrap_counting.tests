import scatter { Bounds, Region, Scatter }
import ./helpers { galaxy }
import ./model { Corners, World }

const least = Int.min_value()
const most = Int.max_value()

fn counts_like_the_model<n>(points: Scatter<n>, box: Bounds<n>) -> Bool {
  points.count_wrapping(box) == model.points_wrapping(points, box).size
}

test "a wrapping count on a line is the model's" (world: World<1>, corners: Corners<1>) {
  expect counts_like_the_model(world.scatter(), corners.box())
}

test "a wrapping count on a plane is the model's" (world: World<2>, corners: Corners<2>) {
  expect counts_like_the_model(world.scatter(), corners.box())
}

test "a wrapping count in space is the model's" (world: World<3>, corners: Corners<3>) {
  expect counts_like_the_model(world.scatter(), corners.box())
}

test "a wrapping count with any coordinates at all is the model's" (
  seed: Int,
  grid: Bounds<2>,
  box: Bounds<2>,
) {
  expect counts_like_the_model(Scatter.new(seed, grid, if grid.is_empty() { 0 } else { 100 }), box)
}

test "a wrapping count is the model's when its edges and the grid's are at the ends of Int" {
  edges = [least, least + 1, least / 2, -1, 0, 3, most / 2, most - 1, most]
  boxes = edges.flat_map(low => edges.map(high => Bounds { low: [low], high: [high] }))
  for grid in boxes {
    points = Scatter.new(1, grid, if grid.is_empty() { 0 } else { 30 })
    for box in boxes { expect counts_like_the_model(points, box) }
  }
}

test "a wrapping box has the points of the cells that it lands on, once each" {
  points = Scatter.new(1, Bounds { low: [3], high: [8] }, 1000)
  for low in -15..25 {
    for high in low - 7..low + 12 {
      var landed = Set<Int>()
      for at in low..high { landed.add(3 + (at - 3).floor_mod(5)) }
      expect points.count_wrapping(Bounds { low: [low], high: [high] })
        == landed.keys().sum(at => points.count(model.box_of([at])))
    }
  }
}

test "wrapping boxes that share no cell of the grid add up" (world: World<2>, at: Corners<2>) {
  points = world.scatter()
  var whole = at.box()
  whole.high[0] = min(whole.high[0], whole.low[0] + Int(points.grid.width(0)))
  for x in whole.low[0]..=whole.high[0] {
    (west, east) = whole.cut(0, x)
    expect points.count_wrapping(west) + points.count_wrapping(east) == points.count_wrapping(whole)
  }
}

test "a box wraps at the grid's edges, though only a region has points" {
  west = Bounds { low: [0], high: [10] }
  grid = Bounds { low: [0], high: [100] }
  points = Scatter.new(1, grid, 1000, [Region { bounds: west, density: 1 }], background: 0)
  expect points.count_wrapping(Bounds { low: [10], high: [100] }) == 0
  expect points.count_wrapping(Bounds { low: [90], high: [110] }) == 1000
}

test "a wrapping box across a corner of a plane, among a trillion points" {
  box = Bounds { low: [980_000_000; 2], high: [1_050_000_000; 2] }
  expect galaxy<2>().count_wrapping(box) == 1_225_036_393
}

test "a wrapping box across two edges of space, among a trillion points" {
  box = Bounds {
    low: [990_000_000, -20_000_000, -1_025_000_000],
    high: [1_030_000_000, 20_000_000, -985_000_000],
  }

  expect galaxy<3>().count_wrapping(box) == 8_002_801
}
