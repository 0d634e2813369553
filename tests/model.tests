// Small worlds for generated tests, and plain answers to compare with. Those come from asking for
// every point's position, and share no code with the package's searches.

import big
import scatter { Bounds, NoRoom, Point, Region, Scan, Scatter }

// With so few coordinates, boxes often overlap, and points often share a cell or tie.
pub type Coordinate = Int where -12 <= it <= 12
pub type Total = Int where 0 <= it <= 400
pub data Corners<n> { one: [Coordinate; n], other: [Coordinate; n] }
pub type Density = Int where 0 <= it <= 5
pub data Patch<n> { corners: Corners<n>, density: Density }

pub type Radius = Int where -2 <= it <= 30
pub data Ring<n> { centre: [Coordinate; n], one: Radius, other: Radius }

pub data World<n> {
  seed: Int,
  grid: Corners<n>,
  total: Total,
  patches: List<Patch<n>>,
  removed: List<Total>,
}

// Returns the box that has both corners in it.
pub fn Corners.box(self) -> Bounds<n> {
  var box = Bounds { low: [0; n], high: [0; n] }
  for axis in 0..n {
    box.low[axis] = min(@one[axis], @other[axis])
    box.high[axis] = max(@one[axis], @other[axis]) + 1
  }

  box
}

// Returns the whole circle, the ring between the two radii, and the same ring inside out.
pub fn Ring.scans(self) -> [Scan<n>; 3] {
  var centre = [0; n]
  for axis in 0..n { centre[axis] = @centre[axis] }
  [
    Scan { centre, radius: @one },
    Scan { centre, radius: max(@one, @other), inner_radius: min(@one, @other) },
    Scan { centre, radius: min(@one, @other), inner_radius: max(@one, @other) },
  ]
}

pub fn Patch.region(self) -> Region<n> { Region { bounds: @corners.box(), density: @density } }

// If the patches leave no room, the world does without them.
pub fn World.scatter(self) -> Scatter<n> {
  regions = @patches.map(patch => patch.region())
  var points = Scatter.new(@seed, @grid.box(), @total, regions) catch NoRoom(_) {
    Scatter.new(@seed, @grid.box(), @total)
  }

  for number in @removed { _ = points.remove(number) }
  points
}

pub fn is_inside<n>(position: [Int; n], box: Bounds<n>) -> Bool {
  for axis in 0..n {
    if position[axis] < box.low[axis] or position[axis] >= box.high[axis] { return false }
  }

  true
}

fn squared_distance<n>(one: [Int; n], other: [Int; n]) -> big.Integer {
  var squared = big.Integer.from_int(0)
  for axis in 0..n {
    gap = big.Integer.from_int(one[axis]).sub_int(other[axis])
    squared = squared.add(gap.mul(gap))
  }

  squared
}

pub fn is_in_range<n>(position: [Int; n], scan: Scan<n>) -> Bool {
  if scan.radius < 0 or scan.inner_radius >= scan.radius { return false }
  squared = squared_distance(position, scan.centre)
  squared.compare(squared_distance([scan.radius], [0])) <= 0
    and (scan.inner_radius < 0 or squared.compare(squared_distance([scan.inner_radius], [0])) > 0)
}

// Returns the box that has just this cell.
pub fn box_of<n>(cell: [Int; n]) -> Bounds<n> {
  var high = cell
  for axis in 0..n { high[axis] += 1 }
  Bounds { low: cell, high }
}

pub fn cells_of<n>(box: Bounds<n>) -> List<[Int; n]> {
  var cells: List<[Int; n]> = [box.low]
  for axis in 0..n {
    cells = cells.flat_map(cell => List.filled_by(box.high[axis] - box.low[axis], step => {
      var moved = cell
      moved[axis] += step
      moved
    }))
  }

  cells
}

expect cells_of(Bounds { low: [0, 5], high: [2, 7] }) == [[0, 5], [0, 6], [1, 5], [1, 6]]

// Returns the points in a box, in order of number.
pub fn points_in<n>(points: Scatter<n>, box: Bounds<n>) -> List<Point<n>> {
  var found = List<Point<n>>()
  for number in 0..points.total() {
    if points.position(number) is some(position) and is_inside(position, box) {
      found.push(Point { number, position })
    }
  }

  found
}

// Whether a cell of the grid is in a box, or would be after some whole number of laps on each axis.
pub fn is_inside_wrapping<n>(position: [Int; n], box: Bounds<n>, grid: Bounds<n>) -> Bool {
  n.all_below(axis => {
    lap = i128(grid.high[axis]) - grid.low[axis]
    laps = (i128(box.high[axis]) - 1 - position[axis]).floor_div(lap)
    position[axis] + laps * lap >= box.low[axis]
  })
}

// Returns the points in a wrapping box, in order of number.
pub fn points_wrapping<n>(points: Scatter<n>, box: Bounds<n>) -> List<Point<n>> {
  points_in(points, points.grid)
    .filter(point => is_inside_wrapping(point.position, box, points.grid))
}

// Returns the points in a scan, in order of number.
pub fn points_within<n>(points: Scatter<n>, scan: Scan<n>) -> List<Point<n>> {
  points_in(points, points.grid).filter(point => is_in_range(point.position, scan))
}

// Returns all the points, with the nearest first.
pub fn by_distance<n>(points: Scatter<n>, target: [Int; n]) -> List<Point<n>> {
  var measured = points_in(points, points.grid)
    .map(point => { (squared_distance(point.position, target), point) })

  // The sort is stable, so ties stay in order of number.
  measured.sort_with((one, other) => one.0.compare(other.0) < 0)
  measured.map(((_, point)) => point)
}

pub fn density_at<n>(position: [Int; n], regions: [Region<n>], background: Int) -> Int {
  around = regions.filter(region => is_inside(position, region.bounds))
  if around.any(region => region.density == 0) { 0 } else { around.last()?.density else background }
}
