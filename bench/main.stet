// Times each kind of query on a trillion points.

import math { pi }
import random
import scatter { Bounds, Region, Scan, Scatter }

const billion = 1_000_000_000
const trillion = 1_000_000_000_000
const side = 1_000_000_000_000_000

// Runs a query some number of times, and prints the mean time and the sum of the answers.
fn time(name: Str, runs: Int, query: fn(Int) -> Int) {
  start = Clock.monotonic()
  var sum = 0
  for run in 0..runs { sum = sum +% query(run) }
  micros = (Clock.monotonic() - start).float_seconds() * 1e6 / F64(runs)
  Console.print("  {name.pad_end(36)} {micros.to_fixed(2).pad_start(14)} us   ({sum})")
}

fn cube<n>(low: Int, width: Int) -> Bounds<n> { Bounds { low: [low; n], high: [low + width; n] } }

// Returns the width of a cube that holds about this many points.
fn width_holding(points: F64, axes: Int) -> Int {
  (F64(side) * (points / F64(trillion)).pow(1.0 / F64(axes))).to_int()
    else panic("it's on the grid")
}

fn time_queries<n>(points: Scatter<n>) {
  time("position", 100_000, run => (points.position(run * 9_999_991) else [0; n])[0])
  time("nth on the grid", 100_000, run => points.nth(points.grid, run * 9_999_991)?.number else 0)
  for (limit, runs) in [(1, 10_000), (1000, 100)] {
    time("nearest {limit}", runs, run => points.nearest([run * 99_999_999_977; n], limit)[0].number)
  }

  time("nearest from far off the grid", 3, _ => {
    var target = [side / 3; n]
    target[0] = Int.max_value()
    points.nearest(target)[0].number
  })

  wide = cube<n>(side / 7, side / 2)
  time("list a million", 3, _ => points.points(wide).get(1_000_000)?.number else 0)
  for (name, held, runs) in [("a thousand", 1e3, 1000), ("a billion", 1e9, 3), ("half", 5e11, 1)] {
    width = width_holding(held, n)
    time(
      "count a box of {name}",
      runs,
      run => points.count(cube<n>(side / 7 + run * 999_999_937, width)),
    )
  }

  time_wrapping(points)
  time_scans(points)
  time_outward(points)
}

// Returns a cube across the grid's corner that holds about this many points.
fn corner_holding<n>(points: F64, run: Int) -> Bounds<n> {
  width = width_holding(points, n)
  cube<n>(-width / 3 - run % (width / 3), width)
}

// Returns the 2^n parts of such a cube, each shifted back onto the grid.
fn pieces_of<n>(corner: Bounds<n>) -> List<Bounds<n>> {
  List.filled_by(1 << n, choice => {
    var piece = corner
    for axis in 0..n {
      is_west = (choice >> axis) % 2 == 1
      piece.low[axis] = if is_west { corner.low[axis] + side } else { 0 }
      if is_west { piece.high[axis] = side }
    }

    piece
  })
}

fn time_wrapping<n>(points: Scatter<n>) {
  for (name, held, runs) in [("a thousand", 1e3, 1000), ("a billion", 1e9, 3)] {
    time("count {name}, wrapping", runs, run => points.count_wrapping(corner_holding<n>(held, run)))
    time("count its pieces", runs, run => {
      pieces_of(corner_holding<n>(held, run)).sum(piece => points.count(piece))
    })
  }

  time("nth near the end of it", 3, run => {
    points.nth_wrapping(corner_holding<n>(1e9, run), 999_000_000)?.number else 0
  })

  time("list a million, wrapping", 3, run => {
    points.points_wrapping(corner_holding<n>(1e6, run)).count()
  })

  time("list its pieces", 3, run => {
    pieces_of(corner_holding<n>(1e6, run)).sum(piece => points.points(piece).count())
  })
}

// Returns a scan near the middle of the grid that holds about this many points.
fn scan_holding<n>(points: F64, run: Int) -> Scan<n> {
  unit_volume = [2.0, pi, pi * 4.0 / 3.0][n - 1]
  Scan { centre: [side / 2 + run * 999_999_937; n], radius: width_holding(points / unit_volume, n) }
}

fn time_scans<n>(points: Scatter<n>) {
  time("list a million of a scan", 3, run => {
    points.points_within(scan_holding<n>(1e9, run)).get(1_000_000)?.number else 0
  })

  time("count a scan of a thousand", 1000, run => points.count_within(scan_holding<n>(1e3, run)))
  time("count a scan of a billion", 3, run => points.count_within(scan_holding<n>(1e9, run)))
  time("nth near the end of it", 3, run => {
    points.nth_within(scan_holding<n>(1e9, run), 800_000_000)?.number else 0
  })
}

fn time_outward<n>(points: Scatter<n>) {
  for (count, runs) in [(1, 10_000), (1000, 100), (1_000_000, 3)] {
    time("outward {count}", runs, run => {
      points.outward([run * 99_999_999_977; n]).get(count - 1)?.number else 0
    })
  }

  for (name, passed, runs) in [("a thousand", 1e3, 1000), ("a billion", 1e9, 3)] {
    scan = scan_holding<n>(passed, 0)
    var edge = copy scan.centre
    edge[0] += scan.radius
    last = points.nearest(edge)[0].number
    time("resume after {name}", runs, _ => points.outward(scan.centre, last).get(0)?.number else 0)
  }
}

// Returns cubes in space at random places, one in four of which is a void.
fn random_regions(count: Size, width: Int) -> List<Region<3>> {
  var rng = random.new(1)
  List.filled_by(count, index => {
    low = [rng.below(side), rng.below(side), rng.below(side)]
    high = [low[0] + width, low[1] + width, low[2] + width]
    Region { bounds: Bounds { low, high }, density: index % 4 * 10 }
  })
}

fn time_regions(name: Str, regions: [Region<3>]) {
  time(name, 1, _ => {
    points = Scatter.new(1, cube<3>(0, side), trillion, regions) catch _ { panic("there's room") }
    points.nearest([side / 2; 3])[0].number
  })
}

// Four galaxies are in a row and far apart, and the target is one cell outside the third.
fn time_beside_a_galaxy() {
  apart = 1000 * side
  galaxies = List.filled_by(4, index => {
    low = [index * apart, 0, 0]
    Region { bounds: Bounds { low, high: [low[0] + billion, billion, billion] }, density: 1 }
  })

  stars = Scatter.new(42, cube<3>(0, 4 * apart), trillion, galaxies, background: 0)
  target = [2 * apart - 1, billion / 2, billion / 2]
  time("nearest 1000", 100, _ => stars.nearest(target, 1000)[999].number)
  time("outward 1000", 100, _ => stars.outward(target).get(999)?.number else 0)
}

fn main() {
  Console.print("On a line")
  time_queries(Scatter.new(1, cube<1>(0, side), trillion))
  Console.print("On a plane")
  time_queries(Scatter.new(1, cube<2>(0, side), trillion))
  Console.print("In space")
  time_queries(Scatter.new(1, cube<3>(0, side), trillion))

  Console.print("Beside a galaxy")
  time_beside_a_galaxy()

  Console.print("Defining a scatter in space")
  time_regions("10,000 small regions", random_regions(10_000, side / 100))
  time_regions("1,000 overlapping regions", random_regions(1000, side / 4))
  time_regions("1,000 nested regions", List.filled_by(1000, index => {
    margin = index * (side / 2000)
    Region { bounds: cube<3>(margin, side - 2 * margin), density: index + 1 }
  }))

  Console.print("On a plane, with 10,000 regions and 100,000 removals")
  var rng = random.new(2)
  towns = List.filled_by(10_000, _ => {
    low = [rng.below(side), rng.below(side)]
    Region { bounds: Bounds { low, high: [low[0] + side / 500, low[1] + side / 500] }, density: 5 }
  })

  var points = Scatter.new(1, cube<2>(0, side), trillion, towns)
  time("remove", 100_000, _ => Int(points.remove(rng.below(trillion))))
  time_queries(points)
}
