// A program that uses the package. It draws a galaxy of a trillion stars, and mines one of them.

import math { pi }
import scatter { Bounds, Region, Scatter }

const radius = 1_000_000_000_000
const columns = 72
const rows = 30
const shades = " .:+*#@"

// Returns a square whose center and half-width are given as fractions of the galaxy's radius.
fn square(x: F64, y: F64, reach: F64) -> Bounds<2> {
  Bounds { low: [cell(x - reach), cell(y - reach)], high: [cell(x + reach), cell(y + reach)] }
}

fn cell(fraction: F64) -> Int {
  (fraction * F64(radius)).to_int() else panic("it's near the grid")
}

// Two spiral arms, a bright core, and a black hole at the center.
fn galaxy_regions() -> List<Region<2>> {
  var regions = List<Region<2>>()
  for step in reverse 0..60 {
    for turn in [0.0, pi] {
      angle = turn + 0.09 * F64(step)
      distance = 0.2 + 0.012 * F64(step)
      bounds = square(distance * angle.cos(), distance * angle.sin(), 0.06)
      regions.push(Region { bounds, density: 80 - step })
    }
  }

  regions.push(Region { bounds: square(0.0, 0.0, 0.17), density: 100 })
  regions.push(Region { bounds: square(0.0, 0.0, 0.068), density: 0 })
  regions
}

// Numbers run through space in order, so evenly spaced ones are a fair sample.
fn print_map(stars: Scatter<2>) {
  var sampled = List.filled(rows * columns, 0)
  for number in 0..stars.total() by 20_000_000 {
    [x, y] = stars.position(number) else continue
    row = (y + radius) * rows / (2 * radius)
    sampled[row * columns + (x + radius) * columns / (2 * radius)] += 1
  }

  brightest = sampled.max() else return
  for row in sampled.chunks(columns) {
    var line = ""
    for tally in row {
      line.push_char(Char(shades[tally * shades.size / (brightest + 1)]))
    }

    Console.print(line.trim_end())
  }
}

fn main() {
  var stars = Scatter.new(2027, square(0.0, 0.0, 1.0), 1_000_000_000_000, galaxy_regions())
  print_map(stars)
  Console.print("Stars in all: {stars.count(stars.grid).with_commas()}")
  core = square(0.0, 0.0, 0.17)
  Console.print("In the core: {stars.count(core).with_commas()}")
  Console.print("In the black hole: {stars.count(square(0.0, 0.0, 0.068))}")

  if stars.nth(core, 1_000_000) is some(star) {
    Console.print("A million stars into the core: star {star.number} at {star.position}")
  }

  ship = [cell(0.5), cell(0.25)]
  for star in stars.points(square(0.5, 0.25, 0.000_007)) {
    Console.print("On the scanner: star {star.number} at {star.position}")
  }

  for _ in 0..2 {
    [star] = stars.nearest(ship) else return
    _ = stars.remove(star.number)
    Console.print(
      "Mined the nearest, star {star.number}, leaving {stars.remaining().with_commas()}"
    )
  }
}
