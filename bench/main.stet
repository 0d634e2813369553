// Times each kind of query on a trillion points.

import scatter { Bounds, Scatter }

const trillion = 1_000_000_000_000
const side = 1_000_000_000_000_000

// Runs a query some number of times, and prints the mean time and the sum of the answers.
fn time(name: Str, runs: Int, query: fn(Int) -> Int) {
  start = Clock.monotonic()
  var sum = 0
  for run in 0..runs { sum = sum +% query(run) }
  micros = (Clock.monotonic() - start).float_seconds() * 1e6 / F64(runs)
  Console.print("  {name.pad_end(36)} {micros.to_fixed(2).pad_start(14)} us   ({sum})")
}

fn cube<n>(low: Int, width: Int) -> Bounds<n> { Bounds { low: [low; n], high: [low + width; n] } }

// Returns the width of a cube that holds about this many points.
fn width_holding(points: F64, axes: Int) -> Int {
  (F64(side) * (points / F64(trillion)).pow(1.0 / F64(axes))).to_int()
    else panic("it's on the grid")
}

fn time_queries<n>(points: Scatter<n>) {
  time("position", 100_000, run => (points.position(run * 9_999_991) else [0; n])[0])
  time("nth on the grid", 100_000, run => points.nth(points.grid, run * 9_999_991)?.number else 0)
  for (limit, runs) in [(1, 10_000), (1000, 100)] {
    time("nearest {limit}", runs, run => points.nearest([run * 99_999_999_977; n], limit)[0].number)
  }

  time("nearest from far off the grid", 3, _ => {
    var target = [side / 3; n]
    target[0] = Int.max_value()
    points.nearest(target)[0].number
  })

  wide = cube<n>(side / 7, side / 2)
  time("list a million", 3, _ => points.points(wide).get(1_000_000)?.number else 0)
  for (name, held, runs) in [("a thousand", 1e3, 1000), ("a billion", 1e9, 3), ("half", 5e11, 1)] {
    width = width_holding(held, n)
    time(
      "count a box of {name}",
      runs,
      run => points.count(cube<n>(side / 7 + run * 999_999_937, width)),
    )
  }
}

fn main() {
  Console.print("On a line")
  time_queries(Scatter.new(1, cube<1>(0, side), trillion))
  Console.print("On a plane")
  time_queries(Scatter.new(1, cube<2>(0, side), trillion))
  Console.print("In space")
  time_queries(Scatter.new(1, cube<3>(0, side), trillion))
}
