#!/bin/sh
# Queries scatters that have almost as many axes as `new` can define. How many that is depends on
# the build, so this tries both kinds.
set -eu

package=$PWD
scratch=$(mktemp -d)
trap 'rm -rf "$scratch"' EXIT

stet new "$scratch/user" tool empty
cd "$scratch/user"
stet add "$package" vast/scatter

cat > src/main.stet <<'END'
import arrays
import vast/scatter { Bounds, Region, Scan, Scatter }

fn core<n>() -> Bounds<n> { Bounds { low: [1; n], high: [999; n] } }

fn with_core<n>(total: Int) -> Scatter<n> {
  grid = Bounds { low: [0; n], high: [1000; n] }
  Scatter.new(1, grid, total, [Region { bounds: core<n>(), density: 2 }])
}

fn nearest_three<n>() -> List<Int> {
  with_core<n>(10_000).nearest([500; n], 3).map(point => point.number)
}

// The core is at the bottom of the tree, below two cuts for each axis.
fn answers_in_the_core<n>() -> Bool {
  points = with_core<n>(Int.max_value())
  first = points.points(core<n>()).get(0) else return false
  cell = Bounds { low: first.position, high: arrays.map(first.position, at => at + 1) }
  scan = Scan { centre: first.position, radius: 0 }

  // Resuming starts by descending to the point that it resumes after, which mustn't run out of
  // stack. Taking a step from there would search too long on this many axes, so the check of the
  // target is only here to use the result.
  resumed = points.outward(first.position, after: first.number)
  resumed.target == first.position
    and points.position(first.number) == first.position
    and [points.count(cell), points.count_wrapping(cell), points.count_within(scan)] == [1, 1, 1]
    and points.nth(cell, 0) == first
    and points.nth_wrapping(cell, 0) == first
    and points.nth_within(scan, 0) == first
    and points.nearest(first.position) == [first]
}

fn main() {
  if Env.args().is_empty() {
    Console.print("{nearest_three<950>()} {nearest_three<1000>()} {answers_in_the_core<1000>()}")
  } else {
    Console.print("{answers_in_the_core<700>()}")
  }
}
END

stet build -o optimized
stet build --dev -o development

failed=0
check() {
  expected=$1
  shift
  answer=$("$@") && [ "$answer" = "$expected" ] && return
  echo "$*: expected $expected, and got $answer"
  failed=1
}

check "[1410, 3693, 1820] [2866, 3062, 5670] true" ./optimized
check true ./development fewer
exit $failed
