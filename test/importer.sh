#!/bin/sh
# A program that imports the package has to prove its `proved require` lines again, for its own
# number of axes. This checks that one can, with a number that proved.stet doesn't try.
set -eu

package=$PWD
scratch=$(mktemp -d)
trap 'rm -rf "$scratch"' EXIT

stet new "$scratch/user" tool empty
cd "$scratch/user"
rm -f src/*.tests
stet add "$package" vast/scatter

cat > src/main.stet <<'END'
import vast/scatter { Bounds, Listing, Region, Scan, Scatter, WrappingListing }

fn main() {
  grid = Bounds { low: [0; 4], high: [1000; 4] }
  core = Bounds { low: [100; 4], high: [900; 4] }
  var stars = Scatter.new(42, grid, 1000, [Region { bounds: core, density: 50 }])
  for star in stars.nearest([7; 4], 3) { _ = stars.remove(star.number) }
  _ = (stars.restore(1), stars.position(1), stars.nth(core, 1))
  (near, far) = core.cut(3, stars.remaining())
  _ = (near.width(3), far.is_empty(), near.has(core.low), near.overlaps(far), core.covers(far))
  in_core: Listing<4> = stars.points(core)
  Console.print("{(take in_core).count()} {stars.count(core)} {stars.remaining()}")

  view = Bounds { low: [-300; 4], high: [300; 4] }
  in_view: WrappingListing<4> = stars.points_wrapping(view)
  _ = stars.nth_wrapping(view, 1)
  Console.print("{(take in_view).count()} {stars.count_wrapping(view)}")

  shell = Scan { centre: [500; 4], radius: 400, inner_radius: 100 }
  _ = (shell.has(core.low), stars.nth_within(shell, 1))
  Console.print("{stars.points_within(shell).count()} {stars.count_within(shell)}")
  Console.print("{stars.outward([7; 4]).count()} {stars.outward([7; 4], after: 5).count()}")
}
END

stet prove
