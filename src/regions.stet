// Cuts the grid along the regions' edges into zones of even density, and shares the points among
// them. This is the only part of the tree that's stored.
//
// Every point's position follows from the rules here, so a change to them moves every scatter that
// has regions.

import big { Integer }
import ./binomial
import ./bounds { Bounds }
import ./dice { Dice }
import ./node { Halves, Node }

pub type Density = Int where it >= 0

// A box whose cells are each likely to get a point in proportion to `density`.
pub data Region<n> { bounds: Bounds<n>, density: Density }

// A box that has room for points. Its weight is the sum of its cells' densities, which is exact,
// since a grid can have more cells than any float could count.
type Zone<n> { bounds: Bounds<n>, weight: Integer, layout: Layout<n> }
  claim not @bounds.is_empty() and @weight.value() > 0
  claim if @layout is :divided(lower, upper) {
    @bounds.covers(lower.bounds)
      and @bounds.covers(upper.bounds)
      and lower.bounds.is_before(upper.bounds)
  }

type Layout<n> = even | divided(Zone<n>, Zone<n>)

data Cut { axis: Int, at: Int }

// Returns the root of the tree, or none if no cell may hold a point.
pub fn plant<n>(
  grid: Bounds<n>,
  background: Density,
  regions: [Region<n>],
  total: Int,
  dice: Dice,
) -> Node<n>? {
  require total >= 0

  claim if result is some(root) {
    root.first == 0
      and root.count == total
      and grid.covers(root.bounds)
      and every number in 0..total {
        may_hold(root.position_of(number), grid, regions, background)
      }
  }

  claim (result is not none) == any cell: [Int; n] { may_hold(cell, grid, regions, background) }

  // A cell that no region has gets no points, so a background of zero is left out. As a region, it
  // would win over all of the others.
  var layers = List<Region<n>>()
  if background > 0 { layers.push(Region { bounds: grid, density: background }) }
  layers.extend(regions)
  zone = try survey(grid, layers)
  prove may_hold(zone.first_cell(), grid, regions, background)
  populate(zone, 0, total, dice)
}

// Returns the part of a box that has room for points, if any does.
// allow(deep-input): Each cut halves the edges that run through the box on one axis.
fn survey<n>(bounds: Bounds<n>, regions: [Region<n>]) -> Zone<n>? {
  claim every cell: [Int; n] {
    (result is some(zone) and zone.has(cell)) == may_hold(cell, bounds, regions, 0)
  }

  claim if result is some(zone) { bounds.covers(zone.bounds) }

  claim terminates
  decreases bounds.girth(n)

  visible = visible_in(bounds, regions)
  if visible.any(region => region.density == 0 and region.bounds.covers(bounds)) { return none }
  top = try visible.last_where(region => region.density > 0)
  cut = choose_cut(bounds, visible)
    else return Zone { bounds, weight: volume(bounds).mul_int(top.density), layout: :even }

  (lower_bounds, upper_bounds) = bounds.cut_within(cut.axis, cut.at)
  proof by_parts(bounds, lower_bounds, upper_bounds, visible)
  lower = survey(lower_bounds, visible) else return survey(upper_bounds, visible)
  upper = survey(upper_bounds, visible) else return lower
  Zone.joining(bounds, lower, upper)
}

fn Zone.joining(bounds: Bounds<n>, take lower: Zone<n>, take upper: Zone<n>) -> Zone<n> {
  require bounds.covers(lower.bounds), bounds.covers(upper.bounds)
  require lower.bounds.is_before(upper.bounds)

  claim result.bounds == bounds
  claim every cell: [Int; n] { result.has(cell) == (lower.has(cell) or upper.has(cell)) }

  Zone { bounds, weight: lower.weight.add(upper.weight), layout: :divided(lower, upper) }
}

// Returns the regions that may decide a density in this box. A later region hides an earlier one,
// but nothing hides a zero.
fn visible_in<n>(bounds: Bounds<n>, regions: [Region<n>]) -> List<Region<n>> {
  claim every region in result { region.bounds.overlaps(bounds) }
  claim every cell: [Int; n] {
    may_hold(cell, bounds, result, 0) == may_hold(cell, bounds, regions, 0)
  }

  floor = regions.find_last_where(region => region.bounds.covers(bounds))
  var visible = List<Region<n>>()
  for index, region in regions {
    invariant every kept in visible { regions.has(kept) and kept.bounds.overlaps(bounds) }
    invariant every at in 0..index {
      if regions[at].bounds.overlaps(bounds)
          and (regions[at].density == 0 or at >= (floor else 0)) {
        visible.has(regions[at])
      }
    }

    is_hidden = region.density > 0 and floor is some(covering) and index < covering
    if region.bounds.overlaps(bounds) and not is_hidden { visible.push(region) }
  }

  visible
}

// Returns the middle one of the edges that run through a box, on the axis that has the most of
// them, which keeps the tree shallow. Returns none if there are no such edges.
fn choose_cut<n>(bounds: Bounds<n>, regions: [Region<n>]) -> Cut? {
  claim if result is some(cut) {
    0 <= cut.axis < n and bounds.low[cut.axis] < cut.at < bounds.high[cut.axis]
  }

  claim if result is none {
    every region in regions {
      if region.bounds.overlaps(bounds) { region.bounds.covers(bounds) }
    }
  }

  var best: Cut? = none, most = 0
  for axis in 0..n {
    invariant if best is none {
      most == 0 and every region in regions {
        every done in 0..axis {
          not is_within(region.bounds.low[done], bounds, done)
            and not is_within(region.bounds.high[done], bounds, done)
        }
      }
    }

    var edges = edges_within(bounds, regions, axis)
    if edges.size > most {
      most = edges.size
      edges.sort()
      best = Cut { axis, at: edges[edges.size / 2] }
    }
  }

  best
}

fn edges_within<n>(bounds: Bounds<n>, regions: [Region<n>], axis: Int) -> List<Int> {
  require 0 <= axis < n

  lows = regions.map(region => region.bounds.low[axis])
  highs = regions.map(region => region.bounds.high[axis])
  (lows + highs).filter(edge => is_within(edge, bounds, axis))
}

fn is_within<n>(edge: Int, bounds: Bounds<n>, axis: Int) -> Bool {
  require 0 <= axis < n

  bounds.low[axis] < edge < bounds.high[axis]
}

fn volume<n>(bounds: Bounds<n>) -> Integer {
  require not bounds.is_empty()

  claim result.value() > 0

  var cells = Integer.from_int(1)
  for axis in 0..n { cells = cells.mul(Integer.from_i128(bounds.width(axis))) }
  cells
}

// Returns a node with this many points in a zone. It leaves out any part that gets none.
fn populate<n>(zone: Zone<n>, first: Int, count: Int, dice: Dice) -> Node<n> {
  require 0 <= first, 0 <= count <= Int.max_value() - first

  claim result.first == first and result.count == count and zone.bounds.covers(result.bounds)
  claim every number in first..first + count { zone.has(result.position_of(number)) }

  :divided(lower, upper) = zone.layout else return Node.even(zone.bounds, first, count, dice)
  lower_count = share(dice.fork(0), count, lower, upper)
  if lower_count == count { return populate(lower, first, count, dice.fork(1)) }
  if lower_count == 0 { return populate(upper, first, count, dice.fork(2)) }

  Node.joining(zone.bounds, dice, Halves {
    lower: populate(lower, first, lower_count, dice.fork(1)),
    upper: populate(upper, first + lower_count, count - lower_count, dice.fork(2)),
  })
}

// Draws how many of the points fall in this zone, and not in the other.
fn share<n>(dice: Dice, count: Int, zone: Zone<n>, other: Zone<n>) -> Int {
  claim 0 <= result <= count

  is_lighter = zone.weight.compare(other.weight) <= 0
  lighter = if is_lighter { zone.weight } else { other.weight }
  both = zone.weight.add(other.weight)

  // So the exact quotient is in range, and only a fault in the division could fail the checks.
  prove 0 < 2 * lighter.value() <= both.value()
  chance = lighter.divide_to_float(both) else bad_quotient()
  if not (0.0 <= chance <= 0.5) { bad_quotient() }
  drawn = binomial.draw(dice, count, chance)
  if is_lighter { drawn } else { count - drawn }
}

// big makes no claim about `divide_to_float`, so no proof can rule this out.
pub fn bad_quotient() -> never { panic("the lighter zone's chance is from 0 to a half") }

// The claims are written in terms of these definitions, which are never compiled.

// Whether a cell is on the grid and has a positive density. No zero region may have it, and without
// a background, some other region must.
pub spec fn may_hold<n>(
  cell: [Int; n],
  grid: Bounds<n>,
  regions: [Region<n>],
  background: Int,
) -> Bool {
  opaque

  grid.has(cell)
    and (every region in regions { region.density > 0 or not region.bounds.has(cell) })
    and (background > 0 or any region in regions { region.bounds.has(cell) })
}

spec fn Zone.has(self, position: [Int; n]) -> Bool {
  match @layout {
    :even => @bounds.has(position)
    :divided(lower, upper) => lower.has(position) or upper.has(position)
  }
}

spec fn Zone.first_cell(self) -> [Int; n] {
  claim @has(result)

  match @layout {
    :even => @bounds.low
    :divided(lower, _) => lower.first_cell()
  }
}

proof fn by_parts<n>(whole: Bounds<n>, lower: Bounds<n>, upper: Bounds<n>, regions: [Region<n>]) {
  require every cell: [Int; n] { whole.has(cell) == (lower.has(cell) or upper.has(cell)) }

  claim every cell: [Int; n] {
    may_hold(cell, whole, regions, 0)
      == (may_hold(cell, lower, regions, 0) or may_hold(cell, upper, regions, 0))
  }
}
