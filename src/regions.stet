// Cuts the grid along the regions' edges into zones of even density, and shares the points among
// them. This is the only part of the tree that's stored.
//
// Every point's position follows from the rules here, so a change to them moves every scatter that
// has regions.

import big { Integer }
import ./binomial
import ./bounds { Bounds }
import ./dice { Dice }
import ./node { Halves, Node }

pub type Density = Int where it >= 0

// A box whose cells are each likely to get a point in proportion to `density`.
pub data Region<n> { bounds: Bounds<n>, density: Density }

// A box that has room for points. Its weight is the sum of its cells' densities, which is exact,
// since a grid can have more cells than any float could count.
type Zone<n> { bounds: Bounds<n>, weight: Integer, layout: Layout<n> }
type Layout<n> = even | divided(Zone<n>, Zone<n>)

data Cut { axis: Int, at: Int }

// Returns the root of the tree, or none if no cell may hold a point.
pub fn plant<n>(
  grid: Bounds<n>,
  background: Density,
  regions: [Region<n>],
  total: Int,
  dice: Dice,
) -> Node<n>? {
  // A cell that no region has gets no points, so a background of zero is left out. As a region, it
  // would win over all of the others.
  var layers = List<Region<n>>()
  if background > 0 { layers.push(Region { bounds: grid, density: background }) }
  layers.extend(regions)
  populate(try survey(grid, layers), 0, total, dice)
}

// Returns the part of a box that has room for points, if any does.
fn survey<n>(bounds: Bounds<n>, regions: [Region<n>]) -> Zone<n>? {
  visible = visible_in(bounds, regions)
  if visible.any(region => region.density == 0 and region.bounds.covers(bounds)) { return none }
  top = try visible.last_where(region => region.density > 0)
  cut = choose_cut(bounds, visible)
    else return Zone { bounds, weight: volume(bounds).mul_int(top.density), layout: :even }

  (lower_bounds, upper_bounds) = bounds.cut(cut.axis, cut.at)
  lower = survey(lower_bounds, visible) else return survey(upper_bounds, visible)
  upper = survey(upper_bounds, visible) else return lower
  Zone { bounds, weight: lower.weight.add(upper.weight), layout: :divided(lower, upper) }
}

// Returns the regions that may decide a density in this box. A later region hides an earlier one,
// but nothing hides a zero.
fn visible_in<n>(bounds: Bounds<n>, regions: [Region<n>]) -> List<Region<n>> {
  floor = regions.find_last_where(region => region.bounds.covers(bounds))
  var visible = List<Region<n>>()
  for index, region in regions {
    is_hidden = region.density > 0 and floor is some(covering) and index < covering
    if region.bounds.overlaps(bounds) and not is_hidden { visible.push(region) }
  }

  visible
}

// Returns the middle one of the edges that run through a box, on the axis that has the most of
// them, which keeps the tree shallow. Returns none if there are no such edges.
fn choose_cut<n>(bounds: Bounds<n>, regions: [Region<n>]) -> Cut? {
  var best: Cut? = none, most = 0
  for axis in 0..n {
    var edges = List<Int>()
    for region in regions {
      for edge in [region.bounds.low[axis], region.bounds.high[axis]] {
        if bounds.low[axis] < edge < bounds.high[axis] { edges.push(edge) }
      }
    }

    if edges.size > most {
      most = edges.size
      edges.sort()
      best = Cut { axis, at: edges[edges.size / 2] }
    }
  }

  best
}

fn volume<n>(bounds: Bounds<n>) -> Integer {
  var cells = Integer.from_int(1)
  for axis in 0..n { cells = cells.mul(Integer.from_i128(bounds.width(axis))) }
  cells
}

// Returns a node with this many points in a zone. It leaves out any part that gets none.
fn populate<n>(zone: Zone<n>, first: Int, count: Int, dice: Dice) -> Node<n> {
  :divided(lower, upper) = zone.layout else return Node.even(zone.bounds, first, count, dice)
  lower_count = share(dice.fork(0), count, lower.weight, upper.weight)
  if lower_count == count { return populate(lower, first, count, dice.fork(1)) }
  if lower_count == 0 { return populate(upper, first, count, dice.fork(2)) }

  Node.joining(zone.bounds, dice, Halves {
    lower: populate(lower, first, lower_count, dice.fork(1)),
    upper: populate(upper, first + lower_count, count - lower_count, dice.fork(2)),
  })
}

// Draws how many of the points fall in a part with this weight, and not in the other part.
fn share(dice: Dice, count: Int, weight: Integer, other: Integer) -> Int {
  is_lighter = weight.compare(other) <= 0
  lighter = if is_lighter { weight } else { other }
  chance = lighter.divide_to_float(weight.add(other)) else panic("a zone's weight is positive")
  drawn = binomial.draw(dice, count, chance)
  if is_lighter { drawn } else { count - drawn }
}
