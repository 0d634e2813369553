// Boxes that wrap around the grid's edges.

import ./bounds { Bounds }
import ./node { Node }
import ./shape { Shape }

// The coordinates from `low` up to `high` on one axis. If `high` is the lower, the arc goes off the
// end of the grid and comes back in at the start, so it has all but those from `high` up to `low`.
type Arc { low: Int, high: Int }

// Returns the coordinates of the grid that a box lands on, along one axis.
fn Arc.new<n>(box: Bounds<n>, grid: Bounds<n>, axis: Int) -> Arc {
  require 0 <= axis < n

  length = i128(box.width(axis))
  lap = i128(grid.width(axis))
  if length >= lap { return Arc { low: grid.low[axis], high: grid.high[axis] } }

  low = grid.low[axis] + (i128(box.low[axis]) - grid.low[axis]).floor_mod(lap)
  end = low + length
  Arc { low: Int(low), high: Int(if end > grid.high[axis] { end - lap } else { end }) }
}

// Which side of an end a point falls on is hard to predict, so there's no branch on that.
inline fn Arc.has(self, at: Int) -> Bool {
  if @high < @low { (at < @high) | (@low <= at) } else { (@low <= at) & (at < @high) }
}

inline fn Arc.overlaps(self, low: Int, high: Int) -> Bool {
  if @high < @low { low < @high or @low < high } else { max(@low, low) < min(@high, high) }
}

inline fn Arc.covers(self, low: Int, high: Int) -> Bool {
  if @high < @low { high <= @high or @low <= low } else { @low <= low and high <= @high }
}

// The cells of the grid that a box lands on. A box may fall into 2^n pieces, but as one shape they
// take one search, which finds their points in order of number.
pub type WrappedBox<n> { arcs: [Arc; n] }

// As a method, importers could call this too.
pub fn wrap<n>(box: Bounds<n>, grid: Bounds<n>) -> WrappedBox<n> {
  var arcs = [Arc { low: 0, high: 0 }; n]
  for axis in 0..n { arcs[axis] = Arc(box, grid, axis) }
  WrappedBox { arcs }
}

pub WrappedBox<n> is Shape<n> {
  inline fn has(self, position: [Int; n]) -> Bool {
    n.all_below(axis => @arcs[axis].has(position[axis]))
  }

  inline fn may_overlap(self, box: Bounds<n>) -> Bool {
    n.all_below(axis => @arcs[axis].overlaps(box.low[axis], box.high[axis]))
  }

  inline fn covers(self, box: Bounds<n>) -> Bool {
    n.all_below(axis => @arcs[axis].covers(box.low[axis], box.high[axis]))
  }

  // As for an ordinary box, it only draws the coordinates that could be outside.
  inline fn has_point(self, leaf: Node<n>, number: Int) -> Bool {
    var is_inside = true
    for axis, arc in @arcs {
      if arc.covers(leaf.bounds.low[axis], leaf.bounds.high[axis]) { continue }
      is_inside &= arc.has(leaf.coordinate(number, axis))
    }

    is_inside
  }
}
