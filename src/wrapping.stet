// Boxes that wrap around the grid's edges.

import ./bounds { Bounds }
import ./node { Node }
import ./shape { Shape }

// The coordinates from `low` up to `high` on one axis. If `high` is the lower, the arc goes off the
// end of the grid and comes back in at the start, so it has all but those from `high` up to `low`.
type Arc { low: Int, high: Int }

// Returns the coordinates of the grid that a box lands on, along one axis.
fn Arc.new<n>(box: Bounds<n>, grid: Bounds<n>, axis: Int) -> Arc {
  require 0 <= axis < n

  claim every at in grid.low[axis]..grid.high[axis] {
    result.has(at) == reaches(box, grid, axis, at)
  } by {
    by_distance_ahead(box, grid, axis, at)
  }

  length = i128(box.width(axis))
  lap = i128(grid.width(axis))
  if length >= lap { return Arc { low: grid.low[axis], high: grid.high[axis] } }

  low = grid.low[axis] + (i128(box.low[axis]) - grid.low[axis]).floor_mod(lap)
  end = low + length
  Arc { low: Int(low), high: Int(if end > grid.high[axis] { end - lap } else { end }) }
}

// Which side of an end a point falls on is hard to predict, so there's no branch on that.
inline fn Arc.has(self, at: Int) -> Bool {
  if @high < @low { (at < @high) | (@low <= at) } else { (@low <= at) & (at < @high) }
}

inline fn Arc.overlaps(self, low: Int, high: Int) -> Bool {
  if @high < @low { low < @high or @low < high } else { max(@low, low) < min(@high, high) }
}

inline fn Arc.covers(self, low: Int, high: Int) -> Bool {
  if @high < @low { high <= @high or @low <= low } else { @low <= low and high <= @high }
}

// The cells of the grid that a box lands on. A box may fall into 2^n pieces, but as one shape they
// take one search, which finds their points in order of number.
pub type WrappedBox<n> { arcs: [Arc; n] }

// Returns the cells of the grid that a box lands on when it wraps. This isn't `WrappedBox.new`,
// since importers can call a public type's methods.
pub fn wrap<n>(box: Bounds<n>, grid: Bounds<n>) -> WrappedBox<n> {
  claim every cell: [Int; n] {
    if grid.has(cell) { result.has(cell) == lands_on(box, grid, cell) }
  }

  var arcs = [Arc { low: 0, high: 0 }; n]
  for axis in 0..n {
    invariant every done in 0..axis {
      every at in grid.low[done]..grid.high[done] {
        arcs[done].has(at) == reaches(box, grid, done, at)
      }
    }

    arcs[axis] = Arc(box, grid, axis)
  }

  WrappedBox { arcs }
}

pub WrappedBox<n> is Shape<n> {
  inline fn has(self, position: [Int; n]) -> Bool {
    n.all_below(axis => @arcs[axis].has(position[axis]))
  }

  inline fn may_overlap(self, box: Bounds<n>) -> Bool {
    for axis, arc in @arcs {
      if not arc.overlaps(box.low[axis], box.high[axis]) { return false }
    }

    true
  }

  inline fn covers(self, box: Bounds<n>) -> Bool {
    for axis, arc in @arcs {
      if not arc.covers(box.low[axis], box.high[axis]) { return false }
    }

    true
  }

  // As for an ordinary box, it only draws the coordinates that could be outside.
  inline fn has_point(self, leaf: Node<n>, number: Int) -> Bool {
    claim result == @has(leaf.point(number).position)

    var is_inside = true
    for axis, arc in @arcs {
      if arc.covers(leaf.bounds.low[axis], leaf.bounds.high[axis]) { continue }
      is_inside &= arc.has(leaf.coordinate(number, axis))
    }

    is_inside
  }
}

// The claims are written in terms of these definitions, which are never compiled.

// Whether one of a box's cells comes back in at this cell of the grid.
pub spec fn lands_on<n>(box: Bounds<n>, grid: Bounds<n>, cell: [Int; n]) -> Bool {
  every axis in 0..n { reaches(box, grid, axis, cell[axis]) }
}

// The same, for the coordinates on one axis.
spec fn reaches<n>(box: Bounds<n>, grid: Bounds<n>, axis: Int, at: Int) -> Bool {
  0 <= axis < n and any from in box.low[axis]..box.high[axis] {
    back_in(from, grid.low[axis], grid.high[axis]) == at
  }
}

// Where a coordinate comes back in, on a grid from `low` to `high`.
spec fn back_in(at: Int, low: Int, high: Int) -> Int {
  if low < high { low + (at - low).floor_mod(high - low) } else { at }
}

// Whether a box has moved forward by the grid's width on some axes, and not at all on the rest.
pub spec fn is_moved_by_a_lap<n>(box: Bounds<n>, moved: Bounds<n>, grid: Bounds<n>) -> Bool {
  every axis in 0..n {
    moved.high[axis] - moved.low[axis] == box.high[axis] - box.low[axis]
      and (moved.low[axis] == box.low[axis] or moved.low[axis] == box.low[axis] + grid.width(axis))
  }
}

pub proof fn on_the_grid<n>(box: Bounds<n>, grid: Bounds<n>, cell: [Int; n]) {
  require grid.covers(box), grid.has(cell)

  claim lands_on(box, grid, cell) == box.has(cell)

  prove every axis in 0..n {
    reaches(box, grid, axis, cell[axis]) == (box.low[axis] <= cell[axis] < box.high[axis])
  } by {
    by_distance_ahead(box, grid, axis, cell[axis])
  }
}

pub proof fn a_lap_on<n>(box: Bounds<n>, moved: Bounds<n>, grid: Bounds<n>, cell: [Int; n]) {
  require is_moved_by_a_lap(box, moved, grid), grid.has(cell)

  claim lands_on(moved, grid, cell) == lands_on(box, grid, cell)

  prove every axis in 0..n {
    reaches(moved, grid, axis, cell[axis]) == reaches(box, grid, axis, cell[axis])
  } by {
    lap = grid.high[axis] - grid.low[axis]
    stepping(box.low[axis] - grid.low[axis], lap, lap)
    by_distance_ahead(box, grid, axis, cell[axis])
    by_distance_ahead(moved, grid, axis, cell[axis])
  }
}

// A box reaches a coordinate if it's longer than the way round to there from its low edge.
proof fn by_distance_ahead<n>(box: Bounds<n>, grid: Bounds<n>, axis: Int, at: Int) {
  require 0 <= axis < n, grid.low[axis] <= at < grid.high[axis]

  spec lap = grid.high[axis] - grid.low[axis]
  spec start = back_in(box.low[axis], grid.low[axis], grid.high[axis])
  spec ahead = if at >= start { at - start } else { at + lap - start }

  claim reaches(box, grid, axis, at) == (ahead < box.high[axis] - box.low[axis])

  first_reached(box.low[axis], ahead, grid.low[axis], grid.high[axis], at)
}

// Going forward from a coordinate, the first that comes back in at `at` is this far ahead.
proof fn first_reached(from: Int, ahead: Int, low: Int, high: Int, at: Int) {
  require low <= at < high, 0 <= ahead < high - low
  require back_in(from, low, high) + ahead == at
    or back_in(from, low, high) + ahead == at + high - low

  claim back_in(from + ahead, low, high) == at by { stepping(from - low, ahead, high - low) }
  claim every nearer in from..from + ahead { back_in(nearer, low, high) != at }
}

proof fn stepping(from: Int, step: Int, lap: Int) {
  require 0 <= step <= lap, lap > 0

  spec end = from.floor_mod(lap) + step

  claim (from + step).floor_mod(lap) == if end < lap { end } else { end - lap }
}
