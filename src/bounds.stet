// Boxes of cells on a grid with `n` axes.

// The cells from `low` up to `high` on each axis, including `low` and not `high`, so boxes that
// touch share no cell. It's empty unless `low` is less than `high` on every axis.
pub data Bounds<n> { low: [Int; n], high: [Int; n] }

pub fn Bounds.is_empty(self) -> Bool { n.any_below(axis => @low[axis] >= @high[axis]) }

pub fn Bounds.has(self, position: [Int; n]) -> Bool {
  n.all_below(axis => @low[axis] <= position[axis] < @high[axis])
}

// Whether the two share a cell.
pub fn Bounds.overlaps(self, other: Bounds<n>) -> Bool {
  n.all_below(axis => max(@low[axis], other.low[axis]) < min(@high[axis], other.high[axis]))
}

// Whether none of the other box's edges is outside this one's.
pub fn Bounds.covers(self, other: Bounds<n>) -> Bool {
  n.all_below(axis => @low[axis] <= other.low[axis] and other.high[axis] <= @high[axis])
}

// Whether this box ends, on some axis, no later than the other begins.
internal fn Bounds.is_before(self, other: Bounds<n>) -> Bool {
  n.any_below(axis => @high[axis] <= other.low[axis])
}

// Returns the cells whose coordinate on this axis is less than `at`, and then the rest. A part
// with no cells may be any empty box.
pub fn Bounds.cut(self, axis: Int, at: Int) -> (Bounds<n>, Bounds<n>) {
  require 0 <= axis < n

  claim every cell: [Int; n] {
    result.0.has(cell) == (@has(cell) and cell[axis] < at)
      and result.1.has(cell) == (@has(cell) and cell[axis] >= at)
  }

  // A part that the cut takes nothing from is the box itself.
  claim if at >= @high[axis] { result.0 == self }
  claim if at <= @low[axis] { result.1 == self }

  // A cut between the box's edges only moves one edge of each part, even if a part has no cells.
  claim if @low[axis] <= at <= @high[axis] {
    result.0.low == @low and result.1.high == @high and every other in 0..n {
      result.0.high[other] == (if other == axis { at } else { @high[other] })
        and result.1.low[other] == (if other == axis { at } else { @low[other] })
    }
  }

  if @low[axis] > @high[axis] { return (self, self) }
  @cut_within(axis, at.clamp(@low[axis], @high[axis]))
}

// The same, for a cut between the box's edges, which spares a query those tests at each node.
internal fn Bounds.cut_within(self, axis: Int, at: Int) -> (Bounds<n>, Bounds<n>) {
  require 0 <= axis < n, @low[axis] <= at <= @high[axis]

  claim result.0.girth(n) == @girth(n) - (@high[axis] - at)
  claim result.1.girth(n) == @girth(n) - (at - @low[axis])

  var lower = self, upper = self
  lower.high[axis] = at
  upper.low[axis] = at
  proof changing_one_axis(self, lower, axis, n)
  proof changing_one_axis(self, upper, axis, n)
  (lower, upper)
}

// Returns the number of cells along an axis, which may be too many for an Int. It's 0 if the box is
// flat or inside out on that axis, whatever it is on the others.
pub fn Bounds.width(self, axis: Int) -> u64 {
  require 0 <= axis < n

  claim result == max(0, @high[axis] - @low[axis])

  if @low[axis] > @high[axis] { 0 } else { @span(axis) }
}

// The same, for an axis that isn't inside out, which spares a query that test at each node.
internal fn Bounds.span(self, axis: Int) -> u64 {
  require 0 <= axis < n, @low[axis] <= @high[axis]

  u64(i128(@high[axis]) - @low[axis])
}

// The sum of the box's widths, on all of its axes or on the first few.
pub spec fn Bounds.girth(self, axes: Int) -> Int {
  claim result >= 0

  if axes <= 0 or axes > n {
    0
  } else {
    @girth(axes - 1) + max(0, @high[axes - 1] - @low[axes - 1])
  }
}

pub proof fn covering<n>(outer: Bounds<n>, inner: Bounds<n>, axes: Int) {
  require outer.covers(inner), 0 <= axes <= n

  claim inner.girth(axes) <= outer.girth(axes)

  if axes > 0 { covering(outer, inner, axes - 1) }
}

// The prover can unroll a girth over a few axes, but needs this for many.
proof fn changing_one_axis<n>(before: Bounds<n>, after: Bounds<n>, axis: Int, axes: Int) {
  require 0 <= axis < n, 0 <= axes <= n
  require every other in 0..n {
    other == axis
      or (before.low[other] == after.low[other] and before.high[other] == after.high[other])
  }

  spec growth =
    max(0, after.high[axis] - after.low[axis]) - max(0, before.high[axis] - before.low[axis])

  claim after.girth(axes) == before.girth(axes) + if axis < axes { growth } else { 0 }

  if axes > 0 { changing_one_axis(before, after, axis, axes - 1) }
}
