// The tree that divides the points among smaller and smaller boxes. Only the nodes that are cut
// along a region's edge are stored, and every other can work out its own halves.
//
// Every point's position follows from the rules here, so a change to them moves every scatter.

import ./binomial
import ./bounds { Bounds, covering }
import ./dice { Dice }

// A node with this few points places them directly, which is as random as halving it further, and
// much faster.
const max_placed = 16

// A box with `count` points in it, which are numbered from `first`.
pub type Node<n> {
  pub readonly bounds: Bounds<n>,
  pub readonly first: Int,
  pub readonly count: Int,
  dice: Dice,
  next_axis: Int,
  stored: Frozen<Halves<n>>? = none,
}
  claim 0 <= @first and 0 <= @count and @first + @count <= Int.max_value()
  claim @count == 0 or not @bounds.is_empty()
  claim 0 <= @next_axis <= n
  claim if @stored is some(halves) {
    halves.value.divide(@bounds, @first, @count) and 0 < halves.lower.count < @count
  }

pub data Point<n> { number: Int, position: [Int; n] }
pub data Halves<n> { lower: Node<n>, upper: Node<n> }

// Returns a node whose points are each as likely to be in one of its cells as in another.
pub fn Node.even(bounds: Bounds<n>, first: Int, count: Int, dice: Dice) -> Node<n> {
  require 0 <= first, 0 <= count <= Int.max_value() - first, count == 0 or not bounds.is_empty()

  Node { bounds, first, count, dice, next_axis: 0 }
}

// Returns a node whose points have been divided already.
pub fn Node.joining(bounds: Bounds<n>, dice: Dice, take halves: Halves<n>) -> Node<n> {
  require halves.lower.count > 0, halves.upper.count > 0, halves.upper.first == halves.lower.end()
  require bounds.covers(halves.lower.bounds), bounds.covers(halves.upper.bounds)
  require halves.lower.bounds.is_before(halves.upper.bounds)

  first = halves.lower.first
  count = halves.lower.count + halves.upper.count
  Node { bounds, first, count, dice, next_axis: 0, stored: Frozen.of(halves) }
}

// Returns the number after that of its last point.
pub fn Node.end(self) -> Int { @first + @count }

// Divides the node's points between two halves of its box. Returns none for a leaf, which has a few
// points, or any number in a single cell.
pub fn Node.halves(self) -> Halves<n>? {
  claim if result is some(halves) {
    halves.divide(@bounds, @first, @count)
      and halves.lower.extent() < @extent()
      and halves.upper.extent() < @extent()
  }

  claim never panics
  claim terminates

  if @stored is some(halves) {
    // Each half has fewer points and no wider a box, so its extent is smaller.
    proof covering(@bounds, halves.lower.bounds, n)

    // The same goes for the other.
    proof covering(@bounds, halves.upper.bounds, n)
    return halves.value
  }

  // On a line, halving down to single points is what puts their numbers in order of position.
  if @count <= (if n == 1 { 1 } else { max_placed }) { return none }

  axis = try @axis_to_cut()
  width = @bounds.span(axis)
  (lower, upper) = @bounds.cut_within(axis, @bounds.low[axis] + Int(width / 2))
  lower_count = binomial.draw(@dice.fork(0), @count, lower_share(width))
  next_axis = axis + 1
  Halves {
    lower: Node {
      bounds: lower,
      first: @first,
      count: lower_count,
      dice: @dice.fork(1),
      next_axis,
    },
    upper: Node {
      bounds: upper,
      first: @first + lower_count,
      count: @count - lower_count,
      dice: @dice.fork(2),
      next_axis,
    },
  }
}

// Returns `F64(width / 2) / F64(width)`, to the last bit. The prover only follows an Int into a
// float, so a larger width is halved first. Keeping its lowest bit makes it round the same way.
fn lower_share(width: u64) -> F64 {
  require width > 1

  claim 0.0 <= result <= binomial.max_chance

  half = Int(width / 2)
  if Int.of(width) is some(whole) { return F64(half) / F64(whole) }
  F64(half) / F64(half | Int(width % 2)) / 2.0
}

// The axes take turns. Always cutting the longest would let a box's edge run through every leaf of
// a long, thin grid.
fn Node.axis_to_cut(self) -> Int? {
  require @count > 0

  claim if result is some(axis) { 0 <= axis < n and @bounds.high[axis] - @bounds.low[axis] > 1 }

  for turn in 0..n {
    axis = (@next_axis + turn) % n
    if @bounds.span(axis) > 1 { return axis }
  }

  none
}

// Returns one of a leaf's points.
pub fn Node.point(self, number: Int) -> Point<n> {
  require @first <= number < @end()

  claim result.number == number and @bounds.has(result.position)
  claim every axis in 0..n { result.position[axis] == @coordinate(number, axis) }
  claim never panics

  var position = @bounds.low
  for axis in 0..n { position[axis] = @coordinate(number, axis) }
  Point { number, position }
}

// Whether one of a leaf's points is in a box. It's faster than `point`, since it only draws the
// coordinates that could be outside.
pub inline fn Node.places_in(self, number: Int, box: Bounds<n>) -> Bool {
  require @first <= number < @end()

  claim result == box.has(@point(number).position)

  var is_inside = true
  for axis in 0..n {
    if box.low[axis] <= @bounds.low[axis] and @bounds.high[axis] <= box.high[axis] { continue }

    // This has no branch, since the answer is hard to predict.
    at = @coordinate(number, axis)
    is_inside &= (box.low[axis] <= at) & (at < box.high[axis])
  }

  is_inside
}

// Returns one coordinate of one of a leaf's points.
pub inline fn Node.coordinate(self, number: Int, axis: Int) -> Int {
  @dice.pick(number *% n +% axis, @bounds.low[axis], @bounds.high[axis])
}

// Assigns another node to this one, a field at a time. A plain assignment copies wide blocks, which
// stalls the processor if the fields have only just been written. That slows a count by anything
// from a few percent to a quarter, depending on the code around it.
pub inline fn Node.become(edit self, other: Node<n>) {
  claim identical(self, other)

  for axis in 0..n {
    @bounds.low[axis] = other.bounds.low[axis]
    @bounds.high[axis] = other.bounds.high[axis]
  }

  @first = other.first
  @count = other.count
  @dice = other.dice
  @next_axis = other.next_axis
  @stored = other.stored
}

// Returns the position of one of the node's points, by descending to its leaf.
pub fn Node.locate(self, number: Int) -> [Int; n] {
  require @first <= number < @end()

  claim result == @position_of(number)
  claim terminates

  var node = self
  while node.halves() is some(halves) {
    invariant node.first <= number < node.end() and node.position_of(number) == @position_of(number)
    decreases node.extent()

    node = if number < halves.lower.end() { halves.lower } else { halves.upper }
  }

  node.point(number).position
}

// The claims are written in terms of these definitions, which are never compiled.

// Whether the halves are inside a box and in order, and share out these numbers with none lost or
// repeated.
pub spec fn Halves.divide(self, bounds: Bounds<n>, first: Int, count: Int) -> Bool {
  @lower.first == first
    and @upper.first == first + @lower.count
    and @lower.count + @upper.count == count
    and bounds.covers(@lower.bounds)
    and bounds.covers(@upper.bounds)
    and @lower.bounds.is_before(@upper.bounds)
}

// A measure that's smaller for each half than for its node, so that every descent ends.
pub spec fn Node.extent(self) -> Int {
  claim result >= 0

  @count + @bounds.girth(n)
}

// How many nodes a tree has, which is the most that a step could visit in it.
pub spec fn nodes_in<n>(node: Node<n>) -> Int {
  claim result > 0
  decreases node.extent()

  halves = node.halves() else return 1
  1 + nodes_in(halves.lower) + nodes_in(halves.upper)
}

// Where one of the node's points is.
pub spec fn Node.position_of(self, number: Int) -> [Int; n] {
  claim if @first <= number < @end() { @bounds.has(result) }
  decreases @extent()

  if number < @first or number >= @end() { return @bounds.low }
  halves = @halves() else return @point(number).position
  if number < halves.upper.first {
    halves.lower.position_of(number)
  } else {
    halves.upper.position_of(number)
  }
}

// On a line, no point is beyond one with a higher number.
pub proof fn in_order<n>(node: Node<n>) {
  claim if n == 1 {
    every later in node.first..node.end() {
      every earlier in node.first..later {
        node.position_of(earlier)[0] <= node.position_of(later)[0]
      }
    }
  }

  decreases node.extent()

  halves = node.halves() else return
  in_order(halves.lower)
  in_order(halves.upper)
}
