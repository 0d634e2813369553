// An exact number of random points on an enormous grid, of which none is stored.

pub module

import ./src/bounds
import ./src/branch { Branch }
import ./src/counting
import ./src/dice { Dice }
import ./src/indexing
import ./src/listing
import ./src/nearest
import ./src/node { Node }
import ./src/outward
import ./src/ranking
import ./src/regions { bad_quotient, may_hold, plant }
import ./src/removals
import ./src/scan
import ./src/selection
import ./src/wrapping { wrap }

// A weight that's relative to the other densities. Zero means no points at all.
pub type Density = regions.Density

// The cells from `low` up to `high` on each axis, including `low` and not `high`.
pub type Bounds<n> = bounds.Bounds<n>

// The cells that are at most `radius` from `centre` in a straight line, and more than
// `inner_radius` from it if you give one, such as `Scan { centre: [0, 0], radius: 500 }`.
pub type Scan<n> = scan.Scan<n>

// A point's `number` and its `position`.
pub type Point<n> = node.Point<n>

// A box with its own `density`, such as `Region { bounds: core, density: 50 }`.
pub type Region<n> = regions.Region<n>

// An iterator over the points in a box.
pub type Listing<n> = listing.Listing<n, Bounds<n>>

// An iterator over the points in a box that wraps.
pub type WrappingListing<n> = listing.Listing<n, WrappedBox<n>>

// What such an iterator keeps of its box. No call takes or returns one. It's only public because
// `WrappingListing` names it, and Stet doesn't let a public call's result name a private type.
pub type WrappedBox<n> = wrapping.WrappedBox<n>

// An iterator over the points in a scan.
pub type ScanListing<n> = listing.Listing<n, Scan<n>>

// An iterator over points, with the nearest to a target first.
pub type Outward<n> = outward.Outward<n>

pub type Count = Int where it >= 0

// There are points to place, and no cell that may hold one.
pub data NoRoom {}

NoRoom is Shown {
  fn text(self) -> Text { "no cell of the grid may hold a point" }
}

// Points on a grid with `n` axes. They're numbered from 0, and several may share a cell.
pub type Scatter<n> {
  pub readonly grid: Bounds<n>,
  // The numbers of the points that have been removed, in ascending order. To save a scatter, keep
  // these and the arguments of `new`.
  pub readonly removed: List<Int> = [],
  root: Node<n>,
}
  claim @root.first == 0 and removals.fit(@removed, 0, @root.count)
  claim @grid.covers(@root.bounds)

// Defines `total` points, each of which falls on the grid independently of the others.
//
// A cell's chance of getting a point is in proportion to its density. That's zero if any region of
// zero density has the cell. Otherwise it's that of the last region that has it, or `background` if
// none does.
pub fn Scatter.new(
  seed: Int,
  grid: Bounds<n>,
  total: Count,
  regions: [Region<n>] = [],
  background: Density = 1,
) -> Scatter<n> fails NoRoom {
  claim if succeeds {
    result.grid == grid and result.total() == total and result.removed.is_empty()
  }

  // It only fails if there are points to place, and no cell of the grid may hold one.
  claim fails
    == (total > 0 and not any cell: [Int; n] { may_hold(cell, grid, regions, background) })

  // Every point is on the grid, and none is in a region of zero density.
  claim if succeeds {
    every number in 0..total {
      grid.has(result.position_of(number)) and every region in regions {
        region.density > 0 or not region.bounds.has(result.position_of(number))
      }
    }
  }

  // With a background of zero, every point is in a region of positive density.
  claim if succeeds and background == 0 {
    every number in 0..total {
      any region in regions {
        region.density > 0 and region.bounds.has(result.position_of(number))
      }
    }
  }

  // On a line, the numbers are in order of position.
  claim if succeeds and n == 1 {
    every later in 0..total {
      every earlier in 0..later {
        result.position_of(earlier)[0] <= result.position_of(later)[0]
      }
    }
  }

  claim never panics except ["deep recursion", bad_quotient]
  claim terminates

  dice = Dice.new(seed)
  if total == 0 { return Scatter { grid, root: Node.even(grid, 0, 0, dice) } }
  root = plant(grid, background, regions, total, dice) else fail NoRoom {}
  proof node.in_order(root)
  Scatter { grid, root }
}

// Returns how many points were defined, including any that have been removed.
pub fn Scatter.total(self) -> Int {
  claim never panics
  claim terminates

  @root.count
}

// Returns how many points are left.
pub fn Scatter.remaining(self) -> Int {
  claim result == @numbers_in(@grid).size
  claim never panics
  claim terminates

  proof selection.all_if_covered(Branch(@root, @removed), @grid)
  @total() - @removed.size
}

// Whether a point has this number, and hasn't been removed.
pub fn Scatter.has(self, number: Int) -> Bool {
  claim result == (0 <= number < @total() and not @removed.has(number))
  claim never panics
  claim terminates

  0 <= number < @total() and not removals.has(@removed, number)
}

// Returns where a point is, or none if it was removed or never existed.
pub fn Scatter.position(self, number: Int) -> [Int; n]? {
  claim (result is not none) == @has(number)
  claim if result is some(position) { position == @position_of(number) }
  claim never panics
  claim terminates

  if @has(number) { @root.locate(number) } else { none }
}

// Returns how many points are in a box, which may reach beyond the grid.
pub fn Scatter.count(self, box: Bounds<n>) -> Int {
  claim result == @numbers_in(box).size
  claim never panics
  claim terminates

  counting.count(Branch(@root, @removed), box)
}

// Goes through the points in a box, in order of number. It works them out as it goes, so the box
// may hold any number of them. To resume a listing, pass the number after the last one that you
// saw.
pub fn Scatter.points(self, box: Bounds<n>, first: Int = 0) -> Listing<n> {
  claim result.remaining().map(point => point.number) == @numbers_from(box, max(first, 0))
  claim every point in result.remaining() { point.position == @position_of(point.number) }
  claim never panics
  claim terminates

  proof listing.are_selected(@root, @removed, box, max(first, 0))
  listing.start(Branch(@root, @removed), box, first)
}

// Returns the point at this index of a box's listing, counting from 0, or none if there isn't one.
// It takes about as long as `count` at most, however large the index is.
pub fn Scatter.nth(self, box: Bounds<n>, index: Int) -> Point<n>? {
  claim (result is not none) == (0 <= index < @numbers_in(box).size)
  claim if result is some(point) {
    point.number == @numbers_in(box)[index] and point.position == @position_of(point.number)
  }

  claim never panics
  claim terminates

  if index >= 0 { indexing.find(Branch(@root, @removed), box, index) } else { none }
}

// Returns how many points are in a box that wraps: whatever part of it is beyond an edge of the
// grid comes back in at the opposite edge. A point counts once, even if the box is wider than the
// grid.
pub fn Scatter.count_wrapping(self, box: Bounds<n>) -> Int {
  claim result == @numbers_wrapping(box, 0).size
  claim never panics
  claim terminates

  wrapped = wrap(box, @grid)
  proof @selects_wrapping(box, wrapped, 0)
  counting.count(Branch(@root, @removed), wrapped)
}

// Goes through the points in a box that wraps, in order of number, each with its usual position on
// the grid. To resume, pass the number after the last one that you saw.
pub fn Scatter.points_wrapping(self, box: Bounds<n>, first: Int = 0) -> WrappingListing<n> {
  claim result.remaining().map(point => point.number) == @numbers_wrapping(box, max(first, 0))
  claim every point in result.remaining() { point.position == @position_of(point.number) }
  claim never panics
  claim terminates

  wrapped = wrap(box, @grid)
  proof @selects_wrapping(box, wrapped, max(first, 0))
  proof listing.are_selected(@root, @removed, wrapped, max(first, 0))
  listing.start(Branch(@root, @removed), wrapped, first)
}

// Returns the point at this index of a wrapping box's listing, counting from 0, or none if there
// isn't one. It takes about as long as `count_wrapping` at most, however large the index is.
pub fn Scatter.nth_wrapping(self, box: Bounds<n>, index: Int) -> Point<n>? {
  claim (result is not none) == (0 <= index < @numbers_wrapping(box, 0).size)
  claim if result is some(point) {
    point.number == @numbers_wrapping(box, 0)[index]
      and point.position == @position_of(point.number)
  }

  claim never panics
  claim terminates

  wrapped = wrap(box, @grid)
  proof @selects_wrapping(box, wrapped, 0)
  if index >= 0 { indexing.find(Branch(@root, @removed), wrapped, index) } else { none }
}

// Returns how many points are in a scan, which may reach beyond the grid.
pub fn Scatter.count_within(self, scan: Scan<n>) -> Int {
  claim result == @numbers_within(scan, 0).size
  claim never panics
  claim terminates

  counting.count(Branch(@root, @removed), scan)
}

// Goes through the points in a scan, in order of number, as `points` does for a box. To resume,
// pass the number after the last one that you saw.
pub fn Scatter.points_within(self, scan: Scan<n>, first: Int = 0) -> ScanListing<n> {
  claim result.remaining().map(point => point.number) == @numbers_within(scan, max(first, 0))
  claim every point in result.remaining() { point.position == @position_of(point.number) }
  claim never panics
  claim terminates

  proof listing.are_selected(@root, @removed, scan, max(first, 0))
  listing.start(Branch(@root, @removed), scan, first)
}

// Returns the point at this index of a scan's listing, counting from 0, or none if there isn't one.
// It takes about as long as `count_within` at most, however large the index is.
pub fn Scatter.nth_within(self, scan: Scan<n>, index: Int) -> Point<n>? {
  claim (result is not none) == (0 <= index < @numbers_within(scan, 0).size)
  claim if result is some(point) {
    point.number == @numbers_within(scan, 0)[index] and point.position == @position_of(point.number)
  }

  claim never panics
  claim terminates

  if index >= 0 { indexing.find(Branch(@root, @removed), scan, index) } else { none }
}

// Returns the `limit` points that are nearest to a position in a straight line, or all of them if
// there are fewer. The nearest is first, and a tie goes to the lower number. The position may be
// off the grid.
pub fn Scatter.nearest(self, target: [Int; n], limit: Count = 1) -> List<Point<n>> {
  claim result.size <= limit
  claim every point in result {
    @has(point.number) and point.position == @position_of(point.number)
  }

  claim every later in 0..result.size {
    every earlier in 0..later {
      @is_nearer(target, result[earlier].number, result[later].number)
    }
  }

  // A point is only left out if there are enough nearer ones.
  claim every number in 0..@total() {
    if @has(number) and not result.any(point => point.number == number) {
      result.size == limit and every point in result { @is_nearer(target, point.number, number) }
    }
  }

  claim never panics
  claim terminates

  nearest.find(Branch(@root, @removed), target, limit)
}

// Goes through all the points that are left, in the same order as `nearest`. It works them out as
// it goes, so stop when you like.
//
// To resume, pass the number of the last point that you saw as `after`, even if you've since
// removed it. A number that never existed finds nothing.
pub fn Scatter.outward(self, target: [Int; n], after: Int? = none) -> Outward<n> {
  claim result.target == target

  // Each point that's left is to come just once, unless it's before where the search resumes.
  claim every point: Point<n> {
    result.times_to_come(point) == Int(
      @has(point.number)
        and point.position == @position_of(point.number)
        and if after is some(last) {
          0 <= last < @total() and @is_nearer(target, last, point.number)
        }
    )
  }

  claim never panics
  claim terminates

  outward.start(Branch(@root, @removed), target, after)
}

// Leaves a point out of every later answer. The others keep their numbers and positions. Returns
// false if it was removed already, or never existed.
pub fn Scatter.remove(edit self, number: Int) -> Bool {
  claim result == (old self).has(number)
  claim every other: Int { @has(other) == (other != number and (old self).has(other)) }
  claim @has_same_points(old self)
  claim never panics
  claim terminates

  0 <= number < @total() and removals.add(edit @removed, number)
}

// Puts a point back where it was. Returns false if it wasn't removed.
pub fn Scatter.restore(edit self, number: Int) -> Bool {
  claim result == (old @removed).has(number)
  claim every other: Int {
    @has(other) == ((result and other == number) or (old self).has(other))
  }

  claim @has_same_points(old self)
  claim never panics
  claim terminates

  removals.forget(edit @removed, number)
}

// The claims are written in terms of these definitions, which are never compiled.

// Where a point is, whether or not it has been removed.
pub spec fn Scatter.position_of(self, number: Int) -> [Int; n] { @root.position_of(number) }

// The numbers of the points that are in a box and haven't been removed, in order.
pub spec fn Scatter.numbers_in(self, box: Bounds<n>) -> [Int] { @numbers_from(box, 0) }

// The same, leaving out those below `first`.
pub spec fn Scatter.numbers_from(self, box: Bounds<n>, first: Int) -> [Int] {
  range_list(first, @total())
    .filter(number => box.has(@position_of(number)) and not @removed.has(number))
}

// The numbers of the points that a wrapping box lands on and that haven't been removed, in order
// from `first`.
pub spec fn Scatter.numbers_wrapping(self, box: Bounds<n>, first: Int) -> [Int] {
  range_list(first, @total())
    .filter(number => @lands_on(box, @position_of(number)) and not @removed.has(number))
}

// Whether one of a wrapping box's cells comes back in at this cell of the grid.
pub spec fn Scatter.lands_on(self, box: Bounds<n>, cell: [Int; n]) -> Bool {
  wrapping.lands_on(box, @grid, cell)
}

// The numbers of the points that are in a scan and haven't been removed, in order from `first`.
pub spec fn Scatter.numbers_within(self, scan: Scan<n>, first: Int) -> [Int] {
  range_list(first, @total())
    .filter(number => scan.has(@position_of(number)) and not @removed.has(number))
}

// Whether one point is nearer to the target than another, or is as near and has a lower number.
pub spec fn Scatter.is_nearer(self, target: [Int; n], one: Int, other: Int) -> Bool {
  ranking.precedes(@root, target, one, other)
}

// Whether two scatters differ only in what has been removed.
pub spec fn Scatter.has_same_points(self, other: Scatter<n>) -> Bool {
  @grid == other.grid
    and @total() == other.total()
    and every number in 0..@total() { @position_of(number) == other.position_of(number) }
}

// A wrapped box only has to be right about the grid's cells, since every point is in one.
proof fn Scatter.selects_wrapping(self, box: Bounds<n>, wrapped: WrappedBox<n>, first: Int) {
  require first >= 0
  require every cell: [Int; n] {
    if @grid.has(cell) { wrapped.has(cell) == @lands_on(box, cell) }
  }

  claim @numbers_wrapping(box, first) == range_list(first, @total())
    .filter(number => selection.is_selected(@root, @removed, wrapped, number))

  filter_same(
    range_list(first, @total()),
    number => @lands_on(box, @position_of(number)) and not @removed.has(number),
    number => selection.is_selected(@root, @removed, wrapped, number),
  )
}
