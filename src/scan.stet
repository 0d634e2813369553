// Circles, balls, rings and shells of cells on a grid with `n` axes.

import ./bounds { Bounds }
import ./distance
import ./node { Node }
import ./shape { Shape }

// The cells whose distance from `centre`, in a straight line, is at most `radius` and more than
// `inner_radius`. So a negative `inner_radius` leaves nothing out.
pub data Scan<n> { centre: [Int; n], radius: Int, inner_radius: Int = -1 }

pub fn Scan.has(self, position: [Int; n]) -> Bool {
  spec squared = distance.squared(position, @centre, n)

  claim result
    == (@radius >= 0
      and squared <= @radius * @radius
      and (@inner_radius < 0 or squared > @inner_radius * @inner_radius))
  claim never panics
  claim terminates

  away = distance.between(position, @centre)
  away.is_within(@radius) and not away.is_within(@inner_radius)
}

pub Scan<n> is Shape<n> {
  inline fn has(self, position: [Int; n]) -> Bool { @has(position) }

  fn may_overlap(self, box: Bounds<n>) -> Bool {
    claim every cell: [Int; n] {
      if box.has(cell) and @has(cell) { result }
    }

    // Without the test of the radii, a search would go all around an empty ring.
    if box.is_empty() or @inner_radius >= @radius { return false }
    distance.to_box(box, @centre).is_within(@radius)
      and (@inner_radius < 0 or not distance.across_box(box, @centre).is_within(@inner_radius))
  }

  fn covers(self, box: Bounds<n>) -> Bool {
    claim every cell: [Int; n] {
      if result and box.has(cell) { @has(cell) }
    }

    if box.is_empty() { return true }
    distance.across_box(box, @centre).is_within(@radius)
      and (@inner_radius < 0 or not distance.to_box(box, @centre).is_within(@inner_radius))
  }

  inline fn has_point(self, leaf: Node<n>, number: Int) -> Bool {
    @has(leaf.point(number).position)
  }
}
