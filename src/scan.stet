// Circles, balls, rings and shells of cells on a grid with `n` axes.

import ./distance

// The cells whose distance from `centre`, in a straight line, is at most `radius` and more than
// `inner_radius`. So a negative `inner_radius` leaves nothing out.
pub data Scan<n> { centre: [Int; n], radius: Int, inner_radius: Int = -1 }

pub fn Scan.has(self, position: [Int; n]) -> Bool {
  spec squared = distance.squared(position, @centre, n)

  claim result
    == (@radius >= 0
      and squared <= @radius * @radius
      and (@inner_radius < 0 or squared > @inner_radius * @inner_radius))
  claim never panics

  away = distance.between(position, @centre)
  away.is_within(@radius) and not away.is_within(@inner_radius)
}
