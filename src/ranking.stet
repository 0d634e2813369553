// The order in which both `nearest` and `outward` give the points that are left.

import ./distance { Distance }
import ./node { Node }

// Points are ranked by distance, and then by number.
pub data Rank { distance: Distance, number: Int }

pub Rank is Ordered

// The claims are written in terms of these definitions, which are never compiled.

// Whether one point is nearer to the target than another, or is as near and has a lower number.
pub spec fn precedes<n>(node: Node<n>, target: [Int; n], one: Int, other: Int) -> Bool {
  near = distance.squared(node.position_of(one), target, n)
  far = distance.squared(node.position_of(other), target, n)
  near < far or (near == far and one < other)
}

// Whether this is the number of one of a node's points, and hasn't been removed.
pub spec fn is_kept<n>(node: Node<n>, removed: [Int], number: Int) -> Bool {
  node.first <= number < node.end() and not removed.has(number)
}

// The rank of one of a node's points.
pub spec fn rank_in<n>(node: Node<n>, target: [Int; n], number: Int) -> Rank {
  require node.first <= number < node.end()

  Rank { distance: distance.between(node.position_of(number), target), number }
}
