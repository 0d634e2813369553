// Finds the point at some index of a box's listing, without listing those before it.

import ./bounds { Bounds }
import ./node { Node, Point }
import ./removals

// The point, or else how many the node has in the box, which are too few to reach the index.
pub type Outcome<n> = found(Point<n>) | passed(Int)

// `removed` has the numbers that were removed from this node, and no others.
pub fn find<n>(node: Node<n>, removed: [Int], box: Bounds<n>, index: Int) -> Outcome<n> {
  require index >= 0

  if not box.overlaps(node.bounds) { return :passed(0) }
  is_covered = box.covers(node.bounds)
  if is_covered and index >= node.count - removed.size { return :passed(node.count - removed.size) }

  if node.halves() is some(halves) {
    middle = removals.rank(removed, halves.upper.first)
    lower = find(halves.lower, removed[..middle], box, index)
    :passed(in_lower) = lower else return lower
    upper = find(halves.upper, removed[middle..], box, index - in_lower)
    :passed(in_upper) = upper else return upper
    return :passed(in_lower + in_upper)
  }

  // A single cell may hold too many points to step through.
  if is_covered {
    return :found(node.point(removals.nth_kept(removed, node.first, index)))
  }

  var passed = 0
  for number in node.first..node.end() {
    if not node.places_in(number, box) or removals.has(removed, number) { continue }
    if passed == index { return :found(node.point(number)) }
    passed += 1
  }

  :passed(passed)
}
