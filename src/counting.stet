// Counts the points in a box, descending only into the nodes that its edges run through.

import ./bounds { Bounds }
import ./node { Node }
import ./removals
import ./selection { selected }

// `removed` has the numbers that were removed from this node, and no others.
// allow(deep-input): Each cut halves a width, or the edges of regions, on one axis.
pub fn count<n>(node: Node<n>, removed: [Int], box: Bounds<n>) -> Int {
  spec is_fit = removals.fit(removed, node.first, node.end())

  claim if is_fit { result == selected(node, removed, box).size }
  claim terminates
  decreases node.extent()

  if not box.overlaps(node.bounds) {
    proof selection.none_if_apart(node, removed, box)
    return 0
  }

  if box.covers(node.bounds) {
    proof if is_fit { selection.all_if_covered(node, removed, box) }
    return node.count - removed.size
  }

  if node.halves() is some(halves) {
    middle = removals.rank(removed, halves.upper.first)
    proof if is_fit { selection.by_halves(node, halves, removed, middle, box) }
    return count(halves.lower, removed[..middle], box) + count(halves.upper, removed[middle..], box)
  }

  // An edge can't run through a single cell, so this leaf has only a few points.
  var found = 0
  for number in node.first..node.end() {
    invariant found
      == range_list(node.first, number).count(other => box.has(node.position_of(other)))

    found += Int(node.places_in(number, box))
  }

  spec in_box = found
  for at, number in removed {
    invariant found == in_box - removed[..at].count(other => box.has(node.position_of(other)))

    found -= Int(node.places_in(number, box))
  }

  proof if is_fit { selection.less_the_removed(node, removed, box, node.end()) }
  found
}
