// Counts the points in a box, descending only into the nodes that its edges run through.

import ./bounds { Bounds }
import ./node { Node }
import ./removals

// `removed` has the numbers that were removed from this node, and no others.
pub fn count<n>(node: Node<n>, removed: [Int], box: Bounds<n>) -> Int {
  if not box.overlaps(node.bounds) { return 0 }
  if box.covers(node.bounds) { return node.count - removed.size }
  if node.halves() is some(halves) {
    middle = removals.rank(removed, halves.upper.first)
    return count(halves.lower, removed[..middle], box) + count(halves.upper, removed[middle..], box)
  }

  // An edge can't run through a single cell, so this leaf has only a few points.
  var found = 0
  for number in node.first..node.end() { found += Int(node.places_in(number, box)) }
  for number in removed { found -= Int(node.places_in(number, box)) }
  found
}
