// Counts the points in a box, descending only into the nodes that its edges run through.

import ./bounds { Bounds }
import ./node { Node }

pub fn count<n>(node: Node<n>, box: Bounds<n>) -> Int {
  if not box.overlaps(node.bounds) { return 0 }
  if box.covers(node.bounds) { return node.count }
  if node.halves() is some(halves) { return count(halves.lower, box) + count(halves.upper, box) }

  // An edge can't run through a single cell, so this leaf has only a few points.
  var found = 0
  for number in node.first..node.end() { found += Int(node.places_in(number, box)) }
  found
}
