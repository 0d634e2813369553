// Counts the points in a box, descending only into the nodes that its edges run through.

import ./bounds { Bounds }
import ./branch { Branch }
import ./selection { selected }

// allow(deep-input): Each cut halves a width, or the edges of regions, on one axis.
pub fn count<n>(branch: Branch<n>, box: Bounds<n>) -> Int {
  claim result == selected(branch.node, branch.removed, box).size
  claim terminates
  decreases branch.node.extent()

  Branch { node, removed } = branch
  if not box.overlaps(node.bounds) {
    proof selection.none_if_apart(node, removed, box)
    return 0
  }

  if box.covers(node.bounds) {
    proof selection.all_if_covered(node, removed, box)
    return node.count - removed.size
  }

  if node.halves() is some(halves) {
    (lower, upper) = branch.split(halves)
    proof selection.by_halves(node, halves, removed, lower.removed.size, box)
    return count(lower, box) + count(upper, box)
  }

  // An edge can't run through a single cell, so this leaf has only a few points.
  var found = 0
  for number in node.first..node.end() {
    invariant found
      == range_list(node.first, number).count(other => box.has(node.position_of(other)))

    found += Int(node.places_in(number, box))
  }

  spec in_box = found
  for at, number in removed {
    invariant found == in_box - removed[..at].count(other => box.has(node.position_of(other)))

    found -= Int(node.places_in(number, box))
  }

  proof selection.less_the_removed(node, removed, box, node.end())
  found
}
