// Counts the points in a shape, descending only into the nodes that its edges run through.

import ./branch { Branch }
import ./selection { selected }
import ./shape { Shape }

// allow(deep-input): Each cut halves a width, or the edges of regions, on one axis.
pub fn count<n>(branch: Branch<n>, shape: any Shape<n>) -> Int {
  claim result == selected(branch.node, branch.removed, shape).size
  claim terminates
  decreases branch.node.extent()

  Branch { node, removed } = branch
  if not shape.may_overlap(node.bounds) {
    proof selection.none_if_apart(node, removed, shape)
    return 0
  }

  if shape.covers(node.bounds) {
    proof selection.all_if_covered(node, removed, shape)
    return node.count - removed.size
  }

  if node.halves() is some(halves) {
    (lower, upper) = branch.split(halves)
    proof selection.by_halves(node, halves, removed, lower.removed.size, shape)
    return count(lower, shape) + count(upper, shape)
  }

  // An edge can't run through a single cell, so this leaf has only a few points.
  var found = 0
  for number in node.first..node.end() {
    invariant found
      == range_list(node.first, number).count(other => shape.has(node.position_of(other)))

    found += Int(shape.has_point(node, number))
  }

  spec in_box = found
  for at, number in removed {
    invariant found == in_box - removed[..at].count(other => shape.has(node.position_of(other)))

    found -= Int(shape.has_point(node, number))
  }

  proof selection.less_the_removed(node, removed, shape, node.end())
  found
}
