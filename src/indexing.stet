// Finds the point at some index of a shape's listing, without listing those before it.

import ./branch { Branch }
import ./counting { Part }
import ./node { Point }
import ./removals
import ./selection { is_selected, selected }
import ./shape { Shape }

pub fn find<n>(root: Branch<n>, shape: any Shape<n>, index: Int) -> Point<n>? {
  require index >= 0
  spec numbers = selected(root.node, root.removed, shape)

  claim (result is not none) == (index < numbers.size)
  claim if result is some(point) {
    point.number == numbers[index] and point.position == root.node.position_of(point.number)
  }

  claim terminates

  (before, leaf) = counting.count_up_to(root, shape, index)
  Part { node, removed } = try leaf
  in_leaf = index - before

  // A single cell may hold too many points to step through.
  if shape.covers(node.bounds) {
    proof selection.all_if_covered(node, removed, shape)
    number = removals.nth_kept(removed, node.first, in_leaf)
    proof selection.covered_below(node, removed, shape, number, number - node.first - in_leaf)
    proof selection.index_of(node, removed, shape, number)
    return node.point(number)
  }

  var passed = 0
  for number in node.first..node.end() {
    invariant passed <= in_leaf
      and passed
        == range_list(node.first, number).count(other => is_selected(node, removed, shape, other))

    if not shape.has_point(node, number) or removals.has(removed, number) { continue }
    proof selection.index_of(node, removed, shape, number)
    if passed == in_leaf { return node.point(number) }
    passed += 1
  }

  never
}
