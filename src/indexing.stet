// Finds the point at some index of a shape's listing, without listing those before it.

import ./branch { Branch }
import ./counting
import ./node { Point }
import ./removals
import ./selection { selected, selected_below }
import ./shape { Shape }

pub fn find<n>(take root: Branch<n>, shape: any Shape<n>, index: Int) -> Point<n>? {
  require index >= 0
  spec numbers = selected(old root, shape)

  claim (result is not none) == (index < numbers.size)
  claim if result is some(point) {
    point.number == numbers[index] and point.position == (old root).node.position_of(point.number)
  }

  claim terminates

  (before, stop) = counting.count_up_to(root, shape, index)
  leaf = try stop
  Branch { node, removed } = leaf
  in_leaf = index - before

  // A single cell may hold too many points to step through.
  if shape.covers(node.bounds) {
    proof selection.all_if_covered(leaf, shape)
    number = removals.nth_kept(removed, node.first, in_leaf)
    proof selection.covered_below(leaf, shape, number, number - node.first - in_leaf)
    proof selection.index_of(leaf, shape, number)
    return node.point(number)
  }

  var passed = 0
  for number in node.first..node.end() {
    invariant passed <= in_leaf and passed == selected_below(leaf, shape, number)

    if not shape.has_point(node, number) or removals.has(removed, number) { continue }
    proof selection.index_of(leaf, shape, number)
    if passed == in_leaf { return node.point(number) }
    passed += 1
  }

  never
}
