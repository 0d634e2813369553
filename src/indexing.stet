// Finds the point at some index of a shape's listing, without listing those before it.

import ./branch { Branch }
import ./node { Point }
import ./removals
import ./selection { is_selected, selected }
import ./shape { Shape }

// The point, or else how many the node has in the shape, which are too few to reach the index.
pub type Outcome<n> = found(Point<n>) | passed(Int)

// allow(deep-input): Each cut halves a width, or the edges of regions, on one axis.
pub fn find<n>(branch: Branch<n>, shape: any Shape<n>, index: Int) -> Outcome<n> {
  require index >= 0
  spec numbers = selected(branch.node, branch.removed, shape)

  claim if result is :passed(count) { count == numbers.size and count <= index }
  claim if result is :found(point) {
    index < numbers.size
      and point.number == numbers[index]
      and branch.node.first <= point.number < branch.node.end()
      and point.position == branch.node.position_of(point.number)
  }

  claim terminates
  decreases branch.node.extent()

  Branch { node, removed } = branch
  if not shape.may_overlap(node.bounds) {
    proof selection.none_if_apart(node, removed, shape)
    return :passed(0)
  }

  is_covered = shape.covers(node.bounds)
  prove if is_covered { numbers.size == node.count - removed.size } by {
    selection.all_if_covered(node, removed, shape)
  }

  if is_covered and index >= node.count - removed.size { return :passed(node.count - removed.size) }

  if node.halves() is some(halves) {
    (lower, upper) = branch.split(halves)
    proof selection.by_halves(node, halves, removed, lower.removed.size, shape)
    from_lower = find(lower, shape, index)
    :passed(in_lower) = from_lower else return from_lower
    from_upper = find(upper, shape, index - in_lower)
    :passed(in_upper) = from_upper else return from_upper
    return :passed(in_lower + in_upper)
  }

  // A single cell may hold too many points to step through.
  if is_covered {
    number = removals.nth_kept(removed, node.first, index)
    proof selection.covered_below(node, removed, shape, number, number - node.first - index)
    proof selection.index_of(node, removed, shape, number)
    return :found(node.point(number))
  }

  var passed = 0
  for number in node.first..node.end() {
    invariant passed
      == range_list(node.first, number).count(other => is_selected(node, removed, shape, other))

    if not shape.has_point(node, number) or removals.has(removed, number) { continue }
    proof selection.index_of(node, removed, shape, number)
    if passed == index { return :found(node.point(number)) }
    passed += 1
  }

  :passed(passed)
}
