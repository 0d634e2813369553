// Finds the point at some index of a box's listing, without listing those before it.

import ./bounds { Bounds }
import ./node { Node, Point }
import ./removals
import ./selection { is_selected, selected }

// The point, or else how many the node has in the box, which are too few to reach the index.
pub type Outcome<n> = found(Point<n>) | passed(Int)

// `removed` has the numbers that were removed from this node, and no others.
// allow(deep-input): Each cut halves a width, or the edges of regions, on one axis.
pub fn find<n>(node: Node<n>, removed: [Int], box: Bounds<n>, index: Int) -> Outcome<n> {
  require index >= 0
  spec is_fit = removals.fit(removed, node.first, node.end())
  spec numbers = selected(node, removed, box)

  claim if is_fit and result is :passed(count) { count == numbers.size and count <= index }
  claim if is_fit and result is :found(point) {
    index < numbers.size
      and point.number == numbers[index]
      and node.first <= point.number < node.end()
      and point.position == node.position_of(point.number)
  }

  claim terminates
  decreases node.extent()

  if not box.overlaps(node.bounds) {
    proof selection.none_if_apart(node, removed, box)
    return :passed(0)
  }

  is_covered = box.covers(node.bounds)
  prove if is_fit and is_covered { numbers.size == node.count - removed.size } by {
    selection.all_if_covered(node, removed, box)
  }

  if is_covered and index >= node.count - removed.size { return :passed(node.count - removed.size) }

  if node.halves() is some(halves) {
    middle = removals.rank(removed, halves.upper.first)
    proof if is_fit { selection.by_halves(node, halves, removed, middle, box) }
    lower = find(halves.lower, removed[..middle], box, index)
    :passed(in_lower) = lower else return lower
    upper = find(halves.upper, removed[middle..], box, index - in_lower)
    :passed(in_upper) = upper else return upper
    return :passed(in_lower + in_upper)
  }

  // A single cell may hold too many points to step through.
  if is_covered {
    number = removals.nth_kept(removed, node.first, index)
    proof if is_fit {
      selection.covered_below(node, removed, box, number, number - node.first - index)
      selection.index_of(node, removed, box, number)
    }

    return :found(node.point(number))
  }

  var passed = 0
  for number in node.first..node.end() {
    invariant if is_fit {
      passed
        == range_list(node.first, number).count(other => is_selected(node, removed, box, other))
    }

    if not node.places_in(number, box) or removals.has(removed, number) { continue }
    proof if is_fit { selection.index_of(node, removed, box, number) }
    if passed == index { return :found(node.point(number)) }
    passed += 1
  }

  :passed(passed)
}
