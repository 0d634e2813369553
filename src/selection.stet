// Defines which points a shape selects, by looking at every number in turn. Counting, listing and
// indexing are each proved to agree with this. Nothing here is compiled.

import ./node { Halves, Node }
import ./removals
import ./shape { Shape }

pub spec fn is_selected<n>(
  node: Node<n>,
  removed: [Int],
  shape: any Shape<n>,
  number: Int,
) -> Bool {
  shape.has(node.position_of(number)) and not removed.has(number)
}

// The numbers of a node's points that are in the shape and haven't been removed, in order.
pub spec fn selected<n>(node: Node<n>, removed: [Int], shape: any Shape<n>) -> [Int] {
  range_list(node.first, node.end()).filter(number => is_selected(node, removed, shape, number))
}

pub proof fn none_selected_if_apart<n>(node: Node<n>, removed: [Int], shape: any Shape<n>) {
  require not shape.may_overlap(node.bounds)

  claim selected(node, removed, shape).size == 0
}

pub proof fn all_if_covered<n>(node: Node<n>, removed: [Int], shape: any Shape<n>) {
  require shape.covers(node.bounds), removals.fit(removed, node.first, node.end())

  claim selected(node, removed, shape).size == node.count - removed.size

  covered_below(node, removed, shape, node.end(), removed.size)
}

// The points that are selected below `end` are those in the shape, less the removed ones in the
// shape.
pub proof fn less_the_removed<n>(node: Node<n>, removed: [Int], shape: any Shape<n>, end: Int) {
  require node.first <= end, removals.fit(removed, node.first, end)

  claim range_list(node.first, end).count(number => is_selected(node, removed, shape, number))
    == range_list(node.first, end).count(number => shape.has(node.position_of(number)))
      - removed.count(number => shape.has(node.position_of(number)))
  decreases end - node.first

  if end == node.first { return }
  earlier = if removed.last() == end - 1 { removed[..removed.size - 1] } else { removed }
  less_the_removed(node, earlier, shape, end - 1)
  count_same(
    range_list(node.first, end - 1),
    number => is_selected(node, removed, shape, number),
    number => is_selected(node, earlier, shape, number),
  )
}

pub proof fn selected_by_halves<n>(
  node: Node<n>,
  halves: Halves<n>,
  removed: [Int],
  middle: Int,
  shape: any Shape<n>,
) {
  require node.halves() is some(actual) and identical(actual, halves)
  require removals.fit(removed, node.first, node.end()), 0 <= middle <= removed.size
  require every at, number in removed { (at < middle) == (number < halves.upper.first) }

  claim removals.fit(removed[..middle], halves.lower.first, halves.upper.first)
  claim removals.fit(removed[middle..], halves.upper.first, node.end())
  claim selected(node, removed, shape)
    == selected(halves.lower, removed[..middle], shape)
      + selected(halves.upper, removed[middle..], shape)

  lower = range_list(node.first, halves.upper.first)
  upper = range_list(halves.upper.first, node.end())
  range_list_join(node.first, halves.upper.first, node.end())
  filter_same(
    lower,
    number => is_selected(node, removed, shape, number),
    number => is_selected(halves.lower, removed[..middle], shape, number),
  )
  filter_same(
    upper,
    number => is_selected(node, removed, shape, number),
    number => is_selected(halves.upper, removed[middle..], shape, number),
  )
}

// In a covered node, all that's missing below `end` is the removed numbers there.
pub proof fn covered_below<n>(
  node: Node<n>,
  removed: [Int],
  shape: any Shape<n>,
  end: Int,
  skipped: Int,
) {
  require shape.covers(node.bounds), removals.fit(removed, node.first, node.end())
  require node.first <= end <= node.end(), 0 <= skipped <= removed.size
  require every at, number in removed { (at < skipped) == (number < end) }

  claim range_list(node.first, end).count(number => is_selected(node, removed, shape, number))
    == end - node.first - skipped

  less_the_removed(node, removed[..skipped], shape, end)
  prove every number in node.first..end { shape.has(node.position_of(number)) }
  prove removed[..skipped].count(number => shape.has(node.position_of(number))) == skipped
  count_same(
    range_list(node.first, end),
    number => is_selected(node, removed, shape, number),
    number => is_selected(node, removed[..skipped], shape, number),
  )
}

// A selected point's index is the count of those that are selected below it.
pub proof fn index_of<n>(node: Node<n>, removed: [Int], shape: any Shape<n>, number: Int) {
  require node.first <= number < node.end(), is_selected(node, removed, shape, number)

  spec index =
    range_list(node.first, number).count(other => is_selected(node, removed, shape, other))

  claim index < selected(node, removed, shape).size
    and selected(node, removed, shape)[index] == number

  end = node.end()
  range_list_join(node.first, number + 1, end)
}

// If as many numbers have been removed as a node has, that's all of them.
pub proof fn all_removed<n>(node: Node<n>, removed: [Int]) {
  require removals.fit(removed, node.first, node.end()), removed.size == node.count

  claim every number in node.first..node.end() { removed.has(number) }

  all_if_covered(node, removed, node.bounds)
  prove every number in node.first..node.end() { removed.has(number) } by {
    if is_selected(node, removed, node.bounds, number) {
      index_of(node, removed, node.bounds, number)
    }
  }
}
