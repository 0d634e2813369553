// Defines which points a shape selects, by looking at every number in turn. Counting, listing and
// indexing are each proved to agree with this. Nothing here is compiled.

import ./branch { Branch }
import ./node { Node }
import ./removals
import ./shape { Shape }

pub spec fn is_selected<n>(
  node: Node<n>,
  removed: [Int],
  shape: any Shape<n>,
  number: Int,
) -> Bool {
  shape.has(node.position_of(number)) and not removed.has(number)
}

// The numbers of a branch's points that are in the shape and haven't been removed, in order.
pub spec fn selected<n>(branch: Branch<n>, shape: any Shape<n>) -> [Int] {
  selected_among(branch.node, branch.removed, shape, branch.node.end())
}

// How many of those are below `end`.
pub spec fn selected_below<n>(branch: Branch<n>, shape: any Shape<n>, end: Int) -> Int {
  selected_among(branch.node, branch.removed, shape, end).size
}

// The selected numbers below `end`. With one filter for both of those, the proofs are much quicker.
spec fn selected_among<n>(node: Node<n>, removed: [Int], shape: any Shape<n>, end: Int) -> [Int] {
  range_list(node.first, end).filter(number => is_selected(node, removed, shape, number))
}

pub proof fn none_selected_if_apart<n>(branch: Branch<n>, shape: any Shape<n>) {
  claim if not shape.may_overlap(branch.node.bounds) { selected(branch, shape).size == 0 }
}

pub proof fn all_if_covered<n>(branch: Branch<n>, shape: any Shape<n>) {
  require shape.covers(branch.node.bounds)

  claim selected(branch, shape).size == branch.remaining()

  covered_below(branch, shape, branch.node.end(), branch.removed.size)
}

// The points that are selected below `end` are those in the shape, less the removed ones in the
// shape.
pub proof fn less_the_removed<n>(node: Node<n>, removed: [Int], shape: any Shape<n>, end: Int) {
  require node.first <= end, removals.fit(removed, node.first, end)

  claim range_list(node.first, end).count(number => is_selected(node, removed, shape, number))
    == range_list(node.first, end).count(number => shape.has(node.position_of(number)))
      - removed.count(number => shape.has(node.position_of(number)))
  decreases end - node.first

  if end == node.first { return }
  earlier = if removed.last() == end - 1 { removed[..removed.size - 1] } else { removed }
  less_the_removed(node, earlier, shape, end - 1)
  count_same(
    range_list(node.first, end - 1),
    number => is_selected(node, removed, shape, number),
    number => is_selected(node, earlier, shape, number),
  )
}

pub proof fn selected_by_halves<n>(
  whole: Branch<n>,
  lower: Branch<n>,
  upper: Branch<n>,
  shape: any Shape<n>,
) {
  require whole.splits_into(lower, upper)

  claim selected(whole, shape) == selected(lower, shape) + selected(upper, shape)

  range_list_join(whole.node.first, upper.node.first, whole.node.end())
  filter_same(
    range_list(lower.node.first, lower.node.end()),
    number => is_selected(whole.node, whole.removed, shape, number),
    number => is_selected(lower.node, lower.removed, shape, number),
  )
  filter_same(
    range_list(upper.node.first, upper.node.end()),
    number => is_selected(whole.node, whole.removed, shape, number),
    number => is_selected(upper.node, upper.removed, shape, number),
  )
}

// In a covered branch, all that's missing below `end` is the removed numbers there.
pub proof fn covered_below<n>(branch: Branch<n>, shape: any Shape<n>, end: Int, skipped: Int) {
  require shape.covers(branch.node.bounds)
  require branch.node.first <= end <= branch.node.end(), 0 <= skipped <= branch.removed.size
  require every at, number in branch.removed { (at < skipped) == (number < end) }

  claim selected_below(branch, shape, end) == end - branch.node.first - skipped

  Branch { node, removed } = branch
  less_the_removed(node, removed[..skipped], shape, end)
  prove every number in node.first..end { shape.has(node.position_of(number)) }
  prove removed[..skipped].count(number => shape.has(node.position_of(number))) == skipped
  count_same(
    range_list(node.first, end),
    number => is_selected(node, removed, shape, number),
    number => is_selected(node, removed[..skipped], shape, number),
  )
}

// A selected point's index is the count of those that are selected below it.
pub proof fn index_of<n>(branch: Branch<n>, shape: any Shape<n>, number: Int) {
  require branch.node.first <= number < branch.node.end()
  require is_selected(branch.node, branch.removed, shape, number)

  spec index = selected_below(branch, shape, number)

  claim index < selected(branch, shape).size and selected(branch, shape)[index] == number

  range_list_join(branch.node.first, number + 1, branch.node.end())
}

// If as many numbers have been removed as a branch has, that's all of them.
pub proof fn all_removed<n>(branch: Branch<n>) {
  require branch.remaining() == 0

  claim every number in branch.node.first..branch.node.end() { branch.removed.has(number) }

  Branch { node, removed } = branch
  all_if_covered(branch, node.bounds)
  prove every number in node.first..node.end() { removed.has(number) } by {
    if is_selected(node, removed, node.bounds, number) { index_of(branch, node.bounds, number) }
  }
}
