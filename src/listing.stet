// Lists the points in a shape, working each one out only when it's asked for.

import ./branch { Branch }
import ./node { Halves, Node, Point, nodes_in }
import ./removals
import ./selection { is_selected }
import ./shape { Shape }

// A node's points from the number `first` on. It isn't a `Branch`, since a listing skips removed
// numbers by searching one list for the whole tree, and has no need to divide that.
type Stretch<n> { node: Node<n>, first: Int }
  claim @node.first <= @first

// An iterator over the points in a shape, in order of number.
pub type Listing<n, S: Shape<n>> {
  shape: S,
  removed: [Int],
  // What's still to be searched, with the lowest numbers last.
  pending: List<Stretch<n>>,
}
  claim removals.fit(@removed, 0, Int.max_value())

pub fn start<n, S: Shape<n>>(take root: Branch<n>, shape: S, first: Int) -> Listing<n, S> {
  from root

  spec whole = old root

  claim result.remaining()
    == points_from(whole.node, whole.removed, shape, max(first, whole.node.first))

  Branch { node, removed } = root
  Listing { shape, removed, pending: [Stretch { node, first: max(first, node.first) }] }
}

pub Listing<n, S> is Iterator {
  fn next(edit self) -> Point<n>? {
    claim if result is some(point) {
      (old self).remaining() == [point] + @remaining()
    } else {
      (old self).remaining().size == 0 and @remaining().size == 0
    }

    claim never panics
    claim terminates

    loop {
      invariant @remaining() == (old self).remaining()
      decreases @pending.sum(stretch => nodes_in(stretch.node))

      Stretch { node, first: from } = try @pending.pop()
      first = removals.next_kept(@removed, from)
      proof past_the_removed(node, @removed, @shape, from, first)
      if first >= node.end() or not @shape.may_overlap(node.bounds) {
        proof none_listed_if_apart(node, @removed, @shape, first)
        continue
      }

      if node.halves() is some(halves) {
        proof listed_by_halves(node, halves, @removed, @shape, first)
        @pending.push(Stretch { node: halves.upper, first: max(first, halves.upper.first) })
        @pending.push(Stretch { node: halves.lower, first })
        continue
      }

      for number in first..node.end() {
        invariant points_from(node, @removed, @shape, number)
          == points_from(node, @removed, @shape, first)

        if not @shape.has_point(node, number) { continue }

        // Most steps stop at `first`, which needs no second search of the removals.
        if number == first or not removals.has(@removed, number) {
          point = node.point(number)
          @pending.push(Stretch { node, first: number + 1 })
          return point
        }
      }
    }
  }
}

// The claims are written in terms of these definitions, which are never compiled.

// The points that it has yet to give.
pub spec fn Listing.remaining(self) -> [Point<n>] { points_pending(@pending, @removed, @shape) }

spec fn points_pending<n>(
  pending: [Stretch<n>],
  removed: [Int],
  shape: any Shape<n>,
) -> [Point<n>] {
  top = pending.last() else return []
  points_from(top.node, removed, shape, top.first)
    + points_pending(pending[..pending.size - 1], removed, shape)
}

// A node's selected points, from the number `first` on.
pub spec fn points_from<n>(
  node: Node<n>,
  removed: [Int],
  shape: any Shape<n>,
  first: Int,
) -> [Point<n>] {
  decreases node.end() - first

  if first < node.first or first >= node.end() { return [] }
  rest = points_from(node, removed, shape, first + 1)
  if not is_selected(node, removed, shape, first) { return rest }
  [Point { number: first, position: node.position_of(first) }] + rest
}

proof fn none_listed_if_apart<n>(node: Node<n>, removed: [Int], shape: any Shape<n>, first: Int) {
  require first >= node.end() or not shape.may_overlap(node.bounds)

  claim points_from(node, removed, shape, first).size == 0
  decreases node.end() - first

  if first < node.end() { none_listed_if_apart(node, removed, shape, first + 1) }
}

proof fn past_the_removed<n>(
  node: Node<n>,
  removed: [Int],
  shape: any Shape<n>,
  from: Int,
  first: Int,
) {
  require node.first <= from <= first, every number in from..first { removed.has(number) }

  claim points_from(node, removed, shape, from) == points_from(node, removed, shape, first)
  decreases first - from

  if from < first { past_the_removed(node, removed, shape, from + 1, first) }
}

proof fn listed_by_halves<n>(
  node: Node<n>,
  halves: Halves<n>,
  removed: [Int],
  shape: any Shape<n>,
  first: Int,
) {
  require node.halves() is some(actual) and identical(actual, halves), node.first <= first

  claim points_from(node, removed, shape, first)
    == points_from(halves.lower, removed, shape, first)
      + points_from(halves.upper, removed, shape, max(first, halves.upper.first))
  decreases node.end() - first

  if first < node.end() { listed_by_halves(node, halves, removed, shape, first + 1) }
}

// The points are those of the selected numbers, each at its own position.
pub proof fn are_selected<n>(node: Node<n>, removed: [Int], shape: any Shape<n>, first: Int) {
  require node.first <= first

  spec points = points_from(node, removed, shape, first)

  claim points.map(point => point.number)
    == range_list(first, node.end()).filter(number => is_selected(node, removed, shape, number))
  claim every point in points { point.position == node.position_of(point.number) }

  decreases node.end() - first

  if first < node.end() {
    are_selected(node, removed, shape, first + 1)
    range_list_join(first, first + 1, node.end())
  }
}
