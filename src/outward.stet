// Goes through all the points, nearest first, working each one out only when it's asked for. It
// always opens the waiting node that could have the nearest point.

import ./distance { Distance }
import ./nearest { Rank }
import ./node { Node, Point }
import ./removals

// Those of a node's points that rank no earlier than `from`.
type Part<n> { node: Node<n>, from: Rank }

// An iterator over points, with the nearest to its target first.
pub type Outward<n> {
  target: [Int; n],
  removed: [Int],
  // What's still to be given, with the earliest rank on top.
  pending: Heap<Part<n>>,
}
  claim removals.fit(@removed, 0, Int.max_value())

// Starts with the nearest point, or with the one that follows the point numbered `after`.
pub fn start<n>(root: Node<n>, removed: [Int], target: [Int; n], after: Int?) -> Outward<n> {
  proved require removals.fit(removed, 0, Int.max_value())

  var outward = Outward { target, removed, pending: Heap() }
  if after is not some(number) {
    outward.add(root, Rank { distance: Distance { high: 0, low: 0 }, number: 0 })
  } else if root.first <= number < root.end() {
    reached = distance.between(root.locate(number), target)
    outward.add(root, Rank { distance: reached, number: number + 1 })
  }

  outward
}

pub Outward<n> is Iterator {
  fn next(edit self) -> Point<n>? {
    loop {
      Part { node, from } = try @pending.pop(is_sooner)
      if node.halves() is some(halves) {
        @add(halves.lower, from)
        @add(halves.upper, from)
        continue
      }

      // A leaf waits as one part, and not as a part for each point, which saves much memory.
      found = @point_at(node, from)
      if @first_after(node, from) is some(later) {
        @pending.push(Part { node, from: later }, is_sooner)
      }

      if found is some(point) { return point }
    }
  }
}

// Adds those of a node's points that rank no earlier than `from`, if it could have any.
fn Outward.add(edit self, take node: Node<n>, from: Rank) {
  number = removals.next_kept(@removed, node.first)
  if number >= node.end() { return }

  earliest = Rank { distance: distance.to_box(node.bounds, @target), number }
  if from <= earliest {
    @pending.push(Part { node, from: earliest }, is_sooner)
    return
  }

  // This is how a search that resumes passes over what's inside its circle.
  latest = Rank { distance: distance.across_box(node.bounds, @target), number: node.end() - 1 }
  if from <= latest { @pending.push(Part { node, from }, is_sooner) }
}

// Returns the point of a leaf that has just this rank, if there is one.
fn Outward.point_at(self, leaf: Node<n>, rank: Rank) -> Point<n>? {
  if not (leaf.first <= rank.number < leaf.end()) or removals.has(@removed, rank.number) {
    return none
  }

  point = leaf.point(rank.number)
  if distance.between(point.position, @target) == rank.distance { point } else { none }
}

// Returns the earliest rank of a leaf's points that's later than this one.
fn Outward.first_after(self, leaf: Node<n>, after: Rank) -> Rank? {
  // A single cell may hold too many points to step through, but they all tie. So these two
  // distances let the loop start and stop within a step of the answer.
  least = distance.to_box(leaf.bounds, @target)
  most = distance.across_box(leaf.bounds, @target)
  first = if most <= after.distance { max(leaf.first, after.number) } else { leaf.first }

  var best: Rank? = none, number = removals.next_kept(@removed, first)
  while number < leaf.end() {
    rank = Rank { distance: distance.between(leaf.point(number).position, @target), number }
    if after < rank and (best is not some(other) or rank < other) {
      best = rank
      if rank.distance == least { break }
    }

    number = removals.next_kept(@removed, number + 1)
  }

  best
}

fn is_sooner<n>(one: Part<n>, other: Part<n>) -> Bool { one.from < other.from }
