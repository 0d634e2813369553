// Goes through all the points, nearest first, working each one out only when it's asked for. It
// always opens the waiting node that could have the nearest point.

import ./branch { Branch }
import ./distance { Distance }
import ./node { Node, Point, nodes_in }
import ./ranking { Rank, is_kept, precedes }
import ./removals

// Those of a node's points that rank no earlier than `from`. It doesn't hold a `Branch`, since
// millions may be waiting, and they're smaller if they all use the one list of removals.
type Tail<n> { node: Node<n>, from: Rank }
  claim @node.count > 0

// An iterator over points, with the nearest to its target first.
pub type Outward<n> {
  pub readonly target: [Int; n],
  removed: [Int],
  // What's still to be given, with the earliest rank on top.
  pending: Heap<Tail<n>>,
}
  claim removals.fit(@removed, 0, Int.max_value())
  claim is_heap(@pending.items(), is_sooner)

// Starts with the nearest point, or with the one that follows the point numbered `after`.
pub fn start<n>(take root: Branch<n>, target: [Int; n], after: Int?) -> Outward<n> {
  spec whole = old root

  claim result.target == target
  claim every point: Point<n> {
    result.times_to_come(point) == Int(
      is_left(whole.node, whole.removed, point)
        and if after is some(number) {
          whole.node.first <= number < whole.node.end()
            and precedes(whole.node, target, number, point.number)
        }
    )
  }

  Branch { node, removed } = root
  var outward = Outward { target, removed, pending: Heap() }
  if after is not some(number) {
    outward.add(node, Rank { distance: Distance { high: 0, low: 0 }, number: 0 })
  } else if node.first <= number < node.end() {
    reached = distance.between(node.locate(number), target)
    outward.add(node, Rank { distance: reached, number: number + 1 })
  }

  outward
}

pub Outward<n> is Iterator {
  fn next(edit self) -> Point<n>? {
    claim @target == old @target

    // It gives a point that was to come, and no other stops being so.
    claim every other: Point<n> {
      @times_to_come(other) == (old self).times_to_come(other) - Int(result == other)
    }

    // None of them is nearer than that, and it only ends when there are none.
    claim every other: Point<n> {
      if (old self).times_to_come(other) > 0 {
        result is some(point) and not is_nearer(other, point, @target)
      }
    }

    claim never panics
    claim terminates

    loop {
      invariant is_heap(@pending.items(), is_sooner)
      invariant every other: Point<n> { @times_to_come(other) == (old self).times_to_come(other) }
      decreases @pending.items().sum(tail => tail.steps(@removed, @target))

      Tail { node, from } = try @pending.pop(is_sooner)
      prove every other: Point<n> {
        @times_to_come(other) + Int(is_among(node, from, other, @removed, @target))
          == (old self).times_to_come(other)
      }

      prove every other: Point<n> {
        if (old self).times_to_come(other) > 0 { from <= rank_of(other, @target) }
      }

      if node.halves() is some(halves) {
        prove every other: Point<n> {
          Int(is_among(node, from, other, @removed, @target))
            == Int(is_among(halves.lower, from, other, @removed, @target))
              + Int(is_among(halves.upper, from, other, @removed, @target))
        }

        @add(halves.lower, from)
        @add(halves.upper, from)
        continue
      }

      // A leaf waits as one tail, and not as a tail for each point, which saves much memory.
      found = @point_at(node, from)
      prove if is_exact(node, from, @removed, @target) { found is not none }

      spec others = @pending.items()
      if @first_after(node, from) is some(later) {
        prove every other: Point<n> {
          Int(is_among(node, from, other, @removed, @target))
            == Int(is_among(node, later, other, @removed, @target)) + Int(found == other)
        }

        @pending.push(Tail { node, from: later }, is_sooner)
        prove @pending.items().sum(tail => tail.steps(@removed, @target))
          == others.sum(tail => tail.steps(@removed, @target)) + 1
      }

      prove every other: Point<n> {
        @times_to_come(other) == (old self).times_to_come(other) - Int(found == other)
      }

      if found is some(point) { return point }
    }
  }
}

// Adds those of a node's points that rank no earlier than `from`, if it could have any.
fn Outward.add(edit self, take node: Node<n>, from: Rank) {
  claim @target == old @target and @removed == old @removed
  claim every point: Point<n> {
    @times_to_come(point)
      == (old self).times_to_come(point) + Int(is_among(old node, from, point, @removed, @target))
  }

  claim @pending.items().sum(tail => tail.steps(@removed, @target))
    <= (old @pending).items().sum(tail => tail.steps(@removed, @target)) + 2 * nodes_in(old node)

  number = removals.next_kept(@removed, node.first)
  if number >= node.end() { return }

  earliest = Rank { distance: distance.to_box(node.bounds, @target), number }
  if from <= earliest {
    @pending.push(Tail { node, from: earliest }, is_sooner)
    return
  }

  // This is how a search that resumes passes over what's inside its circle.
  latest = Rank { distance: distance.across_box(node.bounds, @target), number: node.end() - 1 }
  if from <= latest { @pending.push(Tail { node, from }, is_sooner) }
}

// Returns the point of a leaf that has just this rank, if there is one.
fn Outward.point_at(self, leaf: Node<n>, rank: Rank) -> Point<n>? {
  claim if leaf.halves() is none {
    every point: Point<n> {
      (result == point) == (is_left(leaf, @removed, point) and rank_of(point, @target) == rank)
    }
  }

  if not (leaf.first <= rank.number < leaf.end()) or removals.has(@removed, rank.number) {
    return none
  }

  point = leaf.point(rank.number)
  if distance.between(point.position, @target) == rank.distance { point } else { none }
}

// Returns the earliest rank of a leaf's points that's later than this one.
fn Outward.first_after(self, leaf: Node<n>, after: Rank) -> Rank? {
  require leaf.count > 0

  spec is_leaf = leaf.halves() is none

  claim if is_leaf and result is some(rank) {
    after < rank and is_exact(leaf, rank, @removed, @target)
  }

  claim every point: Point<n> {
    if is_leaf and is_left(leaf, @removed, point) and after < rank_of(point, @target) {
      result is some(rank) and rank <= rank_of(point, @target)
    }
  }

  // A single cell may hold too many points to step through, but they all tie. So these two
  // distances let the loop start and stop within a step of the answer.
  least = distance.to_box(leaf.bounds, @target)
  most = distance.across_box(leaf.bounds, @target)
  first = if most <= after.distance { max(leaf.first, after.number) } else { leaf.first }

  var best: Rank? = none, number = removals.next_kept(@removed, first)
  while number < leaf.end() {
    invariant first <= number and not @removed.has(number)
    invariant every point: Point<n> {
      if is_leaf
          and point.number < number
          and is_left(leaf, @removed, point)
          and after < rank_of(point, @target) {
        best is some(rank) and rank <= rank_of(point, @target)
      }
    }

    decreases leaf.end() - number

    rank = Rank { distance: distance.between(leaf.point(number).position, @target), number }
    if after < rank and (best is not some(other) or rank < other) {
      best = rank
      if rank.distance == least { break }
    }

    number = removals.next_kept(@removed, number + 1)
  }

  best
}

fn is_sooner<n>(one: Tail<n>, other: Tail<n>) -> Bool { one.from < other.from }

// The claims are written in terms of these definitions, which are never compiled.

// How many times it will give this point.
pub spec fn Outward.times_to_come(self, point: Point<n>) -> Int {
  claim result >= 0

  @pending.items().count(tail => is_among(tail.node, tail.from, point, @removed, @target))
}

// Whether one point is nearer to the target than another, or is as near and has a lower number.
pub spec fn is_nearer<n>(one: Point<n>, other: Point<n>, target: [Int; n]) -> Bool {
  near = distance.squared(one.position, target, n)
  far = distance.squared(other.position, target, n)
  near < far or (near == far and one.number < other.number)
}

// Whether this is one of a node's points, at its own position, and hasn't been removed.
pub spec fn is_left<n>(node: Node<n>, removed: [Int], point: Point<n>) -> Bool {
  is_kept(node, removed, point.number) and point.position == node.position_of(point.number)
}

spec fn rank_of<n>(point: Point<n>, target: [Int; n]) -> Rank {
  Rank { distance: distance.between(point.position, target), number: point.number }
}

spec fn is_among<n>(
  node: Node<n>,
  from: Rank,
  point: Point<n>,
  removed: [Int],
  target: [Int; n],
) -> Bool {
  is_left(node, removed, point) and from <= rank_of(point, target)
}

// Whether one of a node's points has just this rank.
spec fn is_exact<n>(node: Node<n>, rank: Rank, removed: [Int], target: [Int; n]) -> Bool {
  is_kept(node, removed, rank.number)
    and rank.distance == distance.between(node.position_of(rank.number), target)
}

// The most times that a tail's nodes could be opened before one gives a point. A leaf is opened
// again only once its rank is exact.
spec fn Tail.steps(self, removed: [Int], target: [Int; n]) -> Int {
  claim result > 0

  2 * nodes_in(@node) - Int(is_exact(@node, @from, removed, target))
}
