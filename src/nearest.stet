// Finds the points nearest to a position. It searches the nearer half of each node first, and skips
// any node that's too far away to improve on what it has.

import ./branch { Branch }
import ./distance { Distance }
import ./node { Node, Point }
import ./removals
import ./selection

// Points are ranked by distance, and then by number.
pub data Rank { distance: Distance, number: Int }

pub Rank is Ordered

data Candidate<n> { rank: Rank, position: [Int; n] }

// The heap has the best points so far, with the worst of them on top.
type Search<n> { target: [Int; n], limit: Int, best: Heap<Candidate<n>> }

pub fn find<n>(branch: Branch<n>, target: [Int; n], limit: Int) -> List<Point<n>> {
  require limit >= 0

  spec root = branch.node
  spec removed = branch.removed

  claim result.size <= limit and every point in result {
    is_kept(root, removed, point.number) and point.position == root.position_of(point.number)
  }

  claim every later in 0..result.size {
    every earlier in 0..later {
      precedes(root, target, result[earlier].number, result[later].number)
    }
  }

  claim every number in root.first..root.end() {
    removed.has(number)
      or (any point in result { point.number == number })
      or (result.size == limit
        and every point in result { precedes(root, target, point.number, number) })
  }

  if limit == 0 { return [] }

  var search = Search { target, limit, best: Heap() }
  search.visit(branch)
  ranked = search.best.unordered().sorted_by(candidate => candidate.rank)
  prove every candidate in ranked { candidate.is_from(root, removed, target) }

  ranked.map(candidate => Point { number: candidate.rank.number, position: candidate.position })
}

// allow(deep-input): Each cut halves a width, or the edges of regions, on one axis.
fn Search.visit(edit self, branch: Branch<n>) {
  spec is_ready = (old self).is_valid() and every candidate in (old self).best.items() {
    not (branch.node.first <= candidate.rank.number < branch.node.end())
  }

  claim if is_ready { @continues(old self) }
  claim if is_ready {
    every candidate in @best.items() {
      (old self).best.items().has(candidate)
        or candidate.is_from(branch.node, branch.removed, @target)
    }
  }

  claim if is_ready {
    every number in branch.node.first..branch.node.end() {
      branch.removed.has(number) or @has_settled(rank_of(branch.node, @target, number))
    }
  }

  claim terminates
  decreases branch.node.extent()

  Branch { node, removed } = branch
  if node.count == removed.size {
    proof selection.all_removed(node, removed)
    return
  }

  least = distance.to_box(node.bounds, @target)

  // None of the node's points ranks ahead of this distance and its first number.
  prove every number in node.first..node.end() { least <= rank_of(node, @target, number).distance }
  if not @wants(Rank { distance: least, number: node.first }) { return }

  if node.halves() is some(halves) {
    (lower, upper) = branch.split(halves)
    if is_nearer(halves.upper, halves.lower, @target) {
      @visit(upper)
      @visit(lower)
    } else {
      @visit(lower)
      @visit(upper)
    }

    return
  }

  var number = removals.next_kept(removed, node.first)
  while number < node.end() {
    invariant node.first <= number and not removed.has(number)
    invariant if is_ready { @continues(old self) }
    invariant if is_ready {
      every candidate in @best.items() {
        (old self).best.items().has(candidate)
          or (candidate.is_from(node, removed, @target) and candidate.rank.number < number)
      }
    }

    invariant if is_ready {
      every done in node.first..number {
        removed.has(done) or @has_settled(rank_of(node, @target, done))
      }
    }

    decreases node.end() - number

    // A single cell may hold too many points to step through, but they all tie.
    if not @wants(Rank { distance: least, number }) { break }
    position = node.point(number).position
    @offer(Candidate {
      rank: Rank { distance: distance.between(position, @target), number },
      position,
    })

    number = removals.next_kept(removed, number + 1)
  }
}

fn is_nearer<n>(one: Node<n>, other: Node<n>, target: [Int; n]) -> Bool {
  one.count > 0
    and other.count > 0
    and distance.to_box(one.bounds, target) < distance.to_box(other.bounds, target)
}

// Whether a point of this rank would be among the best so far.
fn Search.wants(self, rank: Rank) -> Bool {
  claim if @is_valid() and not result {
    @best.size == @limit and every candidate in @best.items() { candidate.rank <= rank }
  }

  @best.size < @limit or (@best.peek() is some(worst) and rank < worst.rank)
}

fn Search.offer(edit self, candidate: Candidate<n>) {
  spec is_ready = (old self).is_valid()
    and every other in (old self).best.items() { other.rank.number != candidate.rank.number }

  claim if is_ready { @continues(old self) and @has_settled(candidate.rank) }
  claim every other in @best.items() { other == candidate or (old self).best.items().has(other) }

  if not @wants(candidate.rank) { return }
  spec before = @best.items()
  if @best.size == @limit {
    @best.pop(is_worse)
    prove if is_ready {
      every other in @best.items() { before.has(other) and other.rank < before[0].rank }
    }
  }

  spec kept = @best.items()
  prove if is_ready { are_distinct(kept + [candidate]) }
  @best.push(candidate, is_worse)
  prove if is_ready {
    are_distinct(@best.items()) and is_heap(@best.items(), is_worse)
  }

  prove every other in kept { @best.items().has(other) }
  prove @best.items().has(candidate)
  prove every other in @best.items() { other == candidate or kept.has(other) }
}

fn is_worse<n>(one: Candidate<n>, other: Candidate<n>) -> Bool { other.rank < one.rank }

// The claims are written in terms of these definitions, which are never compiled.

// Whether one point is nearer to the target than another, or is as near and has a lower number.
pub spec fn precedes<n>(node: Node<n>, target: [Int; n], one: Int, other: Int) -> Bool {
  near = distance.squared(node.position_of(one), target, n)
  far = distance.squared(node.position_of(other), target, n)
  near < far or (near == far and one < other)
}

pub spec fn is_kept<n>(node: Node<n>, removed: [Int], number: Int) -> Bool {
  node.first <= number < node.first + node.count and not removed.has(number)
}

spec fn rank_of<n>(node: Node<n>, target: [Int; n], number: Int) -> Rank {
  require node.first <= number < node.first + node.count

  Rank { distance: distance.between(node.position_of(number), target), number }
}

spec fn Candidate.is_from(self, node: Node<n>, removed: [Int], target: [Int; n]) -> Bool {
  is_kept(node, removed, @rank.number)
    and @position == node.position_of(@rank.number)
    and @rank == rank_of(node, target, @rank.number)
}

spec fn are_distinct<n>(candidates: [Candidate<n>]) -> Bool {
  every later in 0..candidates.size {
    every earlier in 0..later {
      candidates[earlier].rank.number != candidates[later].rank.number
    }
  }
}

spec fn Search.is_valid(self) -> Bool {
  @limit > 0
    and @best.size <= @limit
    and is_heap(@best.items(), is_worse)
    and are_distinct(@best.items())
}

// Whether a point of this rank is among the best, or has been beaten by enough others.
spec fn Search.has_settled(self, rank: Rank) -> Bool {
  (any candidate in @best.items() { candidate.rank == rank })
    or (@best.size == @limit and every candidate in @best.items() { candidate.rank < rank })
}

// Whether this is a later state of the same search, in which what was settled still is.
spec fn Search.continues(self, earlier: Search<n>) -> Bool {
  @is_valid() and @target == earlier.target and @limit == earlier.limit and every rank: Rank {
    if earlier.has_settled(rank) { @has_settled(rank) }
  }
}
