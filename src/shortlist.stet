// The best points that a search for the nearest has found so far.

import ./branch { Branch }
import ./node { Node }
import ./ranking { Rank, is_kept, rank_in }

pub data Candidate<n> { rank: Rank, position: [Int; n] }

// Keeps up to `limit` candidates, in a heap with the worst of them on top.
pub type Shortlist<n> { pub readonly limit: Int, heap: Heap<Candidate<n>> }

pub fn Shortlist.new(limit: Int) -> Shortlist<n> { Shortlist { limit, heap: Heap() } }

// Whether a point of this rank would be among the best so far.
pub fn Shortlist.wants(self, rank: Rank) -> Bool {
  claim if @is_valid() and not result {
    @items().size == @limit and every candidate in @items() { candidate.rank <= rank }
  }

  @heap.size < @limit or (@heap.peek() is some(worst) and rank < worst.rank)
}

// Keeps a candidate if it's among the best so far, and drops the worst if there's no room for both.
pub fn Shortlist.offer(edit self, candidate: Candidate<n>) {
  spec is_ready = (old self).is_valid()
    and every other in (old self).items() { other.rank.number != candidate.rank.number }

  claim if is_ready { @continues(old self) and @has_settled(candidate.rank) }
  claim every other in @items() { other == candidate or (old self).items().has(other) }

  if not @wants(candidate.rank) { return }
  spec before = @heap.items()
  if @heap.size == @limit {
    @heap.pop(is_worse)
    prove if is_ready {
      every other in @heap.items() { before.has(other) and other.rank < before[0].rank }
    }
  }

  spec kept = @heap.items()
  prove if is_ready { are_distinct(kept + [candidate]) }
  @heap.push(candidate, is_worse)
  prove if is_ready {
    are_distinct(@heap.items()) and is_heap(@heap.items(), is_worse)
  }

  prove every other in kept { @heap.items().has(other) }
  prove @heap.items().has(candidate)
}

pub fn Shortlist.best_first(self) -> List<Candidate<n>> {
  @heap.unordered().sorted_by(candidate => candidate.rank)
}

fn is_worse<n>(one: Candidate<n>, other: Candidate<n>) -> Bool { other.rank < one.rank }

// The claims are written in terms of these definitions, which are never compiled.

// The candidates that it has, in no particular order.
pub spec fn Shortlist.items(self) -> [Candidate<n>] { @heap.items() }

pub spec fn Shortlist.is_valid(self) -> Bool {
  @limit > 0 and @items().size <= @limit and is_heap(@items(), is_worse) and are_distinct(@items())
}

// Whether a point of this rank is among the best, or has been beaten by enough others.
pub spec fn Shortlist.has_settled(self, rank: Rank) -> Bool {
  (any candidate in @items() { candidate.rank == rank })
    or (@items().size == @limit and every candidate in @items() { candidate.rank < rank })
}

// Whether this is a later state of the same shortlist, in which what was settled still is.
pub spec fn Shortlist.continues(self, earlier: Shortlist<n>) -> Bool {
  @is_valid() and @limit == earlier.limit and every rank: Rank {
    if earlier.has_settled(rank) { @has_settled(rank) }
  }
}

spec fn are_distinct<n>(candidates: [Candidate<n>]) -> Bool {
  every later in 0..candidates.size {
    every earlier in 0..later {
      candidates[earlier].rank.number != candidates[later].rank.number
    }
  }
}

// The candidate for one of a node's points.
pub spec fn candidate_of<n>(node: Node<n>, target: [Int; n], number: Int) -> Candidate<n> {
  require node.first <= number < node.end()

  Candidate { rank: rank_in(node, target, number), position: node.position_of(number) }
}

// Whether this is one of the points that are left in a branch, with its true position and rank.
pub spec fn Candidate.is_from(self, branch: Branch<n>, target: [Int; n]) -> Bool {
  is_kept(branch.node, branch.removed, @rank.number)
    and @position == branch.node.position_of(@rank.number)
    and @rank == rank_in(branch.node, target, @rank.number)
}
