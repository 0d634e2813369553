// The branches that a search for the nearest points has yet to look in, and the order to take them.
//
// Searching the nearer half of each node first isn't enough, since a box can be close while all of
// its points are far. Always opening the nearest node, as going outward does, can keep millions
// waiting. So large nodes wait their turn, and small ones are searched as soon as they're met.

import ./branch { Branch }
import ./distance { Distance }
import ./node { Halves, Node, nodes_in }
import ./ranking { Rank, rank_in }
import ./selection
import ./shortlist { Candidate, Shortlist }

// A branch that's still to be searched. None of its points is nearer to the target than `least`.
pub data Lead<n> { branch: Branch<n>, least: Distance }

pub inline fn Lead.new(take branch: Branch<n>, target: [Int; n]) -> Lead<n> {
  from branch

  least = least_distance(branch.node, target)
  Lead { branch, least }
}

fn least_distance<n>(node: Node<n>, target: [Int; n]) -> Distance {
  claim every number in node.first..node.end() { result <= rank_in(node, target, number).distance }

  if node.count == 0 { Distance { high: 0, low: 0 } } else { distance.to_box(node.bounds, target) }
}

// Returns the leads for its node's halves, with the nearer first.
pub inline fn Lead.split(
  take self,
  take halves: Halves<n>,
  target: [Int; n],
) -> (Lead<n>, Lead<n>) {
  from self

  var branch = @branch
  upper = Lead(branch.split_off(halves), target)
  lower = Lead(branch, target)
  if upper.least < lower.least { (upper, lower) } else { (lower, upper) }
}

// Whether it could have a point that would be among the best so far.
pub fn Lead.may_improve(self, best: Shortlist<n>) -> Bool {
  claim every target: [Int; n] {
    every candidate: Candidate<n> {
      if not result and best.is_valid() and @is_measured(target) and @has(candidate, target) {
        best.has_settled(candidate.rank)
      }
    }
  }

  if @branch.remaining() == 0 {
    proof selection.all_removed(@branch)
    return false
  }

  best.wants(@earliest())
}

// None of its points ranks ahead of this.
fn Lead.earliest(self) -> Rank { Rank { distance: @least, number: @branch.node.first } }

fn is_sooner<n>(one: Lead<n>, other: Lead<n>) -> Bool { one.earliest() < other.earliest() }

pub type Frontier<n> {
  pub readonly target: [Int; n],
  // The leads that have just been met, with the latest last.
  fresh: List<Lead<n>>,
  // Those that were too large to search at once, with the nearest on top.
  waiting: Heap<Lead<n>>,
}

pub fn Frontier.new(take root: Branch<n>, target: [Int; n]) -> Frontier<n> {
  from root

  Frontier { target, fresh: [Lead(root, target)], waiting: Heap() }
}

pub inline fn Frontier.add(edit self, take lead: Lead<n>) { @fresh.push(lead) }

// Takes out the lead to search next. On the way, it may drop some that can't improve on the best.
pub inline fn Frontier.next(edit self, best: Shortlist<n>) -> Lead<n>? {
  from self
  spec is_ready = (old self).is_measured() and best.is_valid()

  claim @target == old @target
  claim if is_ready {
    @is_measured() and if result is some(lead) { lead.is_measured(@target) }
  }

  claim if result is some(lead) {
    @nodes() + nodes_in(lead.branch.node) <= (old self).nodes()
  } else {
    @is_empty()
  }

  // A point only goes missing if it's settled.
  claim if is_ready {
    every candidate: Candidate<n> {
      given = Int(result is some(lead) and lead.has(candidate, @target))
      dropped = (old self).times_to_come(candidate) - @times_to_come(candidate) - given
      dropped == 0 or (dropped > 0 and best.has_settled(candidate.rank))
    }
  }

  while @fresh.pop() is some(lead) {
    invariant @target == old @target and @nodes() <= (old self).nodes()
    invariant if is_ready {
      @is_measured() and every candidate: Candidate<n> {
        dropped = (old self).times_to_come(candidate) - @times_to_come(candidate)
        dropped == 0 or (dropped > 0 and best.has_settled(candidate.rank))
      }
    }

    decreases @fresh.size

    if not lead.may_improve(best) { continue }
    if lead.branch.node.count <= most_at_once(@waiting.size) { return lead }
    @waiting.push(lead, is_sooner)
  }

  // This one's turn has come, so its size no longer matters. No lead is nearer, and if it had to
  // wait again, it would only come straight back.
  @waiting.pop(is_sooner)
}

// Returns how many points a node may have and still be searched at once. It doubles for every 64
// nodes that are waiting, so there are never more than a few thousand of those.
//
// Any start gives the same answers, and 128 is a compromise on speed. A node that small is only a
// few cuts above its leaves, so little is lost by searching it out of turn. Starting at 1,024 slows
// the nearest thousand by a fifth or more, and starting at 1 slows a far target by up to a quarter.
fn most_at_once(waiting: Size) -> Int {
  128.checked_mul(1 << min(waiting / 64, 62)) else Int.max_value()
}

// The claims are written in terms of these definitions, which are never compiled.

pub spec fn Lead.has(self, candidate: Candidate<n>, target: [Int; n]) -> Bool {
  candidate.is_from(@branch, target)
}

// Whether its distance is from this target.
pub spec fn Lead.is_measured(self, target: [Int; n]) -> Bool {
  @least == least_distance(@branch.node, target)
}

// Whether each lead's distance is from its target.
pub spec fn Frontier.is_measured(self) -> Bool {
  (every lead in @fresh { lead.is_measured(@target) })
    and every lead in @waiting.items() { lead.is_measured(@target) }
}

pub spec fn Frontier.is_empty(self) -> Bool { @fresh.size == 0 and @waiting.size == 0 }

// How many of its leads have this candidate.
pub spec fn Frontier.times_to_come(self, candidate: Candidate<n>) -> Int {
  claim result >= 0

  @fresh.count(lead => lead.has(candidate, @target))
    + @waiting.items().count(lead => lead.has(candidate, @target))
}

// How many nodes its leads have, which is the most that the search could still visit.
pub spec fn Frontier.nodes(self) -> Int {
  claim result >= 0

  @fresh.sum(lead => nodes_in(lead.branch.node))
    + @waiting.items().sum(lead => nodes_in(lead.branch.node))
}
