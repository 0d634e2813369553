// Finds the points nearest to a position. It skips any node that's too far away to improve on what
// it has, so the sooner it meets the nearest points, the less it searches.
//
// Searching the nearer half of each node first isn't enough, since a box can be close while all of
// its points are far. Always opening the nearest node, as going outward does, can keep millions
// waiting. So large nodes wait their turn, and small ones are searched as soon as they're met.

import ./branch { Branch }
import ./distance { Distance }
import ./node { Halves, Node, Point, nodes_in }
import ./ranking { Rank, is_kept, precedes, rank_in }
import ./removals
import ./selection
import ./shortlist { Candidate, Shortlist, candidate_of }

// A branch that's still to be searched. None of its points is nearer to the target than `least`.
type Lead<n> { branch: Branch<n>, least: Distance }

type Search<n> { target: [Int; n], best: Shortlist<n> }

pub fn find<n>(root: Branch<n>, target: [Int; n], limit: Int) -> List<Point<n>> {
  require limit >= 0

  spec node = root.node
  spec removed = root.removed

  claim result.size <= limit and every point in result {
    is_kept(node, removed, point.number) and point.position == node.position_of(point.number)
  }

  claim every later in 0..result.size {
    every earlier in 0..later {
      precedes(node, target, result[earlier].number, result[later].number)
    }
  }

  claim every number in node.first..node.end() {
    removed.has(number)
      or (any point in result { point.number == number })
      or (result.size == limit
        and every point in result { precedes(node, target, point.number, number) })
  }

  if limit == 0 { return [] }

  var search = Search { target, best: Shortlist<n>.new(limit) }
  search.visit(root)
  prove every number in node.first..node.end() {
    removed.has(number) or search.best.has_settled(rank_in(node, target, number))
  } by {
    prove removed.has(number) or candidate_of(node, target, number).is_from(root, target)
  }

  ranked = search.best.best_first()
  prove every candidate in ranked { candidate.is_from(root, target) }

  ranked.map(candidate => Point { number: candidate.rank.number, position: candidate.position })
}

fn Search.visit(edit self, root: Branch<n>) {
  spec is_ready = (old self).best.is_valid() and (old self).best.items().size == 0

  claim @target == old @target
  claim if is_ready { @best.continues(old @best) }
  claim if is_ready {
    every candidate in @best.items() { candidate.is_from(root, @target) }
  }

  claim if is_ready {
    every candidate: Candidate<n> {
      if candidate.is_from(root, @target) { @best.has_settled(candidate.rank) }
    }
  }

  claim terminates

  least = least_distance(root.node, @target)
  var passed: List<Lead<n>> = [Lead { branch: root, least }]
  var waiting = Heap<Lead<n>>()
  loop {
    invariant @target == old @target
    invariant are_measured(passed, @target) and are_measured(waiting.items(), @target)
    invariant if is_ready { @best.continues(old @best) }
    invariant if is_ready {
      every candidate in @best.items() { candidate.is_from(root, @target) }
    }

    invariant if is_ready {
      every candidate: Candidate<n> {
        @accounts_for(
          candidate,
          candidate.is_from(root, @target),
          times_in(passed, candidate, @target) + times_in(waiting.items(), candidate, @target),
        )
      }
    }

    decreases (nodes_among(passed) + nodes_among(waiting.items()), passed.size)

    spec to_search = nodes_among(passed) + nodes_among(waiting.items())
    has_waited = passed.is_empty()
    lead = passed.pop() else waiting.pop(is_sooner) else return
    prove nodes_among(passed) + nodes_among(waiting.items()) + nodes_in(lead.branch.node)
      == to_search
    prove if is_ready {
      every candidate: Candidate<n> {
        @accounts_for(
          candidate,
          candidate.is_from(root, @target),
          times_in(passed, candidate, @target)
            + times_in(waiting.items(), candidate, @target)
            + Int(lead.has(candidate, @target)),
        )
      }
    }

    prove every best in @best.items() {
      if is_ready {
        not is_kept(lead.branch.node, lead.branch.removed, best.rank.number)
      }
    } by {
      prove if is_kept(lead.branch.node, lead.branch.removed, best.rank.number) {
        lead.has(candidate_of(lead.branch.node, @target, best.rank.number), @target)
      }
    }

    prove if is_ready { @is_ready_for(lead) }
    if not @wants_any(lead) { continue }
    if has_waited or lead.branch.node.count <= most_at_once(waiting.size) {
      @descend(lead, edit passed)
    } else {
      waiting.push(lead, is_sooner)
    }
  }
}

// Returns how many points a node may have and still be searched at once. It doubles for every 64
// nodes that are waiting, so there are never more than a few thousand of those.
fn most_at_once(waiting: Size) -> Int {
  128.checked_mul(1 << min(waiting / 64, 62)) else Int.max_value()
}

// Follows the nearer halves down to a leaf, and adds the halves that it passes to a list. It stops
// early if they get any farther away, since another node may then be nearer.
fn Search.descend(edit self, take start: Lead<n>, edit passed: List<Lead<n>>) {
  spec is_ready = (old self).is_ready_for(old start)

  claim @target == old @target
  claim if is_ready { @best.continues(old @best) }
  claim if is_ready {
    every candidate in @best.items() {
      (old self).best.items().has(candidate)
        or ((old start).has(candidate, @target)
          and times_in(passed, candidate, @target) == times_in(old passed, candidate, @target))
    }
  }

  // Each of the lead's points is either passed or settled, and no other point is passed.
  claim if is_ready {
    every candidate: Candidate<n> {
      added = times_in(passed, candidate, @target) - times_in(old passed, candidate, @target)
      added == Int((old start).has(candidate, @target))
        or (added == 0 and @best.has_settled(candidate.rank))
    }
  }

  claim if are_measured(old passed, @target) { are_measured(passed, @target) }
  claim nodes_among(passed) < nodes_among(old passed) + nodes_in((old start).branch.node)

  var lead = start
  while @wants_any(lead) {
    invariant identical(self, old self)
    invariant if is_ready { @is_ready_for(lead) }
    invariant every candidate: Candidate<n> {
      times_in(passed, candidate, @target) + Int(lead.has(candidate, @target))
        == times_in(old passed, candidate, @target) + Int((old start).has(candidate, @target))
    }

    invariant every candidate: Candidate<n> {
      times_in(passed, candidate, @target) >= times_in(old passed, candidate, @target)
    }

    invariant nodes_among(passed) + nodes_in(lead.branch.node)
      <= nodes_among(old passed) + nodes_in((old start).branch.node)
    decreases nodes_in(lead.branch.node)

    halves = lead.branch.node.halves() else return @offer_leaf(lead)
    least = lead.least
    (nearer, farther) = lead.split(halves, @target)
    passed.push(farther)
    if least < nearer.least { return passed.push(nearer) }
    lead = nearer
  }
}

// Returns the leads for its node's halves, with the nearer first.
inline fn Lead.split(take self, take halves: Halves<n>, target: [Int; n]) -> (Lead<n>, Lead<n>) {
  from self

  to_lower = least_distance(halves.lower, target)
  to_upper = least_distance(halves.upper, target)
  var lower_branch = @branch
  upper_branch = lower_branch.split_off(halves)
  lower = Lead { branch: lower_branch, least: to_lower }
  upper = Lead { branch: upper_branch, least: to_upper }
  if to_upper < to_lower { (upper, lower) } else { (lower, upper) }
}

fn least_distance<n>(node: Node<n>, target: [Int; n]) -> Distance {
  claim every number in node.first..node.end() { result <= rank_in(node, target, number).distance }

  if node.count == 0 { Distance { high: 0, low: 0 } } else { distance.to_box(node.bounds, target) }
}

// None of a lead's points ranks ahead of this.
fn Lead.earliest(self) -> Rank { Rank { distance: @least, number: @branch.node.first } }

fn is_sooner<n>(one: Lead<n>, other: Lead<n>) -> Bool { one.earliest() < other.earliest() }

// Whether a lead could have a point that would be among the best so far.
fn Search.wants_any(self, lead: Lead<n>) -> Bool {
  claim if @is_ready_for(lead) and not result {
    every candidate: Candidate<n> {
      if lead.has(candidate, @target) { @best.has_settled(candidate.rank) }
    }
  }

  if lead.branch.remaining() == 0 {
    proof selection.all_removed(lead.branch)
    return false
  }

  @best.wants(lead.earliest())
}

fn Search.offer_leaf(edit self, leaf: Lead<n>) {
  spec is_ready = (old self).is_ready_for(leaf) and leaf.branch.node.halves() is none

  claim @target == old @target
  claim if is_ready { @best.continues(old @best) }
  claim if is_ready {
    every candidate in @best.items() {
      (old self).best.items().has(candidate) or leaf.has(candidate, @target)
    }
  }

  claim if is_ready {
    every candidate: Candidate<n> {
      if leaf.has(candidate, @target) { @best.has_settled(candidate.rank) }
    }
  }

  Branch { node, removed } = leaf.branch
  var number = removals.next_kept(removed, node.first)
  while number < node.end() {
    invariant @target == old @target and node.first <= number and not removed.has(number)
    invariant if is_ready { @best.continues(old @best) }
    invariant if is_ready {
      every candidate in @best.items() {
        (old self).best.items().has(candidate)
          or (candidate.is_from(leaf.branch, @target) and candidate.rank.number < number)
      }
    }

    invariant if is_ready {
      every done in node.first..number {
        removed.has(done) or @best.has_settled(rank_in(node, @target, done))
      }
    }

    decreases node.end() - number

    // A single cell may hold too many points to step through, but they all tie.
    if not @best.wants(Rank { distance: leaf.least, number }) { break }
    position = node.point(number).position
    @best.offer(Candidate {
      rank: Rank { distance: distance.between(position, @target), number },
      position,
    })

    number = removals.next_kept(removed, number + 1)
  }
}

// The claims are written in terms of these definitions, which are never compiled.

spec fn Lead.has(self, candidate: Candidate<n>, target: [Int; n]) -> Bool {
  candidate.is_from(@branch, target)
}

// How many of the leads have this candidate.
spec fn times_in<n>(leads: [Lead<n>], candidate: Candidate<n>, target: [Int; n]) -> Int {
  leads.count(lead => lead.has(candidate, target))
}

// Whether a lead's distance is from this search's target, and none of its points has been offered.
spec fn Search.is_ready_for(self, lead: Lead<n>) -> Bool {
  @best.is_valid()
    and lead.least == least_distance(lead.branch.node, @target)
    and every best in @best.items() {
      not is_kept(lead.branch.node, lead.branch.removed, best.rank.number)
    }
}

// Whether a point that's left is settled or is to come just once, and any other isn't to come.
spec fn Search.accounts_for(self, candidate: Candidate<n>, is_left: Bool, to_come: Int) -> Bool {
  if to_come == 0 {
    not is_left or @best.has_settled(candidate.rank)
  } else {
    to_come == 1 and is_left and not @best.items().has(candidate)
  }
}

// Whether each lead's distance is from this target.
spec fn are_measured<n>(leads: [Lead<n>], target: [Int; n]) -> Bool {
  every lead in leads { lead.least == least_distance(lead.branch.node, target) }
}

spec fn nodes_among<n>(leads: [Lead<n>]) -> Int {
  claim result >= 0

  leads.sum(lead => nodes_in(lead.branch.node))
}
