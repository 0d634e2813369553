// Finds the points nearest to a position. It skips any branch that's too far away to improve on its
// shortlist, so the sooner it meets the nearest points, the less it searches. frontier.stet decides
// which branch comes next.

import ./branch { Branch }
import ./distance
import ./frontier { Frontier, Lead }
import ./node { Point, nodes_in }
import ./ranking { Rank, is_kept, precedes, rank_in }
import ./removals
import ./shortlist { Candidate, Shortlist, candidate_of }

pub fn find<n>(root: Branch<n>, target: [Int; n], limit: Int) -> List<Point<n>> {
  require limit >= 0

  spec node = root.node
  spec removed = root.removed

  claim result.size <= limit and every point in result {
    is_kept(node, removed, point.number) and point.position == node.position_of(point.number)
  }

  claim every later in 0..result.size {
    every earlier in 0..later {
      precedes(node, target, result[earlier].number, result[later].number)
    }
  }

  claim every number in node.first..node.end() {
    removed.has(number)
      or (any point in result { point.number == number })
      or (result.size == limit
        and every point in result { precedes(node, target, point.number, number) })
  }

  if limit == 0 { return [] }

  best = search(root, target, limit)
  prove every number in node.first..node.end() {
    removed.has(number) or best.has_settled(rank_in(node, target, number))
  } by {
    prove removed.has(number) or candidate_of(node, target, number).is_from(root, target)
  }

  ranked = best.best_first()
  prove every candidate in ranked { candidate.is_from(root, target) }

  ranked.map(candidate => Point { number: candidate.rank.number, position: candidate.position })
}

// Follows one lead after another, until none is left.
fn search<n>(root: Branch<n>, target: [Int; n], limit: Int) -> Shortlist<n> {
  require limit > 0

  claim result.is_valid() and result.limit == limit and is_drawn_from(result, root, target)
  claim every candidate: Candidate<n> {
    if candidate.is_from(root, target) { result.has_settled(candidate.rank) }
  }

  claim terminates

  var best = Shortlist<n>.new(limit), frontier = Frontier(root, target)
  while frontier.next(best) is some(lead) {
    invariant accounts_for(root, best, frontier)
    decreases frontier.nodes()

    proof not_yet_offered(lead, root, best, target)
    descend(lead, edit best, edit frontier)
  }

  best
}

// Follows the nearer halves down to a leaf, and adds the other halves to the frontier. It stops
// early if they get any farther away, since another lead may then be nearer.
fn descend<n>(take start: Lead<n>, edit best: Shortlist<n>, edit frontier: Frontier<n>) {
  spec target = (old frontier).target
  spec is_ready = can_follow(old start, old best, target)

  claim frontier.target == target
  claim if is_ready { best.continues(old best) }
  claim if is_ready {
    every candidate in best.items() {
      (old best).items().has(candidate)
        or ((old start).has(candidate, target)
          and frontier.times_to_come(candidate) == (old frontier).times_to_come(candidate))
    }
  }

  // Each of the lead's points is either added or settled, and no other point is added.
  claim if is_ready {
    every candidate: Candidate<n> {
      added = frontier.times_to_come(candidate) - (old frontier).times_to_come(candidate)
      added == Int((old start).has(candidate, target))
        or (added == 0 and best.has_settled(candidate.rank))
    }
  }

  claim if (old frontier).is_measured() { frontier.is_measured() }
  claim frontier.nodes() < (old frontier).nodes() + nodes_in((old start).branch.node)

  var lead = start
  while lead.may_improve(best) {
    invariant if is_ready { can_follow(lead, best, target) }
    invariant every candidate: Candidate<n> {
      added = frontier.times_to_come(candidate) - (old frontier).times_to_come(candidate)
      added >= 0
        and added + Int(lead.has(candidate, target)) == Int((old start).has(candidate, target))
    }

    invariant frontier.nodes() + nodes_in(lead.branch.node)
      <= (old frontier).nodes() + nodes_in((old start).branch.node)
    decreases nodes_in(lead.branch.node)

    halves = lead.branch.node.halves() else return offer_leaf(lead, frontier.target, edit best)
    least = lead.least
    (nearer, farther) = lead.split(halves, frontier.target)
    frontier.add(farther)
    if least < nearer.least { return frontier.add(nearer) }
    lead = nearer
  }
}

fn offer_leaf<n>(leaf: Lead<n>, target: [Int; n], edit best: Shortlist<n>) {
  spec is_ready = can_follow(leaf, old best, target) and leaf.branch.node.halves() is none

  claim if is_ready { best.continues(old best) }
  claim if is_ready {
    every candidate in best.items() {
      (old best).items().has(candidate) or leaf.has(candidate, target)
    }
  }

  claim if is_ready {
    every candidate: Candidate<n> {
      if leaf.has(candidate, target) { best.has_settled(candidate.rank) }
    }
  }

  Branch { node, removed } = leaf.branch
  var number = removals.next_kept(removed, node.first)
  while number < node.end() {
    invariant node.first <= number and not removed.has(number)
    invariant if is_ready { best.continues(old best) }
    invariant if is_ready {
      every candidate in best.items() {
        (old best).items().has(candidate)
          or (leaf.has(candidate, target) and candidate.rank.number < number)
      }
    }

    invariant if is_ready {
      every done in node.first..number {
        removed.has(done) or best.has_settled(rank_in(node, target, done))
      }
    }

    decreases node.end() - number

    // A single cell may hold too many points to step through, but they all tie.
    if not best.wants(Rank { distance: leaf.least, number }) { break }
    position = node.point(number).position
    rank = Rank { distance: distance.between(position, target), number }
    best.offer(Candidate { rank, position })
    number = removals.next_kept(removed, number + 1)
  }
}

// The claims are written in terms of these definitions, which are never compiled.

// Whether each candidate on a shortlist is one of the points that are left.
spec fn is_drawn_from<n>(best: Shortlist<n>, root: Branch<n>, target: [Int; n]) -> Bool {
  every candidate in best.items() { candidate.is_from(root, target) }
}

// Whether each point that's left is settled or is to come just once, and no other is to come.
spec fn accounts_for<n>(root: Branch<n>, best: Shortlist<n>, frontier: Frontier<n>) -> Bool {
  best.is_valid()
    and frontier.is_measured()
    and is_drawn_from(best, root, frontier.target)
    and every candidate: Candidate<n> {
      is_left = candidate.is_from(root, frontier.target)
      if frontier.times_to_come(candidate) == 0 {
        not is_left or best.has_settled(candidate.rank)
      } else {
        frontier.times_to_come(candidate) == 1 and is_left and not best.items().has(candidate)
      }
    }
}

// Whether a lead's distance is from this target, and none of its points has been offered.
spec fn can_follow<n>(lead: Lead<n>, best: Shortlist<n>, target: [Int; n]) -> Bool {
  best.is_valid() and lead.is_measured(target) and every candidate in best.items() {
    not is_kept(lead.branch.node, lead.branch.removed, candidate.rank.number)
  }
}

// A number stands for one candidate, so if a shortlist has none of a lead's candidates, it has none
// of their numbers.
proof fn not_yet_offered<n>(lead: Lead<n>, root: Branch<n>, best: Shortlist<n>, target: [Int; n]) {
  require best.is_valid(), lead.is_measured(target), is_drawn_from(best, root, target)
  require every candidate: Candidate<n> {
    if lead.has(candidate, target) {
      candidate.is_from(root, target) and not best.items().has(candidate)
    }
  }

  claim can_follow(lead, best, target)

  Branch { node, removed } = lead.branch
  prove every candidate in best.items() { not is_kept(node, removed, candidate.rank.number) } by {
    prove if is_kept(node, removed, candidate.rank.number) {
      lead.has(candidate_of(node, target, candidate.rank.number), target)
    }
  }
}
