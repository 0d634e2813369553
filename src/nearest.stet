// Finds the points nearest to a position. It searches the nearer half of each node first, and skips
// any node that's too far away to improve on what it has.

import ./distance { Distance }
import ./node { Node, Point }
import ./removals

// Points are ranked by distance, and then by number.
data Rank { distance: Distance, number: Int }

Rank is Ordered

data Candidate<n> { rank: Rank, position: [Int; n] }

// The heap has the best points so far, with the worst of them on top.
type Search<n> { target: [Int; n], limit: Int, best: Heap<Candidate<n>> }

pub fn find<n>(root: Node<n>, removed: [Int], target: [Int; n], limit: Int) -> List<Point<n>> {
  if limit <= 0 { return [] }

  var search = Search { target, limit, best: Heap() }
  search.visit(root, removed)
  search.best.unordered()
    .sorted_by(candidate => candidate.rank)
    .map(candidate => Point { number: candidate.rank.number, position: candidate.position })
}

// `removed` has the numbers that were removed from this node, and no others.
fn Search.visit(edit self, node: Node<n>, removed: [Int]) {
  if node.count == removed.size { return }
  least = distance.to_box(node.bounds, @target)
  if not @wants(Rank { distance: least, number: node.first }) { return }

  if node.halves() is some(halves) {
    middle = removals.rank(removed, halves.upper.first)
    if distance.to_box(halves.upper.bounds, @target)
        < distance.to_box(halves.lower.bounds, @target) {
      @visit(halves.upper, removed[middle..])
      @visit(halves.lower, removed[..middle])
    } else {
      @visit(halves.lower, removed[..middle])
      @visit(halves.upper, removed[middle..])
    }

    return
  }

  for number in node.first..node.end() {
    // A single cell may hold too many points to step through, but they all tie.
    if not @wants(Rank { distance: least, number }) { break }
    if not removals.has(removed, number) { @offer(node.point(number)) }
  }
}

// Whether a point of this rank would be among the best so far.
fn Search.wants(self, rank: Rank) -> Bool {
  @best.size < @limit or (@best.peek() is some(worst) and rank < worst.rank)
}

fn Search.offer(edit self, point: Point<n>) {
  rank = Rank { distance: distance.between(point.position, @target), number: point.number }
  if not @wants(rank) { return }
  if @best.size == @limit { @best.pop(is_worse) }
  @best.push(Candidate { rank, position: point.position }, is_worse)
}

fn is_worse<n>(one: Candidate<n>, other: Candidate<n>) -> Bool { other.rank < one.rank }
