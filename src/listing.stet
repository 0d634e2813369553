// Lists the points in a box, working each one out only when it's asked for.

import ./bounds { Bounds }
import ./node { Node, Point }
import ./removals

// An iterator over the points in a box, in order of number.
pub type Listing<n> {
  box: Bounds<n>,
  removed: [Int],
  // The lowest number that's still to be tried.
  number: Int,
  // The nodes that hold the rest of the numbers, with the lowest on top.
  pending: List<Node<n>>,
}

pub fn start<n>(root: Node<n>, removed: [Int], box: Bounds<n>, first: Int) -> Listing<n> {
  Listing { box, removed, number: max(first, root.first), pending: [root] }
}

pub Listing<n> is Iterator {
  fn next(edit self) -> Point<n>? {
    while @pending.pop() is some(node) {
      if @number >= node.end() or not @box.overlaps(node.bounds) {
        @number = max(@number, node.end())
      } else if node.halves() is some(halves) {
        @pending.push(halves.upper)
        @pending.push(halves.lower)
      } else {
        while @number < node.end() {
          number = @number
          @number += 1
          if node.places_in(number, @box) and not removals.has(@removed, number) {
            point = node.point(number)
            @pending.push(node)
            return point
          }
        }
      }
    }

    none
  }
}
