// A node of the tree together with its removals, which is what each search works on.

import ./node { Halves, Node }
import ./removals

// A node, with the numbers that were removed from it and no others. As a `proved require` on each
// search, this rule would make every importer prove the searches again.
pub type Branch<n> { pub readonly node: Node<n>, pub readonly removed: [Int] }
  claim removals.fit(@removed, @node.first, @node.end())

pub fn Branch.new(take node: Node<n>, removed: [Int]) -> Branch<n> {
  proved require removals.fit(removed, node.first, node.end())

  Branch { node, removed }
}

// Returns how many of its points haven't been removed.
pub inline fn Branch.remaining(self) -> Int { @node.count - @removed.size }

// Narrows the branch to its node's lower half, and returns the branch for the upper one. It
// works in place so that counting has the speed of `Node.become`.
pub inline fn Branch.split_off(edit self, take halves: Halves<n>) -> Branch<n> {
  require halves.lower.first == @node.first, halves.upper.first == halves.lower.end()
  require halves.upper.end() == @node.end()

  middle = removals.count_before(@removed, halves.upper.first)
  upper = Branch { node: halves.upper, removed: @removed[middle..] }
  @node.become(halves.lower)
  @removed = @removed[..middle]
  upper
}

// Assigns another branch to this one, with the speed of `Node.become`.
pub inline fn Branch.become(edit self, take other: Branch<n>) {
  claim identical(self, old other)

  @node.become(other.node)
  @removed = other.removed
}

// The claims are written in terms of these definitions, which are never compiled.

// Whether two branches have this one's halves, and share out its removals.
pub spec fn Branch.splits_into(self, lower: Branch<n>, upper: Branch<n>) -> Bool {
  @node.halves() is some(halves)
    and identical(halves.lower, lower.node)
    and identical(halves.upper, upper.node)
    and @removed == lower.removed + upper.removed
}
