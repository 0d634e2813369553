// What a search of the tree starts from.

import ./node { Node }
import ./removals

// A node, with the numbers that were removed from it and no others. As a `proved require` on each
// search, this rule would make every importer prove the searches again.
pub type Branch<n> { pub readonly node: read Node<n>, pub readonly removed: [Int] }
  claim removals.fit(@removed, @node.first, @node.end())

pub fn Branch.new(node: Node<n>, removed: [Int]) -> Branch<n> {
  proved require removals.fit(removed, node.first, node.end())

  Branch { node, removed }
}
