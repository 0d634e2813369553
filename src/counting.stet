// Counts the points in a shape, descending only into the nodes that its edges run through.
//
// That divides the shape's points into pieces, in order of number. A piece is a branch that the
// shape covers, or a leaf on its edge, so it can be counted without descending any further.

import ./branch { Branch }
import ./node { Node, nodes_in }
import ./selection { selected }
import ./shape { Shape }

pub fn count<n>(take root: Branch<n>, shape: any Shape<n>) -> Int {
  spec total = selected(old root, shape).size

  claim result == total
  claim terminates

  proof selection.none_selected_if_apart(root, shape)
  if not shape.may_overlap(root.node.bounds) { return 0 }

  var found = 0, branch = root, later = List<Branch<n>>()
  loop {
    invariant found >= 0 and found + selected_from(branch, later, shape).size == total
    decreases nodes_from(branch, later)

    found += count_first_piece(edit branch, edit later, shape)
    branch = later.pop() else return found
  }
}

// Narrows a branch to its first piece, and returns how many of the shape's points are in that. The
// rest of the branch goes on `later`, with the lowest numbers last. It returns 0 if it comes to a
// node where the shape misses both halves.
//
// A half is only entered or put on `later` if the shape may overlap it. Check the same of the root,
// or this could step through all the points of a crowded cell.
pub inline fn count_first_piece<n>(
  edit branch: Branch<n>,
  edit later: List<Branch<n>>,
  shape: any Shape<n>,
) -> Int {
  claim result == selected(branch, shape).size
  claim result == 0 or shape.covers(branch.node.bounds) or branch.node.halves() is none
  claim selected_from(branch, later, shape) == selected_from(old branch, old later, shape)
  claim nodes_from(branch, later) <= nodes_from(old branch, old later)
  claim every root: Node<n> {
    if are_inside(old branch, old later, root) { are_inside(branch, later, root) }
  }

  while not shape.covers(branch.node.bounds) {
    invariant selected_from(branch, later, shape) == selected_from(old branch, old later, shape)
    invariant nodes_from(branch, later) <= nodes_from(old branch, old later)
    invariant every root: Node<n> {
      if are_inside(old branch, old later, root) { are_inside(branch, later, root) }
    }

    decreases nodes_in(branch.node)

    halves = branch.node.halves() else return count_on_edge(branch, shape)
    spec whole = branch
    upper = branch.split_off(halves)
    proof selection.selected_by_halves(whole, branch, upper, shape)
    proof selection.none_selected_if_apart(branch, shape)
    proof selection.none_selected_if_apart(upper, shape)
    match (shape.may_overlap(branch.node.bounds), shape.may_overlap(upper.node.bounds)) {
      (true, true) => later.push(upper)
      (true, false) => {}
      (false, true) => branch.become(upper)
      (false, false) => return 0
    }
  }

  proof selection.all_if_covered(branch, shape)
  branch.remaining()
}

// An edge can't run through a single cell, so this leaf has only a few points.
fn count_on_edge<n>(leaf: Branch<n>, shape: any Shape<n>) -> Int {
  spec is_leaf = leaf.node.halves() is none

  claim if is_leaf { result == selected(leaf, shape).size }

  Branch { node, removed } = leaf
  var found = 0
  for number in node.first..node.end() {
    invariant if is_leaf {
      found == range_list(node.first, number).count(other => shape.has(node.position_of(other)))
    }

    found += Int(shape.has_point(node, number))
  }

  spec in_shape = found
  for at, number in removed {
    invariant if is_leaf {
      found == in_shape - removed[..at].count(other => shape.has(node.position_of(other)))
    }

    found -= Int(shape.has_point(node, number))
  }

  proof if is_leaf { selection.less_the_removed(node, removed, shape, node.end()) }
  found
}

// The claims are written in terms of these definitions, which are never compiled.

// The numbers that are selected in a branch, and then in the later ones.
pub spec fn selected_from<n>(branch: Branch<n>, later: [Branch<n>], shape: any Shape<n>) -> [Int] {
  selected(branch, shape) + selected_in(later, shape)
}

// The numbers that are selected in some branches, with the last one's first.
spec fn selected_in<n>(branches: [Branch<n>], shape: any Shape<n>) -> [Int] {
  top = branches.last() else return []
  selected(top, shape) + selected_in(branches[..branches.size - 1], shape)
}

// How many nodes a branch and the later ones have.
pub spec fn nodes_from<n>(branch: Branch<n>, later: [Branch<n>]) -> Int {
  nodes_in(branch.node) + later.sum(other => nodes_in(other.node))
}

// Whether a branch and the later ones are all inside the root.
pub spec fn are_inside<n>(branch: Branch<n>, later: [Branch<n>], root: Node<n>) -> Bool {
  is_inside(branch.node, root) and every other in later { is_inside(other.node, root) }
}

// Whether each of a node's points is one of the root's, at the same position.
spec fn is_inside<n>(node: Node<n>, root: Node<n>) -> Bool {
  root.first <= node.first and node.end() <= root.end() and every number in node.first..node.end() {
    node.position_of(number) == root.position_of(number)
  }
}
