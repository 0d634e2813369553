// Counts the points in a shape, descending only into the nodes that its edges run through.

import ./branch { Branch }
import ./node { Node, nodes_in }
import ./selection { selected }
import ./shape { Shape }

pub fn count<n>(take root: Branch<n>, shape: any Shape<n>) -> Int {
  claim result == selected(old root, shape).size
  claim terminates

  count_up_to(root, shape, Int.max_value()).0
}

// Counts in order of number. If a leaf would take the count past `most`, it stops there, and
// returns that leaf with the count before it.
pub fn count_up_to<n>(take root: Branch<n>, shape: any Shape<n>, most: Int) -> (Int, Branch<n>?) {
  from root
  require most >= 0

  spec numbers = selected(old root, shape)

  claim 0 <= result.0 <= most
  claim if result.1 is some(leaf) {
    leaf.node.halves() is none
      and is_inside(leaf.node, (old root).node)
      and most < result.0 + selected(leaf, shape).size <= numbers.size
      and selected(leaf, shape)[most - result.0] == numbers[most]
  } else {
    result.0 == numbers.size
  }

  var found = 0, branch = root, pending = List<Branch<n>>()
  loop {
    invariant is_inside(branch.node, (old root).node)
    invariant every later in pending { is_inside(later.node, (old root).node) }
    invariant 0 <= found <= most and found <= numbers.size
    invariant numbers[found..] == selected(branch, shape) + selected_in(pending, shape)
    decreases nodes_in(branch.node) + pending.sum(later => nodes_in(later.node))

    if shape.may_overlap(branch.node.bounds) {
      is_covered = shape.covers(branch.node.bounds)
      left = branch.remaining()
      prove if is_covered { selected(branch, shape).size == left } by {
        selection.all_if_covered(branch, shape)
      }

      if is_covered and left <= most - found {
        found += left
      } else if branch.node.halves() is some(halves) {
        spec whole = branch
        upper = branch.split_off(halves)
        proof selection.selected_by_halves(whole, branch, upper, shape)
        proof selection.none_selected_if_apart(branch, shape)
        proof selection.none_selected_if_apart(upper, shape)
        if not shape.may_overlap(branch.node.bounds) {
          branch.become(upper)
        } else if shape.may_overlap(upper.node.bounds) {
          pending.push(upper)
        }

        continue
      } else {
        in_leaf = if is_covered { left } else { count_on_edge(branch, shape) }
        if in_leaf > most - found { return (found, branch) }
        found += in_leaf
      }
    } else {
      proof selection.none_selected_if_apart(branch, shape)
    }

    branch = pending.pop() else return (found, none)
  }
}

// An edge can't run through a single cell, so this leaf has only a few points.
fn count_on_edge<n>(branch: Branch<n>, shape: any Shape<n>) -> Int {
  spec is_ready = branch.node.halves() is none

  claim if is_ready { result == selected(branch, shape).size }

  Branch { node: leaf, removed } = branch
  var found = 0
  for number in leaf.first..leaf.end() {
    invariant if is_ready {
      found == range_list(leaf.first, number).count(other => shape.has(leaf.position_of(other)))
    }

    found += Int(shape.has_point(leaf, number))
  }

  spec in_box = found
  for at, number in removed {
    invariant if is_ready {
      found == in_box - removed[..at].count(other => shape.has(leaf.position_of(other)))
    }

    found -= Int(shape.has_point(leaf, number))
  }

  proof if is_ready { selection.less_the_removed(leaf, removed, shape, leaf.end()) }
  found
}

// The claims are written in terms of these definitions, which are never compiled.

// Whether each of a node's points is one of the root's, at the same position.
spec fn is_inside<n>(node: Node<n>, root: Node<n>) -> Bool {
  root.first <= node.first and node.end() <= root.end() and every number in node.first..node.end() {
    node.position_of(number) == root.position_of(number)
  }
}

// The numbers that are selected in some branches, with the last one's first.
spec fn selected_in<n>(branches: [Branch<n>], shape: any Shape<n>) -> [Int] {
  top = branches.last() else return []
  selected(top, shape) + selected_in(branches[..branches.size - 1], shape)
}
