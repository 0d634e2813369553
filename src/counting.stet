// Counts the points in a shape, descending only into the nodes that its edges run through.

import ./branch { Branch }
import ./node { Node, nodes_in }
import ./removals
import ./selection { selected }
import ./shape { Shape }

// A node, with the numbers that were removed from it and no others.
pub type Part<n> { pub readonly node: Node<n>, pub readonly removed: [Int] }
  claim removals.fit(@removed, @node.first, @node.end())

pub fn count<n>(root: Branch<n>, shape: any Shape<n>) -> Int {
  claim result == selected(root.node, root.removed, shape).size
  claim terminates

  count_up_to(root, shape, Int.max_value()).0
}

// Counts in order of number. If a leaf would take the count past `most`, it stops there, and
// returns that leaf with the count before it.
pub fn count_up_to<n>(root: Branch<n>, shape: any Shape<n>, most: Int) -> (Int, Part<n>?) {
  from root
  require most >= 0

  spec numbers = selected(root.node, root.removed, shape)

  claim 0 <= result.0 <= most
  claim if result.1 is some(leaf) {
    leaf.node.halves() is none
      and is_inside(leaf.node, root.node)
      and most < result.0 + selected(leaf.node, leaf.removed, shape).size <= numbers.size
      and selected(leaf.node, leaf.removed, shape)[most - result.0] == numbers[most]
  } else {
    result.0 == numbers.size
  }

  // Keeping `node` and `removed` in one Part would slow this down by a quarter or more.
  var found = 0, node: Node<n> = root.node, removed = root.removed, pending = List<Part<n>>()
  loop {
    invariant removals.fit(removed, node.first, node.end())
    invariant is_inside(node, root.node)
    invariant every part in pending { is_inside(part.node, root.node) }
    invariant 0 <= found <= most and found <= numbers.size
    invariant numbers[found..] == selected(node, removed, shape) + selected_in(pending, shape)
    decreases nodes_in(node) + pending.sum(part => nodes_in(part.node))

    if shape.may_overlap(node.bounds) {
      is_covered = shape.covers(node.bounds)
      left = node.count - removed.size
      prove if is_covered { selected(node, removed, shape).size == left } by {
        selection.all_if_covered(node, removed, shape)
      }

      if is_covered and left <= most - found {
        found += left
      } else if node.halves() is some(halves) {
        middle = removals.count_before(removed, halves.upper.first)
        proof selection.selected_by_halves(node, halves, removed, middle, shape)
        if not shape.may_overlap(halves.lower.bounds) {
          proof selection.none_selected_if_apart(halves.lower, removed[..middle], shape)
          node.become(halves.upper)
          removed = removed[middle..]
          continue
        }

        if shape.may_overlap(halves.upper.bounds) {
          pending.push(Part { node: halves.upper, removed: removed[middle..] })
        } else {
          proof selection.none_selected_if_apart(halves.upper, removed[middle..], shape)
        }

        node.become(halves.lower)
        removed = removed[..middle]
        continue
      } else {
        in_leaf = if is_covered { left } else { count_on_edge(node, removed, shape) }
        if in_leaf > most - found { return (found, Part { node, removed }) }
        found += in_leaf
      }
    } else {
      proof selection.none_selected_if_apart(node, removed, shape)
    }

    next = pending.pop() else return (found, none)
    removed = next.removed
    node = next.node
  }
}

// An edge can't run through a single cell, so this leaf has only a few points.
fn count_on_edge<n>(leaf: Node<n>, removed: [Int], shape: any Shape<n>) -> Int {
  spec is_ready = leaf.halves() is none and removals.fit(removed, leaf.first, leaf.end())

  claim if is_ready { result == selected(leaf, removed, shape).size }

  var found = 0
  for number in leaf.first..leaf.end() {
    invariant if is_ready {
      found == range_list(leaf.first, number).count(other => shape.has(leaf.position_of(other)))
    }

    found += Int(shape.has_point(leaf, number))
  }

  spec in_box = found
  for at, number in removed {
    invariant if is_ready {
      found == in_box - removed[..at].count(other => shape.has(leaf.position_of(other)))
    }

    found -= Int(shape.has_point(leaf, number))
  }

  proof if is_ready { selection.less_the_removed(leaf, removed, shape, leaf.end()) }
  found
}

// The claims are written in terms of these definitions, which are never compiled.

// Whether each of a node's points is one of the root's, at the same position.
spec fn is_inside<n>(node: Node<n>, root: Node<n>) -> Bool {
  root.first <= node.first and node.end() <= root.end() and every number in node.first..node.end() {
    node.position_of(number) == root.position_of(number)
  }
}

// The numbers that are selected in some parts, with the last part's first.
spec fn selected_in<n>(parts: [Part<n>], shape: any Shape<n>) -> [Int] {
  top = parts.last() else return []
  selected(top.node, top.removed, shape) + selected_in(parts[..parts.size - 1], shape)
}
