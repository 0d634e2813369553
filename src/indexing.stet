// Finds the point at some index of a shape's listing, without listing those before it. It counts a
// piece at a time, as counting.stet does, until it comes to the piece that has the point.

import ./branch { Branch }
import ./counting { are_inside, count_first_piece, nodes_from, selected_from }
import ./node { Point }
import ./removals
import ./selection { selected, selected_below }
import ./shape { Shape }

pub fn find<n>(take root: Branch<n>, shape: any Shape<n>, index: Int) -> Point<n>? {
  require index >= 0
  spec whole = old root
  spec numbers = selected(whole, shape)

  claim (result is not none) == (index < numbers.size)
  claim if result is some(point) {
    point.number == numbers[index] and point.position == whole.node.position_of(point.number)
  }

  claim terminates

  proof selection.none_selected_if_apart(root, shape)
  if not shape.may_overlap(root.node.bounds) { return none }

  var passed = 0, branch = root, later = List<Branch<n>>()
  loop {
    invariant 0 <= passed <= index and passed <= numbers.size
    invariant numbers[passed..] == selected_from(branch, later, shape)
    invariant are_inside(branch, later, whole.node)
    decreases nodes_from(branch, later)

    in_piece = count_first_piece(edit branch, edit later, shape)
    if index - passed < in_piece {
      if not shape.covers(branch.node.bounds) { return find_on_edge(branch, shape, index - passed) }
      proof selection.all_if_covered(branch, shape)
      return find_in_covered(branch, shape, index - passed)
    }

    passed += in_piece
    branch = try later.pop()
  }
}

// Finds the point without stepping through those before it, since there may be any number.
fn find_in_covered<n>(piece: Branch<n>, shape: any Shape<n>, index: Int) -> Point<n> {
  require shape.covers(piece.node.bounds), 0 <= index < piece.remaining()

  claim is_at(result, piece, shape, index)

  Branch { node, removed } = piece
  number = removals.nth_kept(removed, node.first, index)
  proof selection.covered_below(piece, shape, number, number - node.first - index)
  proof selection.index_of(piece, shape, number)
  Point { number, position: node.locate(number) }
}

fn find_on_edge<n>(leaf: Branch<n>, shape: any Shape<n>, index: Int) -> Point<n>? {
  require index >= 0
  spec is_leaf = leaf.node.halves() is none

  claim if is_leaf and index < selected(leaf, shape).size {
    result is some(point) and is_at(point, leaf, shape, index)
  }

  Branch { node, removed } = leaf
  var passed = 0
  for number in node.first..node.end() {
    invariant passed <= index and if is_leaf { passed == selected_below(leaf, shape, number) }

    if not shape.has_point(node, number) or removals.has(removed, number) { continue }
    proof if is_leaf { selection.index_of(leaf, shape, number) }
    if passed == index { return node.point(number) }
    passed += 1
  }

  none
}

// Whether this is the branch's point at that index of its listing. It's never compiled.
spec fn is_at<n>(point: Point<n>, branch: Branch<n>, shape: any Shape<n>, index: Int) -> Bool {
  0 <= index < selected(branch, shape).size
    and point.number == selected(branch, shape)[index]
    and branch.node.first <= point.number < branch.node.end()
    and point.position == branch.node.position_of(point.number)
}
