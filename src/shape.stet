// What counting, listing and indexing need to know about the cells that they're asked for.

import ./bounds { Bounds }
import ./node { Node }

// A search only descends into a node that the shape may overlap and doesn't cover. Both answers
// have to be exact for a single cell, or it would step through all the points of a crowded one.
pub trait Shape<n>: Plain {
  has(self, position: [Int; n]) -> Bool uses nothing

  // If not, it has none of the box's cells.
  may_overlap(self, box: Bounds<n>) -> Bool uses nothing

  // If so, it has all of them.
  covers(self, box: Bounds<n>) -> Bool uses nothing

  // Whether it has the cell of one of a leaf's points.
  has_point(self, leaf: Node<n>, number: Int) -> Bool uses nothing
    require leaf.first <= number < leaf.end()
}

pub Bounds<n> is Shape<n> {
  inline fn has(self, position: [Int; n]) -> Bool { @has(position) }
  inline fn may_overlap(self, box: Bounds<n>) -> Bool { @overlaps(box) }
  inline fn covers(self, box: Bounds<n>) -> Bool { @covers(box) }
  inline fn has_point(self, leaf: Node<n>, number: Int) -> Bool { leaf.places_in(number, self) }
}
