import scatter { Bounds }
import ./helpers { thousand }
import ./model { is_inside }

const inside_out = Bounds { low: [9, 0], high: [3, 10] }
const sector = Bounds { low: [0, 0], high: [10, 10] }

fn counts_of(parts: (Bounds<2>, Bounds<2>)) -> (Int, Int) {
  points = thousand()
  (points.count(parts.0), points.count(parts.1))
}

test "a box has no width on an axis that's inside out, and keeps its width on the others" {
  expect inside_out.width(0) == 0
  expect inside_out.width(1) == 10
}

test "a box that's inside out is cut into two empty ones" {
  (axis, at) = each((0, 5), (1, 50))
  (lower, upper) = inside_out.cut(axis, at)
  expect lower.is_empty() and upper.is_empty()
}

test "a cut beyond a box leaves all of it in the first part" {
  (lower, upper) = sector.cut(0, 25)
  expect lower == sector and upper.is_empty()
  expect counts_of((lower, upper)) == (8, 0)
}

test "a cut before a box leaves all of it in the second part" {
  (lower, upper) = sector.cut(1, -3)
  expect lower.is_empty() and upper == sector
  expect counts_of((lower, upper)) == (0, 8)
}

test "the parts of a cut through a box meet at the cut" {
  (lower, upper) = sector.cut(0, 4)
  expect lower == Bounds { low: [0, 0], high: [4, 10] }
  expect upper == Bounds { low: [4, 0], high: [10, 10] }
  expect counts_of((lower, upper)) == (3, 5)
}

test "the widest box is measured exactly" {
  widest = Bounds { low: [Int.min_value()], high: [Int.max_value()] }
  expect widest.width(0) == 18_446_744_073_709_551_615
}

test "inside out, the widest box has no width and no part with a cell" {
  box = Bounds { low: [Int.max_value()], high: [Int.min_value()] }
  expect box.width(0) == 0
  (lower, upper) = box.cut(0, each(Int.min_value(), 0, Int.max_value()))
  expect lower.is_empty() and upper.is_empty()
}

test "a box can be cut at the smallest and the largest Int" {
  box = Bounds { low: [0], high: [10] }
  (before, from_smallest) = box.cut(0, Int.min_value())
  expect before.is_empty() and from_smallest == box
  (up_to_largest, beyond) = box.cut(0, Int.max_value())
  expect up_to_largest == box and beyond.is_empty()
}

test "a box covers an empty one whose edges are inside it, and overlaps no empty one" {
  inside = Bounds { low: [5, 5], high: [5, 8] }
  outside = Bounds { low: [20, 5], high: [20, 8] }
  expect sector.covers(inside) and not sector.covers(outside)
  expect not sector.overlaps(inside) and not sector.overlaps(outside)
}

// Four coordinates are enough to put two boxes' edges in every order, flat and inside out included.
fn small_boxes() -> List<Bounds<2>> {
  corners = model.cells_of(Bounds { low: [0, 0], high: [4, 4] })
  corners.flat_map(low => corners.map(high => Bounds { low, high }))
}

fn cells_in(box: Bounds<2>) -> List<[Int; 2]> {
  model.cells_of(Bounds { low: [-1, -1], high: [5, 5] }).filter(cell => is_inside(cell, box))
}

test "every cut of every small box sorts its cells by their coordinate" {
  axis = each(0, 1)
  at = each(-1..5)
  for box in small_boxes() {
    (lower, upper) = box.cut(axis, at)
    expect cells_in(lower) == cells_in(box).filter(cell => cell[axis] < at)
    expect cells_in(upper) == cells_in(box).filter(cell => cell[axis] >= at)
  }
}

test "is_empty, has, overlaps and covers agree with the cells of every small box" {
  boxes = small_boxes().map(box => (box, cells_in(box)))
  for (box, cells) in boxes {
    expect box.is_empty() == cells.is_empty()
    for (other, other_cells) in boxes {
      expect box.has(other.low) == cells.has(other.low)
      expect box.overlaps(other) == other_cells.any(cell => cells.has(cell))

      // For a box with no cells, `covers` goes by its edges.
      if other_cells.is_empty() { continue }
      expect box.covers(other) == other_cells.all(cell => cells.has(cell))
    }
  }
}

// The proofs stop at three axes.
test "a box on five axes is measured and cut with any coordinates" (box: Bounds<5>, at: Int) {
  for axis in 0..5 {
    expect i128(box.width(axis)) == max(0, i128(box.high[axis]) - box.low[axis])
    (lower, upper) = box.cut(axis, at)
    expect i128(lower.width(axis)) + upper.width(axis) == box.width(axis)
    expect box.covers(lower) and box.covers(upper) and not lower.overlaps(upper)
  }
}
