import scatter { Bounds, Scan }
import ./model { Ring }

const least = Int.min_value()
const most = Int.max_value()

test "a small scan has the model's cells" (ring: Ring<2>) {
  cells = model.cells_of(Bounds { low: [-15, -15], high: [15, 15] })
  for scan in ring.scans() {
    expect cells.filter(cell => scan.has(cell))
      == cells.filter(cell => model.is_in_range(cell, scan))
  }
}

fn has_like_the_model<n>(scan: Scan<n>, cell: [Int; n]) -> Bool {
  scan.has(cell) == model.is_in_range(cell, scan)
}

test "any scan on a line has the model's cells" (scan: Scan<1>, cell: [Int; 1]) {
  expect has_like_the_model(scan, cell)
}

test "any scan on five axes has the model's cells" (scan: Scan<5>, cell: [Int; 5]) {
  expect has_like_the_model(scan, cell)
}

test "a radius of 0 has just the centre's cell" {
  cells = model.cells_of(Bounds { low: [0, 0], high: [9, 9] })
  expect cells.filter(cell => Scan { centre: [3, 4], radius: 0 }.has(cell)) == [[3, 4]]
}

test "one cell makes a difference at a huge radius" {
  x = 3_000_000_000_000_000_000
  y = 4_000_000_000_000_000_000
  circle = Scan { centre: [0, 0], radius: 5_000_000_000_000_000_000 }
  expect circle.has([x, y]) and not circle.has([x + 1, y]) and not circle.has([x, y + 1])

  ring = Scan { centre: [0, 0], radius: most, inner_radius: circle.radius }
  expect not ring.has([x, y]) and ring.has([x + 1, y]) and ring.has([x, y + 1])
}

test "the largest radius doesn't reach across the largest grid" {
  ball = Scan { centre: [least; 3], radius: most }
  expect ball.has([-1, least, least])
  expect not ball.has([0, least, least]) and not ball.has([most; 3])
}
