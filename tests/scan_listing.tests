import scatter { Bounds, Scan, Scatter }
import ./helpers { thousand }
import ./model { Ring, Total, World }

fn lists_like_the_model<n>(points: Scatter<n>, scans: [Scan<n>], first: Int) -> Bool {
  scans.all(scan => {
    expected = model.points_within(points, scan)
    points.points_within(scan).list() == expected
      and points.points_within(scan, first).list()
        == expected.filter(point => point.number >= first)
      and points.nth_within(scan, -1) is none
      and points.nth_within(scan, Int.max_value()) is none
      and (expected.size + 1).all_below(
        index => points.nth_within(scan, index) == expected.get(index)
      )
  })
}

test "a scan on a line lists the model's points" (world: World<1>, ring: Ring<1>, first: Total) {
  expect lists_like_the_model(world.scatter(), ring.scans(), first)
}

test "a scan on a plane lists the model's points" (world: World<2>, ring: Ring<2>, first: Total) {
  expect lists_like_the_model(world.scatter(), ring.scans(), first)
}

test "a scan in space lists the model's points" (world: World<3>, ring: Ring<3>, first: Total) {
  expect lists_like_the_model(world.scatter(), ring.scans(), first)
}

test "any scan on the largest grid, on five axes, lists the model's points" (
  seed: Int,
  scan: Scan<5>,
  first: Int,
) {
  grid = Bounds { low: [Int.min_value(); 5], high: [Int.max_value(); 5] }
  widest = Scan { ..scan, radius: Int.max_value() }
  expect lists_like_the_model(Scatter.new(seed, grid, 100), [scan, widest], first)
}

fn numbers(points: Scatter<2>, scan: Scan<2>, first: Int = 0) -> List<Int> {
  points.points_within(scan, first).map(point => point.number)
}

const circle = Scan { centre: [50, 50], radius: 5 }
const in_circle = [222, 230, 231, 232, 393, 397, 402, 584, 744, 746]

test "a circle among a thousand points" {
  points = thousand()
  expect numbers(points, circle) == in_circle
  expect points.position(230) == [46, 47]
  expect numbers(points, circle, 400) == [402, 584, 744, 746]
  expect points.nth_within(circle, 4)?.number == 393
  expect points.nth_within(circle, each(10, -1)) is none
}

test "rings, and radii of 0 and less, among a thousand points" {
  points = thousand()
  expect numbers(points, Scan { ..circle, inner_radius: 4 }) == [230]
  expect numbers(points, Scan { ..circle, inner_radius: each(5, 9) }).is_empty()
  expect numbers(points, Scan { ..circle, inner_radius: -1 }) == in_circle
  expect numbers(points, Scan { ..circle, radius: -5 }).is_empty()
  expect numbers(points, Scan { centre: [20, 70], radius: 0 }) == [293]
}

test "removed points leave a scan, and restored ones come back" {
  var points = thousand()
  expect points.remove(222) and points.remove(393)
  expect points.count_within(circle) == 8 and points.nth_within(circle, 0)?.number == 230

  expect points.restore(222) and points.restore(393)
  expect points.count_within(circle) == 10 and numbers(points, circle) == in_circle
  expect points.nth_within(circle, 4)?.number == 393
}
