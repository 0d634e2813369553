import scatter { Bounds, Point, Scatter }
import ./helpers { thousand, trillion }
import ./model { Corners }

// This has a few numbers that no point has.
type Number = Int where -2 <= it <= 41
type Step = remove(Number) | restore(Number)

test "a removal takes away one point and leaves the others alone" (
  seed: Int,
  steps: List<Step>,
  corners: Corners<2>,
) {
  untouched = Scatter.new(seed, Bounds { low: [-9, -9], high: [9, 9] }, 40)
  var points = copy untouched, gone = Set<Int>()
  for step in steps {
    match step {
      :remove(number) => {
        expect points.remove(number) == (0 <= number < 40 and not gone.has(number))
        if 0 <= number < 40 { gone.add(number) }
      }
      :restore(number) => {
        expect points.restore(number) == gone.has(number)
        _ = gone.swap_remove(number)
      }
    }
  }

  expect points.removed == gone.keys().sorted()
  expect points.total() == 40 and points.remaining() == 40 - gone.size
  expect points.count(corners.box()) == model.points_in(points, corners.box()).size
  for number in -2..42 {
    expect points.position(number)
      == if gone.has(number) { none } else { untouched.position(number) }
  }
}

test "removing one of a trillion points empties its cell" {
  var points = Scatter.new(5, Bounds { low: [0, 0], high: [1 << 50, 1 << 50] }, trillion)
  [x, y] = try points.position(123_456_789_012)
  cell = Bounds { low: [x, y], high: [x + 1, y + 1] }
  expect points.count(cell) == 1
  expect points.remove(123_456_789_012)
  expect points.count(cell) == 0 and points.count(points.grid) == 999_999_999_999
}

test "a scatter has a point until it's removed, and again once it's restored" {
  var points = thousand()
  expect points.has(402)
  expect points.remove(402) and not points.has(402)
  expect points.restore(402) and points.has(402)
}

test "a number that never existed can't be found, removed or restored" {
  var points = thousand()
  number = each(-1, 1000, Int.min_value(), Int.max_value())
  expect not points.has(number) and not points.remove(number) and not points.restore(number)
  expect points.remaining() == 1000
}

test "a scatter that's saved and loaded as README.md says gives the same answers" {
  var saved = thousand(), loaded = thousand()
  for number in [744, 5, 402] { expect saved.remove(number) }
  expect saved.removed == [5, 402, 744]

  for number in saved.removed { expect loaded.remove(number) }
  for points in [saved, loaded] {
    expect points.remaining() == 997
    expect points.nearest([50, 50], 2)
      == [Point { number: 231, position: [47, 49] }, Point { number: 222, position: [47, 48] }]
  }
}

test "with every point removed, the queries find nothing until one is restored" {
  grid = Bounds { low: [0, 0], high: [100, 100] }
  var points = Scatter.new(1, grid, 40)
  for number in 0..40 { expect points.remove(number) }
  expect points.count(grid) == 0 and points.nth(grid, 0) is none
  expect points.nearest([50, 50], 5).is_empty() and points.outward([50, 50]).count() == 0

  expect points.restore(17)
  restored = Point { number: 17, position: [84, 8] }
  expect points.count(grid) == 1 and points.nth(grid, 0) == restored
  expect points.nearest([50, 50], 5) == [restored] and points.outward([50, 50]).list() == [restored]
}
