import scatter { Bounds, Scatter }
import ./helpers { trillion }
import ./model { Corners }

// This has a few numbers that no point has.
type Number = Int where -2 <= it <= 41
type Step = remove(Number) | restore(Number)

test "a removal takes away one point and leaves the others alone" (
  seed: Int,
  steps: List<Step>,
  corners: Corners<2>,
) {
  untouched = Scatter.new(seed, Bounds { low: [-9, -9], high: [9, 9] }, 40)
  var points = copy untouched, gone = Set<Int>()
  for step in steps {
    match step {
      :remove(number) => {
        expect points.remove(number) == (0 <= number < 40 and not gone.has(number))
        if 0 <= number < 40 { gone.add(number) }
      }
      :restore(number) => {
        expect points.restore(number) == gone.has(number)
        _ = gone.swap_remove(number)
      }
    }
  }

  expect points.removed == gone.keys().sorted()
  expect points.total() == 40 and points.remaining() == 40 - gone.size
  expect points.count(corners.box()) == model.points_in(points, corners.box()).size
  for number in -2..42 {
    expect points.position(number)
      == if gone.has(number) { none } else { untouched.position(number) }
  }
}

test "removing one of a trillion points empties its cell" {
  var points = Scatter.new(5, Bounds { low: [0, 0], high: [1 << 50, 1 << 50] }, trillion)
  [x, y] = try points.position(123_456_789_012)
  cell = Bounds { low: [x, y], high: [x + 1, y + 1] }
  expect points.count(cell) == 1
  expect points.remove(123_456_789_012)
  expect points.count(cell) == 0 and points.count(points.grid) == 999_999_999_999
}
