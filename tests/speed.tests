// No proof covers how long a query takes, so these limit it.

import scatter { Bounds, Scatter }
import tasks
import ./model

// Returns a query's answer, and fails the test if that takes long. A test measures the time in
// steps, so it's the same on every machine.
fn quickly<T: Owned + Copy>(query: fn() -> T) -> T {
  tasks.isolated(limits: tasks.Limits { cpu: :total(200us) }, () => query())
}

test "timestamps can be used up from the start of a listing" {
  year = Bounds { low: [0], high: [31_536_000_000] }
  var times = Scatter.new(1, year, 1_000_000_000)
  for number in 0..10_000 {
    expect quickly(() => times.points(year).get(0))?.number == number
    _ = times.remove(number)
  }
}

test "a crowded cell can be mined, nearest first" {
  var stars = Scatter.new(1, Bounds { low: [0, 0], high: [1000, 1000] }, 1_000_000_000_000)
  first = try stars.nth(model.box_of([7, 7]), 0)
  for number in first.number..first.number + 10_000 {
    expect quickly(() => stars.nearest([7, 7])).map(star => star.number) == [number]
    _ = stars.remove(number)
  }
}
