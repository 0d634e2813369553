// Exact distances between cells.

import ./bounds { Bounds }

// The square of a distance, as `high * 2^64 + low`. Across a wide grid it's too large for an i128,
// and a float would round different distances to the same one.
pub data Distance { high: i128, low: u64 }

pub Distance is Ordered

pub fn between<n>(one: [Int; n], other: [Int; n]) -> Distance {
  claim result.value() == squared(one, other, n)
  claim never panics

  var high: i128 = 0, low: i128 = 0
  for axis in 0..n {
    invariant high * (1 << 64) + low == squared(one, other, axis)

    gap = u64((i128(one[axis]) - other[axis]).abs())
    high += gap.mul_high(gap)
    low += gap *% gap
  }

  Distance { high: high + (low >> 64), low: u64.wrap(low) }
}

// Whether this distance is at most a length. None is, if that's negative.
pub fn Distance.is_within(self, length: Int) -> Bool {
  claim result == (length >= 0 and @value() <= length * length)

  square = i128(length) * length
  length >= 0 and self <= Distance { high: square >> 64, low: u64.wrap(square) }
}

// Returns the distance to the nearest cell of a box.
pub fn to_box<n>(box: Bounds<n>, target: [Int; n]) -> Distance {
  require not box.is_empty()

  claim every position: [Int; n] {
    if box.has(position) { result.value() <= squared(position, target, n) }
  }

  var cell = target
  for axis in 0..n {
    cell[axis] = target[axis].clamp(box.low[axis], box.high[axis] - 1)
  }

  prove every position: [Int; n] {
    if box.has(position) { squared(cell, target, n) <= squared(position, target, n) }
  } by {
    if box.has(position) { nearer_on_each_axis(cell, position, target, n) }
  }

  between(cell, target)
}

// Returns the distance to the farthest cell of a box.
pub fn across_box<n>(box: Bounds<n>, target: [Int; n]) -> Distance {
  require not box.is_empty()

  claim every position: [Int; n] {
    if box.has(position) { squared(position, target, n) <= result.value() }
  }

  var cell = box.low
  for axis in 0..n {
    last = box.high[axis] - 1
    if i128(last) - target[axis] > i128(target[axis]) - box.low[axis] { cell[axis] = last }
  }

  prove every position: [Int; n] {
    if box.has(position) { squared(position, target, n) <= squared(cell, target, n) }
  } by {
    if box.has(position) { nearer_on_each_axis(position, cell, target, n) }
  }

  between(cell, target)
}

// The claims are written in terms of these definitions, which are never compiled.

pub spec fn Distance.value(self) -> Int { @high * (1 << 64) + @low }

// The square of the distance between two cells, along their first few axes.
pub spec fn squared<n>(one: [Int; n], other: [Int; n], axes: Int) -> Int {
  if axes <= 0 or axes > n { return 0 }
  gap = one[axes - 1] - other[axes - 1]
  squared(one, other, axes - 1) + gap * gap
}

proof fn nearer_on_each_axis<n>(near: [Int; n], far: [Int; n], target: [Int; n], axes: Int) {
  require 0 <= axes <= n
  require every axis in 0..n {
    (near[axis] - target[axis]).abs() <= (far[axis] - target[axis]).abs()
  }

  claim squared(near, target, axes) <= squared(far, target, axes)

  if axes > 0 { nearer_on_each_axis(near, far, target, axes - 1) }
}
