// The overlay of removed points, which is a sorted list of their numbers. A node's points have
// consecutive numbers, so a search can carry just that node's slice of it.

// Returns how many of the numbers are less than this one.
pub fn count_before(removed: [Int], number: Int) -> Int {
  claim 0 <= result <= removed.size
  claim if is_ascending(removed) {
    every at, other in removed { (at < result) == (other < number) }
  }

  removed.partition_point(other => other < number)
}

pub fn has(removed: [Int], number: Int) -> Bool {
  claim if is_ascending(removed) { result == removed.has(number) }

  removed.get(count_before(removed, number)) == number
}

// Returns the number at this index among those from `first` on that aren't removed. None of the
// removed numbers may be less than `first`.
pub fn nth_kept(removed: [Int], first: Int, index: Int) -> Int {
  spec skipped = result - first - index

  claim 0 <= skipped <= removed.size
  claim if is_ascending(removed) {
    every at, number in removed {
      if at < skipped { number < result } else { number > result }
    }
  }

  first + index + removed.size.partition_point(at => removed[at] - at <= first + index)
}

// Returns the lowest number from `first` on that isn't removed, without going through those that
// are.
pub fn next_kept(removed: [Int], first: Int) -> Int {
  claim result >= first
  claim if is_ascending(removed) {
    not removed.has(result) and every number in first..result { removed.has(number) }
  }

  later = removed[count_before(removed, first)..]
  if later.first() != first { return first }
  run = later.size.partition_point(at => later[at] - at == first)
  proof all_taken(later, first, run)
  first + run
}

// Returns false if it was there already.
pub fn add(edit removed: List<Int>, number: Int) -> Bool {
  proved require is_ascending(removed)

  claim is_ascending(removed) and result == not (old removed).has(number)
  claim every other: Int {
    removed.has(other) == (other == number or (old removed).has(other))
  }

  if has(removed, number) { return false }
  removed.insert(count_before(removed, number), number)
  true
}

// Returns false if it wasn't there.
pub fn forget(edit removed: List<Int>, number: Int) -> Bool {
  proved require is_ascending(removed)

  claim is_ascending(removed) and result == (old removed).has(number)
  claim every other: Int {
    removed.has(other) == (other != number and (old removed).has(other))
  }

  if not has(removed, number) { return false }
  removed.remove(count_before(removed, number))
  true
}

// The claims are written in terms of these definitions, which are never compiled.

pub spec fn is_ascending(removed: [Int]) -> Bool {
  every later in 0..removed.size {
    every earlier in 0..later { removed[earlier] < removed[later] }
  }
}

// Whether these could be the removals from the numbers `first..end`.
pub spec fn fit(removed: [Int], first: Int, end: Int) -> Bool {
  is_ascending(removed) and every number in removed { first <= number < end }
}

// If the first few numbers are all in a range of just that size, they fill it.
proof fn all_taken(removed: [Int], first: Int, size: Int) {
  require 0 <= size <= removed.size

  claim if fit(removed[..size], first, first + size) {
    every at in 0..size { removed[at] == first + at }
  }

  if size > 0 { all_taken(removed, first, size - 1) }
}
