// The overlay of removed points, which is a sorted list of their numbers. A node's points have
// consecutive numbers, so a search can carry just that node's slice of it.

// Returns how many of the numbers are less than this one.
pub fn rank(removed: [Int], number: Int) -> Int { removed.partition_point(other => other < number) }

pub fn has(removed: [Int], number: Int) -> Bool { removed.get(rank(removed, number)) == number }

// Returns the number at this index among those from `first` on that aren't removed. None of the
// removed numbers may be less than `first`.
pub fn nth_kept(removed: [Int], first: Int, index: Int) -> Int {
  first + index + removed.size.partition_point(at => removed[at] - at <= first + index)
}

// Returns false if it was there already.
pub fn add(edit removed: List<Int>, number: Int) -> Bool {
  if has(removed, number) { return false }
  removed.insert(rank(removed, number), number)
  true
}

// Returns false if it wasn't there.
pub fn forget(edit removed: List<Int>, number: Int) -> Bool {
  if not has(removed, number) { return false }
  removed.remove(rank(removed, number))
  true
}
