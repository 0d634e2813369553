// Whether some tallies are as close to their expected values as chance would leave them. This is
// Pearson's test, which a true distribution fails about once in 100,000 tries. The tests that use
// it have fixed seeds, so they pass or fail the same way each time.
pub fn is_good_fit(observed: [Int], expected: [F64]) -> Bool {
  require observed.size == expected.size, observed.size >= 2

  var chi_squared = 0.0
  for bin, tally in observed {
    chi_squared += (F64(tally) - expected[bin]).powi(2) / expected[bin]
  }

  // The cube root is close to normal (Wilson and Hilferty).
  freedom = F64(observed.size - 1)
  variance = 2.0 / (9.0 * freedom)
  ((chi_squared / freedom).cbrt() - (1.0 - variance)) / variance.sqrt() < 4.25
}

// The same, for bins that are all equally likely.
pub fn is_even(observed: [Int]) -> Bool {
  is_good_fit(observed, List.filled(observed.size, F64(observed.sum()) / F64(observed.size)))
}

expect is_even([1010, 970, 1020]) and not is_even([1100, 850, 1050])
