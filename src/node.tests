fn is_plain_share(width: u64) -> Bool { lower_share(width) == F64(width / 2) / F64(width) }

test "the lower half's share is the plain quotient" (width: u64) {
  expect is_plain_share(max(width, 2)) and is_plain_share(width | (1 << 63))
}

// Floats are 2048 apart beyond 2^63, so each run of widths has ties that round both ways.
test "the lower half's share is the plain quotient, whichever way a width rounds" {
  start: u64 = each(2, (1 << 53) - 4096, (1 << 63) - 4096, 3 << 62, u64.max_value() - 8192)
  for step in 0..=8192 { expect is_plain_share(start + u64(step)) }
}
