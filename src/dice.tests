import /tests/placement { Digest }
import /tests/statistics { is_even }

test "the words are SplitMix64's" {
  var dice = Dice { state: 1234567 }
  expect dice.word() == 6457827717110365317
  expect dice.word() == 3203168211198807973
  expect dice.word() == 9817491932198370423
}

test "no two forks of neighboring seeds are the same" {
  var states = Set<u64>()
  for seed in -50..50 {
    for index in 0..100 { states.add(Dice.new(seed).fork(index).state) }
  }

  expect states.size == 10_000
}

test "a number is in the range that was asked for" (seed: Int, one: Int, other: Int) {
  var dice = Dice.new(seed)
  (low, high) = (min(one, other), max(one, other))
  if low < high { expect low <= dice.pick(0, low, high) < high }
  expect 0.0 < dice.fraction() < 1.0
}

// Without rejections, every third number in this range would come up twice as often.
test "no number in a very wide range is favored" {
  var tallies = [0; 3]
  for index in 0..3000 {
    tallies[Dice.new(1).pick(index, Int.min_value(), 1 << 62).floor_mod(3)] += 1
  }

  expect is_even(tallies)
}

test "half of the coins come up heads" {
  coins = each(0, 1, 63, 64, 65, 200)
  var dice = Dice.new(2), heads = 0
  for _ in 0..10_000 { heads += dice.heads(coins) }
  expect F64((heads - 5000 * coins).abs()) <= 4.0 * 50.0 * F64(coins).sqrt()
}

// This must never change, like the digests in tests/placement.tests.
test "the fractions stay the same, to their last bit" {
  var dice = Dice.new(3), digest = Digest {}
  for _ in 0..100 { digest.add_float(dice.fraction()) }
  expect digest.value == -7_703_011_008_258_475_678
}
