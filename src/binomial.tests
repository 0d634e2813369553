import /tests/placement { Digest }
import /tests/statistics { is_even, is_good_fit }

const samples = 40_000

fn draws(trials: Int, chance: F64) -> List<Int> {
  List.filled_by(samples, index => draw(Dice.new(trials).fork(index), trials, chance))
}

// The textbook formula, which is too slow for a large number of successes.
fn log_probability(trials: Int, chance: F64, successes: Int) -> F64 {
  var sum = F64(trials - successes) * (-chance).log1p()
  for i in 0..successes { sum += (F64(trials - i) * chance / F64(i + 1)).ln() }
  sum
}

test "draws follow the binomial distribution, on both sides of each change of method" {
  (trials, chance) = each(
    (1, 0.5),
    (7, 1.0 / 3.0),
    (64, 0.5),
    (100, 0.4999),
    (512, 0.01),
    (513, 0.0194),
    (513, 0.0196),
    (513, 0.5),
    (2000, 0.3),
    (1_000_000_000_000, 1e-13),
    (1_000_000_000_000, 4e-11),
    (Int.max_value(), 1e-18),
    (Int.max_value(), 2e-18),
  )

  // The outcomes that are too rare to test alone share a bin with the likeliest one.
  drawn = draws(trials, chance)
  var tallies = Map<Int, Int>()
  for successes in drawn { tallies.increment(successes) }
  likeliest = ((F64(trials) + 1.0) * chance).to_int_clamped()
  var observed: List<Int> = [samples], expected: List<F64> = [F64(samples)]
  for successes in 0..=min(trials, 800) {
    share = F64(samples) * log_probability(trials, chance, successes).exp()
    if share < 10.0 or successes == likeliest { continue }
    tally = tallies.get(successes) else 0
    observed.push(tally)
    expected.push(share)
    observed[0] -= tally
    expected[0] -= share
  }

  expect is_good_fit(observed, expected)
}

test "huge draws are normal, and even their last bits are random" {
  trials = each(1_000_000_000_000, 1 << 55, Int.max_value())
  chance = each(0.5, 0.001)
  mean = F64(trials) * chance
  deviation = (mean * (1.0 - chance)).sqrt()
  var quantiles = [0; 50], endings = [0; 64]
  for successes in draws(trials, chance) {
    score = (F64(successes) - mean) / deviation
    quantiles[(25.0 * (1.0 + (score / F64(2).sqrt()).erf())).to_int_clamped(0, 49)] += 1
    endings[successes % 64] += 1
  }

  expect is_even(quantiles) and is_even(endings)
}

test "the ratio to the mode is the textbook's" {
  successes = each(0, 3, 9, 10, 29, 30, 31, 75, 595, 600)
  exact = log_probability(600, 0.05, successes) - log_probability(600, 0.05, 30)
  expect (log_ratio(600, 0.05, 30, successes) - exact).abs() < 1e-9
}

test "nothing succeeds without a chance" {
  expect draw(Dice.new(1), each(0, 1, 512, 513, Int.max_value()), 0.0) == 0
}

fn digest_of_draws(trials: Int, chance: F64) -> Int {
  var digest = Digest {}
  for successes in draws(trials, chance) { digest.add(successes) }
  digest.value
}

// These must never change, like the digests in tests/placement.tests. It takes this many draws to
// notice a small change in which of them are rejected.
test "the draws stay the same, on both sides of each change of method" {
  expect digest_of_draws(64, 1.0 / 3.0) == -4_237_030_067_627_707_444
  expect digest_of_draws(512, 0.5) == 8_760_722_425_566_573_967
  expect digest_of_draws(513, 0.5) == 3_184_842_680_864_093_379
  expect digest_of_draws(513, 0.0001) == 4_461_375_342_159_588_643
  expect digest_of_draws(1024, 9.999_999_999 / 1024.0) == -4_553_868_519_406_971_264
  expect digest_of_draws(1024, 10.0 / 1024.0) == 4_879_900_077_306_399_364
  expect digest_of_draws(1_000_000, 0.3) == 7_793_310_817_257_777_629
  expect digest_of_draws(Int.max_value(), 1e-18) == -5_346_087_864_559_113_598
  expect digest_of_draws(Int.max_value(), 2e-18) == 3_236_728_335_715_745_387
  expect digest_of_draws(Int.max_value(), 0.5) == 412_021_575_393_930_731
}

fn digest_of_ratios(trials: Int, chance: F64, mode: Int) -> Int {
  var digest = Digest {}
  for successes in max(mode - 100, 0)..mode + 100 {
    digest.add_float(log_ratio(trials, chance, mode, successes))
  }

  digest.value
}

// A trillion points take so many draws that even a change in rounding would move some.
test "the ratio to the mode stays the same, to its last bit" {
  expect digest_of_ratios(600, 0.05, 30) == 329_682_563_671_491_383
  expect digest_of_ratios(1_000_000_000_000, 0.3, 300_000_000_000) == 7_001_213_333_209_881_340
}
