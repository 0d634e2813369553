import /tests/statistics { is_even, is_good_fit }

const samples = 40_000

fn draws(trials: Int, chance: F64) -> List<Int> {
  List.filled_by(samples, index => draw(Dice.new(trials).fork(index), trials, chance))
}

// The textbook formula, which is too slow for a large number of successes.
fn log_probability(trials: Int, chance: F64, successes: Int) -> F64 {
  var sum = F64(trials - successes) * (-chance).log1p()
  for i in 0..successes { sum += (F64(trials - i) * chance / F64(i + 1)).ln() }
  sum
}

test "draws follow the binomial distribution, on both sides of each change of method" {
  (trials, chance) = each(
    (1, 0.5),
    (7, 1.0 / 3.0),
    (64, 0.5),
    (100, 0.4999),
    (512, 0.01),
    (513, 0.0194),
    (513, 0.0196),
    (513, 0.5),
    (2000, 0.3),
    (1_000_000_000_000, 1e-13),
    (1_000_000_000_000, 4e-11),
    (Int.max_value(), 1e-18),
    (Int.max_value(), 2e-18),
  )

  // The outcomes that are too rare to test alone share a bin with the likeliest one.
  drawn = draws(trials, chance)
  var tallies = Map<Int, Int>()
  for successes in drawn { tallies.increment(successes) }
  likeliest = ((F64(trials) + 1.0) * chance).to_int_clamped()
  var observed: List<Int> = [samples], expected: List<F64> = [F64(samples)]
  for successes in 0..=min(trials, 800) {
    share = F64(samples) * log_probability(trials, chance, successes).exp()
    if share < 10.0 or successes == likeliest { continue }
    tally = tallies.get(successes) else 0
    observed.push(tally)
    expected.push(share)
    observed[0] -= tally
    expected[0] -= share
  }

  expect is_good_fit(observed, expected)
}

test "huge draws are normal, and even their last bits are random" {
  trials = each(1_000_000_000_000, 1 << 55, Int.max_value())
  chance = each(0.5, 0.001)
  mean = F64(trials) * chance
  deviation = (mean * (1.0 - chance)).sqrt()
  var quantiles = [0; 50], endings = [0; 64]
  for successes in draws(trials, chance) {
    score = (F64(successes) - mean) / deviation
    quantiles[(25.0 * (1.0 + (score / F64(2).sqrt()).erf())).to_int_clamped(0, 49)] += 1
    endings[successes % 64] += 1
  }

  expect is_even(quantiles) and is_even(endings)
}

test "the ratio to the mode is the textbook's" {
  successes = each(0, 3, 9, 10, 29, 30, 31, 75, 595, 600)
  exact = log_probability(600, 0.05, successes) - log_probability(600, 0.05, 30)
  expect (log_ratio(600, 0.05, 30, successes) - exact).abs() < 1e-9
}

test "nothing succeeds without a chance" {
  expect draw(Dice.new(1), each(0, 1, 512, 513, Int.max_value()), 0.0) == 0
}
