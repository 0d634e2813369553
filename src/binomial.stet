// Draws from the binomial distribution, in about the same time for any number of trials.
//
// Every point's position follows from these draws, so any change here moves every scatter.

import math { tau }
import ./dice { Dice, max_tries }

// Up to this many trials, tossing a coin for each is faster than the other methods.
const max_tossed = 512

// The rejection method only works if at least this many successes are expected.
const min_rejection_mean = 10.0

// No caller passes more than a half. The rest is room for the prover, which allows for the worst
// rounding of each step that works out a chance.
pub const max_chance = 0.500_000_000_001

// Returns how many of the trials succeed, if each has this chance. For a chance of more than a
// half, draw the failures, since a float near 1 can't say how unlikely they are.
pub fn draw(source: Dice, trials: Int, chance: F64) -> Int {
  require trials >= 0, 0.0 <= chance <= max_chance

  claim 0 <= result <= trials
  claim never panics
  claim terminates

  var dice = source
  if trials <= max_tossed { return by_tossing(edit dice, trials, chance) }
  if F64(trials) * chance < min_rejection_mean { return by_inversion(edit dice, trials, chance) }
  by_rejection(edit dice, trials, chance)
}

// A trial succeeds if its own random fraction is less than the chance. This compares all of those
// with the chance a bit at a time, and each bit settles about half of the trials that are left.
fn by_tossing(edit dice: Dice, trials: Int, chance: F64) -> Int {
  require trials >= 0, 0.0 <= chance <= max_chance

  claim 0 <= result <= trials

  var successes = 0, unsettled = trials
  scaled = (chance * F64(1 << 62)).to_int(0, (1 << 62) - 1) else panic("it's less than 1")
  var bits = u64(scaled) << 2
  while unsettled > 0 and bits != 0 {
    decreases 64 - bits.trailing_zeros()

    settled = dice.heads(unsettled)
    if (bits >> 63) == 1 { successes += settled }
    unsettled -= settled
    bits = bits <<% 1
  }

  successes
}

// Goes up from no successes until their probabilities add up to a random fraction.
fn by_inversion(edit dice: Dice, trials: Int, chance: F64) -> Int {
  require trials >= 0

  odds = chance / (1.0 - chance)
  var probability = (F64(trials) * (-chance).log1p()).exp(), left = dice.fraction()
  for successes in 0..trials {
    // Rounding can leave a little of the fraction over, so this also stops once the probabilities
    // are too small for a fraction to pick.
    if left <= probability or probability < F64.epsilon() / 2.0 { return successes }
    left -= probability
    probability *= odds * F64(trials - successes) / F64(successes + 1)
  }

  trials
}

// This is BTRS, from Hörmann's "The generation of binomial random variates" (1993), whose constants
// and letters it keeps. Unlike the paper, it works with offsets from the mode, since a float can't
// hold a count beyond 2^53.
fn by_rejection(edit dice: Dice, trials: Int, chance: F64) -> Int {
  require trials > max_tossed, 0.0 <= chance <= max_chance

  claim never panics

  mean = F64(trials) * chance
  prove 0.0 <= mean + chance <= 5e18
  prove mean + chance <= F64(trials) * 0.6
  prove (mean + chance).to_int() is some(whole) and F64(whole) < F64(trials)
  mode = (mean + chance).to_int(0, trials) else panic("the mean is at most about half")
  deviation = (mean * (1.0 - chance)).sqrt()
  b = 1.15 + 2.53 * deviation
  a = -0.0873 + 0.0248 * b + 0.01 * chance
  c = mean - F64(mode) + 0.5

  for _ in 0..max_tries {
    u = dice.fraction() - 0.5
    v = dice.fraction()
    margin = 0.5 - u.abs()
    offset = ((2.0 * a / margin + b) * u + c).floor().to_int(-mode, trials - mode) else continue
    if margin >= 0.07 and v <= 0.92 - 4.2 / b { return mode + offset }

    alpha = (2.83 + 5.1 / b) * deviation
    height = v * alpha / (a / (margin * margin) + b)
    if height.ln() <= log_ratio(trials, chance, mode, mode + offset) { return mode + offset }
  }

  mode
}

// Returns the logarithm of how likely these successes are, compared with the mode. The logarithms
// of the factorials are huge and nearly cancel, so this subtracts their Stirling series term by
// term.
fn log_ratio(trials: Int, chance: F64, mode: Int, successes: Int) -> F64 {
  require 0 <= mode <= trials, 0 <= successes <= trials

  offset = F64(successes - mode)
  odds = (F64(trials - successes) + 1.0) * chance / ((F64(successes) + 1.0) * (1.0 - chance))
  offset * odds.ln()
    - (F64(mode) + 0.5) * (offset / (F64(mode) + 1.0)).log1p()
    - (F64(trials - mode) + 0.5) * (-offset / (F64(trials - mode) + 1.0)).log1p()
    + (stirling_error(mode) - stirling_error(successes))
    + (stirling_error(trials - mode) - stirling_error(trials - successes))
}

// Returns what Stirling's formula leaves out of the logarithm of `count` factorial.
fn stirling_error(count: Int) -> F64 {
  x = F64(count) + 1.0
  if count < 10 {
    return x.ln_gamma() - ((x - 0.5) * x.ln() - x + 0.5 * tau.ln())
  }

  (1.0 / 12.0 - (1.0 / 360.0 - 1.0 / (1260.0 * x * x)) / (x * x)) / x
}
