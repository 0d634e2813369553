// Repeatable random numbers that can be read in any order.
//
// Every point's position follows from these numbers, so any change here moves every scatter.

// SplitMix64's step, which is odd, so a stream passes through every state before it repeats.
const step: u64 = 0x9e37_79b9_7f4a_7c15

// A draw that rejects some rolls gives up after this many, so that it's certain to end. No draw
// rejects more than half of them, so the chance of that is at most 2^-256.
pub const max_tries = 256

// A stream of random words. This is SplitMix64, which can jump to any word in one step.
pub type Dice { state: u64 }

pub fn Dice.new(seed: Int) -> Dice { Dice { state: mix(u64.wrap(seed)) } }

// Returns one of the many independent streams that descend from this one. It's seeded by the word
// at that index, so either fork a stream or roll it, and don't do both.
pub fn Dice.fork(self, index: Int) -> Dice {
  Dice { state: mix(@state +% (u64.wrap(index) +% 1) *% step) }
}

pub fn Dice.word(edit self) -> u64 {
  @state = @state +% step
  mix(@state)
}

// Returns a number that's more than 0 and less than 1.
pub fn Dice.fraction(edit self) -> F64 { (F64(Int(@word() >> 12)) + 0.5) / F64(1 << 52) }

// Returns a number from `low` to `high - 1`, each equally likely. Each index gives an independent
// one, and uses up the fork at that index.
pub fn Dice.pick(self, index: Int, low: Int, high: Int) -> Int {
  require low < high

  claim low <= result < high
  claim never panics

  // This is Lemire's method. Without its rejections, some cells of a very wide grid would be twice
  // as likely as others.
  width = u64(i128(high) - low)
  var spare = @fork(index), word = spare.state
  for _ in 1..max_tries {
    remainder = word *% width
    if remainder >= width or remainder >= (0 -% width) % width { break }
    word = spare.word()
  }

  Int(i128(low) + word.mul_high(width))
}

// Tosses some fair coins, and returns how many came up heads.
pub fn Dice.heads(edit self, coins: Int) -> Int {
  require coins >= 0

  claim 0 <= result <= coins

  var heads = 0, left = coins
  while left >= 64 {
    invariant 0 <= heads <= coins - left

    heads += @word().count_ones()
    left -= 64
  }

  heads + (@word() & ((u64(1) << left) - 1)).count_ones()
}

fn mix(state: u64) -> u64 {
  first = (state ^ (state >> 30)) *% 0xbf58_476d_1ce4_e5b9
  second = (first ^ (first >> 27)) *% 0x94d0_49bb_1331_11eb
  second ^ (second >> 31)
}
