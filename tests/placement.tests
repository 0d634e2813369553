// Users save a seed in place of their points, so no point may ever move. Each test here makes many
// scatters of one kind, and pins a digest of their points on one, two, three and five axes.
//
// If a digest changes, mend the code. Putting in the new number would spoil every saved seed.

import random { Rng }
import scatter { Bounds, NoRoom, Region, Scatter }
import ./helpers { trillion }

// A digest of some numbers, and of their order.
pub data Digest { value: Int = 0 }

pub fn Digest.add(edit self, number: Int) {
  @value = (@value ^ (@value >> 29)) *% 1_000_000_007 +% number
}

pub fn Digest.add_float(edit self, number: F64) { @add(Int.wrap(number.bits())) }

// Adds all the points of a scatter that has up to 40. Of a larger one, it adds some from end to
// end.
fn Digest.add_points<n>(edit self, points: Scatter<n>) {
  last = points.total() - 1
  for number in 0..=last by max(1, last / 20) { @add_point(points, number) }
  @add_point(points, last)
}

fn Digest.add_point<n>(edit self, points: Scatter<n>, number: Int) {
  for coordinate in points.position(number) else panic("it exists") { @add(coordinate) }
}

fn cube<n>(low: Int, high: Int) -> Bounds<n> { Bounds { low: [low; n], high: [high; n] } }

// Returns a positive number of at most this many bits, with each length about as likely.
fn of_any_length(edit rng: Rng, bits: Int) -> Int { 1 + rng.below(1 << rng.below(bits + 1)) }

// Returns a box near the origin, whose sides have little to do with each other.
fn random_box<n>(edit rng: Rng, bits: Int) -> Bounds<n> {
  var box = cube<n>(0, 0)
  for axis in 0..n {
    width = of_any_length(edit rng, bits)
    box.low[axis] = rng.below(7) - 3 - rng.below(width)
    box.high[axis] = box.low[axis] + width
  }

  box
}

fn with_each_total<n>(first: Int, last: Int) -> Int {
  var digest = Digest {}
  for total in first..=last {
    for width in [1, 2, 3, 1000, 1001] {
      digest.add_points(Scatter.new(total * width, cube<n>(-1, width - 1), total))
    }
  }

  digest.value
}

test "a few points stay put, whether a node places them or halves them" {
  expect with_each_total<1>(1, 40) == 6_353_994_332_433_510_340
  expect with_each_total<2>(1, 40) == -2_827_719_984_025_884_091
  expect with_each_total<3>(1, 40) == 4_951_168_496_677_679_065
  expect with_each_total<5>(1, 40) == 4_906_397_865_234_560_443
}

test "points stay put around the most that are shared by tossing coins" {
  expect with_each_total<1>(505, 520) == -1_981_617_631_283_769_938
  expect with_each_total<2>(505, 520) == -669_809_074_155_298_315
  expect with_each_total<3>(505, 520) == 4_893_676_762_942_619_388
  expect with_each_total<5>(505, 520) == 6_889_406_824_053_305_034
}

fn on_random_grids<n>() -> Int {
  var digest = Digest {}, rng = random.new(n)
  for seed in -100..100 {
    grid = random_box<n>(edit rng, 62)
    digest.add_points(Scatter.new(seed, grid, of_any_length(edit rng, 62)))
  }

  digest.value
}

test "points stay put on grids of every size and shape" {
  expect on_random_grids<1>() == -5_450_901_841_267_293_698
  expect on_random_grids<2>() == -2_681_060_243_511_291_287
  expect on_random_grids<3>() == 4_922_133_742_172_992_932
  expect on_random_grids<5>() == 3_582_262_066_341_915_633
}

// A coordinate is only likely to be drawn again where a leaf is nearly as wide as an Int.
fn at_the_limits<n>() -> Int {
  var digest = Digest {}
  for high in [1, 1 << 62, Int.max_value()] {
    grid = cube<n>(Int.min_value(), high)
    for seed in 0..40 { digest.add_points(Scatter.new(seed, grid, 1 + seed / 2)) }
    for seed in [Int.min_value(), Int.max_value()] {
      digest.add_points(Scatter.new(seed, grid, Int.max_value()))
    }
  }

  digest.value
}

test "points stay put with the widest grids, and the largest seeds and total" {
  expect at_the_limits<1>() == 5_791_216_610_621_200_527
  expect at_the_limits<2>() == 6_643_169_939_089_916_469
  expect at_the_limits<3>() == -6_120_178_258_555_689_666
  expect at_the_limits<5>() == 6_356_962_724_073_916_100
}

// The sides and densities have up to `bits` bits, and the totals up to `total_bits`.
fn with_random_regions<n>(bits: Int, total_bits: Int) -> Int {
  var digest = Digest {}, rng = random.new(n)
  for seed in 0..200 {
    var regions = List<Region<n>>()
    for _ in 0..1 + rng.below(8) {
      density = if rng.below(4) == 0 { 0 } else { of_any_length(edit rng, bits) }
      regions.push(Region { bounds: random_box<n>(edit rng, bits), density })
    }

    reach = of_any_length(edit rng, bits)
    total = of_any_length(edit rng, total_bits)
    grid = cube<n>(-reach, reach)
    background = seed % 3
    points = Scatter.new(seed, grid, total, regions, background) catch NoRoom(_) { continue }
    digest.add_points(points)
  }

  digest.value
}

test "points stay put where edges and weights often tie, and many zones get none" {
  expect with_random_regions<1>(4, 6) == -6_242_366_451_365_494_126
  expect with_random_regions<2>(4, 6) == 3_723_703_072_357_218_418
  expect with_random_regions<3>(4, 6) == 6_555_437_212_699_987_377
  expect with_random_regions<5>(4, 6) == 2_983_176_667_105_128_803
}

test "points stay put among regions of every size and density" {
  expect with_random_regions<1>(62, 62) == 9_142_875_959_121_315_039
  expect with_random_regions<2>(62, 62) == -6_669_426_755_338_309_301
  expect with_random_regions<3>(62, 62) == -622_620_745_110_104_929
  expect with_random_regions<5>(62, 62) == 7_872_820_592_247_935_032
}

// Half of the grid is so faint that it expects from a quarter of a point to 20 of them.
fn with_a_faint_half<n>() -> Int {
  var digest = Digest {}, half = cube<n>(0, 1000)
  half.high[n - 1] = 500
  for total in [1000, trillion] {
    for quarters in 1..=80 {
      regions = [Region { bounds: half, density: quarters }]
      points = Scatter.new(quarters, cube<n>(0, 1000), total, regions, 4 * total - quarters)
      digest.add(points.count(half))
      digest.add_point(points, 0)
    }
  }

  digest.value
}

test "points stay put where a region expects only a few of very many" {
  expect with_a_faint_half<1>() == -6_772_115_845_044_268_932
  expect with_a_faint_half<2>() == 5_502_091_426_318_987_478
  expect with_a_faint_half<3>() == 478_874_570_627_910_128
  expect with_a_faint_half<5>() == -6_114_383_506_577_865_540
}
