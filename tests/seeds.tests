// Different seeds give unrelated samples, however they're chosen.

import perfectsample { ListedChain, OrderedChain, SiteChain, Step, at_most }
import random { Rng }
import ./model { chi_squared, lopsided, queue, states_below, walk }

// Forgets its start at once, and shows the step's first number.
fn first_number(_state: u64, edit numbers: Rng) -> u64 { numbers.next() }

test "each of a seed's low 64 bits counts, and none of the others do" (seed: i128) {
  ordered = OrderedChain(u64(0), u64.max_value(), at_most, first_number)
  listed = ListedChain(states_below(5), queue(_, _, 4))
  for bit in 0..128 {
    other = seed ^ (i128(1) <<% bit)
    expect (ordered.draw(other) == ordered.draw(seed)) == (bit >= 64)
    if bit >= 64 { expect listed.draw(other) == listed.draw(seed) }
  }
}

test "samples from consecutive seeds are independent" {
  chain = ListedChain([0, 1], lopsided)
  var counts = [0; 4]
  for pair in 0..10_000 {
    counts[2 * chain.draw(2 * pair) + chain.draw(2 * pair + 1)] += 1
  }

  expect chi_squared(counts, [4.0, 2.0, 2.0, 1.0]) < 16.27
}

// 2^64 divided by the golden ratio, which is often used to spread seeds.
const golden: i128 = 0x9E3779B97F4A7C15
const spacings: List<i128> = [1, 1 << 32, golden, -golden, 4 * golden]

// The correlation of each sample with the one that's `lag` after it.
fn correlation(samples: [Int], lag: Int) -> F64 {
  mean = F64(samples.sum()) / F64(samples.size)
  deviations = samples.map(sample => F64(sample) - mean)
  var products = 0.0, squares = 0.0
  for at, deviation in deviations {
    squares += deviation * deviation
    if at >= lag { products += deviation * deviations[at - lag] }
  }

  products / squares
}

test "samples from evenly spaced seeds aren't correlated" {
  spacing = each(spacings)
  chain = OrderedChain(0, 20, at_most, walk)
  var samples = List<Int>()
  for k in 0..20_000 { samples.push(chain.draw(k * spacing)) }
  for lag in 1..=16 { expect correlation(samples, lag).abs() < 0.05 }
}

test "every step of evenly spaced seeds begins with its own number" {
  spacing = each(spacings)
  var firsts = Set<u64>()
  for k in 0..100 {
    for steps_ago in 1..=100 {
      var numbers = Step { seed: k * spacing, steps_ago }.numbers()
      firsts.add(numbers.next())
    }
  }

  expect firsts.size == 10_000
}

// Whether any number comes up twice, among the first four of each of these seeds' steps in a
// stretch of the past. Unrelated seeds would do that in fewer than one call in 10^11.
fn repeat_a_number(seeds: [u64], latest_step: Int) -> Bool {
  var seen = Set<u64>()
  for seed in Set.of(seeds) {
    for steps_ago in latest_step..latest_step + 24 {
      var numbers = Step { seed, steps_ago }.numbers()
      for _ in 0..4 {
        number = numbers.next()
        if seen.has(number) { return true }
        seen.add(number)
      }
    }
  }

  false
}

// A spacing that's drawn at random would almost never be one that a generator uses inside, so these
// are the constants of well-known generators and hashes.
const multipliers: List<u64> = [
  0x9E3779B97F4A7C15, 0xBF58476D1CE4E5B9, 0x94D049BB133111EB,  // SplitMix64
  0xFF51AFD7ED558CCD, 0xC4CEB9FE1A85EC53,                      // MurmurHash3
  0x5851F42D4C957F2D, 0x14057B7EF767814F,                      // PCG
  0x100000001B3,                                               // FNV
]

type Multiple = Int where -16 <= it <= 16
type Bit = Int where 0 <= it < 64
type StepsAgo = Int where 1 <= it <= 1 << 60

test "seeds share no numbers, whatever their spacing and wherever they begin" (
  first: u64,
  any_spacing: u64,
  bit: Bit,
  multiple: Multiple,
  latest_step: StepsAgo,
) {
  for unit in multipliers + [any_spacing, u64(1) << bit] {
    seeds = List.filled_by(16, k => first +% u64.wrap(k * multiple) *% unit)
    expect not repeat_a_number(seeds, latest_step)
  }
}

test "seeds from generators share no numbers, with each other or with the generators' seeds" (
  first: u64,
) {
  var seeds = List<u64>(), one_generator = random.new(first)
  for k in 0..16 {
    counted = first +% u64(k)
    var own_generator = random.new(counted), stream = random.stream(first, k)
    seeds.extend([counted, one_generator.next(), own_generator.next(), stream.next()])
  }

  expect not repeat_a_number(seeds, 1)
}

fn first_numbers(_site: Int, _neighbors: [[u64; 3]], edit numbers: Rng) -> [u64; 3] {
  [numbers.next(), numbers.next(), numbers.next()]
}

test "sites share no numbers with other sites, steps or seeds" {
  spacing = each(spacings)
  blank: [u64; 3] = [0, 0, 0]
  step = SiteChain([blank], List.filled(24, List<Int>()), first_numbers).whole_step()
  var seen = Set<u64>()
  for k in 0..24 {
    for steps_ago in 1..=24 {
      var numbers = Step { seed: k * spacing, steps_ago }.numbers()
      for drawn in step(List.filled(24, blank), edit numbers) { seen.extend(drawn) }
    }
  }

  expect seen.size == 24 * 24 * 24 * 3
}
