// Different seeds give unrelated samples, however they're chosen.

import perfectsample { OrderedChain, Step, at_most }
import ./model { walk }

// 2^64 divided by the golden ratio, which is often used to spread seeds.
const golden: i128 = 0x9E3779B97F4A7C15
const spacings: List<i128> = [1, 1 << 32, golden, -golden, 4 * golden]

// The correlation of each sample with the one that's `lag` after it.
fn correlation(samples: [Int], lag: Int) -> F64 {
  mean = F64(samples.sum()) / F64(samples.size)
  deviations = samples.map(sample => F64(sample) - mean)
  var products = 0.0, squares = 0.0
  for at, deviation in deviations {
    squares += deviation * deviation
    if at >= lag { products += deviation * deviations[at - lag] }
  }

  products / squares
}

test "samples from evenly spaced seeds aren't correlated" {
  spacing = each(spacings)
  chain = OrderedChain(0, 20, at_most, walk)
  var samples = List<Int>()
  for k in 0..20_000 { samples.push(chain.draw(k * spacing)) }
  for lag in 1..=16 { expect correlation(samples, lag).abs() < 0.05 }
}

test "every step of evenly spaced seeds begins with its own number" {
  spacing = each(spacings)
  var firsts = Set<u64>()
  for k in 0..100 {
    for steps_ago in 1..=100 {
      var numbers = Step { seed: k * spacing, steps_ago }.numbers()
      firsts.add(numbers.next())
    }
  }

  expect firsts.size == 10_000
}
