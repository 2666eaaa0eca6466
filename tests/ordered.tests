// Making an ordered chain, drawing from it, and the orders that the package offers.

import perfectsample { ListedChain, OrderedChain, at_most, each_at_most }
import random { Rng }
import ./model { Rule, by_rules, chi_squared, order_preserving, plain_draw, queue, states_below }

test "two starts give the sample that all the starts would" (rules: List<Rule>, seed: i128) {
  update = by_rules(_, _, order_preserving(rules))
  expect OrderedChain(0, 4, at_most, update).draw(seed) == plain_draw(states_below(5), update, seed)
}

test "a queue's samples follow its long-run distribution" {
  chain = OrderedChain(0, 4, at_most, queue(_, _, 4))
  var counts = [0; 5]
  for seed in 0..20_000 { counts[chain.draw(seed)] += 1 }

  // An exact sampler passes 999 times in 1,000.
  expect chi_squared(counts, [16.0, 8.0, 4.0, 2.0, 1.0]) < 18.47
}

// The Ising model on a ring of four sites, where each pair of neighbors that agree doubles the
// weight of a state.
fn ising(spins: List<Int>, edit numbers: Rng) -> List<Int> {
  site = numbers.below(4)
  neighbors_up = spins[(site + 1) % 4] + spins[(site + 3) % 4]
  var next = spins
  next[site] = Int(numbers.below(10) < [2, 5, 8][neighbors_up])
  next
}

const ising_states: List<List<Int>> =
  List.filled_by(16, bits => { List.filled_by(4, site => (bits >> site) & 1) })

test "a partial order gives the sample that listing its states would" (seed: i128) {
  chain = OrderedChain(ising_states[0], ising_states[15], each_at_most, ising)
  expect chain.draw(seed) == ListedChain(ising_states, ising).draw(seed)
}

test "an Ising ring's samples follow the Boltzmann distribution" {
  chain = OrderedChain(ising_states[0], ising_states[15], each_at_most, ising)
  var counts = [0; 16]
  for seed in 0..10_000 {
    counts[ising_states.find(chain.draw(seed)) else panic("not a ring")] += 1
  }

  weights = ising_states.map(spins => {
    2.0.powi([0, 1, 2, 3].count(site => spins[site] == spins[(site + 1) % 4]))
  })

  expect chi_squared(counts, weights) < 37.70
}

// A reservoir whose level is continuous. It's symmetric, so it's as often over half full as under.
fn reservoir(level: F64, edit numbers: Rng) -> F64 {
  (level + numbers.float() - 0.5).clamp(0.0, 1.0)
}

test "states can be floats" {
  chain = OrderedChain(0.0, 1.0, at_most, reservoir)
  var counts = [0; 2]
  for seed in 0..2000 { counts[Int(chain.draw(seed) > 0.5)] += 1 }
  expect chi_squared(counts, [1.0, 1.0]) < 10.83
}

test "the bottom can be the top" {
  expect OrderedChain(0, 0, at_most, queue(_, _, 0)).draw(1) == 0
}

fn less_than(lower: Int, upper: Int) -> Bool { lower < upper }
fn anything(_lower: Int, _upper: Int) -> Bool { true }

test "an order is refused if its bottom and top show that it's wrong" {
  expect OrderedChain(0, 4, less_than, queue(_, _, 4)) fails :strict
  expect OrderedChain(4, 0, at_most, queue(_, _, 4)) fails :bottom_not_below_top
  expect OrderedChain(0, 4, anything, queue(_, _, 4)) fails :top_ties_with_bottom
}

test "the refusal of an order says what's wrong with it" {
  expect OrderedChain(0, 4, less_than, queue(_, _, 4)) fails refusal
    and "{refusal}" == "is_at_most has to be true of a state and itself"
  expect OrderedChain(0, 4, anything, queue(_, _, 4)) fails refusal
    and "{refusal}" == "is_at_most can't be true both ways of a different bottom and top"
  expect OrderedChain(4, 0, at_most, queue(_, _, 4)) fails refusal
    and "{refusal}" == "is_at_most has to be true of the bottom and the top"
}

test "each_at_most compares every place" {
  expect each_at_most<Int>([0, 1], [0, 2]) and each_at_most<Int>([], [])
  expect not each_at_most<Int>([0, 1], [1, 0]) and not each_at_most<Int>([0], [0, 1])
}

fn sites_of(bits: Int) -> List<u8> { List.filled_by(6, site => u8((bits >> site) & 1)) }

test "on lists of 0 and 1, each_at_most says whether one set is inside another" {
  for lower in 0..64 {
    for upper in 0..64 {
      expect each_at_most(sites_of(lower), sites_of(upper)) == ((lower & ~upper) == 0)
    }
  }
}

test "each_at_most sees one site that's out of order, wherever it is in a long list" {
  size = each(1, 3, 31, 32, 33, 257)
  level = List.filled(size, u8(1))
  for site in 0..size {
    var raised = copy level
    raised[site] = 2
    expect each_at_most(level, raised) and not each_at_most(raised, level)
  }

  longer = List.filled(size + 1, u8(1))
  expect not each_at_most(level, longer) and not each_at_most(longer, level)
}

test "a list with a NaN is in order with nothing" {
  broken: List<F64> = [0.0, 0.0 / 0.0, 0.0]
  expect not each_at_most(broken, [1.0, 1.0, 1.0]) and not each_at_most([-1.0, -1.0, -1.0], broken)
  expect not each_at_most(broken, broken)
}
