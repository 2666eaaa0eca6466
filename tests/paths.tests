// The states that led up to a sample.

import perfectsample { ListedChain, OrderedChain, SiteChain, at_most, each_at_most }
import random { Rng }
import ./model {
  Length, Rule, by_rules, count_up, drain, flip, next_state, order_preserving, plain_path,
  states_below,
}
import ./site_model { Graph, assignments, generated }

fn shift_in_bit(state: Int, edit numbers: Rng) -> Int { (2 * state + numbers.below(2)) % 32 }

test "a listed chain's path has its last states, oldest first" {
  chain = ListedChain(states_below(32), shift_in_bit)
  expect chain.draw(7) == 24
  expect chain.draw_path(7, 1) == [24]
  expect chain.draw_path(7, 2) == [28, 24]
  expect chain.draw_path(seed: 7, length: 4) == [23, 14, 28, 24]
}

test "the shift chain's 256 paths of four states are drawn equally often" {
  set_time_limit(120s)
  chain = ListedChain(states_below(32), shift_in_bit)
  var counts = Map<List<Int>, Int>()
  for seed in 0..25_600 {
    path = chain.draw_path(seed, 4)
    expect path.last() == chain.draw(seed)
    counts.increment(path)
  }

  expect counts.size == 256
  for _, count in counts { expect 60 <= count <= 150 }
}

fn slide(bits: List<Int>, edit numbers: Rng) -> List<Int> { bits[1..] + [numbers.below(2)] }

test "an ordered chain's path has its last states" {
  chain = OrderedChain(List.filled(5, 0), List.filled(5, 1), each_at_most, slide)
  expect chain.draw_path(7, 3) == [[0, 1, 1, 1, 0], [1, 1, 1, 0, 0], [1, 1, 0, 0, 0]]
}

fn copy_or_toss(_site: Int, neighbors: [Int], edit numbers: Rng) -> Int {
  neighbors.first() else numbers.below(2)
}

test "a chain of sites' path has states that are a whole step apart" {
  chain = SiteChain([0, 1], [[1], [2], [3], [4], []], copy_or_toss)
  expect chain.draw_path(7, 3) == [[1, 0, 0, 1, 1], [0, 0, 1, 1, 1], [0, 1, 1, 1, 1]]
}

test "a step that changes nothing still counts" (seed: i128) {
  expect ListedChain(states_below(each(1, 10)), drain).draw_path(seed, 3) == [0, 0, 0]
  expect OrderedChain(0, each(0, 9), at_most, drain).draw_path(seed, 3) == [0, 0, 0]
}

fn forbidden(_site: Int, _neighbors: [Int], edit _numbers: Rng) -> Int { panic("a step was taken") }

test "a path of length 0 is empty, and takes no step" (seed: i128) {
  expect ListedChain([0, 1, 2], count_up).draw_path(seed, 0).is_empty()
  expect OrderedChain(0, 1, at_most, flip).draw_path(seed, 0).is_empty()
  expect ListedChain([0, 1], flip).draw_path(seed, 0).is_empty()
  expect SiteChain([0, 1], [[0]], forbidden).draw_path(seed, 0).is_empty()
}

test "listed and ordered paths agree with the plain version" (
  rules: List<Rule>,
  seed: i128,
  length: Length,
) {
  is_ordered = each(false, true)
  update = by_rules(_, _, if is_ordered { order_preserving(rules) } else { rules })
  expected =
    plain_path(states_below(5), length, (state, ago) => next_state(update, seed, state, ago))
  expect ListedChain(states_below(5), update).draw_path(seed, length) == expected
  if is_ordered {
    expect OrderedChain(0, 4, at_most, update).draw_path(seed, length) == expected
  }
}

test "a chain of sites' path agrees with the plain version" (graph: Graph, seed: i128) {
  length = each(1, 2, 9)
  plain = generated(graph)
  starts = assignments(List.filled(graph.size, plain.values))
  expect SiteChain(plain.values, plain.neighbors, plain.update).draw_path(seed, length)
    == plain_path(starts, length, (state, ago) => plain.next_state(seed, state, ago))
}

fn maybe_one(_state: Int?, edit numbers: Rng) -> Int? {
  if numbers.below(2) == 0 { none } else { 1 }
}

test "a path can end in a state that's none" (seed: i128) {
  chain = ListedChain<Int?>([none, 1], maybe_one)
  expect chain.draw_path(seed, 2)[1] == chain.draw(seed)
}
