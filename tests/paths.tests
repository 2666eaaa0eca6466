// The states that led up to a sample.

import perfectsample {
  ListedChain, Move, OrderBroken, OrderedChain, SiteChain, Step, UnlistedState, at_most,
  each_at_most,
}
import random { Rng }
import ./model { states_below }

fn shift(state: Int, edit numbers: Rng) -> Int { (2 * state + numbers.below(2)) % 32 }

test "a listed chain's path has its last states, oldest first" {
  chain = ListedChain(states_below(32), shift)
  expect chain.draw(7) == 24
  expect chain.draw_path(7, 1) == [24]
  expect chain.draw_path(7, 2) == [28, 24]
  expect chain.draw_path(seed: 7, length: 4) == [23, 14, 28, 24]
}

test "the shift chain's 256 paths of four states are drawn equally often" {
  set_time_limit(120s)
  chain = ListedChain(states_below(32), shift)
  var counts = Map<List<Int>, Int>()
  for seed in 0..25_600 {
    path = chain.draw_path(seed, 4)
    expect path.last() == chain.draw(seed)
    counts.increment(path)
  }

  expect counts.size == 256
  for _, count in counts { expect 60 <= count <= 150 }
}

fn slide(bits: List<Int>, edit numbers: Rng) -> List<Int> { bits[1..] + [numbers.below(2)] }

test "an ordered chain's path has its last states" {
  chain = OrderedChain(List.filled(5, 0), List.filled(5, 1), each_at_most, slide)
  expect chain.draw_path(7, 3) == [[0, 1, 1, 1, 0], [1, 1, 1, 0, 0], [1, 1, 0, 0, 0]]
}

fn copy_or_toss(_site: Int, neighbors: [Int], edit numbers: Rng) -> Int {
  neighbors.first() else numbers.below(2)
}

test "a chain of sites' path has states that are a whole step apart" {
  chain = SiteChain([0, 1], [[1], [2], [3], [4], []], copy_or_toss)
  expect chain.draw_path(7, 3) == [[1, 0, 0, 1, 1], [0, 0, 1, 1, 1], [0, 1, 1, 1, 1]]
}

fn drain(state: Int, edit _numbers: Rng) -> Int { max(state - 1, 0) }

test "a step that changes nothing still counts" (seed: i128) {
  expect ListedChain(states_below(each(1, 10)), drain).draw_path(seed, 3) == [0, 0, 0]
  expect OrderedChain(0, each(0, 9), at_most, drain).draw_path(seed, 3) == [0, 0, 0]
}

fn count_up(state: Int, edit _numbers: Rng) -> Int { state + 1 }
fn flip(state: Int, edit _numbers: Rng) -> Int { 1 - state }

test "a path gives the report that a draw does" (seed: i128) {
  length = each(1, 3, 1 << 56)
  expect ListedChain([0, 1, 2], count_up).draw_path(seed, length) fails UnlistedState {
    step: Step { steps_ago: 1, .. },
    move: Move { from: 2, to: 3 },
  }

  expect OrderedChain(0, 1, at_most, flip).draw_path(seed, length) fails OrderBroken {
    step: Step { steps_ago: 1, .. },
    breach: :crossed(Move { from: 0, to: 1 }, Move { from: 1, to: 0 }),
  }
}

fn forbidden(_site: Int, _neighbors: [Int], edit _numbers: Rng) -> Int { panic("a step was taken") }

test "a path of length 0 is empty, and takes no step" (seed: i128) {
  expect ListedChain([0, 1, 2], count_up).draw_path(seed, 0).is_empty()
  expect OrderedChain(0, 1, at_most, flip).draw_path(seed, 0).is_empty()
  expect ListedChain([0, 1], flip).draw_path(seed, 0).is_empty()
  expect SiteChain([0, 1], [[0]], forbidden).draw_path(seed, 0).is_empty()
}
