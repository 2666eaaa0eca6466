// Draws from chains of a realistic size, and checks each answer against something that's known
// without the package.

import json
import perfectsample {
  Checkpoint, ListedChain, Move, OrderedChain, SiteChain, at_most, each_at_most,
}
import random { Rng }

const side = 256

fn site(row: Int, column: Int) -> Int { row.floor_mod(side) * side + column.floor_mod(side) }

fn sweep(spins: List<u8>, edit numbers: Rng, chances: [F64]) -> List<u8> {
  var next = spins
  for row in 0..side {
    for column in 0..side {
      up = next[site(row - 1, column)]
        + next[site(row + 1, column)]
        + next[site(row, column - 1)]
        + next[site(row, column + 1)]
      next[site(row, column)] = if numbers.float() < chances[up] { 1 } else { 0 }
    }
  }

  next
}

// By Onsager's solution, the Ising model's energy at temperature 3 is -0.8173 a site. One sample of
// this size has a standard deviation of about 0.0075.
fn magnet_has_onsagers_energy() -> Bool {
  chances = List.filled_by(5, up => 1.0 / (1.0 + (F64(8 - 4 * up) / 3.0).exp()))
  bottom = List.filled(side * side, u8(0))
  top = List.filled(side * side, u8(1))
  chain = OrderedChain(bottom, top, each_at_most, sweep(_, _, chances))
  spins = chain.draw(1)

  var energy = 0
  for row in 0..side {
    for column in 0..side {
      for neighbor in [site(row + 1, column), site(row, column + 1)] {
        energy += if spins[site(row, column)] == spins[neighbor] { -1 } else { 1 }
      }
    }
  }

  (F64(energy) / F64(side * side) + 0.8173).abs() < 0.03
}

// A step's numbers, as NOTES.md gives them.
fn numbers_at(seed: i128, steps_ago: Int) -> Rng {
  var of_seed = random.new(seed), of_step = random.new(steps_ago)
  random.stream(of_seed.next() ^ of_step.next(), steps_ago)
}

const state_count = 1_000_000

// Shifts in a random digit, and so forgets the start after six steps.
fn shift_digit(number: Int, edit numbers: Rng) -> Int {
  (number * 10 + numbers.below(10)) % state_count
}

fn million_states_end_in_the_last_six_digits() -> Bool {
  chain = ListedChain(List.filled_by(state_count, state => state), shift_digit)
  var expected = 0
  for steps_ago in reverse 1..7 {
    var numbers = numbers_at(1, steps_ago)
    expected = expected * 10 + numbers.below(10)
  }

  var resumed = chain.resume(json.decode<Checkpoint<Int>>(json.encode(chain.start(1).checkpoint())))
  chain.draw(1) == expected and resumed.finish() == expected
}

const length = 5000

fn walk(position: Int, edit numbers: Rng) -> Int {
  (position + 2 * numbers.below(2) - 1).clamp(0, length)
}

// The ends of this walk take millions of steps to meet.
fn saved_walk_ends_like_one_from_further_back() -> Bool {
  chain = OrderedChain(0, length, at_most, walk)
  var attempt = chain.start(1)
  while attempt.run(1_000_000) is none {
    attempt = chain.resume(json.decode<Checkpoint<Int>>(json.encode(attempt.checkpoint())))
  }

  var position = length / 2
  for steps_ago in reverse 1..attempt.depth() + 12_345 {
    var numbers = numbers_at(1, steps_ago)
    position = walk(position, edit numbers)
  }

  attempt.depth() > 1_000_000 and attempt.finish() == position
}

fn hard_core(_site: Int, neighbors: [Int], edit numbers: Rng) -> Int {
  if numbers.below(2) == 1 and not neighbors.has(1) { 1 } else { 0 }
}

fn grid_neighbors() -> List<List<Int>> {
  List.filled_by(side * side, at => {
    (row, column) = (at / side, at % side)
    [site(row - 1, column), site(row + 1, column), site(row, column - 1), site(row, column + 1)]
  })
}

// Hard squares at activity 1 have a density of 0.2266 (Baxter, Enting and Tsang, 1980).
fn gas_has_baxters_density_within_ten_seconds() -> Bool {
  neighbors = grid_neighbors()
  began = Clock.monotonic()
  gas = SiteChain([0, 1], neighbors, hard_core).draw(1)
  is_in_time = Clock.monotonic() - began < 10s
  for at, value in gas {
    if value == 1 and neighbors[at].any(neighbor => gas[neighbor] == 1) { return false }
  }

  is_in_time and 0.221 < F64(gas.sum()) / F64(side * side) < 0.232
}

fn copy_or_roll(_site: Int, neighbors: [Int], edit numbers: Rng) -> Int {
  neighbors.first() else numbers.below(6)
}

// Each site tries one combination. If it took any time for each value, this wouldn't end.
fn many_values_cost_nothing_unless_they_are_tried() -> Bool {
  row: List<List<Int>> = List.filled_by(state_count, at => if at == 0 { [] } else { [at - 1] })
  sample = SiteChain(List.filled_by(1 << 20, value => value), row, copy_or_roll).draw(1)
  sample == List.filled(state_count, sample[0])
}

fn seven_if_all_ones(_site: Int, neighbors: [Int], edit _numbers: Rng) -> Int {
  if neighbors.has(0) { neighbors[19] } else { 7 }
}

fn last_of_the_most_combinations_is_reported() -> Bool {
  chain = SiteChain([0, 1], List.filled(20, List.filled_by(20, at => at)), seven_if_all_ones)
  _ = chain.draw(1) catch report {
    return report.site == 0 and report.given == List.filled(20, 1)
  }

  false
}

// Whether each state after the first is what the update makes of the one before.
fn follows<State: Equal>(path: [State], seed: i128, update: fn(State, edit Rng) -> State) -> Bool {
  for at in 1..path.size {
    var numbers = numbers_at(seed, path.size - at)
    if update(path[at - 1], edit numbers) != path[at] { return false }
  }

  true
}

fn long_path_follows_the_walk() -> Bool {
  chain = OrderedChain(0, length, at_most, walk)
  path = chain.draw_path(1, 5_000_000)
  path.size == 5_000_000 and path.last() == chain.draw(1) and follows(path, 1, walk)
}

// If each state of the path took any time for each start, this wouldn't end.
fn long_path_follows_a_million_states() -> Bool {
  chain = ListedChain(List.filled_by(state_count, state => state), shift_digit)
  path = chain.draw_path(1, 1_000_000)
  path.size == 1_000_000 and path.last() == chain.draw(1) and follows(path, 1, shift_digit)
}

fn path_of_a_gas_follows_its_whole_step() -> Bool {
  chain = SiteChain([0, 1], grid_neighbors(), hard_core)
  path = chain.draw_path(1, 20)
  path.size == 20 and path.last() == chain.draw(1) and follows(path, 1, chain.whole_step())
}

const tunnel_length = 1 << 22

// The bottom and the top both reach 1 after 2^22 steps. Then they go on to 2, and stay there.
fn tunnel(position: Int, edit _numbers: Rng) -> Int {
  if position == 1 or position == 2 { return 2 }
  if position.abs() == 3 { 1 } else { position - position.sign() }
}

fn deep_path_reports_why_it_misses_its_sample() -> Bool {
  chain = OrderedChain(-tunnel_length - 2, tunnel_length + 2, at_most, tunnel)
  _ = chain.draw_path(1, 2) catch report {
    return chain.draw(1) == 1
      and report.step.steps_ago == 1
      and report.breach is :crossed(Move { from: 1, to: 2 }, Move { from: 3, to: 1 })
  }

  false
}

data Magnet { spins: List<u8> }

fn add_spin(magnet: Magnet, edit _numbers: Rng) -> Magnet { Magnet { spins: magnet.spins + [7] } }

fn report_has_all_of_a_million_spins() -> Bool {
  chain = ListedChain([Magnet { spins: List.filled(state_count, 7) }], add_spin)
  _ = chain.draw(1) catch report { return "{report}".count("7") == 2 * state_count + 1 }
  false
}

fn passes<E>(title: Str, check: fn() -> Bool fails E) -> Bool {
  began = Clock.monotonic()
  is_right = check() catch _ { false }
  Console.print("{title}: {if is_right { "ok" } else { "WRONG" }} in {Clock.monotonic() - began}")
  is_right
}

fn main() -> u8 {
  results = [
    passes("a 256 by 256 magnet", magnet_has_onsagers_energy),
    passes("a million listed states", million_states_end_in_the_last_six_digits),
    passes("a long walk", saved_walk_ends_like_one_from_further_back),
    passes("a 256 by 256 hard-core gas", gas_has_baxters_density_within_ten_seconds),
    passes("a million sites and values", many_values_cost_nothing_unless_they_are_tried),
    passes("2^20 combinations", last_of_the_most_combinations_is_reported),
    passes("a long walk's path", long_path_follows_the_walk),
    passes("a million listed states' path", long_path_follows_a_million_states),
    passes("a hard-core gas's path", path_of_a_gas_follows_its_whole_step),
    passes("a deep path that misses its sample", deep_path_reports_why_it_misses_its_sample),
    passes("a report on a million spins", report_has_all_of_a_million_spins),
  ]

  if results.has(false) { 1 } else { 0 }
}
