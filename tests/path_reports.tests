// Paths of chains that break their promises: at a step of the draw, further back, or where no
// single pass sees it.

import perfectsample {
  ListedChain, Move, OrderBroken, OrderedChain, SiteChain, Step, UnlistedState, UnlistedValue,
  at_most,
}
import random { Rng }
import ./helpers { panic_of }
import ./model {
  Length, Rule, Update, by_rules, by_sum, count_up, flip, next_state, numbers_at, states_below,
}
import ./site_model { Graph, generated, numbers_of_site }

test "a path gives the report that a draw does" (seed: i128) {
  length = each(1, 3, 1 << 56)
  expect ListedChain([0, 1, 2], count_up).draw_path(seed, length) fails UnlistedState {
    step: Step { steps_ago: 1, .. },
    move: Move { from: 2, to: 3 },
  }

  expect OrderedChain(0, 1, at_most, flip).draw_path(seed, length) fails OrderBroken {
    step: Step { steps_ago: 1, .. },
    breach: :crossed(Move { from: 0, to: 1 }, Move { from: 1, to: 0 }),
  }
}

test "a listed path repeats its draw's report, whatever lies further back" (
  rules: List<Rule>,
  seed: i128,
  length: Length,
) {
  chain = ListedChain(states_below(4), by_rules(_, _, rules))
  _ = chain.draw(seed) catch expected {
    expect chain.draw_path(seed, length) fails report and report == expected
  }
}

test "an ordered path repeats its draw's report" (rules: List<Rule>, seed: i128, length: Length) {
  chain = OrderedChain(each(0, 1), each(3, 4), at_most, by_rules(_, _, rules))
  _ = chain.draw(seed) catch expected {
    expect chain.draw_path(seed, length) fails report and report == expected
  }
}

test "a chain of sites' path repeats its draw's report" (graph: Graph, seed: i128, length: Length) {
  plain = generated(graph, faults: 10)
  chain = SiteChain(plain.values, plain.neighbors, plain.update)
  _ = chain.draw(seed) catch expected {
    expect chain.draw_path(seed, length) fails report and report == expected
  }
}

// Gives 0, except that it gives 7 if its numbers are the trigger's.
fn seven_at(_state: Int, edit numbers: Rng, trigger: Rng) -> Int {
  var expected = copy trigger
  if numbers.next() == expected.next() { 7 } else { 0 }
}

fn site_seven_at(_site: Int, _neighbors: [Int], edit numbers: Rng, trigger: Rng) -> Int {
  seven_at(0, edit numbers, trigger)
}

test "a path reports a broken promise at a step that its draw never takes" (seed: i128) {
  // The starts have met by the second of these steps, and haven't before the first.
  step = Step { seed, steps_ago: each(5, 3) }
  move = Move { from: 0, to: 7 }
  update = seven_at(_, _, numbers_at(seed, step.steps_ago))

  listed = ListedChain([0, 1], update)
  expect listed.draw(seed) == 0 and listed.draw_path(seed, 2) == [0, 0]
  expect listed.draw_path(seed, 5) fails report and report == UnlistedState { step, move }

  ordered = OrderedChain(0, 1, at_most, update)
  expect ordered.draw(seed) == 0
  expect ordered.draw_path(seed, 5) fails report
    and report == OrderBroken<Int> { step, breach: :escaped_top(move, 1) }

  trigger = numbers_of_site(seed, step.steps_ago, 0)
  sites = SiteChain([0, 1], [[]], site_seven_at(_, _, _, trigger))
  expect sites.draw(seed) == [0]
  expect sites.draw_path(seed, 5) fails report
    and report == UnlistedValue<Int> { step, site: 0, given: [], value: 7 }
}

// A queue that's served in pairs, which breaks the order at 1 and 2.
fn in_pairs(waiting: Int, edit numbers: Rng) -> Int {
  if numbers.below(2) == 1 { return min(waiting + 1, 3) }
  if waiting >= 2 { waiting - 2 } else { waiting }
}

test "a path that would contradict its sample reports a crossing" {
  chain = OrderedChain(0, 3, at_most, in_pairs)
  expect chain.draw(2) == 1 and chain.draw_path(2, 1) == [1]
  expect chain.draw_path(2, 3) fails OrderBroken {
    step: Step { seed: 2, steps_ago: 1 },
    breach: :crossed(Move { from: 1, to: 1 }, Move { from: 2, to: 0 }),
  }
}

test "the same queue still gives a path that ends in its sample, or a pass's own report" {
  chain = OrderedChain(0, 3, at_most, in_pairs)
  expect chain.draw_path(0, 3) == [3, 1, 1]
  expect chain.draw_path(8, 3) fails OrderBroken {
    step: Step { seed: 8, steps_ago: 4 },
    breach: :crossed(Move { from: 1, to: 1 }, Move { from: 2, to: 0 }),
  }
}

test "3,761 of that queue's 7,586 samples have a path of three states" {
  chain = OrderedChain(0, 3, at_most, in_pairs)
  var samples = 0, paths = 0
  for seed in 0..10_000 {
    sample = chain.draw(seed) catch _ { continue }
    samples += 1
    path = chain.draw_path(seed, 3) catch _ { continue }
    paths += 1
    expect path.last() == sample
  }

  expect (samples, paths) == (7586, 3761)
}

// The bottom and the top always meet at once, in one of two states that tie.
fn sticky_pair(pair: List<Int>, edit numbers: Rng) -> List<Int> {
  chances = if pair == [0, 1] { 1 } else { 90 }
  if numbers.below(100) < chances { [1, 0] } else { [0, 1] }
}

test "a path that would end in a state that ties with its sample reports a tie" {
  chain = OrderedChain<List<Int>>([0, 0], [1, 1], by_sum, sticky_pair)
  expect chain.draw(1) == [1, 0]
  expect chain.draw_path(1, 2) fails OrderBroken {
    step: Step { seed: 1, steps_ago: 1 },
    breach: :tied(Move { from: [0, 0], to: [1, 0] }, Move { from: [0, 1], to: [0, 1] }),
  }

  var paths = 0
  for seed in 0..10_000 {
    path = chain.draw_path(seed, 2) catch _ { continue }
    paths += 1
    expect path.last() == chain.draw(seed)
  }

  expect paths == 9112
}

// Any relation in which 0 is a bottom and 4 is a top. It needn't be transitive, and other states
// can tie, even with those two.
fn related(lower: Int, upper: Int, also: [[Bool; 5]; 5]) -> Bool {
  lower == upper or lower == 0 or upper == 4 or ((lower, upper) != (4, 0) and also[lower][upper])
}

type Passes = path(List<Int>) | breach(steps_ago: Int, from: (Int, Int))

// What a path's own passes find, after a draw that ended at `depth`.
fn plain_passes(
  is_at_most: fn(Int, Int) -> Bool,
  take update: Update,
  seed: i128,
  depth: Int,
  length: Size,
) -> Passes {
  var lower = 0, upper = 4, path = List<Int>()
  for steps_ago in reverse 1..length + depth {
    from = (lower, upper)
    lower = next_state(update, seed, lower, steps_ago)
    upper = next_state(update, seed, upper, steps_ago)
    is_below = is_at_most(lower, upper) and not is_at_most(upper, lower)
    if lower != upper and not is_below { return :breach(steps_ago, from) }
    if steps_ago > length { continue }
    if lower != upper {
      return plain_passes(is_at_most, update, seed, 2 * depth, length)
    }

    path.push(lower)
  }

  :path(path)
}

// Whether it's a crossing or a tie that the update really makes, from states that were in order.
fn is_real(report: OrderBroken<Int>, is_at_most: fn(Int, Int) -> Bool, update: Update) -> Bool {
  (lower, upper, is_tie) = match report.breach {
    :crossed(low, high) => (low, high, false)
    :tied(low, high) => (low, high, true)
    else => return false
  }

  Step { seed, steps_ago } = report.step
  [lower, upper].all(move => move.to == next_state(update, seed, move.from, steps_ago))
    and is_at_most(lower.from, upper.from)
    and lower.to != upper.to
    and is_at_most(lower.to, upper.to) == is_tie
    and (is_at_most(upper.to, lower.to) or not is_tie)
}

test "with any update and order, a path is as its passes find it, unless it misses its sample" (
  rules: List<Rule>,
  also: [[Bool; 5]; 5],
  first_seed: Int,
) {
  length = each(2, 3, 9)
  order = related(_, _, also)
  update = by_rules(_, _, rules)
  chain = OrderedChain(0, 4, order, update)
  for offset in 0..10 {
    seed = i128(first_seed) + offset
    var attempt = chain.start(seed)
    sample = attempt.finish() catch _ { continue }
    match plain_passes(order, update, seed, attempt.depth(), length) {
      :path(path) if path.last() == sample => expect chain.draw_path(seed, length) == path
      :path(_) => expect chain.draw_path(seed, length) fails report
        and report.step.seed == seed
        and is_real(report, order, update)
      :breach(steps_ago, from) => expect chain.draw_path(seed, length) fails report
        and report.step == Step { seed, steps_ago }
        and is_real(report, order, update)
        and report.breach is :crossed(lower, upper) | :tied(lower, upper)
        and (lower.from, upper.from) == from
    }
  }
}

// Treats 0.0 as the rules' state 0, and -0.0 as their state 1, though the two are `==`.
fn by_sign(state: F64, edit numbers: Rng, rules: [Rule]) -> F64 {
  states = [0.0, -0.0, 1.0, 2.0, 3.0]
  from = states.find_where(other => other.bits() == state.bits()) else panic("an unknown state")
  states[by_rules(from, edit numbers, rules)]
}

test "a path ends in its sample even if the update tells equal states apart" (rules: List<Rule>) {
  chain = OrderedChain(0.0, 3.0, at_most, by_sign(_, _, rules))
  for seed in 0..20 {
    path = chain.draw_path(seed, 3) catch _ { continue }
    expect path.last() == chain.draw(seed)
  }
}

fn by_signed_rank(lower: F64, upper: F64) -> Bool {
  ranked = [-1.0, -0.0, 5.0, 0.0, 1.0].map(state => state.bits())
  ranked.find(lower.bits()) is some(rank) and ranked[rank..].has(upper.bits())
}

// The bottom and the top seem to meet, in two zeros that the order puts on each side of 5.
fn to_zeros(state: F64, edit _numbers: Rng) -> F64 {
  if state == -1.0 { -0.0 } else if state == 1.0 { 0.0 } else { 5.0 }
}

test "a path panics if it misses its sample because the order tells equal states apart" {
  chain = OrderedChain(-1.0, 1.0, by_signed_rank, to_zeros)
  expect chain.draw(1) == 0.0

  message = panic_of(() => { _ = chain.draw_path(1, 2) })
  expect message == "the chain's order tells equal states apart"
}
