// Draws from chains that break their promises: listed chains, ordered ones and chains of sites.
// Last come generated chains, against a plain search for the first breach.

import perfectsample {
  ListedChain, Move, OrderBroken, OrderedChain, SiteChain, Step, UnlistedState, UnlistedValue,
  at_most, each_at_most,
}
import random { Rng }
import ./model {
  Rule, Update, by_rank, by_rules, by_sum, count_up, mostly_three, numbers_at, order_preserving,
  scatter, tied_middle,
}
import ./site_model { numbers_of_site, product }

test "a state that's missing from the list is reported" (seed: i128) {
  expect ListedChain([0, 1, 2], count_up).draw(seed) fails UnlistedState {
    move: Move { from: 2, to: 3 },
    ..,
  }

  // A lone start agrees with itself, but that's no reason to skip the update.
  expect ListedChain([7], count_up).draw(seed) fails UnlistedState {
    move: Move { from: 7, to: 8 },
    ..,
  }
}

fn leaky(state: Int, edit numbers: Rng) -> Int {
  if numbers.below(9) == 0 { -1 } else { 1 - state }
}

test "a report's step reproduces its move" (seed: i128) {
  chain = ListedChain([0, 1], leaky)
  _ = chain.draw(seed) catch report {
    var numbers = report.step.numbers()
    expect report.move.to == -1 and leaky(report.move.from, edit numbers) == -1
    return
  }

  expect false
}

fn mirror(state: Int, edit _numbers: Rng) -> Int { 9 - state }

test "states that cross are reported" (seed: i128) {
  expect OrderedChain(0, 9, at_most, mirror).draw(seed) fails OrderBroken {
    breach: :crossed(Move { from: 0, to: 9 }, Move { from: 9, to: 0 }),
    ..,
  }
}

// Takes 0 and 9 to 1 and 8, then to 7 and 2, and from there both would go on to agree.
fn detour(state: Int, edit _numbers: Rng) -> Int { [1, 7, 5, 5, 5, 5, 5, 5, 2, 8][state] }

test "a crossing is reported even if the starts would meet afterward" {
  chain = OrderedChain(0, 9, at_most, detour)
  expect chain.draw(3) fails OrderBroken {
    step: Step { seed: 3, steps_ago: 1 },
    breach: :crossed(Move { from: 1, to: 7 }, Move { from: 8, to: 2 }),
  }
}

test "states that can no longer be compared are reported" {
  chain = OrderedChain<List<Int>>([0, 0], [1, 1], each_at_most, scatter)
  expect chain.draw(1) fails OrderBroken {
    breach: :crossed(Move { from: [0, 0], to: [0, 1] }, Move { from: [1, 1], to: [1, 0] }),
    ..,
  }
}

fn move_by(state: Int, edit _numbers: Rng, amount: Int) -> Int { state + amount }

test "a state beyond the bottom or the top is reported" {
  expect OrderedChain(0, 9, at_most, move_by(_, _, -1)).draw(1) fails OrderBroken {
    breach: :escaped_bottom(Move { from: 0, to: -1 }, 0),
    ..,
  }

  expect OrderedChain(0, 9, at_most, move_by(_, _, 1)).draw(1) fails OrderBroken {
    breach: :escaped_top(Move { from: 9, to: 10 }, 9),
    ..,
  }
}

fn jump(state: Int, edit _numbers: Rng, bottom_to: Int, top_to: Int) -> Int {
  if state == 0 { bottom_to } else { top_to }
}

test "leaving the bounds is what's reported when a step also crosses" {
  expect OrderedChain(0, 9, at_most, jump(_, _, 10, 5)).draw(1) fails OrderBroken {
    breach: :escaped_top(Move { from: 0, to: 10 }, 9),
    ..,
  }

  expect OrderedChain(0, 9, at_most, jump(_, _, 5, -1)).draw(1) fails OrderBroken {
    breach: :escaped_bottom(Move { from: 9, to: -1 }, 0),
    ..,
  }
}

// Takes 0 and 9 to 1 and 8, then to 2 and 7, then both to 5, and then over the top.
fn late_escape(state: Int, edit _numbers: Rng) -> Int { [1, 2, 5, 0, 0, 10, 0, 5, 7, 8][state] }

test "a state is still checked after the starts have met" {
  expect OrderedChain(0, 9, at_most, late_escape).draw(1) fails OrderBroken {
    breach: :escaped_top(Move { from: 5, to: 10 }, 9),
    ..,
  }
}

fn undefined(level: F64, edit _numbers: Rng) -> F64 { 0.0 / (level - level) }

test "a NaN is reported, where it would never agree with itself" {
  expect OrderedChain(0.0, 1.0, at_most, undefined).draw(1) fails OrderBroken {
    breach: :escaped_bottom(_, _),
    ..,
  }
}

test "any report is a real breach that its step reproduces" (rules: List<Rule>, seed: i128) {
  chain = OrderedChain(0, 4, at_most, by_rules(_, _, rules))
  _ = chain.draw(seed) catch report {
    :crossed(lower, upper) = report.breach else panic("the rules stay between 0 and 4")
    expect lower.from <= upper.from and lower.to > upper.to
    for move in [lower, upper] {
      var numbers = report.step.numbers()
      expect by_rules(move.from, edit numbers, rules) == move.to
    }

    return
  }
}

fn by_table(state: Int, edit _numbers: Rng, next: [Int]) -> Int { next[state] }

test "tracked states that tie are reported" (seed: i128) {
  chain = OrderedChain(0, 4, by_rank(_, _, tied_middle), mostly_three)
  expect chain.draw(seed) fails OrderBroken {
    step: Step { steps_ago: 1, .. },
    breach: :tied(Move { from: 0, to: 1 }, Move { from: 4, to: 2 }),
  }
}

test "a tie in a later pass is reported at its step, and again by each further run" {
  ranks: List<Int> = [0, 1, 2, 2, 4, 5]
  next: List<Int> = [1, 2, 2, 2, 3, 4]
  var attempt = OrderedChain(0, 5, by_rank(_, _, ranks), by_table(_, _, next)).start(7)
  expect attempt.run(2) is none
  for budget in [1, 1, 99] {
    expect attempt.run(budget) fails OrderBroken {
      step: Step { seed: 7, steps_ago: 1 },
      breach: :tied(Move { from: 1, to: 2 }, Move { from: 4, to: 3 }),
    }
  }
}

test "an attempt that has found a tie resumes, and reports it again" {
  chain = OrderedChain<List<Int>>([0, 0], [1, 1], by_sum, scatter)
  var attempt = chain.start(7)
  for _ in 0..2 {
    expect attempt.finish() fails OrderBroken {
      breach: :tied(Move { from: [0, 0], to: [0, 1] }, Move { from: [1, 1], to: [1, 0] }),
      ..,
    }

    attempt = chain.resume(attempt.checkpoint())
  }
}

test "leaving the bounds is what's reported when a step also ties" {
  next: List<Int> = [5, 5, 5, 5, 6]
  chain = OrderedChain(0, 4, by_rank(_, _, tied_middle), by_table(_, _, next))
  expect chain.draw(1) fails OrderBroken { breach: :escaped_top(_, 4), .. }
}

test "starts that meet in a state aren't reported because it ties with others" {
  chain = OrderedChain(0, 4, by_rank(_, _, tied_middle), by_table(_, _, List.filled(7, 2)))
  expect chain.draw(1) == 2
}

// The other combinations have given all three values by the time that this one is tried.
test "a combination that gives an unlisted value is reported" (seed: i128) {
  chain = SiteChain([0, 1, 2], [[1, 2], [], []], product)
  step = Step { seed, steps_ago: 1 }
  expected = UnlistedValue<Int> { step, site: 0, given: [2, 2], value: 4 }
  expect chain.draw(seed) fails report and report == expected

  var attempt = chain.start(seed)
  for _ in 0..2 { expect attempt.run(1) fails report and report == expected }
  expect attempt.undecided_sites() == 3
}

// Keeps its value, unless its first number is one of the triggers.
fn unlisted_at(_site: Int, neighbors: [Int], edit numbers: Rng, triggers: [u64]) -> Int {
  if triggers.has(numbers.next()) { -1 } else { neighbors[0] }
}

test "a report has the first step and site at fault, and that site's numbers" (seed: i128) {
  triggers = [(3, 0), (4, 2), (4, 1), (5, 0)].map(((steps_ago, site)) => {
    var numbers = numbers_of_site(seed, steps_ago, site)
    numbers.next()
  })

  chain = SiteChain([0, 1], [[0], [1], [2]], unlisted_at(_, _, _, triggers))
  _ = chain.draw(seed) catch report {
    var numbers = report.numbers()
    expect report.step == Step { seed, steps_ago: 4 } and report.site == 1
    expect numbers.next() == triggers[2]
    return
  }

  panic("there was no report")
}

type Outcome = sample(Int) | breach(steps_ago: Int)

// Returns how a draw ends, and the depth of its last pass.
fn plain_outcome(
  starts: [Int],
  take update: Update,
  seed: i128,
  is_promised: fn([Int]) -> Bool,
) -> (Outcome, Int) {
  var depth = 1
  loop {
    var states = copy starts
    for steps_ago in reverse 1..depth + 1 {
      for edit state in states {
        var numbers = numbers_at(seed, steps_ago)
        state = update(state, edit numbers)
      }

      if not is_promised(states) { return (:breach(steps_ago), depth) }
    }

    if states.all(state => state == states[0]) { return (:sample(states[0]), depth) }
    depth *= 2
  }
}

test "an ordered draw ends at its first breach or agreement" (rules: List<Rule>, seed: i128) {
  (bottom, top) = each((0, 4), (1, 4), (0, 3))
  update = by_rules(_, _, rules)
  var attempt = OrderedChain(bottom, top, at_most, update).start(seed)
  outcome = Outcome.sample(attempt.finish()) catch report { Outcome.breach(report.step.steps_ago) }
  expect (outcome, attempt.depth())
    == plain_outcome([bottom, top], update, seed, ends => bottom <= ends[0] <= ends[1] <= top)
}

type MiddleRank = Int where 1 <= it <= 3

test "a tie is a breach too, whichever states tie" (
  rules: List<Rule>,
  middle: [MiddleRank; 3],
  seed: i128,
) {
  ranks: List<Int> = [0, middle[0], middle[1], middle[2], 4]
  update = by_rules(_, _, each(rules, order_preserving(rules)))
  var attempt = OrderedChain(0, 4, by_rank(_, _, ranks), update).start(seed)
  outcome = Outcome.sample(attempt.finish()) catch report { Outcome.breach(report.step.steps_ago) }
  expected = plain_outcome([0, 4], update, seed, ends => {
    ends[0] == ends[1] or ranks[ends[0]] < ranks[ends[1]]
  })

  expect (outcome, attempt.depth()) == expected
}

test "a listed draw ends at its first breach or agreement" (rules: List<Rule>, seed: i128) {
  missing = each(0..5)
  listed = [0, 1, 2, 3, 4].filter(state => state != missing)
  update = by_rules(_, _, rules)
  var attempt = ListedChain(listed, update).start(seed)
  outcome = Outcome.sample(attempt.finish()) catch report { Outcome.breach(report.step.steps_ago) }
  expect (outcome, attempt.depth())
    == plain_outcome(listed, update, seed, states => not states.has(missing))
}
