// Saving and resuming attempts on listed and ordered chains.

import json
import perfectsample {
  Checkpoint, ListedChain, OrderBroken, OrderedChain, Step, UnlistedState, at_most, each_at_most,
}
import random { Rng }
import ./helpers { read_back }
import ./model { Budget, Rule, by_rules, order_preserving, plain_draw, queue, states_below }

test "a listed attempt survives being saved as JSON at every pause" (
  rules: List<Rule>,
  seed: i128,
  budgets: List<Budget>,
) {
  update = by_rules(_, _, rules)
  var attempt = ListedChain(states_below(5), update).start(seed)
  for budget in budgets {
    _ = attempt.run(budget)
    text = json.encode(attempt.checkpoint())

    // The next process may list the states in another order.
    attempt = ListedChain([4, 2, 0, 3, 1], update).resume(json.decode<Checkpoint<Int>>(text))
  }

  expect attempt.finish() == plain_draw(states_below(5), update, seed)
}

test "an ordered attempt survives being saved as bytes at every pause" (
  rules: List<Rule>,
  seed: i128,
  budgets: List<Budget>,
) {
  update = by_rules(_, _, order_preserving(rules))
  chain = OrderedChain(0, 4, at_most, update)
  var attempt = chain.start(seed), unsaved = chain.start(seed)
  for budget in budgets {
    attempt = chain.resume(read_back(attempt.checkpoint(), :as_bytes))
    expect attempt.run(budget) == unsaved.run(budget)
    expect attempt.checkpoint() == unsaved.checkpoint()
  }

  expect attempt.finish() == plain_draw(states_below(5), update, seed)
}

// If this fails, the checkpoints that users have saved no longer mean what they did.
test "a checkpoint of version 2 still resumes" {
  text = `{"version":2,"seed":"7","depth":16,"steps_left":11,"starts":[0,20],"tracked":[2,20]}`
  chain = OrderedChain(0, 20, at_most, queue(_, _, 20))
  var attempt = chain.start(7)
  expect attempt.run(20) is none and json.encode(attempt.checkpoint()) == text

  var resumed = chain.resume(json.decode<Checkpoint<Int>>(text))
  expect resumed.finish() == plain_draw(states_below(21), queue(_, _, 20), 7)
}

fn seep(level: F64, edit numbers: Rng) -> F64 { max(level - numbers.float() / 99.0, 0.0) }

test "floats are saved exactly" (seed: i128) {
  var attempt = OrderedChain(0.0, 1.0, at_most, seep).start(seed)
  _ = attempt.run(20)
  expect read_back(attempt.checkpoint(), :as_json) == attempt.checkpoint()
}

test "a chain whose bottom is its top resumes, before its step and after it" {
  chain = OrderedChain(0, 0, at_most, queue(_, _, 0))
  var attempt = chain.start(1)
  _ = attempt.run(each(0, 1))
  var resumed = chain.resume(attempt.checkpoint())
  expect resumed.checkpoint() == attempt.checkpoint() and resumed.finish() == 0
}

// Does nothing, except at the step whose first number is `trigger`.
fn escape_at(state: Int, edit numbers: Rng, trigger: u64) -> Int {
  if numbers.next() == trigger { -1 } else { state }
}

test "an attempt that failed as it began a pass resumes, and fails again" {
  step = Step { seed: 7, steps_ago: 4 }
  var numbers = step.numbers()
  update = escape_at(_, _, numbers.next())
  ordered = OrderedChain(0, 1, at_most, update)
  listed = ListedChain([0, 1], update)
  var on_ordered = ordered.start(7), on_listed = listed.start(7)
  for _ in 0..2 {
    expect on_ordered.finish() fails OrderBroken { breach: :escaped_bottom(_, _), .. }
    expect on_listed.finish() fails UnlistedState { .. }

    saved = Checkpoint<Int> {
      version: 2,
      seed: 7,
      depth: 4,
      steps_left: 4,
      starts: [0, 1],
      tracked: [0, 1],
    }

    expect on_ordered.checkpoint() == saved and on_listed.checkpoint() == saved
    on_ordered = ordered.resume(saved)
    on_listed = listed.resume(saved)
  }
}

type Weather = sun | cloud | rain

fn tomorrow(today: Weather, edit numbers: Rng) -> Weather {
  Weather.all[queue(Int(today), edit numbers, 2)]
}

test "named states survive being saved after every step" (seed: i128) {
  chain = ListedChain(Weather.all, tomorrow)
  var attempt = chain.start(seed)
  while attempt.run(1) is none {
    attempt = chain.resume(read_back(attempt.checkpoint(), :as_json))
  }

  expect Int(attempt.finish()) == plain_draw(states_below(3), queue(_, _, 2), seed)
}

fn queues(lengths: List<Int>, edit numbers: Rng) -> List<Int> {
  lengths.map(waiting => queue(waiting, edit numbers, 2))
}

test "a lattice survives being saved after every step" (seed: i128) {
  chain = OrderedChain<List<Int>>([0, 0, 0], [2, 2, 2], each_at_most, queues)
  var attempt = chain.start(seed)
  while attempt.run(1) is none {
    attempt = chain.resume(read_back(attempt.checkpoint(), :as_json))
  }

  expect attempt.finish() == chain.draw(seed)
}

test "a top that's infinite survives being saved as JSON" {
  chain = OrderedChain(0.0, F64.infinity(), at_most, seep)
  var attempt = chain.start(1)
  _ = attempt.run(each(0, 5))
  saved = read_back(attempt.checkpoint(), :as_json)
  expect chain.resume(saved).checkpoint() == attempt.checkpoint()
}
