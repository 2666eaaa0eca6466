import bytes
import codec
import json
import perfectsample {
  BadCheckpoint, Checkpoint, ListedChain, OrderBroken, OrderedChain, Step, UnlistedState, at_most,
  each_at_most,
}
import random { Rng }
import ./helpers { Format, read_back }
import ./model { Budget, Rule, by_rules, order_preserving, plain_draw, queue, states_below, walk }

test "a listed attempt survives being saved as JSON at every pause" (
  rules: List<Rule>,
  seed: i128,
  budgets: List<Budget>,
) {
  update = by_rules(_, _, rules)
  var attempt = ListedChain(states_below(5), update).start(seed)
  for budget in budgets {
    _ = attempt.run(budget)
    text = json.encode(attempt.checkpoint())

    // The next process may list the states in another order.
    attempt = ListedChain([4, 2, 0, 3, 1], update).resume(json.decode<Checkpoint<Int>>(text))
  }

  expect attempt.finish() == plain_draw(states_below(5), update, seed)
}

test "an ordered attempt survives being saved as bytes at every pause" (
  rules: List<Rule>,
  seed: i128,
  budgets: List<Budget>,
) {
  update = by_rules(_, _, order_preserving(rules))
  chain = OrderedChain(0, 4, at_most, update)
  var attempt = chain.start(seed), unsaved = chain.start(seed)
  for budget in budgets {
    attempt = chain.resume(read_back(attempt.checkpoint(), :as_bytes))
    expect attempt.run(budget) == unsaved.run(budget)
    expect attempt.checkpoint() == unsaved.checkpoint()
  }

  expect attempt.finish() == plain_draw(states_below(5), update, seed)
}

// If this fails, the checkpoints that users have saved no longer mean what they did.
test "a checkpoint of version 2 still resumes" {
  text = `{"version":2,"seed":"7","depth":16,"steps_left":11,"starts":[0,20],"tracked":[2,20]}`
  chain = OrderedChain(0, 20, at_most, queue(_, _, 20))
  var attempt = chain.start(7)
  expect attempt.run(20) is none and json.encode(attempt.checkpoint()) == text

  var resumed = chain.resume(json.decode<Checkpoint<Int>>(text))
  expect resumed.finish() == plain_draw(states_below(21), queue(_, _, 20), 7)
}

// Version 1 saved these for the walk, with seed 7, after 25 steps.
const old_json = `{"seed":"7","depth":16,"steps_left":6,"starts":[0,20],"tracked":[6,20]}`
const old_hex = "856b339f607cb427cbe9ec420614104200140607"

test "a checkpoint from before the seeds were scrambled is refused, as JSON or as bytes" {
  chain = OrderedChain(0, 20, at_most, walk)
  from_json = json.decode<Checkpoint<Int>>(old_json)
  expect chain.resume(from_json) fails :other_version

  old_bytes = codec.from_hex(old_hex) else panic("that isn't hex")
  from_bytes = bytes.try_decode<Checkpoint<Int>>(old_bytes) else panic("it didn't read back")
  expect chain.resume(from_bytes) fails :other_version

  // The user needs the seed to start again.
  expect from_json.seed == 7 and from_bytes.seed == 7
  expect "{BadCheckpoint.other_version}"
    == "the checkpoint is from another version of perfectsample, so start its seed again"
}

test "any other version is refused for that, whatever else it holds" (saved: Checkpoint<Int>) {
  ordered = OrderedChain(0, 20, at_most, walk)
  listed = ListedChain(states_below(21), walk)
  version = each(0, 1, 3)
  for rest in [saved, ordered.start(7).checkpoint(), listed.start(7).checkpoint()] {
    expect ordered.resume(Checkpoint { ..rest, version }) fails :other_version
    expect listed.resume(Checkpoint { ..rest, version }) fails :other_version
  }
}

test "a seed that's started again can be saved in either form, and gives what it now draws" {
  chain = OrderedChain(0, 20, at_most, walk)
  var attempt = chain.start(7)
  expect attempt.run(25) is none
  var resumed = chain.resume(read_back(attempt.checkpoint(), each(Format.all)))
  expect resumed.finish() == chain.draw(7)
  expect chain.draw(7 + (i128(1) << 64)) == chain.draw(7)
}

fn seep(level: F64, edit numbers: Rng) -> F64 { max(level - numbers.float() / 99.0, 0.0) }

test "floats are saved exactly" (seed: i128) {
  var attempt = OrderedChain(0.0, 1.0, at_most, seep).start(seed)
  _ = attempt.run(20)
  expect read_back(attempt.checkpoint(), :as_json) == attempt.checkpoint()
}

test "another chain's checkpoint is refused" {
  ordered = OrderedChain(0, 4, at_most, queue(_, _, 4))
  listed = ListedChain(states_below(5), queue(_, _, 4))
  longer = OrderedChain(0, 5, at_most, queue(_, _, 5)).start(1).checkpoint()
  shorter = ListedChain(states_below(4), queue(_, _, 3)).start(1).checkpoint()
  for saved in [longer, shorter] {
    expect ordered.resume(saved) fails :other_starts
    expect listed.resume(saved) fails :other_starts
  }

  // Two starts don't stand for all of a chain that hasn't declared an order.
  expect listed.resume(ordered.start(1).checkpoint()) fails :other_starts
}

test "a checkpoint with an impossible time is refused" {
  chain = OrderedChain(0, 4, at_most, queue(_, _, 4))
  (depth, steps_left) = each((0, 0), (-1, -1), (4, 5), (4, -1), (Int.max_value(), 0))
  saved = Checkpoint { ..chain.start(1).checkpoint(), depth, steps_left }
  expect chain.resume(saved) fails :impossible_time
}

test "a checkpoint's depth has to be a power of two" {
  ordered = OrderedChain(0, 4, at_most, queue(_, _, 4))
  listed = ListedChain(states_below(5), queue(_, _, 4))
  depth = each(3, 5, 6, 12, (1 << 60) - 1)
  steps_left = each(0, 1, depth)
  expect ordered.resume(Checkpoint {
    ..ordered.start(1).checkpoint(),
    depth,
    steps_left,
  }) fails :impossible_time

  expect listed.resume(Checkpoint {
    ..listed.start(1).checkpoint(),
    depth,
    steps_left,
  }) fails :impossible_time
}

test "a checkpoint can be from 2^60 steps back, and no further" {
  chain = OrderedChain(0, 4, at_most, queue(_, _, 4))
  deepest = Checkpoint { ..chain.start(1).checkpoint(), depth: 1 << 60, steps_left: 1 << 60 }
  var attempt = chain.resume(deepest)
  expect attempt.run(3) is none and attempt.depth() == 1 << 60
  expect attempt.checkpoint().steps_left == (1 << 60) - 3

  depth = each((1 << 60) + 1, 1 << 61, 1 << 62)
  expect chain.resume(Checkpoint { ..deepest, depth, steps_left: depth }) fails :impossible_time
  expect chain.resume(Checkpoint { ..deepest, depth, steps_left: 1 }) fails :impossible_time
}

test "a checkpoint with impossible states is refused" {
  steps_left = each(0, 1)
  ordered = OrderedChain(0, 4, at_most, queue(_, _, 4))
  out_of_order: List<List<Int>> = [[], [5], [-1, 2], [3, 1], [1, 2, 3], [2, 5], [2, 2]]
  for tracked in out_of_order {
    saved = Checkpoint { ..ordered.start(1).checkpoint(), steps_left, tracked }
    expect ordered.resume(saved) fails :impossible_states
  }

  listed = ListedChain(states_below(5), queue(_, _, 4))
  unlisted: List<List<Int>> = [[], [5], [1, -1], [2, 1, 2], [0, 1, 2, 3, 4, 4]]
  for tracked in unlisted {
    saved = Checkpoint { ..listed.start(1).checkpoint(), steps_left, tracked }
    expect listed.resume(saved) fails :impossible_states
  }
}

test "a pass that hasn't taken a step has to be tracking its starts" {
  ordered = OrderedChain(0, 20, at_most, queue(_, _, 20))
  text = `{"version":2,"seed":"7","depth":1,"steps_left":1,"starts":[0,20],"tracked":[3]}`
  expect ordered.resume(json.decode<Checkpoint<Int>>(text)) fails :impossible_states

  listed = ListedChain(states_below(21), queue(_, _, 20))
  depth = each(1, 8)
  not_the_starts: List<List<Int>> = [[3], [0], [20], [0, 19], [1, 20], [20, 0], states_below(20)]
  for tracked in not_the_starts {
    saved = Checkpoint { version: 2, seed: 7, depth, steps_left: depth, starts: [0, 20], tracked }
    expect ordered.resume(saved) fails :impossible_states
    expect listed.resume(Checkpoint { ..saved, starts: states_below(21) }) fails :impossible_states
  }
}

test "a chain whose bottom is its top resumes, before its step and after it" {
  chain = OrderedChain(0, 0, at_most, queue(_, _, 0))
  var attempt = chain.start(1)
  _ = attempt.run(each(0, 1))
  var resumed = chain.resume(attempt.checkpoint())
  expect resumed.checkpoint() == attempt.checkpoint() and resumed.finish() == 0
}

// Does nothing, except at the step whose first number is `trigger`.
fn escape_at(state: Int, edit numbers: Rng, trigger: u64) -> Int {
  if numbers.next() == trigger { -1 } else { state }
}

test "an attempt that failed as it began a pass resumes, and fails again" {
  step = Step { seed: 7, steps_ago: 4 }
  var numbers = step.numbers()
  update = escape_at(_, _, numbers.next())
  ordered = OrderedChain(0, 1, at_most, update)
  listed = ListedChain([0, 1], update)
  var on_ordered = ordered.start(7), on_listed = listed.start(7)
  for _ in 0..2 {
    expect on_ordered.finish() fails OrderBroken { breach: :escaped_bottom(_, _), .. }
    expect on_listed.finish() fails UnlistedState { .. }

    saved = Checkpoint<Int> {
      version: 2,
      seed: 7,
      depth: 4,
      steps_left: 4,
      starts: [0, 1],
      tracked: [0, 1],
    }

    expect on_ordered.checkpoint() == saved and on_listed.checkpoint() == saved
    on_ordered = ordered.resume(saved)
    on_listed = listed.resume(saved)
  }
}

test "no checkpoint causes a panic" (saved: Checkpoint<Int>) {
  ordered = OrderedChain(0, 4, at_most, queue(_, _, 4))
  listed = ListedChain(states_below(5), queue(_, _, 4))
  {
    var attempt = ordered.resume(Checkpoint { ..saved, version: 2, starts: [0, 4] })
    expect 0 <= (attempt.run(9) else 0) <= 4
  } catch BadCheckpoint(_) {}

  {
    var attempt = listed.resume(Checkpoint { ..saved, version: 2, starts: states_below(5) })
    expect 0 <= (attempt.run(9) else 0) <= 4
  } catch BadCheckpoint(_) {}
}

// Every list of up to three states, from one below a chain of 0, 1 and 2 to one above it.
fn short_lists() -> List<List<Int>> {
  var lists: List<List<Int>> = [[]]
  for a in -1..=3 {
    lists.push([a])
    for b in -1..=3 {
      lists.push([a, b])
      for c in -1..=3 { lists.push([a, b, c]) }
    }
  }

  lists
}

test "of all small checkpoints, just the plausible ones are accepted, and those run" {
  ordered = OrderedChain(0, 2, at_most, queue(_, _, 2))
  listed = ListedChain([0, 1, 2], queue(_, _, 2))
  one_or_two: List<List<Int>> = [[0], [1], [2], [0, 1], [0, 2], [1, 2]]
  depth = each(-1..10)
  for steps_left in -1..10 {
    is_possible_time = [1, 2, 4, 8].has(depth) and 0 <= steps_left <= depth
    has_stepped = steps_left != depth
    for tracked in short_lists() {
      saved = Checkpoint { version: 2, seed: 7, depth, steps_left, starts: [0, 2], tracked }
      from_ordered = {
        var attempt = ordered.resume(saved)
        some(attempt.finish())
      } catch BadCheckpoint(_) {
        none
      }

      suits_ordered = tracked == [0, 2] or (has_stepped and one_or_two.has(tracked))
      expect (from_ordered is some(0..=2)) == (is_possible_time and suits_ordered)

      from_listed = {
        var attempt = listed.resume(Checkpoint { ..saved, starts: [0, 1, 2] })
        some(attempt.finish())
      } catch BadCheckpoint(_) {
        none
      }

      sorted = tracked.sorted()
      suits_listed = sorted == [0, 1, 2] or (has_stepped and one_or_two.has(sorted))
      expect (from_listed is some(0..=2)) == (is_possible_time and suits_listed)
    }
  }
}

type Weather = sun | cloud | rain

fn tomorrow(today: Weather, edit numbers: Rng) -> Weather {
  Weather.all[queue(Int(today), edit numbers, 2)]
}

test "named states survive being saved after every step" (seed: i128) {
  chain = ListedChain(Weather.all, tomorrow)
  var attempt = chain.start(seed)
  while attempt.run(1) is none {
    attempt = chain.resume(read_back(attempt.checkpoint(), :as_json))
  }

  expect Int(attempt.finish()) == plain_draw(states_below(3), queue(_, _, 2), seed)
}

fn queues(lengths: List<Int>, edit numbers: Rng) -> List<Int> {
  lengths.map(waiting => queue(waiting, edit numbers, 2))
}

test "a lattice survives being saved after every step" (seed: i128) {
  chain = OrderedChain<List<Int>>([0, 0, 0], [2, 2, 2], each_at_most, queues)
  var attempt = chain.start(seed)
  while attempt.run(1) is none {
    attempt = chain.resume(read_back(attempt.checkpoint(), :as_json))
  }

  expect attempt.finish() == chain.draw(seed)
}

test "a top that's infinite survives being saved as JSON" {
  chain = OrderedChain(0.0, F64.infinity(), at_most, seep)
  var attempt = chain.start(1)
  _ = attempt.run(each(0, 5))
  saved = read_back(attempt.checkpoint(), :as_json)
  expect chain.resume(saved).checkpoint() == attempt.checkpoint()
}
