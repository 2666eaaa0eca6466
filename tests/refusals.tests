// Which checkpoints each kind of chain refuses, and why. These follow the order of the checks: the
// version, the chain, the time and the states.

import bytes
import codec
import json
import perfectsample {
  BadCheckpoint, Checkpoint, ListedChain, OrderedChain, SiteChain, SiteCheckpoint, at_most,
  each_at_most,
}
import random { Rng }
import ./helpers { Format, read_back }
import ./model { by_rank, mostly_three, queue, states_below, tied_middle, walk }
import ./site_model { assignments, hard_core, ring }

test "a checkpoint with several faults is refused for its chain, then its time, then its states" {
  chain = OrderedChain(0, 20, at_most, walk)
  var saved = Checkpoint<Int> {
    version: 2,
    seed: 7,
    depth: 3,
    steps_left: 1,
    starts: [0, 21],
    tracked: [25],
  }

  expect chain.resume(saved) fails :other_starts

  saved.starts = [0, 20]
  expect chain.resume(saved) fails refusal
    and "{refusal}" == "no attempt could have the checkpoint's depth and steps left"

  saved.depth = 4
  expect chain.resume(saved) fails refusal
    and "{refusal}" == "no attempt on this chain could have the checkpoint's tracked states"
}

// Version 1 saved these for the walk, with seed 7, after 25 steps.
const old_json = `{"seed":"7","depth":16,"steps_left":6,"starts":[0,20],"tracked":[6,20]}`
const old_hex = "856b339f607cb427cbe9ec420614104200140607"

test "a checkpoint from before the seeds were scrambled is refused, as JSON or as bytes" {
  chain = OrderedChain(0, 20, at_most, walk)
  from_json = json.decode<Checkpoint<Int>>(old_json)
  expect chain.resume(from_json) fails :other_version

  old_bytes = codec.from_hex(old_hex) else panic("that isn't hex")
  from_bytes = bytes.try_decode<Checkpoint<Int>>(old_bytes) else panic("it didn't read back")
  expect chain.resume(from_bytes) fails :other_version

  // The user needs the seed to start again.
  expect from_json.seed == 7 and from_bytes.seed == 7
  expect "{BadCheckpoint.other_version}"
    == "the checkpoint is from another version of perfectsample, so start its seed again"
}

test "any other version is refused for that, whatever else it holds" (saved: Checkpoint<Int>) {
  ordered = OrderedChain(0, 20, at_most, walk)
  listed = ListedChain(states_below(21), walk)
  version = each(0, 1, 3)
  for rest in [saved, ordered.start(7).checkpoint(), listed.start(7).checkpoint()] {
    expect ordered.resume(Checkpoint { ..rest, version }) fails :other_version
    expect listed.resume(Checkpoint { ..rest, version }) fails :other_version
  }
}

test "a seed that's started again can be saved in either form, and gives what it now draws" {
  chain = OrderedChain(0, 20, at_most, walk)
  var attempt = chain.start(7)
  expect attempt.run(25) is none
  var resumed = chain.resume(read_back(attempt.checkpoint(), each(Format.all)))
  expect resumed.finish() == chain.draw(7)
  expect chain.draw(7 + (i128(1) << 64)) == chain.draw(7)
}

fn zero(_site: Int, _neighbors: [Int], edit _numbers: Rng) -> Int { 0 }

test "a checkpoint of sites that doesn't give its version is from version 1" {
  chain = SiteChain([0, 1], [[]], zero)
  rest = `"seed":"7","depth":1,"steps_left":1,"values":[0,1],"neighbors":[[]],"possible":[[0,1]]}`
  saved = json.decode<SiteCheckpoint<Int>>(`{` + rest)
  expect saved.version == 1 and saved.seed == 7
  expect chain.resume(saved) fails :other_version

  var resumed = chain.resume(json.decode<SiteCheckpoint<Int>>(`{"version":2,` + rest))
  expect resumed.finish() == [0]
}

test "a checkpoint of sites has its version and its time checked" {
  chain = SiteChain([0, 1], ring(9), hard_core)
  saved = chain.start(7).checkpoint()
  for version in [0, 1, 3] {
    expect chain.resume(SiteCheckpoint { ..saved, version, values: [] }) fails :other_version
  }

  for (depth, steps_left) in [(0, 0), (3, 1), (4, 5), (4, -1), (1 << 61, 1)] {
    expect chain.resume(SiteCheckpoint { ..saved, depth, steps_left }) fails :impossible_time
  }
}

test "another chain's checkpoint is refused" {
  ordered = OrderedChain(0, 4, at_most, queue(_, _, 4))
  listed = ListedChain(states_below(5), queue(_, _, 4))
  longer = OrderedChain(0, 5, at_most, queue(_, _, 5)).start(1).checkpoint()
  shorter = ListedChain(states_below(4), queue(_, _, 3)).start(1).checkpoint()
  for saved in [longer, shorter] {
    expect ordered.resume(saved) fails :other_starts
    expect listed.resume(saved) fails :other_starts
  }

  // Two starts don't stand for all of a chain that hasn't declared an order.
  expect listed.resume(ordered.start(1).checkpoint()) fails :other_starts
}

test "a chain with other values, sites or neighbors refuses a checkpoint" {
  var attempt = SiteChain([0, 1], ring(9), hard_core).start(7)
  _ = attempt.run(each(0..8))
  saved = attempt.checkpoint()

  var row = ring(9), swapped = ring(9)
  (row[0], row[8]) = ([1], [7])
  swapped[4].reverse()
  for neighbors in [ring(10), row, swapped] {
    expect SiteChain([0, 1], neighbors, hard_core).resume(saved) fails :other_starts
  }

  other_values: List<List<Int>> = [[0, 1, 2], [0], [0, 2]]
  for values in other_values {
    expect SiteChain(values, ring(9), hard_core).resume(saved) fails :other_starts
  }
}

test "chains of sites and the older kinds can't read each other's checkpoints" {
  sites = SiteChain([0, 1], ring(2), hard_core)
  saved = sites.start(7).checkpoint()
  expect json.decode<Checkpoint<List<Int>>>(json.encode(saved)) fails json.Error { .. }
  expect json.decode<Checkpoint<Int>>(json.encode(saved)) fails json.Error { .. }
  expect bytes.try_decode<Checkpoint<List<Int>>>(bytes.encode(saved)) is none
  expect bytes.try_decode<Checkpoint<Int>>(bytes.encode(saved)) is none

  listed = ListedChain(assignments([[0, 1], [0, 1]]), sites.whole_step())
  ordered = OrderedChain<List<Int>>([0, 0], [1, 1], each_at_most, sites.whole_step())
  for older in [listed.start(7).checkpoint(), ordered.start(7).checkpoint()] {
    expect json.decode<SiteCheckpoint<Int>>(json.encode(older)) fails json.Error { .. }
    expect bytes.try_decode<SiteCheckpoint<Int>>(bytes.encode(older)) is none
  }
}

const from_another_chain =
  "the checkpoint is from a chain with other states, bounds, values or neighbors"

test "a ring's checkpoint is refused by a row, and by a ring with other values" {
  saved = SiteChain([0, 1], ring(5), hard_core).start(1).checkpoint()
  row = SiteChain([0, 1], [[1], [0, 2], [1, 3], [2, 4], [3]], hard_core)
  for chain in [row, SiteChain([0, 1, 2], ring(5), hard_core)] {
    expect chain.resume(saved) fails refusal
      and refusal == :other_starts
      and "{refusal}" == from_another_chain
  }
}

test "a queue's checkpoint is refused in the same words by a longer queue" {
  saved = OrderedChain(0, 20, at_most, queue(_, _, 20)).start(1).checkpoint()
  expect OrderedChain(0, 21, at_most, queue(_, _, 21)).resume(saved) fails refusal
    and refusal == :other_starts
    and "{refusal}" == from_another_chain
}

type Count = Int where 3 <= it <= 9

test "whichever part of any kind of chain differs, the refusal names it" (was: Count, now: Count) {
  if was == now { return }

  update = queue(_, _, 2)
  listed = ListedChain(states_below(was), update).start(1).checkpoint()
  expect ListedChain(states_below(now), update).resume(listed) fails refusal
    and "{refusal}".contains("states")

  ordered = OrderedChain(-was, was, at_most, update).start(1).checkpoint()
  (bottom, top) = each((-now, was), (-was, now))
  expect OrderedChain(bottom, top, at_most, update).resume(ordered) fails refusal
    and "{refusal}".contains("bounds")

  sites = SiteChain(states_below(was), ring(was), hard_core).start(1).checkpoint()
  expect SiteChain(states_below(now), ring(was), hard_core).resume(sites) fails refusal
    and "{refusal}".contains("values")
  expect SiteChain(states_below(was), ring(now), hard_core).resume(sites) fails refusal
    and "{refusal}".contains("neighbors")
}

test "a checkpoint with an impossible time is refused" {
  chain = OrderedChain(0, 4, at_most, queue(_, _, 4))
  (depth, steps_left) = each((0, 0), (-1, -1), (4, 5), (4, -1), (Int.max_value(), 0))
  saved = Checkpoint { ..chain.start(1).checkpoint(), depth, steps_left }
  expect chain.resume(saved) fails :impossible_time
}

test "a checkpoint's depth has to be a power of two" {
  ordered = OrderedChain(0, 4, at_most, queue(_, _, 4))
  listed = ListedChain(states_below(5), queue(_, _, 4))
  depth = each(3, 5, 6, 12, (1 << 60) - 1)
  steps_left = each(0, 1, depth)
  expect ordered.resume(Checkpoint {
    ..ordered.start(1).checkpoint(),
    depth,
    steps_left,
  }) fails :impossible_time

  expect listed.resume(Checkpoint {
    ..listed.start(1).checkpoint(),
    depth,
    steps_left,
  }) fails :impossible_time
}

test "a checkpoint can be from 2^60 steps back, and no further" {
  chain = OrderedChain(0, 4, at_most, queue(_, _, 4))
  deepest = Checkpoint { ..chain.start(1).checkpoint(), depth: 1 << 60, steps_left: 1 << 60 }
  var attempt = chain.resume(deepest)
  expect attempt.run(3) is none and attempt.depth() == 1 << 60
  expect attempt.checkpoint().steps_left == (1 << 60) - 3

  depth = each((1 << 60) + 1, 1 << 61, 1 << 62)
  expect chain.resume(Checkpoint { ..deepest, depth, steps_left: depth }) fails :impossible_time
  expect chain.resume(Checkpoint { ..deepest, depth, steps_left: 1 }) fails :impossible_time
}

test "a checkpoint with impossible states is refused" {
  steps_left = each(0, 1)
  ordered = OrderedChain(0, 4, at_most, queue(_, _, 4))
  out_of_order: List<List<Int>> = [[], [5], [-1, 2], [3, 1], [1, 2, 3], [2, 5], [2, 2]]
  for tracked in out_of_order {
    saved = Checkpoint { ..ordered.start(1).checkpoint(), steps_left, tracked }
    expect ordered.resume(saved) fails :impossible_states
  }

  listed = ListedChain(states_below(5), queue(_, _, 4))
  unlisted: List<List<Int>> = [[], [5], [1, -1], [2, 1, 2], [0, 1, 2, 3, 4, 4]]
  for tracked in unlisted {
    saved = Checkpoint { ..listed.start(1).checkpoint(), steps_left, tracked }
    expect listed.resume(saved) fails :impossible_states
  }
}

test "a pass that hasn't taken a step has to be tracking its starts" {
  ordered = OrderedChain(0, 20, at_most, queue(_, _, 20))
  text = `{"version":2,"seed":"7","depth":1,"steps_left":1,"starts":[0,20],"tracked":[3]}`
  expect ordered.resume(json.decode<Checkpoint<Int>>(text)) fails :impossible_states

  listed = ListedChain(states_below(21), queue(_, _, 20))
  depth = each(1, 8)
  not_the_starts: List<List<Int>> = [[3], [0], [20], [0, 19], [1, 20], [20, 0], states_below(20)]
  for tracked in not_the_starts {
    saved = Checkpoint { version: 2, seed: 7, depth, steps_left: depth, starts: [0, 20], tracked }
    expect ordered.resume(saved) fails :impossible_states
    expect listed.resume(Checkpoint { ..saved, starts: states_below(21) }) fails :impossible_states
  }
}

test "a checkpoint whose tracked states tie is refused" {
  chain = OrderedChain(0, 4, by_rank(_, _, tied_middle), mostly_three)
  saved = Checkpoint { ..chain.start(7).checkpoint(), depth: 4, steps_left: 2, tracked: [1, 4] }
  expect chain.resume(saved).checkpoint() == saved
  expect chain.resume(Checkpoint { ..saved, tracked: [1, 2] }) fails :impossible_states
}

test "a checkpoint needs the right count of sites, each with some listed values and no others" {
  chain = SiteChain([0, 1], ring(9), hard_core)
  saved = SiteCheckpoint { ..chain.start(7).checkpoint(), steps_left: each(0, 1) }
  endings: List<List<List<Int>>> = [[], [[0, 1], [0, 1]], [[]], [[2]], [[0, 1, 2]]]
  for ending in endings {
    possible = saved.possible[..8] + ending
    expect chain.resume(SiteCheckpoint { ..saved, possible }) fails :impossible_states
  }
}

test "a site can only lack a value once its pass has taken a step, and repeats count once" {
  chain = SiteChain([0, 1], ring(9), hard_core)
  var saved = SiteCheckpoint { ..chain.start(7).checkpoint(), depth: 4, steps_left: 4 }
  saved.possible[2] = [1, 0, 1]
  expect chain.resume(saved).undecided_sites() == 9

  saved.possible[5] = List.filled(each(1, 2), 0)
  expect chain.resume(saved) fails :impossible_states
  expect chain.resume(SiteCheckpoint { ..saved, steps_left: 3 }).undecided_sites() == 8
}

test "no checkpoint causes a panic" (saved: Checkpoint<Int>) {
  ordered = OrderedChain(0, 4, at_most, queue(_, _, 4))
  listed = ListedChain(states_below(5), queue(_, _, 4))
  {
    var attempt = ordered.resume(Checkpoint { ..saved, version: 2, starts: [0, 4] })
    expect 0 <= (attempt.run(9) else 0) <= 4
  } catch BadCheckpoint(_) {}

  {
    var attempt = listed.resume(Checkpoint { ..saved, version: 2, starts: states_below(5) })
    expect 0 <= (attempt.run(9) else 0) <= 4
  } catch BadCheckpoint(_) {}
}

test "no checkpoint of sites causes a panic" (saved: SiteCheckpoint<Int>) {
  neighbors = ring(max(saved.possible.size, 1))
  chain = SiteChain([0, 1], neighbors, hard_core)
  near_miss = SiteCheckpoint { ..saved, version: 2, depth: 2, values: [0, 1], neighbors }
  var attempt = chain.resume(each(saved, near_miss)) catch BadCheckpoint(_) { return }
  expect attempt.finish().size == neighbors.size
}

// Every list of up to three states, from one below a chain of 0, 1 and 2 to one above it.
fn short_lists() -> List<List<Int>> {
  var lists: List<List<Int>> = [[]]
  for a in -1..=3 {
    lists.push([a])
    for b in -1..=3 {
      lists.push([a, b])
      for c in -1..=3 { lists.push([a, b, c]) }
    }
  }

  lists
}

test "of all small checkpoints, just the plausible ones are accepted, and those run" {
  ordered = OrderedChain(0, 2, at_most, queue(_, _, 2))
  listed = ListedChain([0, 1, 2], queue(_, _, 2))
  one_or_two: List<List<Int>> = [[0], [1], [2], [0, 1], [0, 2], [1, 2]]
  depth = each(-1..10)
  for steps_left in -1..10 {
    is_possible_time = [1, 2, 4, 8].has(depth) and 0 <= steps_left <= depth
    has_stepped = steps_left != depth
    for tracked in short_lists() {
      saved = Checkpoint { version: 2, seed: 7, depth, steps_left, starts: [0, 2], tracked }
      from_ordered = {
        var attempt = ordered.resume(saved)
        some(attempt.finish())
      } catch BadCheckpoint(_) {
        none
      }

      suits_ordered = tracked == [0, 2] or (has_stepped and one_or_two.has(tracked))
      expect (from_ordered is some(0..=2)) == (is_possible_time and suits_ordered)

      from_listed = {
        var attempt = listed.resume(Checkpoint { ..saved, starts: [0, 1, 2] })
        some(attempt.finish())
      } catch BadCheckpoint(_) {
        none
      }

      sorted = tracked.sorted()
      suits_listed = sorted == [0, 1, 2] or (has_stepped and one_or_two.has(sorted))
      expect (from_listed is some(0..=2)) == (is_possible_time and suits_listed)
    }
  }
}
