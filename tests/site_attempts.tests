// Attempts on chains of sites, a step at a time.

import perfectsample { SiteChain, Step, UnlistedValue }
import random { Rng }
import ./site_model { Graph, assignments, generated, seven_at_site_two }

// A site with no neighbors gives 1.
fn copy_first(_site: Int, neighbors: [Int], edit _numbers: Rng) -> Int { neighbors.first() else 1 }

test "a value takes a step to reach each earlier site" (seed: i128) {
  var attempt = SiteChain([0, 1], [[1], [2], []], copy_first).start(seed)
  expect attempt.undecided_sites() == 3
  for undecided in [2, 2, 1, 2, 1, 0] {
    expect attempt.run(1) is none and attempt.undecided_sites() == undecided
  }

  expect attempt.run(1) is some([1, 1, 1]) and attempt.depth() == 4
}

test "a value reaches every later site in one step" (seed: i128) {
  var attempt = SiteChain([0, 1], [[], [0], [1]], copy_first).start(seed)
  expect attempt.run(1) is some([1, 1, 1])
}

test "a site that keeps its value stays undecided" {
  var attempt = SiteChain([0, 1], [[0, 0]], copy_first).start(1)
  expect attempt.run(1000) is none and attempt.undecided_sites() == 1
}

test "with one value no site is undecided, but the update is still checked" {
  var attempt = SiteChain([5, 5], [[]], copy_first).start(1)
  expect attempt.undecided_sites() == 0 and attempt.run(0) is none
  expect attempt.run(1) fails UnlistedValue { site: 0, value: 1, .. }
}

test "a step that fails changes no site" {
  var attempt = SiteChain([0, 1], [[], [], []], seven_at_site_two).start(1)
  before = attempt.checkpoint()
  expect attempt.run(1) fails UnlistedValue { site: 2, value: 7, .. }
  expect attempt.undecided_sites() == 3 and attempt.checkpoint() == before
}

test "every assignment ends in the sample, from that far back or further" (
  graph: Graph,
  seed: i128,
) {
  plain = generated(graph)
  var attempt = SiteChain(plain.values, plain.neighbors, plain.update).start(seed)
  sample = attempt.finish()
  for start in assignments(List.filled(graph.size, plain.values)) {
    for further in [0, 1, 5] {
      expect plain.present_state(seed, start, attempt.depth() + further) == sample
    }
  }
}

test "each step agrees with the plain version, up to a sample or a report" (
  graph: Graph,
  seed: i128,
) {
  plain = generated(graph, faults: each(0, 2))
  var attempt = SiteChain([2, 0, 1, 0], plain.neighbors, plain.update).start(seed)
  var depth = 1
  loop {
    var possible = List.filled(graph.size, plain.values)
    for steps_ago in reverse 1..depth + 1 {
      expect attempt.run(0) is none
      for site in 0..graph.size {
        plain.narrow(edit possible, seed, steps_ago, site)
        if possible[site].has(7) {
          expect attempt.run(1) fails report
            and (report.step, report.site, report.value) == (Step { seed, steps_ago }, site, 7)
          return
        }
      }

      _ = attempt.run(1)
      expect as_sets(attempt.checkpoint().possible) == as_sets(possible)
      expect attempt.undecided_sites() == possible.count(values => values.size > 1)
    }

    if assignments(possible) is [sample] {
      expect attempt.run(0) == sample and attempt.depth() == depth
      return
    }

    depth *= 2
  }
}

fn as_sets(possible: [List<Int>]) -> List<Set<Int>> { possible.map(values => Set.of(values)) }
