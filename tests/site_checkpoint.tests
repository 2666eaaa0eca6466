// Saving and resuming attempts on chains of sites.

import json
import perfectsample { SiteChain, SiteCheckpoint, UnlistedValue }
import random { Rng }
import ./helpers { Format, read_back }
import ./model { Budget }
import ./site_model { Graph, generated, hard_core, product, ring }

test "an attempt survives being saved after every step, and having its values listed another way" {
  format = each(Format.all)
  chain = SiteChain([0, 1], ring(9), hard_core)
  var attempt = chain.start(7)
  while attempt.run(0) is none {
    _ = attempt.run(1)
    attempt =
      SiteChain([1, 0, 1], ring(9), hard_core).resume(read_back(attempt.checkpoint(), format))
  }

  expect attempt.finish() == chain.draw(7)
}

test "saving changes no sample, no report and no later checkpoint" (
  graph: Graph,
  seed: i128,
  pauses: List<(Budget, Format)>,
) {
  plain = generated(graph, faults: each(0, 2))
  chain = SiteChain(plain.values, plain.neighbors, plain.update)
  var attempt = chain.start(seed), unsaved = chain.start(seed)
  for (budget, format) in pauses {
    attempt = chain.resume(read_back(attempt.checkpoint(), format))
    expected = unsaved.run(budget) catch first {
      expect attempt.run(budget) fails report and report == first
      continue
    }

    expect attempt.run(budget) == expected and attempt.checkpoint() == unsaved.checkpoint()
  }
}

test "a failed attempt repeats its report once it's resumed" (seed: i128) {
  chain = SiteChain([0, 1, 2], [[1, 2], [], []], product)
  var attempt = chain.start(seed)
  for _ in 0..2 {
    expect attempt.run(1) fails UnlistedValue { step, site: 0, given: [2, 2], value: 4 }
      and step.steps_ago == 1
    attempt = chain.resume(read_back(attempt.checkpoint(), each(Format.all)))
  }
}

fn add_ten(_site: Int, neighbors: [Int], edit _numbers: Rng) -> Int { neighbors[0] + 10 }

test "of several bad combinations it repeats the same one, whatever order the values now have" {
  var attempt = SiteChain([0, 1, 2], [[0]], add_ten).start(7)
  for _ in 0..3 {
    expect attempt.run(1) fails UnlistedValue { given: [0], value: 10, .. }
    attempt = SiteChain([2, 1, 0], [[0]], add_ten).resume(read_back(attempt.checkpoint(), :as_json))
  }
}

// If this fails, the checkpoints that users have saved no longer mean what they did.
test "a checkpoint of sites from version 2 still resumes" {
  text = `{"version":2,"seed":"7","depth":2,"steps_left":1,"values":[0,1],`
    + `"neighbors":[[3,1],[0,2],[1,3],[2,0]],"possible":[[0],[1,0],[0,1],[0]]}`
  chain = SiteChain([0, 1], ring(4), hard_core)
  var attempt = chain.start(7)
  _ = attempt.run(2)
  expect json.encode(attempt.checkpoint()) == text

  var resumed = chain.resume(json.decode<SiteCheckpoint<Int>>(text))
  expect resumed.finish() == chain.draw(7)
}

type Color = red | green | blue | black | white

fn unlike<Value: Copy + Equal>(
  _site: Int,
  neighbors: [Value],
  edit numbers: Rng,
  values: [Value],
) -> Value {
  loop {
    value = values[numbers.below(values.size)]
    if not neighbors.has(value) { return value }
  }
}

test "named values and texts survive being saved after every step" (seed: i128) {
  names: List<Text> = Color.all.map(color => "{color.name}")
  colors = SiteChain(Color.all, ring(3), unlike<Color>(_, _, _, Color.all))
  texts = SiteChain(names, ring(3), unlike<Text>(_, _, _, names))
  var on_colors = colors.start(seed), on_texts = texts.start(seed)
  while on_colors.run(1) is none {
    expect on_texts.run(1) is none
    on_colors = colors.resume(read_back(on_colors.checkpoint(), :as_json))
    on_texts = texts.resume(read_back(on_texts.checkpoint(), :as_json))
  }

  expect on_colors.finish() == colors.draw(seed)
  expect on_texts.finish() == colors.draw(seed).map(color => names[Int(color)])
}
