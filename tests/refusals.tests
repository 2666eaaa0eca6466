// What a chain says when it refuses another chain's checkpoint.

import perfectsample { OrderedChain, SiteChain, at_most }
import ./model { queue }
import ./site_model { hard_core, ring }

const from_another_chain =
  "the checkpoint is from a chain with other states, bounds, values or neighbors"

test "a ring's checkpoint is refused by a row, and by a ring with other values" {
  saved = SiteChain([0, 1], ring(5), hard_core).start(1).checkpoint()
  row = SiteChain([0, 1], [[1], [0, 2], [1, 3], [2, 4], [3]], hard_core)
  for chain in [row, SiteChain([0, 1, 2], ring(5), hard_core)] {
    expect chain.resume(saved) fails refusal
      and refusal == :other_starts
      and "{refusal}" == from_another_chain
  }
}

test "a queue's checkpoint is refused in the same words by a longer queue" {
  saved = OrderedChain(0, 20, at_most, queue(_, _, 20)).start(1).checkpoint()
  expect OrderedChain(0, 21, at_most, queue(_, _, 21)).resume(saved) fails refusal
    and refusal == :other_starts
    and "{refusal}" == from_another_chain
}
