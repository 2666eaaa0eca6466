// What a chain says when it refuses another chain's checkpoint.

import perfectsample { ListedChain, OrderedChain, SiteChain, at_most }
import ./model { queue, states_below }
import ./site_model { hard_core, ring }

const from_another_chain =
  "the checkpoint is from a chain with other states, bounds, values or neighbors"

test "a ring's checkpoint is refused by a row, and by a ring with other values" {
  saved = SiteChain([0, 1], ring(5), hard_core).start(1).checkpoint()
  row = SiteChain([0, 1], [[1], [0, 2], [1, 3], [2, 4], [3]], hard_core)
  for chain in [row, SiteChain([0, 1, 2], ring(5), hard_core)] {
    expect chain.resume(saved) fails refusal
      and refusal == :other_starts
      and "{refusal}" == from_another_chain
  }
}

test "a queue's checkpoint is refused in the same words by a longer queue" {
  saved = OrderedChain(0, 20, at_most, queue(_, _, 20)).start(1).checkpoint()
  expect OrderedChain(0, 21, at_most, queue(_, _, 21)).resume(saved) fails refusal
    and refusal == :other_starts
    and "{refusal}" == from_another_chain
}

type Count = Int where 3 <= it <= 9

test "whichever part of any kind of chain differs, the refusal names it" (was: Count, now: Count) {
  if was == now { return }

  update = queue(_, _, 2)
  listed = ListedChain(states_below(was), update).start(1).checkpoint()
  expect ListedChain(states_below(now), update).resume(listed) fails refusal
    and "{refusal}".contains("states")

  ordered = OrderedChain(-was, was, at_most, update).start(1).checkpoint()
  (bottom, top) = each((-now, was), (-was, now))
  expect OrderedChain(bottom, top, at_most, update).resume(ordered) fails refusal
    and "{refusal}".contains("bounds")

  sites = SiteChain(states_below(was), ring(was), hard_core).start(1).checkpoint()
  expect SiteChain(states_below(now), ring(was), hard_core).resume(sites) fails refusal
    and "{refusal}".contains("values")
  expect SiteChain(states_below(was), ring(now), hard_core).resume(sites) fails refusal
    and "{refusal}".contains("neighbors")
}
