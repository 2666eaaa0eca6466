// This file is only here for its proofs, which say why a sample is exact. They're checked for
// chains of Int, with any update and any order.

import ./attempt { Attempt }
import ./listed { ListedChain }
import ./ordered { OrderedChain }
import ./past { all_end_in, replayed }
import ./perfectsample { each_at_most }
import ./search { Coupling }

// What a user promises of a listed chain: the update never leaves the list.
spec fn is_complete(chain: ListedChain<Int>, seed: i128) -> Bool {
  every state: Int, steps_ago: Int {
    if chain.is_start(state) { chain.is_start(chain.next_state(seed, state, steps_ago)) }
  }
}

// What a user promises of an ordered chain: the update preserves the order and stays between the
// bottom and the top, and no two different states are each at most the other.
spec fn is_monotone(chain: OrderedChain<Int>, seed: i128) -> Bool {
  (every start: Int {
    if chain.is_start(start) { chain.is_within(start) }
  })
    and (every a: Int, b: Int {
      if chain.precedes(a, b) and chain.precedes(b, a) { a == b }
    })
    and (every state: Int, steps_ago: Int {
      if chain.is_within(state) { chain.is_within(chain.next_state(seed, state, steps_ago)) }
    })
    and every a: Int, b: Int, steps_ago: Int {
      if chain.is_within(a) and chain.is_within(b) and chain.precedes(a, b) {
        chain.precedes(chain.next_state(seed, a, steps_ago), chain.next_state(seed, b, steps_ago))
      }
    }
}

// However much further back a listed chain had begun, and in whichever state, it would be in the
// sample now.
pub proof fn listed_sample_is_exact(
  chain: ListedChain<Int>,
  seed: i128,
  depth: Int,
  sample: Int,
  start: Int,
  further: Int,
) {
  require is_complete(chain, seed), all_end_in(chain, seed, depth, sample)
  require chain.is_start(start), 0 <= depth <= further
  claim replayed(chain, seed, start, further, 0) == sample

  stays_listed(chain, seed, start, further, depth)
  passes_through(chain, seed, start, further, depth, 0)
}

// The same for an ordered chain, and any state between its bottom and top, though only those two
// were tracked.
pub proof fn ordered_sample_is_exact(
  chain: OrderedChain<Int>,
  seed: i128,
  depth: Int,
  sample: Int,
  start: Int,
  further: Int,
) {
  require is_monotone(chain, seed), all_end_in(chain, seed, depth, sample)
  require chain.is_within(start), 0 <= depth <= further
  claim replayed(chain, seed, start, further, 0) == sample

  stays_within(chain, seed, start, further, depth)
  passes_through(chain, seed, start, further, depth, 0)
  spec between = replayed(chain, seed, start, further, depth)
  stays_in_order(chain, seed, chain.bottom, between, depth, 0)
  stays_in_order(chain, seed, between, chain.top, depth, 0)
}

// However an attempt on a listed chain is paused, it gives the sample that `draw` does.
pub fn listed_pauses_agree(chain: ListedChain<Int>, seed: i128, budgets: [Size]) -> Bool {
  claim if succeeds and is_complete(chain, seed) { result }

  var attempt = chain.start(seed)
  sample = run_with_pauses(edit attempt, budgets)
  drawn = chain.draw(seed)
  prove every depth: Int {
    if is_complete(chain, seed) and depth >= 1 and all_end_in(chain, seed, depth, drawn) {
      drawn == sample
    }
  } by {
    spec start = chain.any_start()
    spec further = max(depth, attempt.depth())
    listed_sample_is_exact(chain, seed, depth, drawn, start, further)
    listed_sample_is_exact(chain, seed, attempt.depth(), sample, start, further)
  }

  drawn == sample
}

// The same for an ordered chain.
pub fn ordered_pauses_agree(chain: OrderedChain<Int>, seed: i128, budgets: [Size]) -> Bool {
  claim if succeeds and is_monotone(chain, seed) { result }

  var attempt = chain.start(seed)
  sample = run_with_pauses(edit attempt, budgets)
  drawn = chain.draw(seed)
  prove every depth: Int {
    if is_monotone(chain, seed) and depth >= 1 and all_end_in(chain, seed, depth, drawn) {
      drawn == sample
    }
  } by {
    spec further = max(depth, attempt.depth())
    ordered_sample_is_exact(chain, seed, depth, drawn, chain.top, further)
    ordered_sample_is_exact(chain, seed, attempt.depth(), sample, chain.top, further)
  }

  drawn == sample
}

// `each_at_most` is a partial order, so a lattice that's squeezed between two equal ones is that
// one.
pub proof fn lattices_are_ordered(a: List<u8>, b: List<u8>, c: List<u8>) {
  claim each_at_most(a, a)
  claim if each_at_most(a, b) and each_at_most(b, a) { a == b }
  claim if each_at_most(a, b) and each_at_most(b, c) { each_at_most(a, c) }
}

fn run_with_pauses<Chain: Coupling>(edit attempt: Attempt<Chain>, budgets: [Size]) -> Chain.State
    fails Chain.Failure {
  claim attempt.continues(old attempt)
  claim if succeeds and (old attempt).is_on_track() { attempt.has_found(result) }

  for budget in budgets {
    if attempt.run(budget) is some(sample) { return sample }
  }

  attempt.finish()
}

// A run from further back is, from `depth` on, a run from wherever it had got to.
proof fn passes_through<Chain: Coupling>(
  chain: Chain,
  seed: i128,
  start: Chain.State,
  further: Int,
  depth: Int,
  steps_left: Int,
) {
  require steps_left <= depth <= further
  decreases depth - steps_left
  claim identical(
    replayed(chain, seed, start, further, steps_left),
    replayed(chain, seed, replayed(chain, seed, start, further, depth), depth, steps_left),
  )

  if steps_left < depth {
    passes_through(chain, seed, start, further, depth, steps_left + 1)
  }
}

proof fn stays_listed(
  chain: ListedChain<Int>,
  seed: i128,
  start: Int,
  depth: Int,
  steps_left: Int,
) {
  require is_complete(chain, seed), chain.is_start(start)
  decreases depth - steps_left
  claim chain.is_start(replayed(chain, seed, start, depth, steps_left))

  if steps_left < depth { stays_listed(chain, seed, start, depth, steps_left + 1) }
}

proof fn stays_within(
  chain: OrderedChain<Int>,
  seed: i128,
  start: Int,
  depth: Int,
  steps_left: Int,
) {
  require is_monotone(chain, seed), chain.is_within(start)
  decreases depth - steps_left
  claim chain.is_within(replayed(chain, seed, start, depth, steps_left))

  if steps_left < depth { stays_within(chain, seed, start, depth, steps_left + 1) }
}

proof fn stays_in_order(
  chain: OrderedChain<Int>,
  seed: i128,
  lower: Int,
  upper: Int,
  depth: Int,
  steps_left: Int,
) {
  require is_monotone(chain, seed), chain.is_within(lower), chain.is_within(upper)
  require chain.precedes(lower, upper)
  decreases depth - steps_left
  claim chain.precedes(
    replayed(chain, seed, lower, depth, steps_left),
    replayed(chain, seed, upper, depth, steps_left),
  )

  if steps_left < depth {
    stays_in_order(chain, seed, lower, upper, depth, steps_left + 1)

    // The update only has to preserve the order of states between the bottom and the top.
    stays_within(chain, seed, lower, depth, steps_left + 1)
    stays_within(chain, seed, upper, depth, steps_left + 1)
  }
}
