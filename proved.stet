// This file is only here for its proofs, which say why a sample or a path is exact, and that
// pausing or saving an attempt changes nothing. They're checked with any update and any order, for
// the types of state in proofs/states.stet.

part proofs/listed_laws, proofs/ordered_laws, proofs/shared_laws, proofs/site_laws, proofs/states
part proofs/proved

import bytes { Bytes }
import json { Json }
import random { Rng }
import ./attempt { Attempt }
import ./checkpoint { BadCheckpoint, Checkpoint, SiteCheckpoint }
import ./coupling { Coupling }
import ./listed { ListedChain }
import ./ordered { OrderedChain }
import ./past {
  all_are_in, breach_stays_seen, can_only_end_in, ends_in_breach, ends_in_path, ends_in_sample,
  has_no_breach, needs_pass, passes_through, replayed, settles_nothing, settles_on_path,
}
import ./perfectsample { each_at_most }
import ./resumable { Resumable }
import ./site_past { around, gives, is_possible, is_tried, key_of, left_for, repeats_agree, swept }
import ./sites { SiteChain }

// What a user promises of a listed chain: the update never leaves the list.
spec fn is_complete<State: Owned + Copy + Key>(chain: ListedChain<State>, seed: i128) -> Bool {
  every state: State, steps_ago: Int {
    if chain.is_start(state) { chain.is_start(chain.next_state(seed, state, steps_ago)) }
  }
}

// What a user promises of an ordered chain: the update preserves the order and stays between the
// bottom and the top, and no two different states are each at most the other.
spec fn is_monotone<State: Owned + Copy + Equal>(chain: OrderedChain<State>, seed: i128) -> Bool {
  (every start: State {
    if chain.is_start(start) { chain.is_within(start) }
  })
    and (every a: State, b: State {
      if chain.precedes(a, b) and chain.precedes(b, a) { a == b }
    })
    and (every state: State, steps_ago: Int {
      if chain.is_within(state) { chain.is_within(chain.next_state(seed, state, steps_ago)) }
    })
    and every a: State, b: State, steps_ago: Int {
      if chain.is_within(a) and chain.is_within(b) and chain.precedes(a, b) {
        chain.precedes(chain.next_state(seed, a, steps_ago), chain.next_state(seed, b, steps_ago))
      }
    }
}

// What a user promises of a chain of sites: given values that its neighbors could have, the update
// gives a listed value.
spec fn keeps_to_values<Value: Owned + Copy + Key>(chain: SiteChain<Value>, seed: i128) -> Bool {
  every site, neighbors in chain.rule.neighbors {
    every given: List<Value>, steps_ago: Int {
      if given.size == neighbors.size
          and repeats_agree(neighbors, given)
          and (every value in given { chain.has_value(value) }) {
        gives(chain.rule, key_of(seed, steps_ago), site, given) is some(value)
          and chain.has_value(value)
      }
    }
  }
}

// Whether a draw has to end with this sample, or for none, with a breach.
spec fn is_outcome<Chain: Coupling>(chain: Chain, seed: i128, outcome: Chain.State?) -> Bool {
  if outcome is some(sample) {
    any depth: Int { ends_in_sample(chain, seed, depth, sample) }
  } else {
    any depth: Int, steps_left: Int { ends_in_breach(chain, seed, depth, steps_left) }
  }
}

// Whether a path ends in the seed's sample, unless it's empty, and each of its states after the
// first is what the update makes of the one before, with that step's numbers.
spec fn leads_to_sample<Chain: Coupling>(chain: Chain, seed: i128, path: [Chain.State]) -> Bool {
  (path.is_empty() or is_outcome(chain, seed, some(path[path.size - 1])))
    and every at in 1..path.size {
      path[at] == chain.next_state(seed, path[at - 1], path.size - at)
    }
}

// Whether `path` is the last states of a chain that was in `start` at `depth` steps ago.
spec fn follows<Chain: Coupling>(
  chain: Chain,
  seed: i128,
  start: Chain.State,
  depth: Int,
  path: [Chain.State],
) -> Bool {
  every at, state in path {
    replayed(chain, seed, start, depth, path.size - 1 - at) == state
  }
}
