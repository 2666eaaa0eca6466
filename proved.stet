// This file is only here for its proofs, which say why a sample or a path is exact, and that
// pausing or saving an attempt changes nothing. They're checked with any update and any order, for
// the types of state in proofs/states.stet.

part proofs/proved, proofs/states

import bytes { Bytes }
import json { Json }
import random { Rng }
import ./attempt { Attempt }
import ./checkpoint { BadCheckpoint, Checkpoint, SiteCheckpoint }
import ./coupling { Coupling }
import ./listed { ListedChain }
import ./ordered { OrderedChain }
import ./past {
  all_are_in, breach_stays_seen, can_only_end_in, ends_in_breach, ends_in_path, ends_in_sample,
  has_no_breach, needs_pass, passes_through, replayed, settles_nothing, settles_on_path,
}
import ./perfectsample { each_at_most }
import ./resumable { Resumable }
import ./site_past { around, gives, is_possible, is_tried, key_of, left_for, repeats_agree, swept }
import ./sites { SiteChain }

// What a user promises of a listed chain: the update never leaves the list.
spec fn is_complete<State: Owned + Copy + Key>(chain: ListedChain<State>, seed: i128) -> Bool {
  every state: State, steps_ago: Int {
    if chain.is_start(state) { chain.is_start(chain.next_state(seed, state, steps_ago)) }
  }
}

// What a user promises of an ordered chain: the update preserves the order and stays between the
// bottom and the top, and no two different states are each at most the other.
spec fn is_monotone<State: Owned + Copy + Equal>(chain: OrderedChain<State>, seed: i128) -> Bool {
  (every start: State {
    if chain.is_start(start) { chain.is_within(start) }
  })
    and (every a: State, b: State {
      if chain.precedes(a, b) and chain.precedes(b, a) { a == b }
    })
    and (every state: State, steps_ago: Int {
      if chain.is_within(state) { chain.is_within(chain.next_state(seed, state, steps_ago)) }
    })
    and every a: State, b: State, steps_ago: Int {
      if chain.is_within(a) and chain.is_within(b) and chain.precedes(a, b) {
        chain.precedes(chain.next_state(seed, a, steps_ago), chain.next_state(seed, b, steps_ago))
      }
    }
}

// What a user promises of a chain of sites: given values that its neighbors could have, the update
// gives a listed value.
spec fn keeps_to_values<Value: Owned + Copy + Key>(chain: SiteChain<Value>, seed: i128) -> Bool {
  every site, neighbors in chain.rule.neighbors {
    every given: List<Value>, steps_ago: Int {
      if given.size == neighbors.size
          and repeats_agree(neighbors, given)
          and (every value in given { chain.has_value(value) }) {
        gives(chain.rule, key_of(seed, steps_ago), site, given) is some(value)
          and chain.has_value(value)
      }
    }
  }
}

// However much further back a listed chain had begun, and in whichever state, it would be in the
// state that a pass agrees on, at that same time. For a draw's sample, that's the present.
pub proof fn listed_sample_is_exact<State: Owned + Copy + Key>(
  chain: ListedChain<State>,
  seed: i128,
  depth: Int,
  steps_left: Int,
  sample: State,
  start: State,
  further: Int,
) {
  require is_complete(chain, seed), all_are_in(chain, seed, depth, steps_left, sample)
  require chain.is_start(start), 0 <= steps_left <= depth <= further
  claim replayed(chain, seed, start, further, steps_left) == sample

  stays_listed(chain, seed, start, further, depth)
  passes_through(chain, seed, start, further, depth, steps_left)
}

// The same for an ordered chain, and any state between its bottom and top, though only those two
// were tracked.
pub proof fn ordered_sample_is_exact<State: Owned + Copy + Equal>(
  chain: OrderedChain<State>,
  seed: i128,
  depth: Int,
  steps_left: Int,
  sample: State,
  start: State,
  further: Int,
) {
  require is_monotone(chain, seed), all_are_in(chain, seed, depth, steps_left, sample)
  require chain.is_within(start), 0 <= steps_left <= depth <= further
  claim replayed(chain, seed, start, further, steps_left) == sample

  stays_within(chain, seed, start, further, depth)
  passes_through(chain, seed, start, further, depth, steps_left)
  spec between = replayed(chain, seed, start, further, depth)
  stays_in_order(chain, seed, chain.bottom, between, depth, steps_left)
  stays_in_order(chain, seed, between, chain.top, depth, steps_left)
}

// The same for a chain of sites, and any assignment of its values.
pub proof fn site_sample_is_exact<Value: Owned + Copy + Key>(
  chain: SiteChain<Value>,
  seed: i128,
  depth: Int,
  steps_left: Int,
  sample: List<Value>,
  start: List<Value>,
  further: Int,
) {
  require keeps_to_values(chain, seed), chain.settles_on(seed, depth, steps_left, sample)
  require chain.is_start(start), 0 <= steps_left <= depth <= further
  claim replayed(chain, seed, start, further, steps_left) == sample

  stays_possible(chain, seed, start, further, depth)
  site_update_keeps_promise(chain, seed, further, depth)
  passes_through(chain, seed, start, further, depth, steps_left)
  stays_possible(chain, seed, replayed(chain, seed, start, further, depth), depth, steps_left)
}

// A listed chain that keeps its promise is never reported, and what `draw` returns is where every
// start ends from far enough back.
pub fn listed_draw<State: Owned + Copy + Key>(chain: ListedChain<State>, seed: i128) -> State? {
  claim is_outcome(chain, seed, result)
  claim if is_complete(chain, seed) {
    result is some(sample) and any depth: Int {
      every start: State, further: Int {
        if chain.is_start(start) and further >= depth {
          replayed(chain, seed, start, further, 0) == sample
        }
      }
    }
  }

  // `draw` only fails at a real breach, and no pass of a complete list has one.
  prove every depth: Int, steps_left: Int {
    if is_complete(chain, seed) { not ends_in_breach(chain, seed, depth, steps_left) }
  } by {
    // A breach would show in the states after its step.
    complete_list_keeps_promise(chain, seed, depth, steps_left - 1)
  }

  sample = chain.draw(seed) catch _ { return none }
  prove every depth: Int, start: State, further: Int {
    if is_complete(chain, seed)
        and ends_in_sample(chain, seed, depth, sample)
        and chain.is_start(start)
        and further >= depth {
      replayed(chain, seed, start, further, 0) == sample
    }
  } by {
    listed_sample_is_exact(chain, seed, depth, 0, sample, start, further)
  }

  sample
}

// The same for an ordered chain, and every state between its bottom and top.
pub fn ordered_draw<State: Owned + Copy + Equal>(chain: OrderedChain<State>, seed: i128) -> State? {
  claim is_outcome(chain, seed, result)
  claim if is_monotone(chain, seed) {
    result is some(sample) and any depth: Int {
      every start: State, further: Int {
        if chain.is_within(start) and further >= depth {
          replayed(chain, seed, start, further, 0) == sample
        }
      }
    }
  }

  prove every depth: Int, steps_left: Int {
    if is_monotone(chain, seed) { not ends_in_breach(chain, seed, depth, steps_left) }
  } by {
    monotone_update_keeps_promise(chain, seed, depth, steps_left - 1)
  }

  sample = chain.draw(seed) catch _ { return none }
  prove every depth: Int, start: State, further: Int {
    if is_monotone(chain, seed)
        and ends_in_sample(chain, seed, depth, sample)
        and chain.is_within(start)
        and further >= depth {
      replayed(chain, seed, start, further, 0) == sample
    }
  } by {
    ordered_sample_is_exact(chain, seed, depth, 0, sample, start, further)
  }

  sample
}

// The same for a chain of sites, and every assignment of its values.
pub fn site_draw<Value: Owned + Copy + Key>(chain: SiteChain<Value>, seed: i128) -> List<Value>? {
  claim is_outcome(chain, seed, result)
  claim if keeps_to_values(chain, seed) {
    result is some(sample) and any depth: Int {
      ends_in_sample(chain, seed, depth, sample) and every start: List<Value>, further: Int {
        if chain.is_start(start) and further >= depth {
          replayed(chain, seed, start, further, 0) == sample
        }
      }
    }
  }

  // `draw` only fails if an unlisted value is possible, and the promise rules that out.
  prove every depth: Int, steps_left: Int {
    if keeps_to_values(chain, seed) { not ends_in_breach(chain, seed, depth, steps_left) }
  } by {
    if steps_left >= 1 {
      site_update_keeps_promise(chain, seed, depth, steps_left - 1)
    }
  }

  sample = chain.draw(seed) catch _ { return none }
  prove every depth: Int, start: List<Value>, further: Int {
    if keeps_to_values(chain, seed)
        and ends_in_sample(chain, seed, depth, sample)
        and chain.is_start(start)
        and further >= depth {
      replayed(chain, seed, start, further, 0) == sample
    }
  } by {
    site_sample_is_exact(chain, seed, depth, 0, sample, start, further)
  }

  sample
}

// A listed chain that keeps its promise is given a path, which leads by its update to the seed's
// sample. Every start follows that path, from far enough back.
pub fn listed_path<State: Owned + Copy + Key>(
  chain: ListedChain<State>,
  seed: i128,
  length: Size,
) -> List<State>? {
  claim if is_complete(chain, seed) {
    result is some(path) and path.size == length and leads_to_sample(chain, seed, path)
  }

  claim if is_complete(chain, seed) and result is some(path) {
    any depth: Int {
      every start: State, further: Int {
        if chain.is_start(start) and further >= depth { follows(chain, seed, start, further, path) }
      }
    }
  }

  // `draw_path` can fail in passes that a draw doesn't make, so this is about every depth.
  prove every depth: Int, steps_left: Int {
    if is_complete(chain, seed) and steps_left >= 0 { chain.keeps_promise(seed, depth, steps_left) }
  } by {
    // Every start stays in the list, however far back its pass began.
    complete_list_keeps_promise(chain, seed, depth, steps_left)
  }

  prove every start: State {
    if is_complete(chain, seed) and chain.is_start(start) { is_covered(chain, seed, start) }
  } by {
    listed_start_is_covered(chain, seed, start)
  }

  path = chain.draw_path(seed, length) catch _ { return none }
  proof if is_complete(chain, seed) and length > 0 {
    path_is_exact(chain, seed, chain.any_start(), path)
  }

  path
}

// The same for an ordered chain, and every state between its bottom and top.
pub fn ordered_path<State: Owned + Copy + Equal>(
  chain: OrderedChain<State>,
  seed: i128,
  length: Size,
) -> List<State>? {
  claim if is_monotone(chain, seed) {
    result is some(path) and path.size == length and leads_to_sample(chain, seed, path)
  }

  claim if is_monotone(chain, seed) and result is some(path) {
    any depth: Int {
      every start: State, further: Int {
        if chain.is_within(start) and further >= depth {
          follows(chain, seed, start, further, path)
        }
      }
    }
  }

  prove every depth: Int, steps_left: Int {
    if is_monotone(chain, seed) and steps_left >= 0 { chain.keeps_promise(seed, depth, steps_left) }
  } by {
    monotone_update_keeps_promise(chain, seed, depth, steps_left)
  }

  prove every start: State {
    if is_monotone(chain, seed) and chain.is_within(start) { is_covered(chain, seed, start) }
  } by {
    ordered_start_is_covered(chain, seed, start)
  }

  path = chain.draw_path(seed, length) catch _ { return none }
  proof if is_monotone(chain, seed) and length > 0 { path_is_exact(chain, seed, chain.top, path) }

  path
}

// The same for a chain of sites, and every assignment of its values.
pub fn site_path<Value: Owned + Copy + Key>(
  chain: SiteChain<Value>,
  seed: i128,
  length: Size,
) -> List<List<Value>>? {
  claim if keeps_to_values(chain, seed) {
    result is some(path) and path.size == length and leads_to_sample(chain, seed, path)
  }

  claim if keeps_to_values(chain, seed) and result is some(path) {
    any depth: Int {
      every start: List<Value>, further: Int {
        if chain.is_start(start) and further >= depth { follows(chain, seed, start, further, path) }
      }
    }
  }

  prove every depth: Int, steps_left: Int {
    if keeps_to_values(chain, seed) and steps_left >= 0 {
      chain.keeps_promise(seed, depth, steps_left)
    }
  } by {
    site_update_keeps_promise(chain, seed, depth, steps_left)
  }

  prove every start: List<Value> {
    if keeps_to_values(chain, seed) and chain.is_start(start) { is_covered(chain, seed, start) }
  } by {
    site_start_is_covered(chain, seed, start)
  }

  path = chain.draw_path(seed, length) catch _ { return none }
  proof if keeps_to_values(chain, seed) and length > 0 { path_is_exact(chain, seed, path[0], path) }

  path
}

// What a user may do with an attempt before finishing it.
pub type Action = run(max_steps: Size) | save_and_resume

// However an attempt on a listed chain is paused, saved and resumed, its checkpoints are accepted
// and it ends as `draw` does: with the same sample, or else with a report. That holds even if the
// chain doesn't keep its promise, and even if the attempt is run or saved after it has ended.
pub fn listed_pauses_agree<State: Owned + Copy + Key>(
  chain: ListedChain<State>,
  seed: i128,
  actions: [Action],
) -> Bool fails BadCheckpoint {
  claim succeeds and result

  drawn = listed_draw(chain, seed)

  // With no start, a pass would settle on every state.
  prove chain.is_start(chain.any_start())
  proof outcome_is_unique(chain, seed, drawn)
  var attempt = chain.start(seed)
  for action in actions {
    invariant attempt.is_drawing(chain, seed)

    match action {
      :run(max_steps) => if not run_agrees(edit attempt, max_steps, drawn) { return false }
      :save_and_resume => if attempt.depth() <= 1 << 60 {
        attempt = chain.resume(attempt.checkpoint())
      }
    }
  }

  finish_agrees(edit attempt, drawn)
}

// The same for an ordered chain.
pub fn ordered_pauses_agree<State: Owned + Copy + Equal>(
  chain: OrderedChain<State>,
  seed: i128,
  actions: [Action],
) -> Bool fails BadCheckpoint {
  claim succeeds and result

  drawn = ordered_draw(chain, seed)
  prove chain.is_start(chain.top)
  proof outcome_is_unique(chain, seed, drawn)
  var attempt = chain.start(seed)
  for action in actions {
    invariant attempt.is_drawing(chain, seed)

    match action {
      :run(max_steps) => if not run_agrees(edit attempt, max_steps, drawn) { return false }
      :save_and_resume => if attempt.depth() <= 1 << 60 {
        attempt = chain.resume(attempt.checkpoint())
      }
    }
  }

  finish_agrees(edit attempt, drawn)
}

// The same for a chain of sites.
pub fn site_pauses_agree<Value: Owned + Copy + Key>(
  chain: SiteChain<Value>,
  seed: i128,
  actions: [Action],
) -> Bool fails BadCheckpoint {
  claim succeeds and result

  drawn = site_draw(chain, seed)
  prove every depth: Int, a: List<Value>, b: List<Value> {
    if chain.settles_on(seed, depth, 0, a) and chain.settles_on(seed, depth, 0, b) { a == b }
  } by {
    sites_settle_once(chain, seed, depth, a, b)
  }

  proof outcome_is_unique(chain, seed, drawn)
  var attempt = chain.start(seed)
  for action in actions {
    invariant attempt.is_drawing(chain, seed)

    match action {
      :run(max_steps) => if not run_agrees(edit attempt, max_steps, drawn) { return false }
      :save_and_resume => if attempt.depth() <= 1 << 60 {
        attempt = chain.resume(attempt.checkpoint())
      }
    }
  }

  finish_agrees(edit attempt, drawn)
}

// A checkpoint reads back as it was written, in both formats.
pub proof fn checkpoint_reads_back<State: Owned + Copy + Equal + Json + Bytes<bytes.Anywhere>>(
  saved: Checkpoint<State>,
) {
  claim json.try_decode<Checkpoint<State>>(json.encode(saved)) == saved
  claim bytes.try_decode<Checkpoint<State>>(bytes.encode(saved)) == saved
}

// So does a chain of sites' checkpoint.
pub proof fn site_checkpoint_reads_back<Value: Owned + Copy + Equal + Json + Bytes<bytes.Anywhere>>(
  saved: SiteCheckpoint<Value>,
) {
  claim json.try_decode<SiteCheckpoint<Value>>(json.encode(saved)) == saved
  claim bytes.try_decode<SiteCheckpoint<Value>>(bytes.encode(saved)) == saved
}

// `each_at_most` is a partial order, so a lattice that's squeezed between two equal ones is that
// one.
pub proof fn lattices_are_ordered<T: Owned + Ordered>(a: List<T>, b: List<T>, c: List<T>) {
  claim each_at_most(a, a)
  claim if each_at_most(a, b) and each_at_most(b, a) { a == b }
  claim if each_at_most(a, b) and each_at_most(b, c) { each_at_most(a, c) }
}

fn run_agrees<Chain: Resumable>(
  edit attempt: Attempt<Chain>,
  max_steps: Size,
  drawn: Chain.State?,
) -> Bool {
  claim attempt.continues(old attempt)
  claim if (old attempt).is_on_track() and (old attempt).can_only_end_in(drawn) { result }

  found = attempt.run(max_steps) catch _ { return drawn is none }
  sample = found else return true
  prove if (old attempt).is_on_track() { attempt.has_found(sample) }
  drawn == sample
}

fn finish_agrees<Chain: Resumable>(edit attempt: Attempt<Chain>, drawn: Chain.State?) -> Bool {
  claim attempt.continues(old attempt)
  claim if (old attempt).is_on_track() and (old attempt).can_only_end_in(drawn) { result }

  sample = attempt.finish() catch _ { return drawn is none }
  drawn == sample
}

// Whether a draw has to end with this sample, or for none, with a breach.
spec fn is_outcome<Chain: Coupling>(chain: Chain, seed: i128, outcome: Chain.State?) -> Bool {
  if outcome is some(sample) {
    any depth: Int { ends_in_sample(chain, seed, depth, sample) }
  } else {
    any depth: Int, steps_left: Int { ends_in_breach(chain, seed, depth, steps_left) }
  }
}

// Whether a path ends in the seed's sample, unless it's empty, and each of its states after the
// first is what the update makes of the one before, with that step's numbers.
spec fn leads_to_sample<Chain: Coupling>(chain: Chain, seed: i128, path: [Chain.State]) -> Bool {
  (path.is_empty() or is_outcome(chain, seed, some(path[path.size - 1])))
    and every at in 1..path.size {
      path[at] == chain.next_state(seed, path[at - 1], path.size - at)
    }
}

// Whether `path` is the last states of a chain that was in `start` at `depth` steps ago.
spec fn follows<Chain: Coupling>(
  chain: Chain,
  seed: i128,
  start: Chain.State,
  depth: Int,
  path: [Chain.State],
) -> Bool {
  every at, state in path {
    replayed(chain, seed, start, depth, path.size - 1 - at) == state
  }
}
