// Draws exactly from a Markov chain's long-run distribution, by coupling from the past (Propp and
// Wilson, 1996).
//
//     chain = ListedChain([Weather.sun, :cloud, :rain], tomorrow)
//     weather = chain.draw(seed)
//
// A draw runs the chain from every start, beginning 1, 2, 4, … steps ago, until they all reach the
// same state at the present. A chain that had been running forever would be in that state too.

pub module

import ./attempt
import ./checkpoint
import ./listed
import ./ordered
import ./resumable
import ./sites
import ./steps

pub type Step = steps.Step
pub type Move<State: Owned> = steps.Move<State>

pub type ListedChain<State: Owned + Copy + Key> = listed.ListedChain<State>
pub type NoStates = listed.NoStates
pub type UnlistedState<State: Owned> = listed.UnlistedState<State>

pub type OrderedChain<State: Owned + Copy + Equal> = ordered.OrderedChain<State>
pub type InvalidOrder = ordered.InvalidOrder
pub type OrderBroken<State: Owned> = ordered.OrderBroken<State>
pub type Breach<State: Owned> = ordered.Breach<State>

pub type SiteChain<Value: Owned + Copy + Key> = sites.SiteChain<Value>
pub type InvalidSites = sites.InvalidSites
pub type UnlistedValue<Value: Owned> = sites.UnlistedValue<Value>

pub type Attempt<Chain: resumable.Resumable> = attempt.Attempt<Chain>
pub type Checkpoint<State: Owned> = checkpoint.Checkpoint<State>
pub type SiteCheckpoint<Value: Owned> = checkpoint.SiteCheckpoint<Value>
pub type BadCheckpoint = checkpoint.BadCheckpoint

// The usual order of numbers, for `is_at_most`.
pub fn at_most<T: Ordered>(lower: T, upper: T) -> Bool { lower <= upper }

// The order of lists in which every item is at most the one in the same place, as for the sites of
// a lattice. It differs from `<=`, which stops at the first items that differ.
pub fn each_at_most<T: Ordered>(lower: List<T>, upper: List<T>) -> Bool {
  claim result
    == (lower.size == upper.size and every at in 0..lower.size { lower[at] <= upper[at] })

  if lower.size != upper.size { return false }
  for at, item in lower {
    if not (item <= upper[at]) { return false }
  }

  true
}
