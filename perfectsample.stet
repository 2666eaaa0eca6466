// Draws exactly from a Markov chain's long-run distribution, by coupling from the past (Propp and
// Wilson, 1996).
//
//     chain = ListedChain([Weather.sun, :cloud, :rain], tomorrow)
//     weather = chain.draw(seed)
//
// A draw runs the chain from every start, beginning 1, 2, 4, … steps ago, until they all reach the
// same state at the present. A chain that had been running forever would be in that state too.

pub module

import ./listed
import ./steps

pub type Step = steps.Step
pub type Move<State: Owned> = steps.Move<State>

pub type ListedChain<State: Owned + Copy + Key> = listed.ListedChain<State>
pub type NoStates = listed.NoStates
pub type UnlistedState<State: Owned> = listed.UnlistedState<State>
