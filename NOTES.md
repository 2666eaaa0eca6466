# Notes

## Open questions
- SPEC.md doesn't say whether an attempt has to outlive its process. Here it can: a checkpoint is plain data that the caller saves.
- SPEC.md doesn't say what happens if the starts never meet. Here there's no built-in limit. The caller gives a budget of steps if it wants one, and decides what to do when that runs out.

## Rules that must always hold
1. A past step gets exactly the same random numbers whenever it's replayed, for every start.
2. I'm given a state only after all the tracked starts agree on it at the present.
3. Starting further back would have given me the same state, so my samples follow the chain's long-run distribution.
4. Pausing and resuming an attempt, however often, never changes my sample.
5. If my update is seen to break the order that I declared, I get the states involved and no sample.
6. If my update is seen to reach a state that I didn't list, I get that state and no sample.
