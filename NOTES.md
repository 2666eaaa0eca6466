# Notes

## Open questions
None.

## Rules that must always hold
1. A past step gets exactly the same random numbers whenever it's replayed, for every start. A site's numbers depend only on the seed, the step and the site.
2. Samples from different seeds are unrelated, however evenly I space the seeds. So are the numbers of different sites, steps and seeds.
3. I'm given a state, as a sample or in a path, only after all the tracked starts agree on it at that state's own time.
4. Starting that far back or any further, in any state or any assignment of my values, would have given me the same states. So my samples, and my whole paths, follow the chain's long-run distribution.
5. Whatever my update does, a path that I'm given is empty or ends in the sample that its seed draws. If my chain keeps its promises, each of its states after the first is what my update makes of the one before, with that step's numbers.
6. Pausing, saving and resuming an attempt, however often, never changes my sample. An unedited, undamaged checkpoint is only refused by its own chain if it's from version 1, whose random numbers were different.
7. If my chain is seen to break a promise, I get a report of the first step (and site) where it did, with the states or values involved, and no sample. It breaks one by reaching a state that I didn't list, breaking the order that I declared, leaving a pass's two tracked states tied, or giving a value that I didn't list for a combination that's tried. That seed's path, of any length but 0, gives the same report and no states.
8. A report's moves are ones that my update really makes at that step. If my chain keeps its promises, I never get a report. For a chain of sites, I promise only that the update keeps to my values.

## Other rules

### Random numbers
Users' samples and saved checkpoints depend on both of these formulas.
- Step n of a seed, counted back from 1 at the present, uses `random.stream(scrambled(seed) ^ scrambled(n), n)`, where `scrambled(x)` is the first number of `random.new(x)`.
- A step of a chain of sites draws just one number, `key`, from the step's generator, and site i uses `random.stream(key ^ scrambled(i), i)`.

### Making a chain
- The order of the listed states, and repeats among them, change neither a sample nor which checkpoints are accepted. An empty list fails with `NoStates`.
- Making an ordered chain fails with `InvalidOrder` if its bottom and top show that the order is strict, upside down, or can't tell them apart.
- A chain of sites with several faults is refused for having no values, then for having no sites, and then for its lowest site at fault. Within a site, a neighbor that isn't a site comes before too many combinations.

### Draws and reports
- A draw takes at least one step, even if there's only one start, so that the update is checked.
- An attempt that has failed fails in the same way if it's given another step, and one that has finished keeps its sample.
- If one step both leaves the bounds and crosses or ties, leaving the bounds is what's reported.
- Every combination of a site's neighbors' possible values is tried, even once they've given every value.
- If several combinations give an unlisted value, which one is reported can depend on the order of the values. A failed attempt repeats the same one, even if it's resumed with them in another order.
- A step that fails changes no site, so a failed attempt's undecided sites are those from just before that step.
- The whole step passes on an unlisted value without a report. It panics unless it's given one value for each site.
- A state that's printed in pieces is halved, between characters, until each piece has at most 1,000 bytes. So a piece can end inside a word or a number. A list's items are each printed in that way.
- A state in a `Frozen` or a `Box` prints as it would outside one.

### Checkpoints
- A checkpoint is refused for the first of these reasons that applies:
  1. `:other_version`, if its version isn't 2. That prints as "the checkpoint is from another version of perfectsample, so start its seed again".
  2. `:other_starts`, if it's another chain's. For any kind of chain, that prints as "the checkpoint is from a chain with other states, bounds, values or neighbors".
  3. `:impossible_time`, unless its depth is 1, 2, 4, … or 2^60, and it has from none to that many steps left.
  4. `:impossible_states`, if no pass could be tracking what it holds.
- Until its pass has taken a step, a checkpoint has to be tracking the starts, or every value at every site. A bottom that's also the top is then tracked twice. After that, it has to be tracking distinct states that are listed, or that are within the bounds, in order and not tied. Each site has to have some listed values and no others.
- Repeats among a site's possible values count once, and aren't refused. Neighbors that are listed in another order are other neighbors.
- If one type of checkpoint is read as the other, `json.decode` fails with a `json.Error`, and `bytes.try_decode` returns none.

### Paths
- A step that changes nothing still counts, so a path can have repeats. Like a budget, a length is a `Size`, so it can be 0 but not negative.
- A path makes its seed's ordinary draw first. If that ends at depth d, a path of length n > 1 then makes passes from n - 1 + d steps ago, n - 1 + 2d, n - 1 + 4d, and so on. A pass whose starts don't agree on the oldest state stops there.
- If an ordered path wouldn't end in its sample, the bottom of its pass is followed between the two tracked states of the draw's last pass. The report is of the oldest step at which it crosses or ties with either, and of the lower one if that's both. Its first move is from a state that's at most the second's, though the two can tie if one is the bottom or the top.
- If no such step exists, the path panics with "the chain's order tells equal states apart".
