# Notes

## Open questions
None.

## Rules that must always hold
1. A past step gets exactly the same random numbers whenever it's replayed, for every start.
2. I'm given a state only after all the tracked starts agree on it at the present.
3. Starting further back would have given me the same state, so my samples follow the chain's long-run distribution.
4. Pausing, saving and resuming an attempt, however often, never changes my sample.
5. If my update is seen to break the order that I declared, I get the states involved and no sample.
6. If my update is seen to reach a state that I didn't list, I get that state and no sample.
7. A report's moves are ones that my update really makes at that step. If my chain keeps its promises, I never get a report.
8. Samples from different seeds are unrelated, however evenly I space the seeds.
9. An unedited, undamaged checkpoint, resumed with its own chain, gives the sample that its seed draws, or is refused because it's from version 1, whose random numbers were different.
10. If a pass's two tracked states are seen to tie, I get the states involved and no sample.
11. A sample from a chain of sites is where every assignment of my values would be at the present, from that far back or any further. I promise only that the update keeps to my values, and then I never get a report.
12. If a combination that's tried gives a value that I didn't list, I get the first step and site where that happens, and no sample.
13. A site's numbers depend only on the seed, the step and the site, and are unrelated to those of other sites, steps and seeds.
14. Whatever my update does, a path that I'm given is empty or ends in the sample that its seed draws. If my chain keeps its promises, each of its states after the first is what my update makes of the one before, with that step's numbers.
15. I'm given a path only after all the tracked starts agree on each of its states, at that state's own time. So whole paths follow the chain's long-run distribution, and not just their last states.
16. If a seed's draw gives a report, its path of any length but 0 gives that same report, and no states.

## Other rules
- Step n of a seed, counted back from 1 at the present, uses `random.stream(scrambled(seed) ^ scrambled(n), n)`, where `scrambled(x)` is the first number of `random.new(x)`. Users' samples and saved checkpoints depend on that. Each of a seed's low 64 bits counts, and no other does.
- A checkpoint whose version isn't 2 fails with `:other_version`, whatever else is wrong with it.
- Any kind of chain refuses another chain's checkpoint with `:other_starts`, which prints as "the checkpoint is from a chain with other states, bounds, values or neighbors".
- A draw takes at least one step, even if there's only one start, so that the update is checked.
- The order of the listed states, and repeats among them, change neither a sample nor which checkpoints are accepted. An empty list fails with `NoStates`.
- Making an ordered chain fails with `InvalidOrder` if its bottom and top show that the order is strict, upside down, or can't tell them apart.
- If one step both leaves the bounds and crosses or ties, leaving the bounds is what's reported.
- A printed state that a log line would cut is halved, between characters, until each piece has at most 1,000 bytes. So a piece can end inside a word or a number. A list's items are each printed in that way.
- An attempt that has failed fails in the same way if it's given another step, and one that has finished keeps its sample.
- A checkpoint from more than 2^60 steps back is refused, since no attempt could have made it. That, or a depth that isn't a power of two, fails with `:impossible_time`.
- A listed or ordered chain's checkpoint fails with `:impossible_states` if its pass hasn't taken a step and isn't tracking the starts, if it tracks a state twice, or if its two tracked states tie. A bottom that's also the top is tracked twice until its first step.
- An attempt outlives its process, as a checkpoint that the caller saves.
- There's no built-in limit if the starts never meet. The caller gives a budget.
- Resuming replays nothing, and an update has no label, so a changed update isn't detected. Nor is an edit or damage that leaves a plausible checkpoint.
- States agree when they're `==`, and the caller gives no test of sameness.
- A step of a chain of sites draws just one number, `key`, from the step's generator, and site i uses `random.stream(key ^ scrambled(i), i)`. Users' samples and saved checkpoints depend on that too.
- A chain of sites with several faults is refused for having no values, then for having no sites, and then for its lowest site at fault. Within a site, a neighbor that isn't a site comes before too many combinations.
- Every combination of a site's neighbors' possible values is tried, even once they've given every value.
- If several combinations give an unlisted value, which one is reported can depend on the order of the values. A failed attempt repeats the same one, even if it's resumed with them in another order.
- A step that fails changes no site, so a failed attempt's undecided sites are those from just before that step.
- Repeats among a site's possible values in a checkpoint count once, and aren't refused. Neighbors that are listed in another order are other neighbors.
- The whole step passes on an unlisted value without a report. It panics unless it's given one value for each site.
- A path makes its seed's ordinary draw first. If that ends at depth d, a path of length n > 1 then makes passes from n - 1 + d steps ago, n - 1 + 2d, n - 1 + 4d, and so on. A pass whose starts don't agree on the oldest state stops there.
- Every step of those passes is checked as a draw's are. So a chain that breaks its promise can give a report for a path of 2 or more states, even if that seed's draw gives a sample.
- If an ordered path wouldn't end in its sample, the bottom of its pass is followed between the two tracked states of the draw's last pass. The report is of the oldest step at which it crosses or ties with either, and of the lower one if that's both. Its first move is from a state that's at most the second's, though the two can tie if one is the bottom or the top.
- If no such step exists, the path panics. That takes an order that tells `==` states apart.
