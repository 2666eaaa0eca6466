# Reviews

## 2027-01-08, at 3f8d907

**No bug found.**

### What was tried
All of it was run from a separate program that had the package installed.

- **Known answers.** Paths of 5,000 random listed or ordered chains (lengths 0 to 65) and 3,000 random chains of sites (0 to 17) matched a plain run from much further back. They included single states, repeated states and values, and sites that list themselves or a neighbor twice.
- **Frequencies.** A queue's paths from neighboring seeds fit their known joint distribution, at six spacings of the seeds (chi-square 223 to 288, on 255 degrees of freedom).
- **Broken promises.** On 200,000 random updates, each as a listed and as an ordered chain, a path always gave its draw's very report if there was one.
- **Odd input.** Paths of optionals, floats, Sets and odd texts, and the least and greatest seeds. Checkpoints saved after every step, one with an infinite top, and bytes cut short at every length.
- **Size.** A path of 100 million numbers took 2.4 s and 764 MB. A path of a million, on 4 million listed states, took 4.2 s. 500 states of the 256 by 256 gas took 4.1 s. A path of 3 took 8.9 s where its draw, from 2^27 steps back, took 6.3 s, and it stayed within 13 MB. A 1024 by 1024 gas resumed rightly from JSON.

### Known gaps, for the owner to decide
README.md or NOTES.md names each of these, so none is counted as a bug. The first three follow from rules that the owner chose before there were paths.

1. **A path can contradict its seed's sample, with no report.** Take an ordered chain from 0 to 3, for a queue that's served in pairs. It draws a number below 2. For 1 it adds one, up to 3, and for 0 it takes two away if there are two. That breaks the order at 1 and 2. Seed 2 draws 1, but its path of length 3 is 1, 2, 0. Of the seeds 0 to 9,999, 5,530 gave such a path with no report, and 1,769 of those didn't end in their sample. Also, 2,045 of the 7,586 unreported draws differed from the listed chain's. `draw_path` finds both answers in the one call, and they can only differ if the order is broken. Should it fail there?
2. **An unseen tie can bias every sample.** Order the lists from (0, 0) to (1, 1) by their sums, and draw a number below 100. (0, 1) goes to (1, 0) for 0, and otherwise stays. Every other state goes to (1, 0) below 90, and otherwise to (0, 1). The seeds 0 to 9,999 drew (1, 0) 9,039 times, with no report. The listed chain drew it 950 times.
3. **A checkpoint that's resumed with a changed update can give neither chain's sample.** Take README.md's queue with a capacity of 20, and save seed 4 after 500 steps. Resume it with a chance of 0.4 in place of 0.5. It gives 11, where the old chain draws 15 and the new one draws 0. A checkpoint whose seed was edited is accepted too.
4. **A printed report can hide its breach if the state is a large record.** For a record that holds 1,024 spins, a crossing at the last spin prints two results that look the same, since each is cut at 1,000 bytes. The failure's fields have the rest, but a program that only logs it loses them.
