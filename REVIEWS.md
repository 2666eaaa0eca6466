# Reviews

## 2027-01-08, at 3f8d907

**No bug found.**

### What was tried
All of it was run from a separate program that had the package installed.

- **Known answers.** Paths of 5,000 random listed or ordered chains (lengths 0 to 65) and 3,000 random chains of sites (0 to 17) matched a plain run from much further back. They included single states, repeated states and values, and sites that list themselves or a neighbor twice.
- **Frequencies.** A queue's paths from neighboring seeds fit their known joint distribution, at six spacings of the seeds (chi-square 223 to 288, on 255 degrees of freedom).
- **Broken promises.** On 200,000 random updates, each as a listed and as an ordered chain, a path always gave its draw's very report if there was one.
- **Odd input.** Paths of optionals, floats, Sets and odd texts, and the least and greatest seeds. Checkpoints saved after every step, one with an infinite top, and bytes cut short at every length.
- **Size.** A path of 100 million numbers took 2.4 s and 764 MB. A path of a million, on 4 million listed states, took 4.2 s. 500 states of the 256 by 256 gas took 4.1 s. A path of 3 took 8.9 s where its draw, from 2^27 steps back, took 6.3 s, and it stayed within 13 MB. A 1024 by 1024 gas resumed rightly from JSON.

### Known gaps, for the owner to decide
README.md or NOTES.md names each of these, so none is counted as a bug. The first three follow from rules that the owner chose before there were paths.

1. **A path can contradict its seed's sample, with no report.** Take an ordered chain from 0 to 3, for a queue that's served in pairs. It draws a number below 2. For 1 it adds one, up to 3, and for 0 it takes two away if there are two. That breaks the order at 1 and 2. Seed 2 draws 1, but its path of length 3 is 1, 2, 0. Of the seeds 0 to 9,999, 5,530 gave such a path with no report, and 1,769 of those didn't end in their sample. Also, 2,045 of the 7,586 unreported draws differed from the listed chain's. `draw_path` finds both answers in the one call, and they can only differ if the order is broken. Should it fail there?
2. **An unseen tie can bias every sample.** Order the lists from (0, 0) to (1, 1) by their sums, and draw a number below 100. (0, 1) goes to (1, 0) for 0, and otherwise stays. Every other state goes to (1, 0) below 90, and otherwise to (0, 1). The seeds 0 to 9,999 drew (1, 0) 9,039 times, with no report. The listed chain drew it 950 times.
3. **A checkpoint that's resumed with a changed update can give neither chain's sample.** Take README.md's queue with a capacity of 20, and save seed 4 after 500 steps. Resume it with a chance of 0.4 in place of 0.5. It gives 11, where the old chain draws 15 and the new one draws 0. A checkpoint whose seed was edited is accepted too.
4. **A printed report can hide its breach if the state is a large record.** For a record that holds 1,024 spins, a crossing at the last spin prints two results that look the same, since each is cut at 1,000 bytes. The failure's fields have the rest, but a program that only logs it loses them.

## 2027-01-08, at 3b1da73

**No bug found.**

### What was tried
The review above was mostly of paths, so this one looked elsewhere. It too used separate programs that had the package installed.

- **Types of state.** 13 types on all three kinds of chain, and floats, Sets and Maps on ordered ones. They included the extremes of u64 and i128, tuples, arrays, nested empty lists, and records with defaults. For 200 seeds each, an attempt that was saved as JSON or bytes after every step gave its draw's sample.
- **Restarts.** README.md's queue, with a capacity of 12,000, was killed 50 times over three draws, and run twice at once. It always gave the same sample.
- **Older builds.** Checkpoints that were written at db0a03e and 2785a59 resume rightly, and those from 4332a37 are refused as version 1. Listed and ordered draws are as fast as at the first two.
- **Several callers.** 2,000 draws from one chain of sites on several cores matched those on one. A chain still ran after ten of its draws were stopped by a time limit, and a copied attempt ran apart from its original.
- **Frequencies.** Two sites of neighboring seeds were unrelated at six spacings, and so were steps whose seed and number were swapped or equal (chi-square 237 to 296, on 255 degrees of freedom). A chain of floats had its known mean and variance.
- **Time and memory.** Draws were no slower for an update that holds a 16 MB table, or for a million states that are 2^42 apart. 200 sites with 2^20 combinations each took 7.2 s, in proportion to smaller counts. 8 million listed states and 3 million sites resumed rightly from bytes. A chain of sites used 14 MB after both a thousand steps and 10 million.
- **Printed reports.** Tuples, Sets, Maps, floats that differ in their last bit, and lists of 2^20 spins were printed whole.

### Known gaps, for the owner to decide
README.md names each of these, or the rule that it follows from, so none is counted as a bug.

1. **A damaged checkpoint can give a wrong sample, with no report.** This is gap 3 above, but it takes no mistake by the user. Take README.md's queue with a capacity of 20, and save seed 4 as bytes after 500 steps. Of the 192 ways to flip one bit, 14 are accepted, and 12 of those don't give the seed's 15. For JSON, it's 13 and 10 of 664. Should damage be refused?
2. **README.md's second example can print another seed's sample.** With a capacity of 12,000, kill it once it has saved, change the seed from 2027 to 2028, and run it again. It prints 2027's sample, 1465, where 2028 draws 7487. That's still an exact sample, but a program that copies the example could file it under the wrong seed, or count it twice.
3. **Dropping slow attempts biases samples heavily.** On the queue with a capacity of 20, give each of the seeds 0 to 99,999 just `run(255)`. Of the 27,984 that finish, 2,687 find the queue full and only 667 find it half full, though every state is equally likely.
4. **A chain of sites' checkpoint can be huge before its first step,** since it then lists every value at every site. Take a row of 100,000 sites with the values 0 to 999. Each adds a number below 3 to the site before, if there is one, and takes the remainder by 1,000. A draw takes 16 ms, and the JSON after one step is 1.4 MB. Straight after `start` it's 390 MB, and saving and resuming it takes 8.4 s and 4 GB.
5. **A report on `Frozen` states is logged with no step and no states.** An ordered chain of `Frozen<List<u8>>`, whose update swaps its bottom and top, logs just `error: OrderBroken`. The build warns of that, but README.md's advice to make the type `Shown` doesn't compile for that type. Stet asks for a distinct type first.
