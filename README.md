# perfectsample

Draws exactly from a Markov chain's long-run distribution, with no guess about how long to warm up.

It uses coupling from the past (Propp and Wilson, 1996). The chain is run from every start, beginning 1, 2, 4, … steps ago, with the same random numbers for a step each time. Once all the starts reach the same state at the present, that state is the sample, since a chain that had been running forever would be there too.

Add it to a Stet program with `stet add PATH_TO_THIS_FOLDER local/perfectsample`.

## Which kind of chain

| Choose | If | A step costs |
|-|-|-|
| `OrderedChain` | The update keeps an order that has a bottom and a top, as for a queue or a ferromagnet. Prefer this where it applies. | At most two updates. |
| `ListedChain` | There's no such order, but you can list every state, up to a few million. | An update for each start that's still distinct. |
| `SiteChain` | Neither is so, and a state is a value at each of many sites that depend on a few neighbors, as for a hard-core gas, an antiferromagnet or a coloring. Strong interactions can keep it from finding a sample. | At each site, an update for each combination of its neighbors' possible values. |

## A chain whose states you can list

Write an update that takes a state and some random numbers, and returns the next state.

```stet example=weather
import local/perfectsample { ListedChain }
import random { Rng }

type Weather = sun | rain

fn tomorrow(today: Weather, edit numbers: Rng) -> Weather {
  chance_of_sun = if today == :sun { 0.7 } else { 0.4 }
  if numbers.chance(chance_of_sun) { :sun } else { :rain }
}

fn main() {
  chain = ListedChain(Weather.all, tomorrow)
  var seeds = random.new(2027)
  for _ in 0..5 { Console.print("{chain.draw(seeds.next())}") }
}
```

A seed always gives the same sample, so use a new one for each draw. If the update reaches a state that you didn't list, the draw fails with `UnlistedState`, which has the move that did it.

## A chain that preserves an order

If the states have a bottom and a top, and the update keeps any two states in order when they get the same numbers, then only those two are tracked. This example also works a piece at a time, and saves its progress so that it can be stopped and run again. It needs `may edit queue.json` among the limits in your package.stet.

```stet example=saving
import io
import json
import local/perfectsample { Checkpoint, OrderedChain, at_most }
import random { Rng }

fn queue(waiting: Int, edit numbers: Rng, capacity: Int) -> Int {
  if numbers.chance(0.5) { min(waiting + 1, capacity) } else { max(waiting - 1, 0) }
}

fn main() -> u8 {
  seed: i128 = 2027
  chain = OrderedChain(bottom: 0, top: 2000, is_at_most: at_most, update: queue(_, _, 2000))
  var attempt = if io.exists("queue.json") {
    saved = json.decode<Checkpoint<Int>>(io.read("queue.json"))
    if saved.seed != seed {
      Log.line("queue.json has an attempt at seed {saved.seed}, so finish that before seed {seed}")
      return 1
    }

    chain.resume(saved)
  } else {
    chain.start(seed)
  }

  loop {
    if attempt.run(max_steps: 1_000_000) is some(waiting) {
      Console.print("{waiting} waiting, found from {attempt.depth()} steps ago")

      // Otherwise the next run would resume this attempt, even with another update.
      io.remove("queue.json")
      return 0
    }

    io.save("queue.json", json.encode(attempt.checkpoint()))
  }
}
```

`at_most` orders numbers, `each_at_most` orders lists place by place, and any partial order of your own will do. Keep a grid in one flat list, since `each_at_most` would compare its rows only up to their first difference. After every step, the tracked states are checked against the order. A breach fails with `OrderBroken`, whose `breach` is one of these:

| Breach | What happened |
|-|-|
| `:crossed(lower, upper)` | Two states were in order, and now aren't. Each move has its `from` and `to`. |
| `:escaped_bottom(move, bottom)` | A move ended in a state that isn't at least the bottom. |
| `:escaped_top(move, top)` | A move ended in a state that isn't at most the top. |
| `:tied(lower, upper)` | The two moves ended in different states, each of which is at most the other. |

Both failures have a `step`, and `step.numbers()` is the generator that the update was given, so you can make the same move again. A function can't pass on the same failure for two types of state, so if it draws from two such chains, catch one of them.

Printing or logging any report gives its step and its whole states, escaped and on one line. A log line cuts a text or a record at 1,000 bytes, so a state that it would cut is printed in quoted pieces, as in `"Magnet { spins: [0, 0, " "0, 1] }"`. A state in a `Frozen` or a `Box` prints as it would outside one.

If Stet warns that it can't show a report, make your type of state `Shown`, with a `text` that returns a Text. Only one kind of state stays cut: one that is or holds a `LogLine`, or a type whose `text` returns one. A long text or record in that line is cut before the package sees it. The report's fields still have the state itself.

## A chain of sites

Give the values that a site can take, each site's list of neighbors, and one site's update. That takes the site's number, from 0, its neighbors' values in the order that you listed them, and some random numbers, and returns the site's new value.

```stet example=gas
import local/perfectsample { SiteChain }
import random { Rng }

// A hard-core gas, in which no two neighbors both hold a particle.
fn hard_core(_site: Int, neighbors: [Int], edit numbers: Rng) -> Int {
  if numbers.below(2) == 1 and not neighbors.has(1) { 1 } else { 0 }
}

fn main() {
  ring: List<List<Int>> = List.filled_by(30, site => [(site + 29) % 30, (site + 1) % 30])
  chain = SiteChain(values: [0, 1], neighbors: ring, update: hard_core)
  var attempt = chain.start(2027)
  while attempt.run(max_steps: 2) is none {
    Console.print("undecided sites: {attempt.undecided_sites()}")
  }

  Console.print("{attempt.finish()}")
}
```

Neighbors needn't be mutual. A site may have none, list itself, or list one twice, which then has the same value in both places. Making the chain fails with `InvalidSites` if it has `:no_values`, `:no_sites`, an `:unknown_neighbor(site, neighbor)`, or `:too_many_combinations(site)`, which means more than 2^20 combinations of values for that site's different neighbors.

A step updates every site once, from 0 upward, and each sees the new values of those before it. Each site has its own numbers, so an update can draw as many as it likes. `chain.whole_step()` returns the step as an ordinary update of a list with one value for each site, to run forward or to give to a `ListedChain`, which then draws the same samples.

A pass begins with every value possible at every site. Updating a site leaves just the values that the update gives for some combination of its neighbors' possible values. The first pass that leaves one value at every site at the present gives the sample, which lists them by site. If sites interact strongly, that may never happen, even though the starts do meet. So try a new chain with `run`, and watch `undecided_sites`.

The update has to keep to your values for every combination, even one that the chain would never reach. If it doesn't for one that's tried, the draw fails with `UnlistedValue`. That has the first such `step` and `site`, the values that the update was `given` and the `value` that it gave, and prints them all. Its `numbers()` is that site's generator.

Its checkpoints have their own type, such as `SiteCheckpoint<Int>`, which holds the chain's `values` and `neighbors`, and each site's `possible` values. Neither type of checkpoint can be read as the other: `json.decode` fails with a `json.Error`, and `bytes.try_decode` returns none.

## The states that led up to a sample

`chain.draw_path(seed, length)` returns a list of any kind of chain's last `length` states, oldest first. The last is the seed's sample, and the one before it is where the chain was just before the step that's 1 step ago. The whole path is drawn exactly, so it shows how the chain moves in the long run.

```stet example=path
import local/perfectsample { OrderedChain, at_most }
import random { Rng }

fn queue(waiting: Int, edit numbers: Rng) -> Int {
  if numbers.chance(0.5) { min(waiting + 1, 20) } else { max(waiting - 1, 0) }
}

fn main() {
  chain = OrderedChain(bottom: 0, top: 20, is_at_most: at_most, update: queue)
  Console.print("{chain.draw_path(2027, length: 5)} led up to {chain.draw(2027)}")
}
```

A step that changes nothing still counts, so a path can have repeats. A chain of sites' states list the values by site, and are a whole step apart. A length of 1 gives just the sample, and 0 gives an empty list without taking a step. Like a budget, a length is a `Size`, so it can't be negative.

If `draw` would give a report, so does a path of any length but 0, and it's the same one. The starts have to agree on a path's oldest state, so a path of 2 or more goes further back than `draw` does. It checks those steps too, and can report a broken promise that `draw` never meets.

You're never given a path that ends in a state other than its seed's sample. Only a broken order can lead to one, and then the path fails with `OrderBroken`, which has a crossing or a tie between a state of the path's pass and one of the draw's. `draw` still gives that seed's sample, but none of the chain's samples can be trusted.

A path has no limit on its time, and can't be paused or saved. Its memory grows with its length, and not with the depth.

## Calls

| Call | What it does |
|-|-|
| `chain.draw(seed)` | Returns a sample, however long that takes. |
| `chain.draw_path(seed, length)` | Returns that many states, oldest first, which end in the same sample. |
| `chain.start(seed)` | Returns an `Attempt` at the same sample. |
| `attempt.run(max_steps)` | Takes at most that many steps, and returns the sample, or none so far. |
| `attempt.finish()` | Runs until it has the sample. |
| `attempt.depth()` | Says how far back the current pass began. |
| `attempt.undecided_sites()` | For a chain of sites, says how many have more than one possible value just now. |
| `attempt.checkpoint()` | Returns its progress as data, which can be written as JSON or bytes if the states can. |
| `chain.resume(checkpoint)` | Carries on from that very step, or fails with `BadCheckpoint`. |

demo/main.stet draws a 32 by 32 Ising magnet. Build it with `stet build demo/main.stet -o tmp/demo`, and run `tmp/demo`, with a seed if you like.

## Older checkpoints

A checkpoint has a `version`, which is 2. One that was saved without it, as JSON or as bytes, reads as version 1, whose seeds gave other random numbers and other samples. `resume` refuses it with `BadCheckpoint.other_version`, which you can catch, and which prints as:

    the checkpoint is from another version of perfectsample, so start its seed again

Start that seed again, with `chain.start(saved.seed)`, and don't swap it for a new one. In the example above, removing queue.json does that.

If you store a checkpoint's fields in a format of your own, store `version` too, or it's taken for version 1. Don't give new JSON to a program that was built before checkpoints had versions, since it would skip that field and give a wrong sample.

## What's up to you

- **Use a different seed for each draw.** Count up, take them from a generator, or space them by any fixed amount, and their samples are unrelated. Only a seed's low 64 bits count, so seeds that differ by a multiple of 2^64 are the same seed.
- **Resume a slow attempt, and don't swap it for a new seed.** Some states take longer to find than others, so giving up biases your samples.
- **The starts have to be able to meet.** If they can't, as in a periodic chain, `draw` never returns and `run` keeps returning none. There's no built-in limit, so use `run` if you want a budget. The starts meet soonest if every state uses its numbers in the same way.
- **The order has to hold for all states.** Each step only compares the current pass's two tracked states, with each other and with the bounds. Two passes are only compared if a path would contradict its sample. Any other breach goes unseen, and biases your samples. So try a small version of your chain as a `ListedChain` too, which should give the same sample for each seed.
- **Different states can't tie.** If two are each at most the other, as when lists are ordered by their sums, your samples can be biased. A tie between the bottom and the top is refused when you make the chain, and one between a pass's two tracked states is reported. Any other tie goes unseen, unless it makes a path contradict its sample.
- **Check a checkpoint's `seed` before you resume it.** `resume` carries on with the seed that was saved, and gives that seed's sample.
- **Resume with the same update, and an unedited checkpoint.** Other states, bounds, values or neighbors are refused, and so is a checkpoint that plainly no attempt made. But `resume` doesn't take the saved steps again, so it can't detect a changed update, or an edit that leaves a plausible seed, time or state.
- **Keep a saved checkpoint intact.** It has no checksum, so damage to one, like an edit, can go undetected and give a wrong sample.
- **Treat equal states alike.** States agree when they're `==`, so an update or an order shouldn't tell 0.0 from -0.0, or depend on the order of a Set.
- **Make a step worth its cost.** Each one compares whole states, so on a lattice, update every site in one step.

The numbers come from `random`'s seeded generator, so samples are as exact as those numbers are random. None are stored, and memory doesn't grow with the depth. On one core, a 256 by 256 magnet at temperature 3 takes about 0.2 s, and a list of a million states that meet within six steps about 0.5 s. A 256 by 256 hard-core gas takes about 1.2 s and 25 MB.

## What's proved

These hold for any update and any order, and proved.stet has the main laws. A *pass* is one run from some depth in the past to the present. Its *tracked starts* are all of a listed chain's states, or an ordered chain's bottom and top.

For all three kinds of chain:

- **Budgets.** `run` takes at most the steps that it's given. If it returns none, it took them all, and they didn't find the sample.
- **Pauses and checkpoints.** A chain accepts its own attempts' checkpoints, up to 2^60 steps back, and carries on from the same step. However often an attempt is paused, saved and resumed, it gives the sample that `draw` does, or a report if `draw` does. A checkpoint reads back unchanged from JSON and from bytes.

For listed and ordered chains:

- **Samples.** A sample is the state that every tracked start reaches at the present, when each step's numbers depend only on the seed and how long ago the step is. It comes from the first pass in which they agree.
- **Exactness.** If the list of states is complete, or the update does preserve a partial order and its bounds, then the chain is never reported. Starting in any of its states, however much further back, ends in the same sample.
- **Reports.** `draw`, `run` and `finish` fail at the first step that takes a tracked state out of the list or the bounds, or leaves a pass's two tracked states crossed or tied, and at no other. The caller gets that step, its real moves and a kind of breach that's true of them. A crossing or a tie is only reported if both states stayed within the bounds.
- **Refusals.** `resume` only accepts a checkpoint that has version 2, the chain's starts, a depth of 1, 2, 4, … or 2^60, and from none to that many steps left. If its pass hasn't taken a step, it has to be tracking the starts. Otherwise it has to be tracking distinct states that are listed, or that are within the bounds, in order and not tied.
- **Orders.** `each_at_most` is true just when two lists have the same size and are in order at every place, and that's a partial order. An ordered chain is refused just when its bottom and top show that its order is wrong.

For a chain of sites:

- **Samples.** A pass tracks just the possible values that are described above, when a site's numbers depend only on the seed, the step and the site. The sample comes from the first pass that leaves one at every site.
- **Exactness.** If the update returns one of your values whenever it's given a combination of them, the chain is never reported. Every assignment of your values ends in the sample, from that pass's depth or any further back.
- **Reports.** `draw`, `run` and `finish` fail at the first step and site where a combination that's tried gives an unlisted value, and nowhere else. The report has such a combination and its real result.
- **Making one.** It's refused just when it has one of the four faults, and the fault and the site that are named are real ones.
- **Refusals.** `resume` checks versions and times as above. It only accepts a checkpoint that has the chain's values and neighbors, and for each site some listed values and no others, or all of them if its pass hasn't taken a step.

For a path, on all three kinds of chain:

- **Its states.** A path has just the length that you asked for. It comes from one pass that saw no broken promise, and in which the starts agreed on every state of the path.
- **Its end.** Unless it's empty, it ends in its seed's sample, even if the chain breaks its promises. That's checked on every call. It's proved that the check can only fail on an ordered chain, and that a report is then found.
- **Exactness.** If the chain keeps to its list, its order or its values, as above, a path is never reported. Each of its states after the first is what the update makes of the one before, with that step's numbers. Whichever state the chain starts in, from far enough back, it follows that very path.
- **Reports.** A path of length 0 never fails. Any other fails if its seed's draw does, with a true report of the same step. If the draw gives a sample, only a path of 2 or more can fail, with a true report of the first broken promise in some pass. Or else, on an ordered chain, a pass from further back ends in another state, and the report is of a crossing or a tie that the update really makes at one of the seed's steps, where the lower state was at most the upper one.

Where the proofs stop:

- Stet proves generic code for one type at a time. These are checked for states, and sites' values, that are Int, Text, `List<u8>`, `List<Int>`, one type of named states and one record, and `each_at_most` for those two kinds of list. Another such type takes a line in proofs/states.stet. Floats, Sets and Maps aren't covered, since two of those can be `==` and still differ.
- They're about calls that return or fail. They don't show that a draw ends, or that nothing panics. A few indexes and sums are checked at run time.
- They say nothing of the sample from a checkpoint that was edited or damaged, or that's resumed with another update.
- They don't show that `random`'s numbers are random, or that different seeds give independent samples.

These are only tested:

- **Draws.** That they end, that states can be floats, and what `depth` and `at_most` return.
- **Seeds.** That different seeds share no numbers and give uncorrelated samples, and that only a seed's low 64 bits count.
- **Reports.** How one is printed. Where several would be true, that a failed attempt repeats the very same one, and that a path gives the very one that its draw does.
- **Checkpoints.** Resuming with the states listed in another order, that an older checkpoint reads as version 1, and that the two types of checkpoint can't be read as each other.
- **Refusals.** Which reason is given for refusing a checkpoint or an order, or a chain of sites with several faults.
- **Chains of sites.** That `whole_step` returns the step that samples and paths are proved to follow, and that a listed chain of it draws the same samples. Also the count of undecided sites, a report's `numbers()`, that sites share no numbers, and that the order of the values changes no sample.
- **Paths.** That they end, and that a length of 0 takes no step.

The tests also compare draws and paths with a plain version, and their frequencies with known distributions. Memory use is only measured by hand.
