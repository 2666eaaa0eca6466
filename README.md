# perfectsample

This Stet package draws exact samples from a Markov chain. A Markov chain is a random process whose next state depends only on its present one, such as a simple model of the weather, a queue or a magnet. The usual way to see how one behaves in the long run is to run it for a while, and hope that it has forgotten where it started. This package removes that guess. You write one step of the chain, and it gives you a state with exactly the long-run probabilities.

## Your first sample

Run these commands beside this package's folder, `perfectsample`. They make a program and add the package to it.

```sh commands=setup
stet new weather tool empty
cd weather
stet add ../perfectsample local/perfectsample
```

Put this in src/main.stet. The function `tomorrow` is the chain's *update*, which takes a state and some random numbers, and returns the next state.

```stet example=weather
import local/perfectsample { ListedChain }
import random { Rng }

type Weather = sun | rain

fn tomorrow(today: Weather, edit numbers: Rng) -> Weather {
  chance_of_sun = if today == :sun { 0.7 } else { 0.4 }
  if numbers.chance(chance_of_sun) { :sun } else { :rain }
}

fn main() {
  chain = ListedChain(Weather.all, tomorrow)
  var seeds = random.new(2027)
  for _ in 0..5 { Console.print("{chain.draw(seeds.next())}") }
}
```

Then `stet run` prints the weather on five unrelated days:

```text output=weather
sun
rain
rain
sun
sun
```

A seed always gives the same sample, so the program uses a new one for each draw. Before you rely on your samples, read [What can bias a sample](#what-can-bias-a-sample).

## How it works

The method is coupling from the past (Propp and Wilson, 1996). A draw runs the chain from every start, beginning 1 step ago, then 2 steps ago, then 4, and so on. Each of those runs is a *pass*, and how far back it begins is its *depth*. A step gets the same random numbers for every start and in every pass. Once all the starts reach the same state at the present, that state is the sample, since a chain that had been running forever would be there too.

## Three kinds of chain

With each kind of chain you make a promise about your update. If a draw sees you break it, the draw fails with a *report* of what happened, and gives no sample.

| Choose | If | A step costs |
|-|-|-|
| `OrderedChain` | The update keeps an order that has a bottom and a top, as for a queue or a ferromagnet. Prefer this where it applies. | At most two updates. |
| `ListedChain` | There's no such order, but you can list every state, up to a few million. | An update for each start that's still distinct. |
| `SiteChain` | Neither is so, and a state is a value at each of many sites that depend on a few neighbors, as for a hard-core gas, an antiferromagnet or a coloring. | At each site, an update for each combination of its neighbors' possible values. |

### A chain whose states you can list

The weather above is a listed chain. You promise that the update never leaves your list.

### A chain that preserves an order

You give an order of the states, with a bottom and a top, which are its *bounds*. You promise that the update stays within the bounds, and keeps any two states in order when they get the same numbers. You also promise that no two different states *tie*, by each being at most the other. A pass then only has to track the two states that start at the bounds, since every other one stays between them.

```stet example=queue
import local/perfectsample { OrderedChain, at_most }
import random { Rng }

fn queue(waiting: Int, edit numbers: Rng) -> Int {
  if numbers.chance(0.5) { min(waiting + 1, 20) } else { max(waiting - 1, 0) }
}

fn main() {
  chain = OrderedChain(bottom: 0, top: 20, is_at_most: at_most, update: queue)
  Console.print("{chain.draw_path(2027, length: 5)} led up to {chain.draw(2027)}")
}
```

This prints a sample, and the [path](#the-states-that-led-up-to-a-sample) that the queue took to it:

```text output=queue
[0, 1, 0, 1, 0] led up to 0
```

`at_most` orders numbers, `each_at_most` orders lists place by place, and any partial order of your own will do. Keep a grid in one flat list, since `each_at_most` would compare its rows only up to their first difference.

demo/main.stet draws a 32 by 32 Ising magnet in this way. Build it with `stet build demo/main.stet -o tmp/demo`, and run `tmp/demo`, with a seed if you like.

### A chain of sites

You give the values that a site can take, each site's list of neighbors, and one site's update. That takes the site's number, from 0, its neighbors' values in the order that you listed them, and some random numbers, and returns the site's new value. You promise that it gives one of your values for every combination of them, even one that the chain would never reach. A sample lists the values by site.

```stet example=gas
import local/perfectsample { SiteChain }
import random { Rng }

// A hard-core gas, in which no two neighbors both hold a particle.
fn hard_core(_site: Int, neighbors: [Int], edit numbers: Rng) -> Int {
  if numbers.below(2) == 1 and not neighbors.has(1) { 1 } else { 0 }
}

fn main() {
  ring: List<List<Int>> = List.filled_by(30, site => [(site + 29) % 30, (site + 1) % 30])
  chain = SiteChain(values: [0, 1], neighbors: ring, update: hard_core)
  var attempt = chain.start(2027)
  while attempt.run(max_steps: 2) is none {
    Console.print("undecided sites: {attempt.undecided_sites()}")
  }

  Console.print("{attempt.finish()}")
}
```

This runs its draw two steps at a time, and prints:

```text output=gas
undecided sites: 17
undecided sites: 16
undecided sites: 5
undecided sites: 16
undecided sites: 2
undecided sites: 3
undecided sites: 0
[0, 1, 0, 0, 1, 0, 1, 0, 0, 1, 0, 0, 0, 0, 0, 1, 0, 0, 0, 1, 0, 1, 0, 0, 0, 0, 1, 0, 0, 1]
```

A step updates every site once, from 0 upward, and each sees the new values of those before it. A pass begins with every value possible at every site. Updating a site leaves just the values that the update gives for some combination of its neighbors' possible values. The first pass that leaves one value at every site at the present gives the sample. If sites interact strongly, that may never happen, even though the starts do meet. So try a new chain with `run`, as here, and watch `undecided_sites`.

## The states that led up to a sample

On any kind of chain, `chain.draw_path(seed, length)` returns the last `length` states, oldest first and one step apart. The last is the seed's sample. The whole path is drawn exactly, so it shows how the chain moves in the long run. A path has no limit on its time, and can't be paused or saved.

## Pausing and saving a draw

`chain.draw(seed)` runs for as long as it takes. An *attempt* finds the same sample a piece at a time.

| Call | What it does |
|-|-|
| `chain.start(seed)` | Returns an `Attempt`. |
| `attempt.run(max_steps)` | Takes at most that many steps, and returns the sample, or none so far. |
| `attempt.finish()` | Runs until it has the sample. |
| `attempt.depth()` | Says how far back the current pass began. |
| `attempt.undecided_sites()` | For a chain of sites, says how many have more than one possible value just now. |
| `attempt.checkpoint()` | Returns its progress as a `Checkpoint`, or for a chain of sites a `SiteCheckpoint`. That can be written as JSON or bytes if the states can. |
| `chain.resume(checkpoint)` | Carries on from that very step, or fails with `BadCheckpoint`. |

This program saves its progress, so that it can be stopped and run again. It needs `may edit queue.json` among the limits in your package.stet.

```stet example=saving
import io
import json
import local/perfectsample { Checkpoint, OrderedChain, at_most }
import random { Rng }

fn queue(waiting: Int, edit numbers: Rng, capacity: Int) -> Int {
  if numbers.chance(0.5) { min(waiting + 1, capacity) } else { max(waiting - 1, 0) }
}

fn main() -> u8 {
  seed: i128 = 2027
  chain = OrderedChain(bottom: 0, top: 2000, is_at_most: at_most, update: queue(_, _, 2000))
  var attempt = if io.exists("queue.json") {
    saved = json.decode<Checkpoint<Int>>(io.read("queue.json"))
    if saved.seed != seed {
      Log.line("queue.json has an attempt at seed {saved.seed}, so finish that before seed {seed}")
      return 1
    }

    chain.resume(saved)
  } else {
    chain.start(seed)
  }

  loop {
    if attempt.run(max_steps: 1_000_000) is some(waiting) {
      Console.print("{waiting} waiting, found from {attempt.depth()} steps ago")

      // Otherwise the next run would resume this attempt, even with another update.
      io.remove("queue.json")
      return 0
    }

    io.save("queue.json", json.encode(attempt.checkpoint()))
  }
}
```

However often it's stopped, it prints this in the end:

```text output=saving
87 waiting, found from 4194304 steps ago
```

## What can bias a sample

The package can't see every mistake, so these are up to you.

- **Use a different seed for each draw.** Count up, take them from a generator, or space them by any fixed amount, and their samples are unrelated. All of a seed's low 64 bits count and no others do, so seeds that differ by a multiple of 2^64 are the same seed.
- **Resume a slow attempt, and don't swap it for a new seed.** Some states take longer to find than others, so giving up biases your samples. If a checkpoint is refused, start its seed again.
- **The order has to hold for all states.** Each step only compares the current pass's two tracked states, with each other and with the bounds. Two passes are only compared if a path would contradict its sample. Any other breach goes unseen, and biases your samples. So try a small version of your chain as a `ListedChain` too, which should give the same sample for each seed.
- **Different states can't tie.** If two do, as when lists are ordered by their sums, your samples can be biased. A tie between the bottom and the top is refused when you make the chain, and one between a pass's two tracked states is reported. Any other goes unseen, unless it makes a path contradict its sample.
- **Treat equal states alike.** States agree when they're `==`, so an update or an order shouldn't tell 0.0 from -0.0, or depend on the order of a Set. An order that does can also make a path panic.
- **Check a checkpoint's `seed` before you resume it.** `resume` carries on with the seed that was saved, and gives that seed's sample.
- **Resume with the same update, and an intact checkpoint.** Other states, bounds, values or neighbors are refused, and so is a checkpoint that plainly no attempt made. But a checkpoint has no checksum, and `resume` doesn't take the saved steps again. So a changed update can give a wrong sample, and so can an edit or damage that leaves a plausible seed, time or state.
- **Don't give new JSON to a program that was built before checkpoints had versions.** It would skip the `version` field, and give a wrong sample.

The numbers come from `random`'s seeded generator, so samples are as exact as those numbers are random.

## What's proved, and what's only tested

Stet's prover has checked the following for any update that you could write, on six common types of state.

- If your update keeps your promise, the sample is the state that the chain would be in now, wherever it had started, so long as that was long enough ago. The same goes for every state of a path.
- You're only told that you broke your promise if you really did.
- Pausing a draw, saving it and carrying on never changes its sample.

It's only tested that a draw finishes, that different seeds give unrelated samples, that samples come up as often as they should, and that messages print properly. Chains of floats are only tested too. Nothing proves that your own update keeps your promise.

### The proofs in detail

These hold for all three kinds of chain, and proved.stet says where to find each law.

- **Samples.** A sample comes from the first pass in which all the tracked starts reach one state at the present, or which leaves one value at every site. A step's numbers depend only on the seed and how long ago it is, and a site's on those and the site.
- **Exactness.** A chain that keeps its promise is never reported. Starting in any of its states, at that pass's depth or further back, ends in the sample.
- **Reports.** A draw fails at the first step, and site, where what it tracks breaks the promise, and nowhere else. The report has that step, what the update really did there, and a breach that's true of it.
- **Budgets.** `run` takes at most the steps that it's given. If it returns none, it took them all, and they didn't find the sample.
- **Pauses.** A chain accepts its own attempts' checkpoints, up to 2^60 steps back, and carries on from the same step. However often an attempt is paused, saved and resumed, it gives the sample that `draw` does, or a report if `draw` does. A checkpoint reads back unchanged from JSON and from bytes.
- **Refusals.** `resume` only accepts a checkpoint that has version 2, this chain's states, bounds, or values and neighbors, and a time and tracked states that pass the checks in NOTES.md.
- **Making a chain** fails just when its list is empty, its bounds show that its order is wrong, or its sites have one of [four faults](#sites-and-their-neighbors). For sites, the fault and the site that are named are real ones.
- **Paths.** A path has the length that you asked for, and one pass's starts agreed on all of its states. If the chain keeps its promise, it's never reported, each state leads to the next by the update, and every start follows that path from far enough back.
- **A path's end.** Unless it's empty, a path ends in its seed's sample. That's checked on every call. It's proved that the check can only fail on an ordered chain, and that a real crossing or tie is then reported.
- **A path's other reports.** Unless it's empty, a path fails if its draw does, at the same step. Otherwise only a path of 2 or more can fail, at the first broken promise in one of its passes.
- **`each_at_most`** is a partial order, and is true just when two lists have the same size and are in order at every place.

### Where the proofs stop

- Stet proves generic code for one type at a time. The laws are checked for states, and sites' values, that are Int, Text, `List<u8>`, `List<Int>`, one type of named states and one record, and `each_at_most` for those two kinds of list. Another such type takes a line in proofs/states.stet. Floats, Sets and Maps aren't covered, since two of those can be `==` and still differ.
- They're about calls that return or fail. They don't show that a draw ends, or that nothing panics. A few indexes and sums are checked at run time.
- They say nothing of the sample from a checkpoint that was edited or damaged, or that's resumed with another update.
- They don't show that `random`'s numbers are random, or that different seeds give independent samples.

### What's only tested

The tests compare draws and paths with a slow, plain version, and their frequencies with known distributions. They're also the only check that these hold:

- **Draws and paths** end, their states can be floats, and a path of length 0 takes no step. `depth` and `at_most` return what they should.
- **Different seeds** share no numbers and give uncorrelated samples, and just a seed's low 64 bits count.
- **Reports** print as described below. Where several would be true, a failed attempt repeats the very same one, and a path gives the very one that its draw does.
- **Checkpoints** resume with the states listed in another order, an older one reads as version 1, and the two types can't be read as each other.
- **Refusals** give the right reason, for a checkpoint, an order, or a chain of sites with several faults.
- **For a chain of sites,** `whole_step` returns the step that samples and paths are proved to follow, and a listed chain of it draws the same samples. Its count of undecided sites and its reports' `numbers()` are right, its sites share no numbers, and the order of its values changes no sample.

Memory use is only measured by hand.

## The finer rules

### Time and memory

If the starts can't meet, as in a periodic chain, `draw` never returns and `run` keeps returning none. There's no built-in limit, so use `run` if you want a budget. The starts meet soonest if every state uses its numbers in the same way. Each step compares whole states, so on a lattice, update every site in one step.

No random numbers are stored, so memory doesn't grow with the depth, though a path's grows with its length. On one core, a 256 by 256 magnet at temperature 3 takes about 0.2 s, and a list of a million states that meet within six steps about 0.5 s. A 256 by 256 hard-core gas takes about 1.2 s and 25 MB.

### Reports

A listed chain reports `UnlistedState`, which has the `move` that left the list. Each move has its `from` and `to`. An ordered chain reports `OrderBroken`, whose `breach` is one of these:

| Breach | What happened |
|-|-|
| `:crossed(lower, upper)` | Two states were in order, and after these moves they aren't. |
| `:escaped_bottom(move, bottom)` | A move ended in a state that isn't at least the bottom. |
| `:escaped_top(move, top)` | A move ended in a state that isn't at most the top. |
| `:tied(lower, upper)` | The two moves ended in different states, each of which is at most the other. |

Both reports have a `step`, and `step.numbers()` is the generator that the update was given, so you can make the same move again.

A chain of sites reports `UnlistedValue`. That has the `step` and the `site`, the values that the update was `given` and the `value` that it gave. Its `numbers()` is that site's generator.

A function can't pass on the same failure for two types of state, so if it draws from two such chains, catch one of them.

### Printing a report

Printing or logging a report gives its step and its whole states, escaped and on one line. A state that a log line would cut, at 1,000 bytes, is printed in quoted pieces, as in `"Magnet { spins: [0, 0, " "0, 1] }"`.

If Stet warns that it can't show a report, as it does for a refined or distinct list of bytes, make your type of state `Shown`, with a `text` that returns a Text. Only one kind of state stays cut: one that is or holds a `LogLine`, or a type whose `text` returns one. A long text or record in that line is cut before the package sees it. The report's fields still have the state itself.

### Sites and their neighbors

Neighbors needn't be mutual. A site may have none, list itself, or list one twice, which then has the same value in both places. Each site has its own numbers, so an update can draw as many as it likes.

Making the chain fails with `InvalidSites` if it has `:no_values`, `:no_sites`, an `:unknown_neighbor(site, neighbor)`, or `:too_many_combinations(site)`, which means more than 2^20 combinations of values for that site's different neighbors.

`chain.whole_step()` returns the step as an ordinary update of a list with one value for each site. You can run that forward, or give it to a `ListedChain`.

### Paths

The starts have to agree on a path's oldest state, so a path of 2 or more goes further back than `draw` does. It checks those steps too, and can report a broken promise that `draw` never meets. If a broken order would make it end in a state other than its sample, it reports a crossing or a tie between a state of its own pass and one of the draw's. `draw` still gives that seed's sample, but none of the chain's samples can be trusted.

### Checkpoints

A checkpoint has a `version`, which is 2. One that was saved without it reads as version 1, whose seeds gave other random numbers and other samples. So if you store a checkpoint's fields in a format of your own, store `version` too. `resume` refuses another version with `BadCheckpoint.other_version`. You can catch that, and call `chain.start(saved.seed)`. In the saving example, removing queue.json does the same.
