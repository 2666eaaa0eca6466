// A slow, plain version of coupling from the past, and chains to try it on. It calls nothing of the
// package's.

import random { Rng }

pub type Update = fn(Int, edit Rng) -> Int

// A step's numbers, as NOTES.md gives them.
pub fn numbers_at(seed: i128, steps_ago: Int) -> Rng {
  var of_seed = random.new(seed), of_step = random.new(steps_ago)
  random.stream(of_seed.next() ^ of_step.next(), steps_ago)
}

pub fn next_state(update: Update, seed: i128, state: Int, steps_ago: Int) -> Int {
  var numbers = numbers_at(seed, steps_ago)
  update(state, edit numbers)
}

// Runs one start from `depth` steps ago to the present.
pub fn present_state(take update: Update, seed: i128, start: Int, depth: Int) -> Int {
  var state = start
  for steps_ago in reverse 1..depth + 1 { state = next_state(update, seed, state, steps_ago) }

  state
}

// Goes back one step at a time, and runs every state separately.
pub fn plain_draw(states: [Int], take update: Update, seed: i128) -> Int {
  var depth = 1
  loop {
    ends = states.map(start => present_state(update, seed, start, depth))
    if ends.all(end => end == ends[0]) { return ends[0] }
    depth += 1
  }
}

// Goes back one step at a time, until every start has the same last `length` states. `step` takes a
// state and how many steps ago it is.
pub fn plain_path<State: Owned + Copy + Equal>(
  starts: [State],
  length: Size,
  step: fn(State, Int) -> State,
) -> List<State> {
  var depth = length
  loop {
    paths = starts.map(start => {
      var states: List<State> = [start]
      for steps_ago in reverse 1..depth + 1 {
        states.push(step(states[states.size - 1], steps_ago))
      }

      copy states.last_items(length)
    })

    if paths.all(path => path == paths[0]) { return paths[0] }
    depth += 1
  }
}

pub fn states_below(count: Size) -> List<Int> { List.filled_by(count, state => state) }

// A generated chain has five states. At each step, a die picks which of its rules moves them.
pub type Small = Int where 0 <= it < 5
pub type Rule = [Small; 5]

// One side of the die sends every state to the same place, so that any rules end in a sample.
pub fn by_rules(state: Int, edit numbers: Rng, rules: [Rule]) -> Int {
  side = numbers.below(8)
  if side == 0 { return numbers.below(5) }
  if rules.is_empty() { state } else { rules[side % rules.size][state] }
}

pub fn order_preserving(rules: [Rule]) -> List<Rule> {
  var sorted = copy rules
  for edit rule in sorted { rule.sort() }
  sorted
}

// States with the same rank tie.
pub fn by_rank(lower: Int, upper: Int, ranks: [Int]) -> Bool { ranks[lower] <= ranks[upper] }

// So do lists with the same sum.
pub fn by_sum(lower: List<Int>, upper: List<Int>) -> Bool { lower.sum() <= upper.sum() }

// By these ranks, 1, 2 and 3 tie, between a bottom of 0 and a top of 4. So do 5 and 6, above the
// top.
pub const tied_middle: List<Int> = [0, 1, 1, 1, 2, 3, 3]

// This spends most of its time in 3, though the bottom and the top usually meet in 1.
pub fn mostly_three(state: Int, edit numbers: Rng) -> Int {
  number = numbers.below(100)
  match state {
    0 => 1
    4 => 2
    3 => if number == 0 { 1 } else { 3 }
    else => if number < 90 { 1 } else { 3 }
  }
}

// These updates use no random numbers, so they do the same for every seed.
pub fn drain(level: Int, edit _numbers: Rng) -> Int { max(level - 1, 0) }
pub fn count_up(state: Int, edit _numbers: Rng) -> Int { state + 1 }
pub fn flip(side: Int, edit _numbers: Rng) -> Int { 1 - side }
pub fn scatter(pair: List<Int>, edit _numbers: Rng) -> List<Int> { [pair[0], 1 - pair[1]] }

// A queue that gains a customer one time in three, and otherwise loses one. In the long run, each
// length is half as likely as the one before.
pub fn queue(waiting: Int, edit numbers: Rng, capacity: Int) -> Int {
  if numbers.below(3) == 0 { min(waiting + 1, capacity) } else { max(waiting - 1, 0) }
}

// A walk on 0 to 20, which stays put where it would leave that range.
pub fn walk(position: Int, edit numbers: Rng) -> Int {
  if numbers.below(2) == 0 { max(position - 1, 0) } else { min(position + 1, 20) }
}

// State 1 always goes to 0, so starts can only meet in 0, though the chain spends a third of its
// time in 1. Stopping when they meet, or replaying with fresh numbers, gets this visibly wrong.
pub fn lopsided(state: Int, edit numbers: Rng) -> Int {
  if state == 0 { numbers.below(2) } else { 0 }
}

// Small budgets pause an attempt at many points in its passes.
pub type Budget = Int where 0 <= it <= 6

// Generated chains usually settle within these lengths, so paths are both shorter and longer than
// their draws' passes.
pub type Length = Int where 1 <= it <= 24

// Pearson's chi-squared statistic, for counts that should be in proportion to the weights.
pub fn chi_squared(counts: [Int], weights: [F64]) -> F64 {
  var total_weight = 0.0, statistic = 0.0
  for weight in weights { total_weight += weight }
  for state, weight in weights {
    expected = F64(counts.sum()) * weight / total_weight
    statistic += (F64(counts[state]) - expected).powi(2) / expected
  }

  statistic
}
