// Chains whose state is a value at each of many sites, and whose update needs no order. A pass
// tracks the values that are still possible at each site, which is a bounding chain (Huber, 1998).

part combinations, proofs/site_lemmas

import random { Rng }
import ./attempt { Attempt }
import ./checkpoint { BadCheckpoint, Progress, SiteCheckpoint }
import ./coupling { Coupling, HasSites }
import ./past {
  are_unbreached, breach_stays_seen, end_alike, ends_in_breach, ends_in_path, ends_in_sample,
  is_path_report, replayed,
}
import ./path { find_path }
import ./printable { Printable }
import ./resumable { Resumable, is_genuine, is_plausible, is_reachable_depth }
import ./search { Search }
import ./site_past { around, gives, is_possible, is_tried, key_of, left_for, repeats_agree, swept }
import ./site_rule { SiteRule, sweep }
import ./steps { Step, site_numbers }

// Updating a site may take a call of the update for each combination of its neighbors' values.
const max_combinations = 1 << 20

pub type SiteChain<Value: Owned + Copy + Key> {
  values: Choices<Value>,
  pub readonly rule: SiteRule<Value>,
  first_places: List<List<Int>>,  // `first_places_in` each site's neighbors.
} where values.size > 0
  claim @first_places.size == @rule.neighbors.size and every site, neighbors in @rule.neighbors {
    are_first_places(@first_places[site], neighbors)
  }
  claim every neighbors in @rule.neighbors {
    every neighbor in neighbors { 0 <= neighbor < @rule.neighbors.size }
  }

pub type InvalidSites =
  | no_values
  | no_sites
  | unknown_neighbor(site: Int, neighbor: Int)
  | too_many_combinations(site: Int)

InvalidSites is Shown {
  fn text(self) -> Text {
    match self {
      :no_values => "a chain of sites needs at least one value"
      :no_sites => "a chain of sites needs at least one site"
      :unknown_neighbor(site, neighbor) =>
        "site {site} lists {neighbor} as a neighbor, which isn't a site"
      :too_many_combinations(site) =>
        "the neighbors of site {site} have more than {max_combinations} combinations of values"
    }
  }
}

// The update gave a value that isn't listed, when it was given these values of a site's neighbors.
pub data UnlistedValue<Value: Owned> { step: Step, site: Int, given: List<Value>, value: Value }

// Returns the generator that the update was given, so that the call can be made again.
pub fn UnlistedValue.numbers(self) -> Rng { site_numbers(@step.key(), @site) }

UnlistedValue<Value: Owned + Printable> is Shown {
  fn text(self) -> LogLine {
    call: LogLine = "site {@site} was given {@given.printed()}, and gave {@value.printed()}"
    "at {@step}, {call}, which isn't a listed value"
  }
}

// Makes a chain from the values that a site can take, each site's list of neighbors, and an update.
// That's given a site's number and its neighbors' values, in the order that they're listed, and
// returns the site's new value. The order of `values` doesn't matter, and nor do repeats.
pub fn SiteChain.new(
  values: [Value],
  take neighbors: List<List<Int>>,
  take update: fn(Int, List<Value>, edit Rng) -> Value,
) -> SiteChain<Value> fails InvalidSites {
  spec lists = old neighbors
  spec value_count = Set.of(values).size

  claim succeeds
    == (values.size > 0 and lists.size > 0 and are_valid_below(lists.size, lists, value_count))
  claim if fails refusal {
    match refusal {
      :no_values => values.is_empty()
      :no_sites => lists.is_empty()
      :unknown_neighbor(site, neighbor) =>
        lists[site].has(neighbor) and not (0 <= neighbor < lists.size)
      :too_many_combinations(site) => is_too_many(value_count.power(Set.of(lists[site]).size))
    }
  }

  claim if succeeds {
    result.lists_values(values) and result.rule.neighbors == lists
  }

  claim if succeeds { identical(result.rule.update, old update) }

  if values.is_empty() { fail :no_values }
  if neighbors.is_empty() { fail :no_sites }

  distinct = Set.of(values)
  for site, listed in neighbors {
    if listed.first_where(neighbor => not (0 <= neighbor < neighbors.size)) is some(neighbor) {
      fail :unknown_neighbor(site, neighbor)
    }

    if has_too_many_combinations(distinct.size, Set.of(listed).size) {
      fail :too_many_combinations(site)
    }
  }

  first_places = neighbors.map(listed => first_places_in(listed))
  SiteChain { values: Frozen.of(distinct), rule: SiteRule { neighbors, update }, first_places }
}

// Returns a whole step as an ordinary update, to run forward or to give to a listed chain. Its
// state has to have one value for each site.
pub fn SiteChain.whole_step(self) -> fn(List<Value>, edit Rng) -> List<Value> { sweep(_, _, @rule) }

// Returns an exact sample, which has a value for each site. The same seed gives the same sample, so
// use a new one for each draw. This never returns if every pass leaves a site undecided. To limit
// the work, use `start`.
pub fn SiteChain.draw(self, seed: i128) -> List<Value> fails UnlistedValue<Value> {
  claim if succeeds {
    any depth: Int { ends_in_sample(self, seed, depth, result) }
  }

  claim if fails report {
    any depth: Int {
      ends_in_breach(self, seed, depth, report.step.steps_ago)
        and @is_true_report(report, seed, depth, report.step.steps_ago)
    }
  }

  var search = Search.new(self, seed)
  search.finish(self)
}

// Returns the last `length` states, oldest first, which end in the sample that `draw` gives. Unless
// `length` is 0, this gives any report that `draw` would, and like `draw` it may never return.
pub fn SiteChain.draw_path(self, seed: i128, length: Size) -> List<List<Value>>
    fails UnlistedValue<Value> {
  claim if succeeds {
    result.size == length and (length == 0 or ends_in_path(self, seed, result))
  }

  claim if fails report { is_path_report(self, seed, length, report) }

  outcome = find_path(self, seed, length)

  // It can't miss, since a value that's possible in a deeper pass is possible in the draw's too.
  prove outcome is :found(_) by {
    if outcome is :misses_sample(depth, further) { passes_end_alike(self, seed, depth, further) }
  }

  outcome.into_path()
}

// Begins a draw that can be run a few steps at a time.
pub fn SiteChain.start(self, seed: i128) -> Attempt<SiteChain<Value>> {
  claim result.is_drawing(self, seed) and result.steps_taken() == 0

  Attempt.new(self, seed)
}

// Carries on from an attempt's checkpoint. The update has to be the one that the attempt had, which
// can't be checked. No step is taken again, so an edited checkpoint is only refused if it's plain
// that no attempt made it.
pub fn SiteChain.resume(self, saved: SiteCheckpoint<Value>) -> Attempt<SiteChain<Value>>
    fails BadCheckpoint {
  claim if is_genuine(self, saved) and is_reachable_depth(saved.depth) {
    succeeds and result.is_drawing(self, saved.seed)
  }

  claim if succeeds { result.is_at(saved) and is_plausible(self, saved) }

  Attempt.restore(self, saved)
}

pub SiteChain<Value> is HasSites {
  fn undecided_sites(self, tracked: List<Choices<Value>>) -> Int {
    tracked.count(choices => choices.size > 1)
  }
}

pub SiteChain<Value> is Coupling {
  State = List<Value>
  Tracked = List<Choices<Value>>  // Each site's possible values.

  spec fn next_state(self, seed: i128, state: List<Value>, steps_ago: Int) -> List<Value> {
    swept(@rule, key_of(seed, steps_ago), state, state.size)
  }

  spec fn is_start(self, state: List<Value>) -> Bool {
    state.size == @rule.neighbors.size and every value in state { @has_value(value) }
  }

  spec fn is_tracking(
    self,
    tracked: List<Choices<Value>>,
    seed: i128,
    depth: Int,
    steps_left: Int,
  ) -> Bool {
    tracked.size == @rule.neighbors.size and every site, choices in tracked {
      choices.size > 0 and every value: Value {
        choices.has(value) == is_possible(self, seed, depth, steps_left, site, value)
      }
    }
  }

  spec fn keeps_promise(self, seed: i128, depth: Int, steps_left: Int) -> Bool {
    @are_listed_below(@rule.neighbors.size, seed, depth, steps_left)
  }

  spec fn is_true_report(
    self,
    report: UnlistedValue<Value>,
    seed: i128,
    depth: Int,
    steps_left: Int,
  ) -> Bool {
    report.step.seed == seed
      and report.step.steps_ago == steps_left
      and @are_listed_below(report.site, seed, depth, steps_left - 1)
      and is_tried(self, seed, depth, steps_left, report.site, report.given)
      and gives(@rule, key_of(seed, steps_left), report.site, report.given) == some(report.value)
      and not @has_value(report.value)
  }

  fn every_start(self) -> List<Choices<Value>> { List.filled(@rule.neighbors.size, @values) }

  fn after_step(self, tracked: List<Choices<Value>>, step: Step) -> List<Choices<Value>>
      fails UnlistedValue<Value> {
    claim every depth: Int {
      if depth >= step.steps_ago and @is_tracking(tracked, step.seed, depth, step.steps_ago) {
        if fails report {
          @is_true_report(report, step.seed, depth, step.steps_ago)
            and is_possible(self, step.seed, depth, step.steps_ago - 1, report.site, report.value)
        } else {
          succeeds and @has_updated(tracked.size, result, step, depth)
        }
      }
    }

    var possible = copy tracked
    for site in 0..@rule.neighbors.size {
      invariant every depth: Int {
        if depth >= step.steps_ago and @is_tracking(tracked, step.seed, depth, step.steps_ago) {
          @has_updated(site, possible, step, depth)
        }
      }

      prove every depth: Int {
        if depth >= step.steps_ago and @has_updated(site, possible, step, depth) {
          @tries_just_the_possible(site, possible, step, depth)
        }
      }

      possible[site] = @choices_after(possible, step, site)
    }

    possible
  }

  spec fn settles_on(self, seed: i128, depth: Int, steps_left: Int, state: List<Value>) -> Bool {
    state.size == @rule.neighbors.size and every site, settled in state {
      every value: Value {
        is_possible(self, seed, depth, steps_left, site, value) == (value == settled)
      }
    }
  }

  fn agreed_state(self, tracked: List<Choices<Value>>) -> List<Value>? {
    if tracked.any(choices => choices.size != 1) { return none }
    tracked.map(choices => choices.key_at(0))
  }
}

pub SiteChain<Value> is Resumable {
  Saved = SiteCheckpoint<Value>

  spec fn is_described_by(self, saved: SiteCheckpoint<Value>) -> Bool {
    @lists_values(saved.values) and saved.neighbors == @rule.neighbors
  }

  spec fn holds_starts(self, saved: SiteCheckpoint<Value>) -> Bool {
    saved.possible.size == @rule.neighbors.size
      and every values in saved.possible { @lists_values(values) }
  }

  spec fn could_track(self, saved: SiteCheckpoint<Value>) -> Bool {
    saved.possible.size == @rule.neighbors.size and every values in saved.possible {
      values.size > 0 and every value in values { @has_value(value) }
    }
  }

  spec fn holds_tracked(self, saved: SiteCheckpoint<Value>) -> Bool {
    saved.possible.size == @rule.neighbors.size and every site, values in saved.possible {
      values.size > 0 and every value: Value {
        values.has(value)
          == is_possible(self, saved.seed, saved.depth, saved.steps_left, site, value)
      }
    }
  }

  fn checkpoint_of(
    self,
    progress: Progress,
    tracked: List<Choices<Value>>,
  ) -> SiteCheckpoint<Value> {
    possible = tracked.map(choices => choices.keys())
    Progress { version, seed, depth, steps_left } = progress
    SiteCheckpoint {
      version,
      seed,
      depth,
      steps_left,
      values: @values.keys(),
      neighbors: copy @rule.neighbors,
      possible,
    }
  }

  fn recognizes(self, saved: SiteCheckpoint<Value>) -> Bool {
    @has_values(saved.values) and saved.neighbors == @rule.neighbors
  }

  // The values keep the checkpoint's order, and don't take the chain's. That order decides which
  // combination is tried first, and so which one a failed attempt reports.
  fn tracked_in(self, saved: SiteCheckpoint<Value>, has_stepped: Bool) -> List<Choices<Value>>? {
    if saved.possible.size != @rule.neighbors.size { return none }
    if not saved.possible.all(values => @could_leave(values, has_stepped)) { return none }
    saved.possible.map(values => Frozen.of(Set.of(values)))
  }
}

// Whether a pass could leave just these values possible at a site.
fn SiteChain.could_leave(self, values: [Value], has_stepped: Bool) -> Bool {
  if not has_stepped { return @has_values(values) }
  not values.is_empty() and values.all(value => @values.has(value))
}

fn SiteChain.has_values(self, values: [Value]) -> Bool { Set.of(values) == @values.value }

fn has_too_many_combinations(value_count: Size, neighbor_count: Size) -> Bool {
  proved require value_count >= 1
  claim result == is_too_many(value_count.power(neighbor_count))

  var combinations = 1
  for counted in 0..neighbor_count {
    prove value_count.power(counted + 1) <= value_count.power(neighbor_count)
    combinations = combinations.checked_mul(value_count) else return true
    if combinations > max_combinations { return true }
  }

  false
}

// This spells out the limit, and doesn't use `max_combinations`, so that a slip in that constant
// fails a proof.
spec fn is_too_many(combinations: Int) -> Bool { combinations > 1 << 20 }

// Whether the first `count` sites have only sites for neighbors, and few enough of them.
spec fn are_valid_below(count: Int, neighbors: [List<Int>], value_count: Int) -> Bool {
  every site, listed in neighbors {
    if site < count {
      not is_too_many(value_count.power(Set.of(listed).size))
        and every neighbor in listed { 0 <= neighbor < neighbors.size }
    }
  }
}

// What a user promises of a chain of sites: given values that its neighbors could have, the update
// gives a listed value.
internal spec fn keeps_to_values<Value: Owned + Copy + Key>(
  chain: SiteChain<Value>,
  seed: i128,
) -> Bool {
  every site, neighbors in chain.rule.neighbors {
    every given: List<Value>, steps_ago: Int {
      if given.size == neighbors.size
          and repeats_agree(neighbors, given)
          and (every value in given { chain.has_value(value) }) {
        gives(chain.rule, key_of(seed, steps_ago), site, given) is some(value)
          and chain.has_value(value)
      }
    }
  }
}

pub spec fn SiteChain.has_value(self, value: Value) -> Bool { @values.has(value) }

spec fn SiteChain.lists_values(self, values: [Value]) -> Bool {
  every value: Value { values.has(value) == @has_value(value) }
}

// Whether only listed values are possible at the first `count` sites, at this point of a pass.
spec fn SiteChain.are_listed_below(
  self,
  count: Int,
  seed: i128,
  depth: Int,
  steps_left: Int,
) -> Bool {
  every site in 0..count {
    every value: Value {
      if is_possible(self, seed, depth, steps_left, site, value) { @has_value(value) }
    }
  }
}
