// Trying a site's update on every combination of its neighbors' possible values.

part of sites

// The values that a site may have. Sites can share one, so beginning a pass or a step doesn't take
// longer if there are more values.
internal type Choices<Value: Owned + Key> = Frozen<Set<Value>>

// Returns the values that a site's update gives, in the order that it first gives them.
fn SiteChain.choices_after(
  self,
  possible: [Choices<Value>],
  step: Step,
  site: Size,
) -> Choices<Value> fails UnlistedValue<Value> {
  proved require site < @rule.neighbors.size
  claim if succeeds {
    every value: Value { result.has(value) == @can_give(possible, step, site, value) }
  }

  claim if succeeds {
    every value: Value {
      if result.has(value) { @has_value(value) }
    }
  }

  claim if succeeds and have_choices(possible) { result.size > 0 }
  claim if fails report { @reports_combination(report, possible, step, site) }

  var given = List<Value>(), results = Set<Value>()
  @try_combinations(possible, step, site, edit given, edit results)
  Frozen.of(results)
}

// Adds the update's result for every combination that begins with `given`, and leaves the last of
// them there.
fn SiteChain.try_combinations(
  self,
  possible: [Choices<Value>],
  step: Step,
  site: Size,
  edit given: List<Value>,
  edit results: Set<Value>,
) fails UnlistedValue<Value> {
  proved require @begins_combination(possible, site, given)
  claim if fails report { @reports_combination(report, possible, step, site) }
  claim if succeeds { (old given).is_prefix_of(given) }
  claim if succeeds {
    @only_adds_results(possible, step, site, old results, results)
  }

  claim if succeeds { @has_all_results(possible, step, site, old given, results) }
  claim if succeeds and have_choices(possible) { results.size > 0 }

  neighbors = @rule.neighbors[site]
  for place in given.size..neighbors.size {
    invariant given.size == place and (old given).is_prefix_of(given)
    invariant @begins_combination(possible, site, given) and identical(results, old results)
    invariant every whole: List<Value> {
      if @is_combination(possible, site, whole) and (old given).is_prefix_of(whole) {
        given.is_prefix_of(whole)
      }
    }

    spec prefix = given
    first_place = @first_places[site][place]
    choices = possible[neighbors[place]]
    if first_place < place {
      given.push(given[first_place])
    } else if choices.size == 1 {
      given.push(choices.key_at(0))
    } else {
      for choice in 0..choices.size {
        invariant prefix.is_prefix_of(given)
        invariant every done in 0..choice {
          @has_all_results(possible, step, site, prefix + [choices.key_at(done)], results)
        }

        given.truncate(place)
        given.push(choices.key_at(choice))

        // allow(may-not-terminate): each level takes another undecided neighbor, of at most 20.
        @try_combinations(possible, step, site, edit given, edit results)
      }

      return
    }
  }

  value = @rule.apply(step.key(), site, given)
  if not @values.has(value) { fail UnlistedValue { step, site, given, value } }
  results.put(value)
}

// For each place in a list of neighbors, returns the first place that has the same neighbor.
fn first_places_in(neighbors: [Int]) -> List<Int> {
  claim are_first_places(result, neighbors)

  var seen = Map<Int, Int>(), first_places = List<Int>()
  for place, neighbor in neighbors {
    invariant every done in 0..place { seen.get(neighbors[done]) == first_places[done] }
    invariant every other, first in seen { 0 <= first < place and neighbors[first] == other }

    first_places.push(seen.get_or_insert(neighbor, place))
  }

  first_places
}

spec fn are_first_places(first_places: [Int], neighbors: [Int]) -> Bool {
  first_places.size == neighbors.size and every place, first in first_places {
    0 <= first <= place
      and neighbors[first] == neighbors[place]
      and every earlier in 0..first { neighbors[earlier] != neighbors[place] }
  }
}

spec fn have_choices<Value: Owned + Copy + Key>(possible: [Choices<Value>]) -> Bool {
  every choices in possible { choices.size > 0 }
}

spec fn SiteChain.begins_combination(
  self,
  possible: [Choices<Value>],
  site: Int,
  given: [Value],
) -> Bool {
  neighbors = @rule.neighbors.get(site) else return false
  repeats_agree(neighbors, given) and every place, value in given {
    0 <= neighbors[place] < possible.size and possible[neighbors[place]].has(value)
  }
}

spec fn SiteChain.is_combination(
  self,
  possible: [Choices<Value>],
  site: Int,
  given: [Value],
) -> Bool {
  @begins_combination(possible, site, given) and given.size == @rule.neighbors[site].size
}

spec fn SiteChain.can_give(
  self,
  possible: [Choices<Value>],
  step: Step,
  site: Int,
  value: Value,
) -> Bool {
  any given: List<Value> {
    @is_combination(possible, site, given)
      and gives(@rule, key_of(step.seed, step.steps_ago), site, given) == some(value)
  }
}

// Whether `after` has all of `before`, and otherwise only listed values that a combination gives.
spec fn SiteChain.only_adds_results(
  self,
  possible: [Choices<Value>],
  step: Step,
  site: Int,
  before: Set<Value>,
  after: Set<Value>,
) -> Bool {
  (every value: Value {
    if before.has(value) { after.has(value) }
  })
    and every value: Value {
      if after.has(value) and not before.has(value) {
        @has_value(value) and @can_give(possible, step, site, value)
      }
    }
}

// Whether `results` has what each combination that begins with `prefix` gives.
spec fn SiteChain.has_all_results(
  self,
  possible: [Choices<Value>],
  step: Step,
  site: Int,
  prefix: [Value],
  results: Set<Value>,
) -> Bool {
  every given: List<Value> {
    if @is_combination(possible, site, given) and prefix.is_prefix_of(given) {
      gives(@rule, key_of(step.seed, step.steps_ago), site, given) is some(value)
        and results.has(value)
    }
  }
}

spec fn SiteChain.reports_combination(
  self,
  report: UnlistedValue<Value>,
  possible: [Choices<Value>],
  step: Step,
  site: Int,
) -> Bool {
  report.step == step
    and report.site == site
    and @is_combination(possible, site, report.given)
    and gives(@rule, key_of(step.seed, step.steps_ago), site, report.given) == some(report.value)
    and not @has_value(report.value)
}
