// Trying a site's update on every combination of its neighbors' possible values.

part of sites

// The values that a site may have. Sites can share one, so beginning a pass or a step doesn't take
// longer if there are more values.
internal type Choices<Value: Owned + Key> = Frozen<Set<Value>>

// Returns the values that a site's update gives, in the order that it first gives them.
fn SiteChain.choices_after(
  self,
  possible: [Choices<Value>],
  step: Step,
  site: Int,
) -> Choices<Value> fails UnlistedValue<Value> {
  var given = List<Value>(), results = Set<Value>()
  @try_combinations(possible, step, site, edit given, edit results)
  Frozen.of(results)
}

// Adds the update's result for every combination that begins with `given`, and leaves the last of
// them there. It only recurses for each different neighbor that's undecided, so at most 20 deep.
fn SiteChain.try_combinations(
  self,
  possible: [Choices<Value>],
  step: Step,
  site: Int,
  edit given: List<Value>,
  edit results: Set<Value>,
) fails UnlistedValue<Value> {
  neighbors = @rule.neighbors[site]
  for place in given.size..neighbors.size {
    first_place = @first_places[site][place]
    choices = possible[neighbors[place]]
    if first_place < place {
      given.push(given[first_place])
    } else if choices.size == 1 {
      given.push(choices.key_at(0))
    } else {
      for choice in 0..choices.size {
        given.truncate(place)
        given.push(choices.key_at(choice))
        @try_combinations(possible, step, site, edit given, edit results)
      }

      return
    }
  }

  value = @rule.apply(step.key(), site, given)
  if not @values.has(value) { fail UnlistedValue { step, site, given, value } }
  results.put(value)
}

// For each place in a list of neighbors, returns the first place that has the same neighbor.
fn first_places_in(neighbors: [Int]) -> List<Int> {
  var seen = Map<Int, Int>(), first_places = List<Int>()
  for place, neighbor in neighbors { first_places.push(seen.get_or_insert(neighbor, place)) }

  first_places
}
