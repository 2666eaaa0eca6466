// Terms that tie the values that a step tracks to those that are really possible.

part of sites

// Whether `possible` is right after a step has updated its first `count` sites, with no report.
spec fn SiteChain.has_updated(
  self,
  count: Int,
  possible: [Choices<Value>],
  step: Step,
  depth: Int,
) -> Bool {
  possible.size == @rule.neighbors.size
    and have_choices(possible)
    and @are_listed_below(count, step.seed, depth, step.steps_ago - 1)
    and every site, choices in possible {
      every value: Value {
        choices.has(value)
          == is_possible(self, step.seed, depth, left_for(site, count, step.steps_ago), site, value)
      }
    }
}

spec fn SiteChain.tries_just_the_possible(
  self,
  site: Int,
  possible: [Choices<Value>],
  step: Step,
  depth: Int,
) -> Bool {
  (every given: List<Value> {
    @is_combination(possible, site, given)
      == is_tried(self, step.seed, depth, step.steps_ago, site, given)
  })
    and every value: Value {
      @can_give(possible, step, site, value)
        == is_possible(self, step.seed, depth, step.steps_ago - 1, site, value)
    }
}
