// Generated chains that needn't keep their promises, against a plain search for the first breach.

import perfectsample { ListedChain, OrderedChain, at_most }
import ./model { Rule, Update, by_rank, by_rules, numbers_at, order_preserving }

type Outcome = sample(Int) | breach(steps_ago: Int)

// Returns how a draw ends, and the depth of its last pass.
fn plain_outcome(
  starts: [Int],
  take update: Update,
  seed: i128,
  is_promised: fn([Int]) -> Bool,
) -> (Outcome, Int) {
  var depth = 1
  loop {
    var states = copy starts
    for steps_ago in reverse 1..depth + 1 {
      for edit state in states {
        var numbers = numbers_at(seed, steps_ago)
        state = update(state, edit numbers)
      }

      if not is_promised(states) { return (:breach(steps_ago), depth) }
    }

    if states.all(state => state == states[0]) { return (:sample(states[0]), depth) }
    depth *= 2
  }
}

test "an ordered draw ends at its first breach or agreement" (rules: List<Rule>, seed: i128) {
  (bottom, top) = each((0, 4), (1, 4), (0, 3))
  update = by_rules(_, _, rules)
  var attempt = OrderedChain(bottom, top, at_most, update).start(seed)
  outcome = Outcome.sample(attempt.finish()) catch report { Outcome.breach(report.step.steps_ago) }
  expect (outcome, attempt.depth())
    == plain_outcome([bottom, top], update, seed, ends => bottom <= ends[0] <= ends[1] <= top)
}

type MiddleRank = Int where 1 <= it <= 3

test "a tie is a breach too, whichever states tie" (
  rules: List<Rule>,
  middle: [MiddleRank; 3],
  seed: i128,
) {
  ranks: List<Int> = [0, middle[0], middle[1], middle[2], 4]
  update = by_rules(_, _, each(rules, order_preserving(rules)))
  var attempt = OrderedChain(0, 4, by_rank(_, _, ranks), update).start(seed)
  outcome = Outcome.sample(attempt.finish()) catch report { Outcome.breach(report.step.steps_ago) }
  expected = plain_outcome([0, 4], update, seed, ends => {
    ends[0] == ends[1] or ranks[ends[0]] < ranks[ends[1]]
  })

  expect (outcome, attempt.depth()) == expected
}

test "a listed draw ends at its first breach or agreement" (rules: List<Rule>, seed: i128) {
  missing = each(0..5)
  listed = [0, 1, 2, 3, 4].filter(state => state != missing)
  update = by_rules(_, _, rules)
  var attempt = ListedChain(listed, update).start(seed)
  outcome = Outcome.sample(attempt.finish()) catch report { Outcome.breach(report.step.steps_ago) }
  expect (outcome, attempt.depth())
    == plain_outcome(listed, update, seed, states => not states.has(missing))
}
