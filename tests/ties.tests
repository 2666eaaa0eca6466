// Orders in which different states are each at most the other.

import perfectsample { Move, OrderBroken, OrderedChain, Step }
import random { Rng }
import ./model { by_rank, by_sum, mostly_three, scatter, tied_middle }

fn by_table(state: Int, edit _numbers: Rng, next: [Int]) -> Int { next[state] }

test "tracked states that tie are reported" (seed: i128) {
  chain = OrderedChain(0, 4, by_rank(_, _, tied_middle), mostly_three)
  expect chain.draw(seed) fails OrderBroken {
    step: Step { steps_ago: 1, .. },
    breach: :tied(Move { from: 0, to: 1 }, Move { from: 4, to: 2 }),
  }
}

test "a tie in a later pass is reported at its step, and again by each further run" {
  ranks: List<Int> = [0, 1, 2, 2, 4, 5]
  next: List<Int> = [1, 2, 2, 2, 3, 4]
  var attempt = OrderedChain(0, 5, by_rank(_, _, ranks), by_table(_, _, next)).start(7)
  expect attempt.run(2) is none
  for budget in [1, 1, 99] {
    expect attempt.run(budget) fails OrderBroken {
      step: Step { seed: 7, steps_ago: 1 },
      breach: :tied(Move { from: 1, to: 2 }, Move { from: 4, to: 3 }),
    }
  }
}

test "an attempt that has found a tie resumes, and reports it again" {
  chain = OrderedChain<List<Int>>([0, 0], [1, 1], by_sum, scatter)
  var attempt = chain.start(7)
  for _ in 0..2 {
    expect attempt.finish() fails OrderBroken {
      breach: :tied(Move { from: [0, 0], to: [0, 1] }, Move { from: [1, 1], to: [1, 0] }),
      ..,
    }

    attempt = chain.resume(attempt.checkpoint())
  }
}

test "leaving the bounds is what's reported when a step also ties" {
  next: List<Int> = [5, 5, 5, 5, 6]
  chain = OrderedChain(0, 4, by_rank(_, _, tied_middle), by_table(_, _, next))
  expect chain.draw(1) fails OrderBroken { breach: :escaped_top(_, 4), .. }
}

test "starts that meet in a state aren't reported because it ties with others" {
  chain = OrderedChain(0, 4, by_rank(_, _, tied_middle), by_table(_, _, List.filled(7, 2)))
  expect chain.draw(1) == 2
}
