// Every lemma about listed chains. The first ones are for listed.stet's own claims, and tie the
// tracked positions to where the starts really are. Those that require `is_complete` are for
// listed_laws.stet.

part of listed

proof fn begins_tracking<State: Owned + Copy + Key>(
  chain: ListedChain<State>,
  tracked: List<Int>,
  seed: i128,
  depth: Int,
) {
  require tracked.size == chain.states.size, every at, position in tracked { position == at }
  claim chain.is_tracking(tracked, seed, depth, depth)

  prove every start: State {
    if chain.states.position(start) is some(at) { tracked[at] == at }
  }
}

proof fn keeps_tracking<State: Owned + Copy + Key>(
  chain: ListedChain<State>,
  tracked: List<Int>,
  next: List<Int>,
  step: Step,
  depth: Int,
) {
  require depth >= step.steps_ago, chain.is_tracking(tracked, step.seed, depth, step.steps_ago)
  require chain.leads_to(tracked, next, step), next.all_distinct(position => position)
  claim chain.is_tracking(next, step.seed, depth, step.steps_ago - 1)

  prove every start: State {
    identical(
      replayed(chain, step.seed, start, depth, step.steps_ago - 1),
      chain.next_state(
        step.seed,
        replayed(chain, step.seed, start, depth, step.steps_ago),
        step.steps_ago,
      ),
    )
  }
}

proof fn checks_just_the_starts<State: Owned + Copy + Key>(
  chain: ListedChain<State>,
  tracked: List<Int>,
  step: Step,
  depth: Int,
) {
  require depth >= step.steps_ago, chain.is_tracking(tracked, step.seed, depth, step.steps_ago)
  claim chain.stays_in_list(tracked, step)
    == chain.keeps_promise(step.seed, depth, step.steps_ago - 1)

  prove every from: State {
    if chain.tracks(tracked, from) {
      any start: State {
        chain.is_start(start)
          and identical(replayed(chain, step.seed, start, depth, step.steps_ago), from)
      }
    }
  }

  prove every start: State {
    identical(
      replayed(chain, step.seed, start, depth, step.steps_ago - 1),
      chain.next_state(
        step.seed,
        replayed(chain, step.seed, start, depth, step.steps_ago),
        step.steps_ago,
      ),
    )
  }
}

proof fn passes_end_alike<State: Owned + Copy + Key>(
  chain: ListedChain<State>,
  seed: i128,
  depth: Int,
  further: Int,
) {
  require are_unbreached(chain, seed, depth, further)
  claim end_alike(chain, seed, depth, further)

  breach_stays_seen(chain, seed, further, depth, 0)
  passes_through(chain, seed, chain.any_start(), further, depth, 0)
}

internal proof fn complete_list_keeps_promise<State: Owned + Copy + Key>(
  chain: ListedChain<State>,
  seed: i128,
  depth: Int,
  steps_left: Int,
) {
  require is_complete(chain, seed)
  claim chain.keeps_promise(seed, depth, steps_left)

  prove every start: State {
    if chain.is_start(start) {
      chain.is_start(replayed(chain, seed, start, depth, steps_left))
    }
  } by {
    stays_listed(chain, seed, start, depth, steps_left)
  }
}

internal proof fn stays_listed<State: Owned + Copy + Key>(
  chain: ListedChain<State>,
  seed: i128,
  start: State,
  depth: Int,
  steps_left: Int,
) {
  require is_complete(chain, seed), chain.is_start(start)
  decreases depth - steps_left
  claim chain.is_start(replayed(chain, seed, start, depth, steps_left))

  if steps_left < depth { stays_listed(chain, seed, start, depth, steps_left + 1) }
}
