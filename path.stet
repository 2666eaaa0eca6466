// The states that led up to a sample, which are found in the same way for each kind of chain.

import ./past { ends_in_path, has_no_breach, is_path_report, reports_first_breach, settles_on_path }
import ./search { Coupling, Search }
import ./steps { Step }

internal fn find_path<Chain: Coupling>(chain: Chain, seed: i128, length: Size) -> List<Chain.State>
    fails Chain.Failure {
  claim if succeeds {
    result.size == length and (length == 0 or ends_in_path(chain, seed, result))
  }

  claim if fails report { is_path_report(chain, seed, length, report) }

  if length == 0 { return [] }

  // The ordinary draw comes first, since other passes could miss its report, or find another.
  var search = Search.new(chain, seed)
  sample = search.finish(chain)
  if length == 1 { return [sample] }

  // Starts that agree at the present may still have been apart at the time of the oldest state. So
  // these passes begin `lead` steps before that.
  var lead = search.depth
  loop {
    further = length - 1 + lead
    if path_of_pass(chain, seed, further, length) is some(path) {
      if path.last() == sample { return path }

      // The two passes can only disagree if a promise was broken that neither could see alone.
      chain.compare_passes(seed, search.depth, further)

      // This shows that the caller always gets a report, and not the panic.
      prove false
      panic("the chain's order tells equal states apart")
    }

    lead *= 2
  }
}

// The last `length` states of the pass from `depth`, or none unless its starts agree on them all.
fn path_of_pass<Chain: Coupling>(
  chain: Chain,
  seed: i128,
  depth: Int,
  length: Size,
) -> List<Chain.State>? fails Chain.Failure {
  proved require length <= depth
  claim if succeeds and result is some(path) {
    path.size == length and settles_on_path(chain, seed, depth, path)
  }

  claim if fails report { reports_first_breach(chain, seed, report) }

  var tracked = chain.every_start(), path = List<Chain.State>()
  for steps_left in reverse 0..depth {
    invariant chain.is_tracking(tracked, seed, depth, steps_left)
    invariant has_no_breach(chain, seed, depth, steps_left)
    invariant path.size == max(length - steps_left, 0)
    invariant every at, state in path { chain.settles_on(seed, depth, length - 1 - at, state) }

    tracked = chain.after_step(tracked, Step { seed, steps_ago: steps_left + 1 })
    if steps_left < length { path.push(try chain.agreed_state(tracked)) }
  }

  path
}
