// The states that led up to a sample, which are found in the same way for each kind of chain.

import ./search { Coupling, Search }
import ./steps { Step }

internal fn find_path<Chain: Coupling>(chain: Chain, seed: i128, length: Size) -> List<Chain.State>
    fails Chain.Failure {
  if length == 0 { return [] }

  // The ordinary draw comes first, since other passes could miss its report, or find another.
  var search = Search.new(chain, seed)
  sample = search.finish(chain)
  if length == 1 { return [sample] }

  // Starts that agree at the present may still have been apart at the time of the oldest state. So
  // these passes begin `lead` steps before that.
  var lead = search.depth
  loop {
    if path_of_pass(chain, seed, length - 1 + lead, length) is some(path) { return path }
    lead *= 2
  }
}

// The last `length` states of the pass from `depth`, or none unless its starts agree on them all.
fn path_of_pass<Chain: Coupling>(
  chain: Chain,
  seed: i128,
  depth: Int,
  length: Size,
) -> List<Chain.State>? fails Chain.Failure {
  var tracked = chain.every_start(), path = List<Chain.State>()
  for steps_left in reverse 0..depth {
    tracked = chain.after_step(tracked, Step { seed, steps_ago: steps_left + 1 })
    if steps_left < length { path.push(try chain.agreed_state(tracked)) }
  }

  path
}
