// The states that led up to a sample, which are found in the same way for each kind of chain.

import ./coupling { Coupling }
import ./past {
  contradicts_sample, ends_in_path, has_no_breach, is_path_report, reports_first_breach,
  settles_on_path,
}
import ./search { Search }
import ./steps { Step }

internal type PathOutcome<State: Owned> =
  | found(List<State>)
  // The path's pass, from `further` back, ended in another state than the draw's, from `depth`.
  // That takes a broken promise that neither pass could see alone.
  | misses_sample(depth: Int, further: Int)

// For the kinds of chain whose paths are proved never to miss their samples.
internal fn PathOutcome.into_path(take self) -> List<State> {
  :found(path) = take self else panic("a path missed its sample")
  path
}

internal fn find_path<Chain: Coupling>(
  chain: Chain,
  seed: i128,
  length: Size,
) -> PathOutcome<Chain.State> fails Chain.Failure {
  claim if succeeds and result is :found(path) {
    path.size == length and (length == 0 or ends_in_path(chain, seed, path))
  }

  claim if succeeds and result is :misses_sample(depth, further) {
    length > 1 and contradicts_sample(chain, seed, depth, further)
  }

  claim if fails report { is_path_report(chain, seed, length, report) }

  if length == 0 { return :found([]) }

  // The ordinary draw comes first, since other passes could miss its report, or find another.
  var search = Search.new(chain, seed)
  sample = search.finish(chain)
  if length == 1 { return :found([sample]) }

  // Starts that agree at the present may still have been apart at the time of the oldest state. So
  // these passes begin `lead` steps before that.
  var lead = search.depth
  loop {
    further = length - 1 + lead
    if path_of_pass(chain, seed, further, length) is some(path) {
      if path.last() != sample { return :misses_sample(search.depth, further) }
      return :found(path)
    }

    lead *= 2
  }
}

// The last `length` states of the pass from `depth`, or none unless its starts agree on them all.
fn path_of_pass<Chain: Coupling>(
  chain: Chain,
  seed: i128,
  depth: Int,
  length: Size,
) -> List<Chain.State>? fails Chain.Failure {
  proved require length <= depth
  claim if succeeds and result is some(path) {
    path.size == length and settles_on_path(chain, seed, depth, path)
  }

  claim if fails report { reports_first_breach(chain, seed, report) }

  var tracked = chain.every_start(), path = List<Chain.State>()
  for steps_left in reverse 0..depth {
    invariant chain.is_tracking(tracked, seed, depth, steps_left)
    invariant has_no_breach(chain, seed, depth, steps_left)
    invariant path.size == max(length - steps_left, 0)
    invariant every at, state in path { chain.settles_on(seed, depth, length - 1 - at, state) }

    tracked = chain.after_step(tracked, Step { seed, steps_ago: steps_left + 1 })
    if steps_left < length { path.push(try chain.agreed_state(tracked)) }
  }

  path
}
