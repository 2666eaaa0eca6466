// An attempt as plain data, so that another process can resume it.

import bytes { Bytes }
import json { Json }

// `tracked` is where `starts` have got to, in a pass that began `depth` steps ago and has
// `steps_left` to go. The random numbers needn't be saved, since the seed gives them again.
pub data Checkpoint<State: Owned> {
  seed: i128,
  depth: Int,
  steps_left: Int,
  starts: List<State>,
  tracked: List<State>,
}

pub Checkpoint<State: Owned + Json> is Json
pub Checkpoint<State: Owned + Bytes<For>> is Bytes

pub type BadCheckpoint = other_starts | impossible_time | impossible_states

BadCheckpoint is Shown {
  fn text(self) -> Text {
    match self {
      :other_starts => "the checkpoint is from a chain with other states or bounds"
      :impossible_time => "no attempt could have the checkpoint's depth and steps left"
      :impossible_states => "no attempt on this chain could have the checkpoint's tracked states"
    }
  }
}
