// An attempt as plain data, so that another process can resume it.

import bytes { Bytes }
import json { Json }

// A checkpoint's states only follow from its seed under the numbers that each step had. So this has
// to be raised if `Step.numbers` or `site_numbers` ever changes.
internal const current_version = 2

// How far an attempt has got. Every kind of checkpoint has these fields.
internal data Progress { version: Int, seed: i128, depth: Int, steps_left: Int }

// What a search reads from a checkpoint of any kind.
internal trait SavedAttempt: Owned { progress(self) -> Progress uses nothing }

// `tracked` is where `starts` have got to, in a pass that began `depth` steps ago and has
// `steps_left` to go. The random numbers needn't be saved, since the seed gives them again.
pub data Checkpoint<State: Owned> {
  version: Int = 1,  // Version 1 didn't save this field.
  seed: i128,
  depth: Int,
  steps_left: Int,
  starts: List<State>,
  tracked: List<State>,
}

pub Checkpoint<State: Owned + Json> is Json
pub Checkpoint<State: Owned + Bytes<For>> is Bytes

pub Checkpoint<State> is SavedAttempt {
  fn progress(self) -> Progress {
    Progress { version: @version, seed: @seed, depth: @depth, steps_left: @steps_left }
  }
}

// A chain of sites' checkpoint. `possible` has the values that each site may have got to. It lacks
// fields that a Checkpoint needs, and the other way round, so neither can be read as the other.
pub data SiteCheckpoint<Value: Owned> {
  version: Int = 1,  // As for a Checkpoint, one that doesn't give its version is refused.
  seed: i128,
  depth: Int,
  steps_left: Int,
  values: List<Value>,
  neighbors: List<List<Int>>,
  possible: List<List<Value>>,
}

pub SiteCheckpoint<Value: Owned + Json> is Json
pub SiteCheckpoint<Value: Owned + Bytes<For>> is Bytes

pub SiteCheckpoint<Value> is SavedAttempt {
  fn progress(self) -> Progress {
    Progress { version: @version, seed: @seed, depth: @depth, steps_left: @steps_left }
  }
}

pub type BadCheckpoint = other_starts | impossible_time | impossible_states | other_version

BadCheckpoint is Shown {
  fn text(self) -> Text {
    match self {
      :other_starts =>
        "the checkpoint is from a chain with other states, bounds, values or neighbors"
      :impossible_time => "no attempt could have the checkpoint's depth and steps left"
      :impossible_states => "no attempt on this chain could have the checkpoint's tracked states"
      :other_version =>
        "the checkpoint is from another version of perfectsample, so start its seed again"
    }
  }
}
