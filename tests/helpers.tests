// Helpers that several test files use. The chains that they share are in model.tests and
// site_model.tests.

import bytes { Bytes }
import json { Json }
import runtime
import sim
import tasks

pub type Format = as_json | as_bytes

// Writes a checkpoint and reads it again, as another process would.
pub fn read_back<Saved: Json + Bytes<bytes.Anywhere> + Owned>(
  saved: Saved,
  format: Format,
) -> Saved {
  decoded = match format {
    :as_json => json.try_decode<Saved>(json.encode(saved))
    :as_bytes => bytes.try_decode<Saved>(bytes.encode(saved))
  }

  decoded else panic("the checkpoint didn't read back")
}

// Returns the message that `call` panics with, or none if it returns.
pub fn panic_of(call: concurrent fn()) -> Text? {
  sim.allow_panics(1)
  tasks.isolated(call) catch _ { return runtime.last_stop()?.message }
  none
}
