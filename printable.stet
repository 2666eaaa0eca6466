// How a report prints a state.

import type_parts { Array, Optional }

// Asking a state to be Shown wouldn't do, since a list of bytes, which is the usual lattice, isn't
// Shown by itself. Nor is an optional. This prints those as Stet does when they're in a record.
internal trait Printable { printed(self) -> LogLine uses nothing }

pub List<T: Printable> is Printable {
  fn printed(self) -> LogLine { "[{joined(self)}]" }
}

pub Array<T: Printable, n> is Printable {
  fn printed(self) -> LogLine { "[{joined(self)}]" }
}

pub Optional<T: Printable> is Printable {
  fn printed(self) -> LogLine {
    if self is some(value) { "some({value.printed()})" } else { "none" }
  }
}

// Any other state is printed if it's Shown. `every other` can't name a built-in trait, so this one
// stands for it.
trait AlreadyShown: Shown {}

every other type is AlreadyShown {}

every other AlreadyShown is Printable {
  fn printed(self) -> LogLine { "{self}" }
}

// A package can't append to a LogLine. Joining halves avoids copying the line for each item.
fn joined<T: Printable>(items: [T]) -> LogLine {
  decreases items.size

  match items {
    [] => ""
    [item] => item.printed()
    else => "{joined(items[..items.size / 2])}, {joined(items[items.size / 2..])}"
  }
}
