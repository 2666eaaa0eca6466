// How a report prints a state.

import type_parts { Array, Optional }

// A LogLine cuts each text, record or variant that's put in it to this size.
const max_logged_bytes = 1000

// Asking a state to be Shown wouldn't do, since a list of bytes, which is the usual lattice, isn't
// Shown by itself. Nor is an optional. This prints those as Stet does when they're in a record.
internal trait Printable { printed(self) -> LogLine uses nothing }

pub List<T: Printable> is Printable {
  fn printed(self) -> LogLine { "[{joined(self)}]" }
}

pub Array<T: Printable, n> is Printable {
  fn printed(self) -> LogLine { "[{joined(self)}]" }
}

pub Optional<T: Printable> is Printable {
  fn printed(self) -> LogLine {
    if self is some(value) { "some({value.printed()})" } else { "none" }
  }
}

pub Frozen<T: Owned + Printable> is Printable {
  fn printed(self) -> LogLine { @value.printed() }
}

pub Box<T: Owned + Printable> is Printable {
  fn printed(self) -> LogLine { @value.printed() }
}

// Any other state is printed if it's Shown. `every other` can't name a built-in trait, so this one
// stands for it.
trait AlreadyShown: Shown {}

every other type is AlreadyShown {}

every other AlreadyShown is Printable {
  fn printed(self) -> LogLine {
    line: LogLine = "{self}"
    if not is_cut(line) { return line }

    // If the two are the same, the state's own `text` made the cut, and there's no more to print.
    whole: Text = "{self}"
    if whole == line.text() { line } else { in_pieces(whole) }
  }
}

// A cut leaves `max_logged_bytes` and three dots between quotes, so it's longer than any whole text
// that ends in dots. A quote or a backslash in the data is always escaped, as in `\x22`.
fn is_cut(line: Str) -> Bool {
  line.split('"').any(part => {
    part.ends_with("...") and part.size - 3 * part.count(`\`) > max_logged_bytes
  })
}

// Quotes and escapes a text in pieces that are too short to be cut, with a space between them.
fn in_pieces(text: Str) -> LogLine {
  decreases text.size
  claim terminates

  if text.size <= max_logged_bytes { return "{text}" }
  half = text.first_bytes(text.size / 2)

  // allow(deep-input): each call halves the text.
  "{in_pieces(half)} {in_pieces(text[half.size..])}"
}

// A package can't append to a LogLine. Joining halves avoids copying the line for each item.
fn joined<T: Printable>(items: [T]) -> LogLine {
  decreases items.size

  match items {
    [] => ""
    [item] => item.printed()
    else => "{joined(items[..items.size / 2])}, {joined(items[items.size / 2..])}"
  }
}
