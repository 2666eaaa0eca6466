// Printing a report gives its step and all of its states. test/installed.sh runs this file against
// an installed copy too.

import perfectsample {
  ListedChain, Move, OrderBroken, OrderedChain, Step, UnlistedState, UnlistedValue, each_at_most,
}
import random { Rng }

// A state as Stet prints it when it's a part of something. That covers bytes and optionals.
fn part_of(list_of_one: LogLine) -> Text { list_of_one.text().trim_prefix("[").trim_suffix("]") }

// Whether the message has all of these, in this order.
fn mentions(message: Str, pieces: [Text]) -> Bool {
  var rest = message
  for piece in pieces { rest = rest.cut_text(piece).1 else return false }

  true
}

test "each kind of breach is printed with its step and its lattices" (
  step: Step,
  lower: Move<List<u8>>,
  upper: Move<List<u8>>,
  bound: List<u8>,
) {
  (from, to) = (part_of("{[lower.from]}"), part_of("{[lower.to]}"))
  crossed = OrderBroken { step, breach: :crossed(lower, upper) }
  upper_states = [part_of("{[upper.from]}"), part_of("{[upper.to]}")]
  expect mentions("{crossed}", ["{step}", from, to, upper_states[0], upper_states[1]])

  tied = OrderBroken { step, breach: :tied(lower, upper) }
  expect mentions("{tied}", ["{step}", from, to, upper_states[0], upper_states[1]])

  below = OrderBroken { step, breach: :escaped_bottom(lower, bound) }
  expect mentions("{below}", ["{step}", from, to, part_of("{[bound]}")])

  above = OrderBroken { step, breach: :escaped_top(lower, bound) }
  expect mentions("{above}", ["{step}", from, to, part_of("{[bound]}")])

  // A caller can print the parts too.
  expect mentions("{crossed.breach}", [from, to]) and mentions("{lower}", [from, to])
}

type Weather = sun | cloud | rain
data Shop { name: Text, shelves: List<u8> }

test "an unlisted state is printed, whatever kind of state it is" (
  step: Step,
  number: Move<Int>,
  named: Move<Weather>,
  numbers: Move<List<Int>>,
  array: Move<[u8; 3]>,
  grid: Move<List<List<u8>>>,
  optional: Move<Int?>,
  places: Move<List<Weather?>>,
  shop: Move<Shop>,
) {
  reports: List<(LogLine, LogLine, LogLine)> = [
    ("{UnlistedState { step, move: number }}", "{[number.from]}", "{[number.to]}"),
    ("{UnlistedState { step, move: named }}", "{[named.from]}", "{[named.to]}"),
    ("{UnlistedState { step, move: numbers }}", "{[numbers.from]}", "{[numbers.to]}"),
    ("{UnlistedState { step, move: array }}", "{[array.from]}", "{[array.to]}"),
    ("{UnlistedState { step, move: grid }}", "{[grid.from]}", "{[grid.to]}"),
    ("{UnlistedState { step, move: optional }}", "{[optional.from]}", "{[optional.to]}"),
    ("{UnlistedState { step, move: places }}", "{[places.from]}", "{[places.to]}"),
    ("{UnlistedState { step, move: shop }}", "{[shop.from]}", "{[shop.to]}"),
  ]

  for (message, from, to) in reports {
    expect mentions(message.text(), ["{step}", part_of(from), part_of(to)])
  }
}

test "texts are quoted, so that different states don't print alike" {
  step = Step { seed: 7, steps_ago: 3 }
  word = UnlistedState<Text> { step, move: Move { from: "", to: "sun\nrain" } }
  expect mentions("{word}", [`""`, `"sun\x0arain"`])

  words = UnlistedState<List<Text>> { step, move: Move { from: ["a, b"], to: ["a", "b"] } }
  expect mentions("{words}", [`["a, b"]`, `["a", "b"]`])
}

test "a report says what went wrong" {
  step = Step { seed: 7, steps_ago: 3 }
  at = "at Step \{ seed: 7, steps_ago: 3 }, the update"
  (up, down) = (Move { from: 1, to: 8 }, Move { from: 6, to: 2 })
  expect "{UnlistedState { step, move: up }}" == "{at} went from 1 to 8, which isn't a listed state"
  expect "{OrderBroken { step, breach: :crossed(up, down) }}"
    == "{at} broke the order: the lower state went from 1 to 8, and the upper one from 6 to 2"
  expect "{OrderBroken { step, breach: :escaped_bottom(down, 3) }}"
    == "{at} went from 6 to 2, which isn't at least the bottom, 3"
  expect "{OrderBroken { step, breach: :escaped_top(up, 7) }}"
    == "{at} went from 1 to 8, which isn't at most the top, 7"

  tie = "at Step \{ seed: 7, steps_ago: 3 }, two different states tie"
  expect "{OrderBroken { step, breach: :tied(up, down) }}"
    == "{tie}: the lower state went from 1 to 8, and the upper one from 6 to 2"
}

test "a 256 by 256 lattice is printed whole" {
  var to = List.filled(256 * 256, u8(0))
  to[to.size - 1] = 9
  message = "{Move { from: List.filled(256 * 256, u8(1)), to }}"
  expect message.count("1") == 256 * 256 and message.ends_with(", 0, 9]")
}

test "an unlisted value is printed with its step, its site and what that was given" {
  step = Step { seed: 7, steps_ago: 3 }
  expect "{UnlistedValue<u8> { step, site: 5, given: [2, 1], value: 4 }}"
    == "at {step}, site 5 was given [2, 1], and gave 4, which isn't a listed value"

  words = UnlistedValue<Text> { step, site: 5, given: ["a, b"], value: "" }
  expect mentions("{words}", [`["a, b"]`, `""`])

  named = UnlistedValue<Weather?> { step, site: 5, given: [none], value: :rain }
  expect mentions("{named}", ["[none]", "rain"])

  lists = UnlistedValue<List<u8>> { step, site: 5, given: [], value: [1, 2] }
  expect mentions("{lists}", ["[]", "[1, 2]"])
}

data Magnet { spins: List<u8> }

fn by_spins(lower: Magnet, upper: Magnet) -> Bool { each_at_most(lower.spins, upper.spins) }

fn flip_last(magnet: Magnet, edit _numbers: Rng) -> Magnet {
  Magnet { spins: magnet.spins[..1023] + [1 - magnet.spins[1023]] }
}

test "a crossing at the last of a record's 1,024 spins is printed" {
  zeros = List.filled(1023, u8(0))
  (bottom, top) = (Magnet { spins: zeros + [0] }, Magnet { spins: zeros + [1] })
  chain = OrderedChain(bottom, top, by_spins, flip_last)
  message = "{chain.draw(1)}" catch report { "{report}" }
  lists = message.split('[').list()[1..].map(rest => rest.cut(']').0)
  expect lists.map(spins => spins.bytes.filter(byte => byte.is_digit()).map(digit => digit - '0'))
    == [bottom.spins, top.spins, top.spins, bottom.spins]
}

fn add_z(word: Text, edit _numbers: Rng) -> Text { word + "z" }

test "a text of 1,500 letters is printed whole, on one line" {
  chain = ListedChain(["q".repeat(1500)], add_z)
  message = chain.draw(1) catch report { "{report}" }
  expect (message.count("q"), message.count("z"), message.count("\n")) == (3000, 1, 0)
}
