// Printing a report gives its step and all of its states. test/installed.sh runs this file against
// an installed copy too, so it can't import the other tests' helpers.

import perfectsample {
  ListedChain, Move, OrderBroken, OrderedChain, Step, UnlistedState, UnlistedValue, each_at_most,
}
import random { Rng }

// A state as Stet prints it when it's a part of something. That covers bytes and optionals.
fn part_of(list_of_one: LogLine) -> Text { list_of_one.text().trim_prefix("[").trim_suffix("]") }

// Whether the message has all of these, in this order.
fn mentions(message: Str, pieces: [Text]) -> Bool {
  var rest = message
  for piece in pieces { rest = rest.cut_text(piece).1 else return false }

  true
}

test "each kind of breach is printed with its step and its lattices" (
  step: Step,
  lower: Move<List<u8>>,
  upper: Move<List<u8>>,
  bound: List<u8>,
) {
  (from, to) = (part_of("{[lower.from]}"), part_of("{[lower.to]}"))
  crossed = OrderBroken { step, breach: :crossed(lower, upper) }
  upper_states = [part_of("{[upper.from]}"), part_of("{[upper.to]}")]
  expect mentions("{crossed}", ["{step}", from, to, upper_states[0], upper_states[1]])

  tied = OrderBroken { step, breach: :tied(lower, upper) }
  expect mentions("{tied}", ["{step}", from, to, upper_states[0], upper_states[1]])

  below = OrderBroken { step, breach: :escaped_bottom(lower, bound) }
  expect mentions("{below}", ["{step}", from, to, part_of("{[bound]}")])

  above = OrderBroken { step, breach: :escaped_top(lower, bound) }
  expect mentions("{above}", ["{step}", from, to, part_of("{[bound]}")])

  // A caller can print the parts too.
  expect mentions("{crossed.breach}", [from, to]) and mentions("{lower}", [from, to])
}

type Weather = sun | cloud | rain
data Shop { name: Text, shelves: List<u8> }

test "an unlisted state is printed, whatever kind of state it is" (
  step: Step,
  number: Move<Int>,
  named: Move<Weather>,
  numbers: Move<List<Int>>,
  array: Move<[u8; 3]>,
  grid: Move<List<List<u8>>>,
  optional: Move<Int?>,
  places: Move<List<Weather?>>,
  shop: Move<Shop>,
) {
  reports: List<(LogLine, LogLine, LogLine)> = [
    ("{UnlistedState { step, move: number }}", "{[number.from]}", "{[number.to]}"),
    ("{UnlistedState { step, move: named }}", "{[named.from]}", "{[named.to]}"),
    ("{UnlistedState { step, move: numbers }}", "{[numbers.from]}", "{[numbers.to]}"),
    ("{UnlistedState { step, move: array }}", "{[array.from]}", "{[array.to]}"),
    ("{UnlistedState { step, move: grid }}", "{[grid.from]}", "{[grid.to]}"),
    ("{UnlistedState { step, move: optional }}", "{[optional.from]}", "{[optional.to]}"),
    ("{UnlistedState { step, move: places }}", "{[places.from]}", "{[places.to]}"),
  ]

  for (message, from, to) in reports {
    expect mentions(message.text(), ["{step}", part_of(from), part_of(to)])
  }

  // A record can be too large for a log, which then puts it in quotes.
  of_shop = "{UnlistedState { step, move: shop }}"
  logged = [part_of("{[shop.from]}"), part_of("{[shop.to]}")]
  expect mentions(of_shop, ["{step}"] + logged.filter(state => state.starts_with("Shop")))
  for at, state in [shop.from, shop.to] {
    if not logged[at].starts_with("Shop") { expect unescaped(of_shop).contains("{state}") }
  }
}

test "texts are quoted, so that different states don't print alike" {
  step = Step { seed: 7, steps_ago: 3 }
  word = UnlistedState<Text> { step, move: Move { from: "", to: "sun\nrain" } }
  expect mentions("{word}", [`""`, `"sun\x0arain"`])

  words = UnlistedState<List<Text>> { step, move: Move { from: ["a, b"], to: ["a", "b"] } }
  expect mentions("{words}", [`["a, b"]`, `["a", "b"]`])
}

test "a report says what went wrong" {
  step = Step { seed: 7, steps_ago: 3 }
  at = "at Step \{ seed: 7, steps_ago: 3 }, the update"
  (up, down) = (Move { from: 1, to: 8 }, Move { from: 6, to: 2 })
  expect "{UnlistedState { step, move: up }}" == "{at} went from 1 to 8, which isn't a listed state"
  expect "{OrderBroken { step, breach: :crossed(up, down) }}"
    == "{at} broke the order: the lower state went from 1 to 8, and the upper one from 6 to 2"
  expect "{OrderBroken { step, breach: :escaped_bottom(down, 3) }}"
    == "{at} went from 6 to 2, which isn't at least the bottom, 3"
  expect "{OrderBroken { step, breach: :escaped_top(up, 7) }}"
    == "{at} went from 1 to 8, which isn't at most the top, 7"

  tie = "at Step \{ seed: 7, steps_ago: 3 }, two different states tie"
  expect "{OrderBroken { step, breach: :tied(up, down) }}"
    == "{tie}: the lower state went from 1 to 8, and the upper one from 6 to 2"
}

test "a 256 by 256 lattice is printed whole" {
  var to = List.filled(256 * 256, u8(0))
  to[to.size - 1] = 9
  message = "{Move { from: List.filled(256 * 256, u8(1)), to }}"
  expect message.count("1") == 256 * 256 and message.ends_with(", 0, 9]")
}

test "an unlisted value is printed with its step, its site and what that was given" {
  step = Step { seed: 7, steps_ago: 3 }
  expect "{UnlistedValue<u8> { step, site: 5, given: [2, 1], value: 4 }}"
    == "at {step}, site 5 was given [2, 1], and gave 4, which isn't a listed value"

  words = UnlistedValue<Text> { step, site: 5, given: ["a, b"], value: "" }
  expect mentions("{words}", [`["a, b"]`, `""`])

  named = UnlistedValue<Weather?> { step, site: 5, given: [none], value: :rain }
  expect mentions("{named}", ["[none]", "rain"])

  lists = UnlistedValue<List<u8>> { step, site: 5, given: [], value: [1, 2] }
  expect mentions("{lists}", ["[]", "[1, 2]"])
}

data Magnet { spins: List<u8> }

fn by_spins(lower: Magnet, upper: Magnet) -> Bool { each_at_most(lower.spins, upper.spins) }

fn flip_last(magnet: Magnet, edit _numbers: Rng) -> Magnet {
  Magnet { spins: magnet.spins[..1023] + [1 - magnet.spins[1023]] }
}

test "a crossing at the last of a record's 1,024 spins is printed" {
  zeros = List.filled(1023, u8(0))
  (bottom, top) = (Magnet { spins: zeros + [0] }, Magnet { spins: zeros + [1] })
  chain = OrderedChain(bottom, top, by_spins, flip_last)
  message = "{chain.draw(1)}" catch report { "{report}" }
  lists = message.split('[').list()[1..].map(rest => rest.cut(']').0)
  expect lists.map(spins => spins.bytes.filter(byte => byte.is_digit()).map(digit => digit - '0'))
    == [bottom.spins, top.spins, top.spins, bottom.spins]
}

fn add_z(word: Text, edit _numbers: Rng) -> Text { word + "z" }

test "a text of 1,500 letters is printed whole, on one line" {
  chain = ListedChain(["q".repeat(1500)], add_z)
  message = chain.draw(1) catch report { "{report}" }
  expect (message.count("q"), message.count("z"), message.count("\n")) == (3000, 1, 0)
}

fn to_z(_word: Text, edit _numbers: Rng) -> Text { "z" }

// How many letters are in each quoted piece of a report on a state of `count` letters.
fn piece_lengths(letter: Str, count: Size) -> List<Int> {
  chain = ListedChain([letter.repeat(count)], to_z)
  message = chain.draw(1) catch report { "{report}" }
  message.split('"').filter(piece => piece.starts_with(letter)).map(piece => piece.char_count())
}

test "a text is halved, between characters, until each piece has at most 1,000 bytes" {
  expect piece_lengths("q", 1000) == [1000]
  expect piece_lengths("q", 1001) == [500, 501]
  expect piece_lengths("q", 2500) == [625, 625, 625, 625]
  expect piece_lengths("é", 501) == [250, 251]
}

// What a line's quoted pieces hold, with their escapes undone.
fn unescaped(line: Str) -> List<u8> {
  var held = List<u8>()
  for at, piece in line.split('"').list() {
    if at % 2 == 0 { continue }
    parts = piece.split('\\').list()
    held.extend(parts[0])
    for part in parts[1..] {
      held.push(u8(part[1..3].parse_digits(16) else panic("an unknown escape")))
      held.extend(part[3..])
    }
  }

  held
}

// Whether a move from a state to itself prints it as a log does, if that's whole, and otherwise has
// all of its text, escaped.
fn prints_whole(move: LogLine, logged: LogLine, text: Text, fits: Bool) -> Bool {
  if fits or logged.text() == text { return move.text() == "from {logged} to {logged}" }
  unescaped(move) == (text + text).bytes and not move.text().chars.any(c => c.is_unsafe_to_print())
}

type Sign = blank | worded(Text)
type Label { words: Text }
type Name = distinct Text

Label is Shown {
  fn text(self) -> Text { @words }
}

// These are near the sizes at which a record or a text needs another piece.
type Near = Int where -40 <= it <= 5

test "any kind of state prints whole, and just as a log would if that doesn't cut it" (
  start: Text,
  near: Near,
) {
  filler = each("q", ".", "é", "🎲", "\n\"\\")
  word: Text = start + filler.repeat((each(40, 250, 1000, 3000) + near) / filler.size)
  fits = word.size <= 1000
  expect prints_whole("{Move { from: word, to: word }}", "{word}", word, fits)

  label = Label { words: word }
  expect prints_whole("{Move { from: label, to: label }}", "{label}", word, fits)

  name = Name(word)
  expect prints_whole("{Move { from: name, to: name }}", "{name}", word, fits)

  // A log prints these at any size, but cuts their parts.
  pair = (List.filled(400, 7), word)
  expect prints_whole("{Move { from: pair, to: pair }}", "{pair}", "{pair}", fits)

  set = Set.of([word, "...".repeat(300)])
  expect prints_whole("{Move { from: set, to: set }}", "{set}", "{set}", fits)

  map = Map.of_pairs([(word, word)])
  expect prints_whole("{Move { from: map, to: map }}", "{map}", "{map}", fits)

  // A log puts quotes around these if it cuts them.
  shop = Shop { name: word, shelves: [1, 2] }
  logged_shop: LogLine = "{shop}"
  shop_fits = logged_shop.starts_with("Shop")
  expect prints_whole("{Move { from: shop, to: shop }}", logged_shop, "{shop}", shop_fits)

  sign = Sign.worded(word)
  logged_sign: LogLine = "{sign}"
  sign_fits = logged_sign.starts_with("worded")
  expect prints_whole("{Move { from: sign, to: sign }}", logged_sign, "{sign}", sign_fits)
}

test "every kind of report has the whole of each of its states, even in a list or an optional" {
  step = Step { seed: 7, steps_ago: 3 }
  state: List<Text?> = [none, "q".repeat(2500)]
  move = Move { from: state, to: state }
  reports: List<Text> = [
    "{UnlistedState { step, move }}",
    "{UnlistedValue { step, site: 0, given: [state, state], value: state }}",
    "{OrderBroken { step, breach: :escaped_bottom(move, state) }}",
    "{OrderBroken { step, breach: :escaped_top(move, state) }}",
    "{OrderBroken { step, breach: :crossed(move, move) }}",
    "{OrderBroken { step, breach: :tied(move, move) }}",
  ]

  expect reports.map(report => report.count("q")) == [2, 3, 3, 3, 4, 4].map(count => count * 2500)
}

type Notice { words: Text, counts: List<Int> }

Notice is Shown {
  fn text(self) -> LogLine { "{@words} with {@counts}" }
}

test "a state that makes its own log line prints as just that" {
  notice = Notice { words: "q".repeat(each(5, 1500)), counts: List.filled(each(1, 1500), 7) }
  expect "{Move { from: notice, to: notice }}" == "from {notice} to {notice}"
}

fn frozen<State: Owned + Copy>(move: Move<State>) -> Move<Frozen<State>> {
  Move { from: Frozen.of(move.from), to: Frozen.of(move.to) }
}

fn boxed<State: Owned + Copy>(move: Move<State>) -> Move<Box<State>> {
  Move { from: Box.of(move.from), to: Box.of(move.to) }
}

data Gauge { value: Int, is_lit: Bool }

test "freezing or boxing any kind of state doesn't change how it prints" (
  number: Move<Int>,
  lattice: Move<List<u8>>,
  array: Move<[u8; 3]>,
  optional: Move<Weather?>,
  words: Move<List<Text>>,
  gauge: Move<Gauge>,
  shop: Move<Shop>,
) {
  long = Move<List<Text>> { from: ["a", "q".repeat(1500)], to: [] }
  moves: List<(Text, Text, Text)> = [
    ("{number}", "{frozen(number)}", "{boxed(number)}"),
    ("{lattice}", "{frozen(lattice)}", "{boxed(lattice)}"),
    ("{lattice}", "{frozen(frozen(lattice))}", "{frozen(boxed(lattice))}"),
    ("{array}", "{frozen(array)}", "{boxed(array)}"),
    ("{optional}", "{frozen(optional)}", "{boxed(optional)}"),
    ("{words}", "{frozen(words)}", "{boxed(words)}"),
    ("{long}", "{frozen(long)}", "{boxed(long)}"),
    ("{gauge}", "{frozen(gauge)}", "{boxed(gauge)}"),
    ("{shop}", "{frozen(shop)}", "{boxed(shop)}"),
  ]

  for (plain, if_frozen, if_boxed) in moves { expect if_frozen == plain and if_boxed == plain }
}

test "every kind of report prints frozen states as plain ones" (step: Step, move: Move<List<u8>>) {
  cold = frozen(move)
  expect "{UnlistedState { step, move: cold }}" == "{UnlistedState { step, move }}"
  expect "{OrderBroken { step, breach: :escaped_top(cold, cold.from) }}"
    == "{OrderBroken { step, breach: :escaped_top(move, move.from) }}"
  expect "{UnlistedValue { step, site: 0, given: [cold.from], value: cold.to }}"
    == "{UnlistedValue { step, site: 0, given: [move.from], value: move.to }}"
}
