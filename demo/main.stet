// Draws from two chains: the weather, whose states can be listed, and a magnet, which has 2^1024
// states but an order. The one argument, which is optional, is a seed.

import perfectsample { ListedChain, OrderedChain, each_at_most }
import random { Rng }

type Weather = sun | cloud | rain

// In the long run, 50% of days are sunny, 30% are cloudy and 20% are rainy.
fn tomorrow(today: Weather, edit numbers: Rng) -> Weather {
  roll = numbers.below(10)
  match today {
    :sun => if roll < 7 { :sun } else { :cloud }
    :cloud => if roll < 5 { :sun } else if roll < 6 { :cloud } else { :rain }
    :rain => if roll < 6 { :cloud } else { :rain }
  }
}

fn show_weather(seed: i128) {
  chain = ListedChain(Weather.all, tomorrow)
  var seeds = random.new(seed)
  var days = List<Weather>()
  for _ in 0..100_000 { days.push(chain.draw(seeds.next())) }

  Console.print("The weather on {days.size.with_commas()} unrelated days:")
  for weather in Weather.all {
    share = F64(days.count(day => day == weather)) / F64(days.size)
    Console.print("  {weather.name.pad_end(5)} {(100.0 * share).to_fixed(1)}%")
  }
}

const side = 32

// Each site of the Ising model is down (0) or up (1), and the edges wrap around.
type Magnet = List<u8>

// The chance that a site turns up, for each count of neighbors that are up. More of them never make
// it less likely, which is why a sweep preserves the order.
fn chances_up(temperature: F64) -> List<F64> {
  List.filled_by(5, up => 1.0 / (1.0 + (F64(8 - 4 * up) / temperature).exp()))
}

// One step redraws every site, since the order is checked over the whole state after each step.
fn sweep(magnet: Magnet, edit numbers: Rng, chances: [F64]) -> Magnet {
  var next = magnet
  for row in 0..side {
    for column in 0..side {
      neighbors_up = next[site(row - 1, column)]
        + next[site(row + 1, column)]
        + next[site(row, column - 1)]
        + next[site(row, column + 1)]
      next[site(row, column)] = if numbers.float() < chances[neighbors_up] { 1 } else { 0 }
    }
  }

  next
}

fn site(row: Int, column: Int) -> Int { row.floor_mod(side) * side + column.floor_mod(side) }

fn show_magnet(seed: i128) {
  all_down: Magnet = List.filled(side * side, 0)
  all_up: Magnet = List.filled(side * side, 1)
  chain = OrderedChain(all_down, all_up, each_at_most, sweep(_, _, chances_up(2.5)))

  Console.print("A magnet, a little above its critical temperature:")
  var attempt = chain.start(seed)
  loop {
    if attempt.run(200) is some(magnet) {
      Console.print("  every start from {attempt.depth()} sweeps ago ends like this")
      for row in magnet.chunks(side) {
        Console.print("  " + row.map(spin => if spin == 1 { "██" } else { "··" }).join(""))
      }

      return
    }

    // A long job would save `attempt.checkpoint()` here.
    Console.print("  still trying, from {attempt.depth()} sweeps ago")
  }
}

fn main() -> u8 {
  seed = match Env.args() {
    [] => i128(Random.bytes(8).load_le64(0))
    [word] if word.to_int() is some(number) => i128(number)
    else => {
      Log.line("usage: demo [SEED]")
      return 2
    }
  }

  show_weather(seed)
  show_magnet(seed)
  0
}
