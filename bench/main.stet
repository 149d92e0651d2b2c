// Times the whole path of an interrupt, from capture to receipt, and checks the order as it goes.

import firstpress { Layer }
import random

const round_count = 5000
const interrupts_per_round = 2000

// Each round is a burst on random cores. Core 0 lags, by running only in every other round.
fn measure(core_count: Size, depth: Size) {
  var rng = random.new(1)
  targets = List.filled_by(round_count + interrupts_per_round, _ => rng.below(core_count))
  var layer = Layer<Int, Int>.new(core_count, depth, :lowest_core_first), last_stamp = -1
  started = Clock.monotonic()
  for round in 0..round_count {
    for core in targets[rng.below(round_count)..][..interrupts_per_round] {
      layer.capture(core, round)
      layer.advance_to(layer.now + 1)
    }

    // The second pass answers the prods that the first one raised.
    for _ in 0..2 {
      for core in 1 - round % 2..core_count { layer.run_core(core, raw => raw) }
    }

    while layer.receive() is some(delivery) {
      stamp = match delivery {
        :event(event) => event.captured_at
        :gap(gap) => gap.first_at
      }

      if stamp <= last_stamp { panic("a delivery is out of order") }
      last_stamp = stamp
    }
  }

  total = round_count * interrupts_per_round
  if layer.results.events + layer.results.lost != total { panic("an interrupt has vanished") }
  nanoseconds = (Clock.monotonic() - started).micros() * 1000 / total
  Console.print(
    "{core_count} cores of depth {depth}: {nanoseconds} ns each, {layer.results.lost} lost"
  )
}

fn main() {
  for (core_count, depth) in [(2, 4096), (4, 2048), (16, 512), (64, 256), (1024, 32), (4, 256)] {
    measure(core_count, depth)
  }
}
