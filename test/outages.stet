// Takes cores offline and brings them back on real threads with the real clock, while they process.

import cores
import tasks
import ../firstpress { TieRule }
import ../tasked { SharedLayer }
import ./receiver { check_deliveries }

const core_count = 4
const presses_per_core = 20_000

locked port Buttons = SharedLayer<Int, Int>

// Core 0 has no task, and is offline throughout. It wins every tie under `:lowest_core_first`.
fn run_core(core: Int) {
  tasked.run_core(Buttons, core, number => {
    if number % 7 == 0 { _ = tasks.sleep(50us) }
    -number
  })
}

// Each press carries its number on its core. Now and then, another core goes or comes.
fn press(core: Int) {
  for number in 0..presses_per_core {
    Buttons.capture(core, number)
    other = 1 + (core + number / 100) % (core_count - 1)
    if number % 100 == 30 { Buttons.take_offline(other) }
    if number % 100 == 35 { Buttons.bring_online(other) }
    if number % 10 == 0 { _ = tasks.sleep(100us) }
  }
}

fn receive_presses(ties: TieRule) {
  check_deliveries(Buttons, core_count, ties, core_count * presses_per_core, (delivery, heard) => {
    if delivery is :event(event) and event.value != -heard[event.core] {
      panic("a press is missing, or has another's result")
    }
  })
}

fn run_sale(ties: TieRule) {
  with Buttons = SharedLayer<Int, Int>.new(core_count, 16, ties) {
    Buttons.take_offline(0)
    cores.each(2 * core_count, thread => {
      if thread == 0 {
        receive_presses(ties)
      } else if thread < core_count {
        run_core(thread)
      } else {
        press(thread - core_count)
      }
    })

    results = Buttons.results()
    Console.print("{results.events} events, {results.lost} lost, {results.lost_offline} offline")
  }
}

fn main() {
  run_sale(:lowest_core_first)
  run_sale(:first_captured)
}
