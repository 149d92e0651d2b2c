// Runs each core on a real thread with the real clock, while two more threads raise interrupts.

import cores
import tasks
import ../firstpress { TieRule }
import ../tasked { SharedLayer }
import ./receiver { check_deliveries }

const core_count = 3
const presses_per_source = 100_000
const ties = TieRule.lowest_core_first

locked port Buttons = SharedLayer<Int, Int>

// Core 0 never gets an interrupt, so it has to be prodded.
fn press(core: Int) {
  for number in 0..presses_per_source {
    Buttons.capture(core, number)
    if number % 100 == 0 { _ = tasks.sleep(100us) }
  }
}

fn receive_presses() {
  var has_fine_stamp = false
  check_deliveries(Buttons, core_count, ties, 2 * presses_per_source, (delivery, heard) => {
    :event(event) = delivery else return
    if event.value != heard[event.core] { panic("a press is missing or repeated") }
    if event.captured_at % 1000 != 0 { has_fine_stamp = true }
  })

  // The simulator only has whole milliseconds, so no other test would notice a coarse clock.
  if not has_fine_stamp { panic("the stamps have no microseconds") }
}

fn main() {
  with Buttons = SharedLayer<Int, Int>.new(core_count, 64, ties) {
    cores.each(core_count + 3, thread => {
      if thread < core_count {
        tasked.run_core(Buttons, thread, raw => raw)
      } else if thread == core_count {
        receive_presses()
      } else {
        press(thread - core_count)
      }
    })

    results = Buttons.results()
    Console.print("{results.events} events, {results.lost} lost, ordering: {results.ordering}")
  }
}
