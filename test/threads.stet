// Runs each core on a real thread with the real clock, while two more threads raise interrupts.

import cores
import tasks
import ../tasked { SharedLayer }

const core_count = 3
const presses_per_source = 100_000

locked port Buttons = SharedLayer<Int, Int>

// Core 0 never gets an interrupt, so it has to be prodded.
fn press(core: Int) {
  for number in 0..presses_per_source {
    Buttons.capture(core, number)
    if number % 100 == 0 { _ = tasks.sleep(100us) }
  }
}

fn check_deliveries() {
  var heard = [0; core_count], last = (0, 0), has_fine_stamp = false
  while heard.sum() < 2 * presses_per_source {
    (stamp, core, count) = match tasked.receive(Buttons) {
      some(:event(event)) if event.value == heard[event.core] => (event.captured_at, event.core, 1)
      some(:gap(gap)) => (gap.first_at, gap.core, gap.lost)
      else => panic("a press is missing or repeated")
    }

    if (stamp, core) < last { panic("a delivery is out of order") }
    last = (stamp, core)
    if stamp % 1000 != 0 { has_fine_stamp = true }
    heard[core] += count
  }

  // The simulator only has whole milliseconds, so no other test would notice a coarse clock.
  if not has_fine_stamp { panic("the stamps have no microseconds") }
  Buttons.close()
  if tasked.receive(Buttons) is not none { panic("more arrived than was pressed") }
}

fn main() {
  with Buttons = SharedLayer<Int, Int>.new(core_count, 64, :lowest_core_first) {
    cores.each(core_count + 3, thread => {
      if thread < core_count {
        tasked.run_core(Buttons, thread, raw => raw)
      } else if thread == core_count {
        check_deliveries()
      } else {
        press(thread - core_count)
      }
    })

    results = Buttons.results()
    Console.print("{results.events} events, {results.lost} lost, ordering: {results.ordering}")
  }
}
