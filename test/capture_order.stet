// Runs `:first_captured` on real threads with the real clock, where presses often share a
// microsecond.

import cores
import tasks
import ../tasked { SharedLayer }
import ./receiver { check_deliveries }

const core_count = 4
const burst_size = 1000
const presses_per_source = 20_000

locked port Buttons = SharedLayer<Int, Int>

fn check_a_burst() {
  for number in 0..burst_size { Buttons.capture(3 - number % 4, number) }
  Buttons.close()
  for number in 0..burst_size {
    some(:event(event)) = tasked.receive(Buttons) else panic("a press is missing")
    if event.value != number { panic("a press is out of order") }
  }

  if tasked.receive(Buttons) is not none { panic("more arrived than was pressed") }
}

// For each core, how many of its captures have returned.
type Counts = [Int; core_count]

type Tally { counts: Counts = [0; core_count] }

fn Tally.add(edit self, core: Int) { @counts[core] += 1 }

fn Tally.so_far(self) -> Counts { @counts }

locked port Returned = Tally { add, so_far }
locked port Racing = SharedLayer<Counts, Counts>

// Each press carries the captures that had returned before it began.
fn race(core: Int) {
  for number in 0..presses_per_source {
    Racing.capture(core, Returned.so_far())
    Returned.add(core)
    if number % 50 == 0 { _ = tasks.sleep(100us) }
  }
}

fn check_the_race() {
  press_count = core_count * presses_per_source
  check_deliveries(Racing, core_count, :first_captured, press_count, (delivery, heard) => {
    :event(event) = delivery else return
    for core, earlier in event.value {
      if heard[core] < earlier { panic("a press overtook one whose capture had returned") }
    }
  })
}

fn main() {
  with Buttons = SharedLayer<Int, Int>.new(core_count, burst_size, :first_captured) {
    cores.each(core_count + 1, thread => {
      if thread < core_count {
        tasked.run_core(Buttons, thread, raw => raw)
      } else {
        check_a_burst()
      }
    })
  }

  with Racing = SharedLayer<Counts, Counts>.new(core_count, 64, :first_captured),
      Returned = Tally {} {
    cores.each(2 * core_count + 1, thread => {
      if thread < core_count {
        tasked.run_core(Racing, thread, raw => raw)
      } else if thread < 2 * core_count {
        race(thread - core_count)
      } else {
        check_the_race()
      }
    })

    Console.print("{Racing.results().events} events, {Racing.results().lost} lost")
  }
}
