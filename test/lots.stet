// Opens lots from several real threads with the real clock, while the others lose presses.

import cores
import tasks
import ../firstpress { TieRule, TooManyLots }
import ../tasked { SharedLayer }

const core_count = 3
const presses_per_core = 20_000

locked port Buttons = SharedLayer<Int, Int>

// For each core, the numbers of the presses that it made straight after opening a lot.
type Openings { firsts: Set<(Int, Int)> = Set() }

fn Openings.add(edit self, core: Int, number: Int) { @firsts.add((core, number)) }

fn Openings.has(self, core: Int, number: Int) -> Bool { @firsts.has((core, number)) }

locked port Opened = Openings { add, has }

fn open_lot(core: Int, number: Int) {
  _ = Buttons.open_lot() catch TooManyLots(_) { return }
  Opened.add(core, number)
}

// Each press carries its number on its core. Now and then the core opens a lot, goes or comes.
fn press(core: Int) {
  for number in 0..presses_per_core {
    if number % 7 == 0 { open_lot(core, number) }
    Buttons.capture(core, number)
    if number % 100 == 30 { Buttons.take_offline(core) }
    if number % 100 == 60 { Buttons.bring_online(core) }
    if number % 25 == 0 { _ = tasks.sleep(100us) }
  }
}

fn check_deliveries() {
  var heard = [0; core_count]
  while heard.sum() < core_count * presses_per_core {
    match tasked.receive(Buttons) {
      some(:event(event)) if event.value == heard[event.core] => heard[event.core] += 1
      some(:gap(gap)) => {
        for later in 1..gap.lost {
          if Opened.has(gap.core, heard[gap.core] + later) { panic("a gap spans an opening") }
        }

        heard[gap.core] += gap.lost
      }
      else => panic("a press is missing or repeated")
    }
  }

  Buttons.close()
  if tasked.receive(Buttons) is not none { panic("more arrived than was pressed") }
}

fn run_sale(ties: TieRule) {
  with Buttons = SharedLayer<Int, Int>.new(core_count, 8, ties), Opened = Openings {} {
    cores.each(2 * core_count + 1, thread => {
      if thread < core_count {
        tasked.run_core(Buttons, thread, raw => raw)
      } else if thread < 2 * core_count {
        press(thread - core_count)
      } else {
        check_deliveries()
      }
    })

    results = Buttons.results()
    Console.print("{results.events} events, {results.lost} lost in {results.gaps} gaps")
  }
}

fn main() {
  run_sale(:lowest_core_first)
  run_sale(:first_captured)
}
