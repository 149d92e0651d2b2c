// Opens lots from several real threads with the real clock, while the others lose presses,
// and checks the lots' numbers.

import cores
import tasks
import ../firstpress { TieRule, TooManyLots }
import ../tasked { SharedLayer }
import ./receiver { check_deliveries }

const core_count = 3
const presses_per_core = 20_000

locked port Buttons = SharedLayer<Int, Int>

// For each thread, a number for each of its openings: its next press's, or else the lot's own.
type Openings { numbers: Set<(Int, Int)> = Set() }

fn Openings.add(edit self, thread: Int, number: Int) { @numbers.add((thread, number)) }

fn Openings.has(self, thread: Int, number: Int) -> Bool { @numbers.has((thread, number)) }

locked port Opened = Openings { add, has }

fn open_lot(core: Int, number: Int) {
  _ = Buttons.open_lot() catch TooManyLots(_) { return }
  Opened.add(core, number)
}

// Each press carries its number on its core. Now and then the core opens a lot, goes or comes.
fn press(core: Int) {
  for number in 0..presses_per_core {
    if number % 7 == 0 { open_lot(core, number) }
    Buttons.capture(core, number)
    if number % 100 == 30 { Buttons.take_offline(core) }
    if number % 100 == 60 { Buttons.bring_online(core) }
    if number % 25 == 0 { _ = tasks.sleep(100us) }
  }
}

fn receive_presses(ties: TieRule) {
  check_deliveries(Buttons, core_count, ties, core_count * presses_per_core, (delivery, heard) => {
    match delivery {
      :event(event) => if event.value != heard[event.core] {
        panic("a press is missing or repeated")
      }
      :gap(gap) => for later in 1..gap.lost {
        if Opened.has(gap.core, heard[gap.core] + later) { panic("a gap spans an opening") }
      }
    }
  })
}

fn run_sale(ties: TieRule) {
  with Buttons = SharedLayer<Int, Int>.new(core_count, 8, ties), Opened = Openings {} {
    cores.each(2 * core_count + 1, thread => {
      if thread < core_count {
        tasked.run_core(Buttons, thread, raw => raw)
      } else if thread < 2 * core_count {
        press(thread - core_count)
      } else {
        receive_presses(ties)
      }
    })

    results = Buttons.results()
    Console.print("{results.events} events, {results.lost} lost in {results.gaps} gaps")
  }
}

fn expect_event(number: Int, lot: Int) {
  some(:event(event)) = tasked.receive(Buttons) else panic("a press is missing")
  if (event.value, event.lot) != (number, lot) { panic("a press is in the wrong lot") }
}

// The first press often shares the opening's microsecond, and so does the second if it's at once.
fn press_around_an_opening(has_pause: Bool) {
  with Buttons = SharedLayer<Int, Int>.new(2, 8, :first_captured) {
    Buttons.capture(1, 7)
    if Buttons.open_lot().lot != 1 { panic("the first opening isn't lot 1") }
    if has_pause { _ = tasks.sleep(1ms) }
    Buttons.capture(0, 9)
    Buttons.close()
    tasks.each_index(2, core => tasked.run_core(Buttons, core, raw => raw))
    expect_event(7, 0)
    expect_event(9, 1)
  }
}

fn race_to_open() {
  with Buttons = SharedLayer<Int, Int>.new(2, 8, :first_captured), Opened = Openings {} {
    cores.each(2, thread => {
      for _ in 0..1000 { Opened.add(thread, Buttons.open_lot().lot) }
    })

    for lot in 1..=2000 {
      if Opened.has(0, lot) == Opened.has(1, lot) { panic("a lot's number wasn't given once") }
    }
  }
}

fn main() {
  for run in 0..2000 { press_around_an_opening(run % 2 == 0) }
  race_to_open()
  run_sale(:lowest_core_first)
  run_sale(:first_captured)
}
