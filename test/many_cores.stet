// One press has to prod every idle core, so its time may grow in step with their number, but not
// with the square of it.

import tasks
import ../tasked { SharedLayer }

locked port Buttons = SharedLayer<Int, Int>

// Taking the quickest of several leaves out the machine's noise.
fn time_presses() -> Duration {
  var quickest = forever
  for number in 0..20 {
    started = Clock.monotonic()
    Buttons.capture(0, number)
    if tasked.receive(Buttons) is not some(:event(_)) { panic("a press is missing") }
    quickest = min(quickest, Clock.monotonic() - started)
  }

  Buttons.close()
  quickest
}

fn time_of_a_press(core_count: Size) -> Duration {
  with Buttons = SharedLayer<Int, Int>.new(core_count, 1, :lowest_core_first) {
    tasks.all(
      time_presses,
      () => tasks.each_index(core_count, core => tasked.run_core(Buttons, core, raw => raw)),
    ).0
  }
}

fn main() {
  few = time_of_a_press(64)
  many = time_of_a_press(64 * 64)
  Console.print("a press took {few} with 64 cores, and {many} with 4,096")

  // The factor of 8 allows for more cache misses.
  if many > few * (64 * 8) { panic("the time grows much faster than the number of cores") }
}
