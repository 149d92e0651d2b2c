// A press has to prod every idle core, and a close has to stop them all. So their time may grow in
// step with the number of cores, but not with the square of it.

import tasks
import ../firstpress { TieRule }
import ../tasked { SharedLayer }

locked port Buttons = SharedLayer<Int, Int>

fn receive_press() {
  if tasked.receive(Buttons) is not some(:event(_)) { panic("a press is missing") }
}

// Returns when it began, which is once the cores are asleep. The second press is still on its way
// when the layer closes.
fn press_twice_and_close() -> MonotonicTime {
  _ = tasks.sleep(1ms)
  started = Clock.monotonic()
  Buttons.capture(0, 7)
  receive_press()
  Buttons.capture(0, 9)
  Buttons.close()
  receive_press()
  started
}

fn time_a_sale(core_count: Size, ties: TieRule) -> Duration {
  with Buttons = SharedLayer<Int, Int>.new(core_count, 1, ties) {
    (_, started) = tasks.all(
      () => tasks.each_index(core_count, core => tasked.run_core(Buttons, core, raw => raw)),
      press_twice_and_close,
    )

    Clock.monotonic() - started
  }
}

// Taking the quickest of several leaves out the machine's noise.
fn best_time(core_count: Size, ties: TieRule) -> Duration {
  var quickest = forever
  for _ in 0..10 { quickest = min(quickest, time_a_sale(core_count, ties)) }
  quickest
}

fn check_growth(ties: TieRule) {
  few = best_time(64, ties)
  many = best_time(64 * 64, ties)
  Console.print("a sale took {few} with 64 cores, and {many} with 4,096")

  // The factor of 8 allows for more cache misses.
  if many > few * (64 * 8) { panic("the time grows much faster than the number of cores") }
}

fn main() {
  check_growth(:lowest_core_first)
  check_growth(:first_captured)
}
