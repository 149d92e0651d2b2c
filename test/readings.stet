// Takes a watchdog's readings on real threads, each just as an idle core is prodded.

import cores
import ../firstpress { Reading }
import ../tasked { SharedLayer }

const press_count = 40_000

locked port Buttons = SharedLayer<Int, Int>

// Returns the first reading since core 1 finished its press, or else the last of a few.
fn read_after_press() -> Reading? {
  for _ in 0..100 {
    reading = Buttons.reading()
    if reading?.core != 1 { return reading }
  }

  Buttons.reading()
}

// A press only arrives once core 1 has finished it and core 0 has answered a prod. So no reading
// may equal the last, however slow the machine is.
fn watch() {
  var last: Reading? = none
  for number in 0..press_count {
    Buttons.capture(1, number)
    if read_after_press() is some(reading) {
      if reading == last { panic("a healthy core looks stuck") }
      last = reading
    }

    if tasked.receive(Buttons) is not some(:event(_)) { panic("a press is missing") }
  }

  Buttons.close()
}

fn main() {
  with Buttons = SharedLayer<Int, Int>.new(2, 8, :first_captured) {
    cores.each(3, thread => {
      if thread < 2 { tasked.run_core(Buttons, thread, raw => raw) } else { watch() }
    })
  }
}
