// The receiver that the scripts on real threads share. It has no main, so it isn't a script itself.

import ../firstpress { Delivery, TieRule }
import ../tasked { SharedLayer }

// Receives until `press_count` presses have arrived or been counted in gaps, and closes the layer.
// It panics if they're out of order, or if there are more or fewer. `ties` can't be `:ranked`.
//
// `check` makes the script's own checks of each delivery. It's also told how many of each core's
// presses had been heard of before that one.
pub fn check_deliveries<Raw: Plain, Value: Plain>(
  layer: port SharedLayer<Raw, Value>,
  core_count: Size,
  ties: TieRule,
  press_count: Int,
  check: fn(Delivery<Value>, [Int]),
) {
  require ties is not :ranked(_)

  var heard = List.filled(core_count, 0), last = (0, 0)
  while heard.sum() < press_count {
    delivery = tasked.receive(layer) else panic("a press is missing")
    (stamp, core, count) = match delivery {
      :event(event) => (event.captured_at, event.core, 1)
      :gap(gap) => (gap.first_at, gap.core, gap.lost)
    }

    place = (stamp, if ties is :first_captured { 0 } else { core })
    if place < last { panic("a delivery is out of order") }
    last = place
    check(delivery, heard)
    heard[core] += count
  }

  layer.close()
  if tasked.receive(layer) is not none { panic("more arrived than was pressed") }
}
