// Opens a million lots on one deep core, and lots on a million cores. Neither may take time that
// grows with the square of that.

import ../firstpress { Gap, Layer, Lot, TooManyLots }

const size = 1_000_000

fn expect_gap(edit layer: Layer<Int, Int>, core: Int, time: Int, lot: Lot, lost_offline: Int = 1) {
  gap = Gap { core, lost: 1, first_at: time, last_at: time, lost_offline, lot }
  if layer.receive() != :gap(gap) { panic("a gap is missing or out of order") }
}

fn expect_refusal(edit layer: Layer<Int, Int>) {
  _ = layer.open_lot() catch TooManyLots(_) { return }
  panic("a lot opened with no room for its gaps")
}

// Each lot has one press, which is only lost once they've all opened.
fn stop_a_core_with_many_lots() {
  var layer = Layer<Int, Int>.new(1, size, :first_captured)
  for time in 0..size {
    layer.advance_to(time)
    layer.capture(0, time)
    _ = layer.open_lot()
  }

  layer.advance_to(size)
  layer.take_offline(0)
  layer.capture(0, size)
  expect_refusal(edit layer)
  for time in 0..=size { expect_gap(edit layer, 0, time, time) }
  _ = layer.open_lot()
}

// The cores go offline last, since each press would otherwise have to visit every offline one.
fn open_lots_on_many_cores() {
  var layer = Layer<Int, Int>.new(size, 1, :first_captured)
  for _ in 0..2 {
    for _ in 0..5 { _ = layer.open_lot() }
    for core in 0..size { layer.capture(core, core) }
  }

  expect_refusal(edit layer)
  for core in 0..size { layer.take_offline(core) }
  for (lot, lost_offline) in [(5, 1), (10, 0)] {
    for core in 0..size { expect_gap(edit layer, core, 0, lot, lost_offline) }
  }
}

fn main() {
  started = Clock.monotonic()
  stop_a_core_with_many_lots()
  open_lots_on_many_cores()
  Console.print("took {Clock.monotonic() - started}")
}
