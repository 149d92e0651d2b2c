// Takes a million cores offline, and a core with a million presses. Neither may take time that
// grows with the square of that, and nor may the ticks that follow.

import ../firstpress { Gap, Layer, TieRule }

const size = 1_000_000

fn stop_every_core(ties: TieRule) {
  var layer = Layer<Int, Int>.new(size, 1, ties)
  for core in 0..size {
    layer.advance_to(core)
    layer.capture(core, core)
  }

  for core in reverse 0..size {
    layer.advance_to(layer.now + 1)
    layer.take_offline(core)
  }

  for core in 0..size {
    layer.advance_to(layer.now + 1)
    gap = Gap { core, lost: 1, first_at: core, last_at: core, lost_offline: 1 }
    if layer.receive() != :gap(gap) { panic("a gap is missing or out of order") }
  }

  for core in 0..size { layer.bring_online(core) }
  if layer.laggard() is not none { panic("something is still waiting") }
}

fn stop_a_deep_core() {
  var layer = Layer<Int, Int>.new(1, size, :first_captured)
  for number in 0..2 * size { layer.capture(0, number) }
  layer.take_offline(0)
  gap = Gap { core: 0, lost: 2 * size, first_at: 0, last_at: 0, lost_offline: size }
  if layer.receive() != :gap(gap) { panic("the losses aren't one gap") }
}

fn main() {
  started = Clock.monotonic()
  stop_every_core(:lowest_core_first)
  stop_every_core(:first_captured)
  stop_a_deep_core()
  Console.print("took {Clock.monotonic() - started}")
}
