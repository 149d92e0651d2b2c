// This file is only here for its proofs, and the package's users can't import it.

import ./firstpress { Layer, Ticks }

// Memory is fixed: whatever state a layer is in, none of its methods uses the heap.
pub fn call_every_method(edit layer: Layer<Int, Int>, core: Int, time: Ticks, payload: Int) {
  claim never allocates
  claim never frees

  layer.advance_to(time)
  layer.capture(core, payload)
  layer.finish(core, payload)
  layer.publish(core)
  layer.run_core(core, raw => raw)
  if layer.can_receive() { _ = layer.receive() }
  _ = (layer.duty(core), layer.watermark(core), layer.laggard(), layer.core_count())
}
