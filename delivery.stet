// What the waiting task receives.

import ./order { Lot, Ticks }

pub type Delivery<Value: Plain> = event(Event<Value>) | gap(Gap)

// An interrupt that has been processed, and can't be overtaken.
pub data Event<Value: Plain> {
  core: Int,
  value: Value,
  captured_at: Ticks,
  processed_at: Ticks,
  released_at: Ticks,  // This is when it became safe, even if it was received later.
  lot: Lot = 0,        // This one was open when it was captured.
}

// Returns how long the event waited for other cores after its own had processed it.
pub fn Event.ordering_delay(self) -> Ticks {
  require @processed_at <= @released_at

  @released_at - @processed_at
}

// An unbroken run of interrupts that a core lost, with no opening of a lot between their captures.
// It takes the place of the first, so an event that follows it with a stamp up to `last_at` may
// have been beaten by any of them.
pub data Gap {
  core: Int,
  lost: Int,
  first_at: Ticks,
  last_at: Ticks,
  lost_offline: Int = 0,  // This many of `lost` were lost to being offline. The rest overflowed.
  lot: Lot = 0,           // This one was open when each of them was captured.
}
