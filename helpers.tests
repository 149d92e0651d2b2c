// Deliveries as the tests of both layers expect them.

import ./firstpress { Delivery, Event, Gap, Lot, Ticks }

// This is an event that was processed and released at `settled_at`.
pub fn settled(
  core: Int,
  value: Int,
  captured_at: Ticks,
  settled_at: Ticks,
  lot: Lot = 0,
) -> Delivery<Int> {
  :event(Event { core, value, captured_at, processed_at: settled_at, released_at: settled_at, lot })
}

pub fn overflow_gap(
  core: Int,
  lost: Int,
  first_at: Ticks,
  last_at: Ticks,
  lot: Lot = 0,
) -> Delivery<Int> {
  :gap(Gap { core, lost, first_at, last_at, lot })
}

pub fn offline_gap(
  core: Int,
  lost: Int,
  first_at: Ticks,
  last_at: Ticks,
  lot: Lot = 0,
) -> Delivery<Int> {
  :gap(Gap { core, lost, first_at, last_at, lost_offline: lost, lot })
}

// This and `values_of` panic if there's a gap.
pub fn events_of(received: [Delivery<Int>]) -> List<Event<Int>> {
  received.map(delivery => if delivery is :event(event) { event } else { panic("a gap") })
}

pub fn values_of(received: [Delivery<Int>]) -> List<Int> {
  events_of(received).map(event => event.value)
}

// This is the failure of a `process`.
pub data Jammed {}
