// Running totals of what a layer has delivered, and of the delay that ordering added.

import ./delivery { Delivery }
import ./order { Ticks }
import ./press { has_times_in_order }

// These cover what has been received. The three delays add up to the time from capture to receipt.
pub type Results {
  pub readonly events: Int = 0,
  pub readonly gaps: Int = 0,
  pub readonly lost: Int = 0,
  pub readonly lost_offline: Int = 0,         // This is the part of `lost` that didn't overflow.
  pub readonly deferral: Delays = Delays {},  // From capture until its own core had processed it.
  pub readonly ordering: Delays = Delays {},  // From then until no other core could come first.
  pub readonly pickup: Delays = Delays {},    // From then until it was received.
}

internal fn Results.new() -> Results { Results {} }

internal fn Results.record<Value: Plain>(edit self, delivery: Delivery<Value>, now: Ticks) {
  proved require has_times_in_order(delivery, now)

  match delivery {
    :event(event) => {
      add(edit @events, 1)
      @deferral.record(event.processed_at - event.captured_at)
      @ordering.record(event.ordering_delay())
      @pickup.record(now - event.released_at)
    }
    :gap(gap) => {
      add(edit @gaps, 1)
      add(edit @lost, gap.lost)
      add(edit @lost_offline, gap.lost_offline)
    }
  }
}

// This is apart so that a claim can allow its overflow, and no other panic of `record`.
fn add(edit count: Int, amount: Int) { count += amount }

// A summary of one kind of delay, in ticks.
pub type Delays {
  pub readonly count: Int = 0,
  pub readonly total: i128 = 0,
  pub readonly longest: Ticks = 0,
}

// Returns none until there has been an event.
pub fn Delays.mean(self) -> F64? {
  if @count == 0 { none } else { F64(@total) / F64(@count) }
}

fn Delays.record(edit self, delay: Ticks) {
  @count += 1
  @total += delay
  @longest = max(@longest, delay)
}

pub Delays is Shown {
  fn text(self) -> Text {
    mean = @mean() else return "no events"
    "mean {mean.to_fixed(1)}, longest {@longest}"
  }
}
