// The words that the claims use. They describe what has been pressed, and know nothing of rings,
// watermarks or the tree. None of this is built into a program.

import ./delivery { Delivery }
import ./order { Instant, Ticks, Turn }

// One call of `capture`, whether or not there was room for it.
pub spec data Press<Raw: Plain, Value: Plain> {
  captured_at: Ticks,
  turn: Turn,
  lot: Int,  // This one was open at the time.
  fate: Fate<Raw, Value>,
}

pub spec fn Press.instant(self) -> Instant { Instant { time: @captured_at, turn: @turn } }

// `processed` has the result, and the time at which it was ready.
pub spec type Fate<Raw: Plain, Value: Plain> = deferred(Raw) | processed(Value, Int) | lost(Cause)

pub spec type Cause = overflow | offline

// Returns how much of a core's room these presses take up.
pub spec fn kept_count<Raw: Plain, Value: Plain>(presses: [Press<Raw, Value>]) -> Int {
  presses.count(press => press.fate is not :lost(_))
}

pub spec fn deferred_count<Raw: Plain, Value: Plain>(presses: [Press<Raw, Value>]) -> Int {
  presses.count(press => press.fate is :deferred(_))
}

pub spec fn offline_count<Raw: Plain, Value: Plain>(presses: [Press<Raw, Value>]) -> Int {
  presses.count(press => press.fate is :lost(:offline))
}

// Returns how many lots a core's presses are from.
pub spec fn lot_count<Raw: Plain, Value: Plain>(presses: [Press<Raw, Value>]) -> Int {
  run_count(presses.map(press => press.lot))
}

// Returns how many runs of equal numbers there are. If they're in order, that's how many differ.
pub spec fn run_count(lots: [Int]) -> Int {
  claim result >= 0

  last = lots.last() else return 0
  earlier = lots[..lots.size - 1]
  run_count(earlier) + Int(earlier.last() != last)
}

// Returns a core's presses after one more, which is lost only if the core is offline or full.
pub spec fn with_capture<Raw: Plain, Value: Plain>(
  presses: [Press<Raw, Value>],
  is_online: Bool,
  depth: Int,
  raw: Raw,
  now: Instant,
  lot: Int,
) -> [Press<Raw, Value>] {
  fate: Fate<Raw, Value> = if not is_online {
    :lost(:offline)
  } else if kept_count(presses) < depth {
    :deferred(raw)
  } else {
    :lost(:overflow)
  }

  presses + [Press { captured_at: now.time, turn: now.turn, lot, fate }]
}

// Returns a core's presses once it has gone offline, which loses just the unprocessed ones.
pub spec fn with_outage<Raw: Plain, Value: Plain>(
  presses: [Press<Raw, Value>],
) -> [Press<Raw, Value>] {
  presses.map(press => if press.fate is :deferred(_) {
    Press { ..press, fate: :lost(:offline) }
  } else {
    press
  })
}

// Returns the position of the oldest press that's still to be processed.
pub spec fn first_deferred<Raw: Plain, Value: Plain>(presses: [Press<Raw, Value>]) -> Int? {
  presses.find_where(press => press.fate is :deferred(_))
}

pub spec fn is_deferred_at<Raw: Plain, Value: Plain>(
  presses: [Press<Raw, Value>],
  at: Int,
) -> Bool {
  0 <= at < presses.size and presses[at].fate is :deferred(_)
}

// Returns a core's presses once the oldest deferred one has been processed.
pub spec fn with_finish<Raw: Plain, Value: Plain>(
  presses: [Press<Raw, Value>],
  value: Value,
  now: Int,
) -> [Press<Raw, Value>] {
  at = first_deferred(presses) else return presses
  presses.with_item_at(at, Press { ..presses[at], fate: :processed(value, now) })
}

// Whether these are the same presses, though some that were deferred may have been processed.
pub spec fn is_only_processed<Raw: Plain, Value: Plain>(
  presses: [Press<Raw, Value>],
  before: [Press<Raw, Value>],
) -> Bool {
  presses.size == before.size and every at, press in presses {
    press.instant() == before[at].instant()
      and press.lot == before[at].lot
      and (identical(press.fate, before[at].fate)
        or (before[at].fate is :deferred(_) and press.fate is :processed(_, _)))
  }
}

// Whether the delivery tells the truth about the start of its core's presses. An event is the first
// one. A gap is the whole run of losses that they start with, up to the next opening.
pub spec fn reports<Raw: Plain, Value: Plain>(
  delivery: Delivery<Value>,
  presses: [Press<Raw, Value>],
) -> Bool {
  match delivery {
    :event(event) => presses.size >= 1
      and presses[0].captured_at == event.captured_at
      and presses[0].lot == event.lot
      and presses[0].fate is :processed(value, processed_at)
      and identical(value, event.value)
      and processed_at == event.processed_at
    :gap(gap) => 1 <= gap.lost <= presses.size
      and presses[0].captured_at == gap.first_at
      and presses[gap.lost - 1].captured_at == gap.last_at
      and (every at in 0..gap.lost { presses[at].fate is :lost(_) and presses[at].lot == gap.lot })
      and gap.lost_offline == offline_count(presses[..gap.lost])
      and (gap.lost == presses.size
        or presses[gap.lost].fate is not :lost(_)
        or presses[gap.lost].lot != gap.lot)
  }
}

pub spec fn has_times_in_order<Value: Plain>(delivery: Delivery<Value>, now: Int) -> Bool {
  :event(event) = delivery else return true
  event.captured_at <= event.processed_at <= event.released_at <= now
}

pub spec fn core_of<Value: Plain>(delivery: Delivery<Value>) -> Int {
  match delivery {
    :event(event) => event.core
    :gap(gap) => gap.core
  }
}

pub spec fn stamp_of<Value: Plain>(delivery: Delivery<Value>) -> Int {
  match delivery {
    :event(event) => event.captured_at
    :gap(gap) => gap.first_at
  }
}

pub spec fn press_count<Value: Plain>(delivery: Delivery<Value>) -> Int {
  match delivery {
    :event(_) => 1
    :gap(gap) => gap.lost
  }
}

// The order that's promised: the earlier time, and in a tie the lower rank.
pub spec fn beats(time: Int, rank: Int, other_time: Int, other_rank: Int) -> Bool {
  time < other_time or (time == other_time and rank < other_rank)
}

// Whether it's beaten by none of a core's presses, and by none that the core could make from `now`.
pub spec fn is_ahead<Raw: Plain, Value: Plain>(
  time: Int,
  rank: Int,
  presses: [Press<Raw, Value>],
  their_rank: Int,
  now: Int,
) -> Bool {
  not beats(now, their_rank, time, rank)
    and every press in presses { not beats(press.captured_at, their_rank, time, rank) }
}

pub proof fn first_counts_once(lots: [Int]) {
  require lots.size >= 1
  claim run_count(lots) == run_count(lots[1..]) + Int(lots.get(1) != lots[0])
  decreases lots.size

  if lots.size >= 2 { first_counts_once(lots[..lots.size - 1]) }
}

pub proof fn run_counts_once(lots: [Int], from: Int) {
  require 0 <= from < lots.size, every at in from..lots.size { lots[at] == lots[from] }
  claim run_count(lots) == run_count(lots[..from]) + Int(lots.get(from - 1) != lots[from])
  decreases lots.size

  if from + 1 < lots.size { run_counts_once(lots[..lots.size - 1], from) }
}
