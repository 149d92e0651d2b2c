// One core's ring and its watermark.

import ./delivery { Delivery, Event, Gap }
import ./order { Instant, Lot }
import ./press {
  Press, first_deferred, has_times_in_order, kept_count, offline_count, press_count, reports,
  with_capture, with_finish, with_outage, core_of, lot_count, run_count, run_counts_once,
}
import ./ring { Depth, Losses, Ring, Slot, earlier_lots_fit, is_gap, lots_of }

pub type Lane<Raw: Plain, Value: Plain> {
  pub readonly core: Int,
  pub readonly ring: Ring<Raw, Value>,
  pub readonly is_online: Bool = true,
  // While the core is offline, this only catches up with the clock when something waits for it.
  pub readonly watermark: Instant = Instant {},
  // Every press that the receiver hasn't heard of, oldest first.
  pub readonly waiting: ProofOnly<List<Press<Raw, Value>>> = proof_only([]),
  spans: ProofOnly<Spans> = proof_only(Spans { starts: [0] }),
  // The latest instant that it has been given.
  pub readonly clock: ProofOnly<Instant> = proof_only(Instant {}),
}
  // The watermark is true: nothing from before it is still to be processed.
  claim @watermark <= @clock
  claim every press in @waiting {
    if press.fate is :deferred(_) { @watermark <= press.instant() }
  }
  claim @is_online or @ring.deferred_from == @ring.entries.size
  // The presses are in order of time.
  claim every press in @waiting { press.instant() <= @clock }
  claim every j in 0..@waiting.size {
    every i in 0..j { @waiting[i].instant() <= @waiting[j].instant() }
  }
  // The ring has all of them, and nothing else.
  claim @spans.starts.size == @ring.entries.size + 1
  claim @spans.starts[0] == 0 and @spans.starts[@ring.entries.size] == @waiting.size
  claim every j in 0..@spans.starts.size {
    every i in 0..j { @spans.starts[i] < @spans.starts[j] }
  }
  claim every at, entry in @ring.entries {
    stands_for(entry, @waiting, @spans.starts[at], @spans.starts[at + 1])
  }
  claim @ring.room == @ring.depth() - kept_count(@waiting)
  // What has been processed is ahead of what hasn't, and the watermark has reached it.
  claim every at, press in @waiting {
    if at < @spans.starts[@ring.deferred_from] { press.fate is not :deferred(_) }
  }
  claim every at in 0..@ring.deferred_from { @ring.entries[at].instant() <= @watermark }
  // An event's times are in order, so no delay is negative.
  claim every at, entry in @ring.entries {
    if entry.content is :processed(_, processed_at, released_at) {
      entry.captured_at <= processed_at <= @clock.time
        and (at >= @ring.held_from or processed_at <= released_at <= @clock.time)
    }
  }
  claim every method {
    @core == old @core and @ring.depth() == (old @ring).depth() and @front() >= (old self).front()
  }
  claim every method except [take_offline, bring_online] { @is_online == old @is_online }
  claim every method except [open_lot] { @ring.lot == old @ring.lot }

// The ring's entry i stands for `waiting[starts[i]..starts[i + 1]]`.
spec data Spans { starts: List<Int> }

internal fn Lane.new(core: Int, depth: Depth) -> Lane<Raw, Value> {
  claim result.core == core and result.is_online and result.ring.depth() == depth
  claim result.waiting.is_empty()
    and result.ring.entries.is_empty()
    and result.ring.lot == 0
    and result.watermark == Instant {}
    and result.clock == Instant {}

  Lane { core, ring: Ring<Raw, Value>.new(depth) }
}

// Returns the earliest instant that this core's next release could have.
internal fn Lane.front(self) -> Instant { @ring.oldest_held()?.instant() else @watermark }

// Returns the latest watermark that would be true. The core may still capture something at `now`.
internal fn Lane.horizon(self, now: Instant) -> Instant { horizon_of(@ring, now) }

// Returns the watermark that the core's user sees. An offline core's keeps up with the clock.
internal fn Lane.watermark_at(self, now: Instant) -> Instant {
  if @is_online { @watermark } else { now }
}

// Returns the instant of the newest entry that's held.
internal fn Lane.newest_held_at(self) -> Instant? {
  claim result == @held_instants().last()
  claim if result is some(newest) {
    newest <= @clock and every instant in @held_instants() { instant <= newest }
  }

  @ring.newest_held()?.instant()
}

internal fn Lane.has_deferred(self) -> Bool {
  claim result == (first_deferred(@waiting) is not none)

  @ring.oldest_deferred() is not none
}

// Returns false if the interrupt was lost. No call of `finish` will follow then, so it publishes as
// of `now`, the instant that follows the capture.
internal fn Lane.capture(edit self, raw: Raw, captured: Instant, now: Instant) -> Bool {
  proved require @clock <= captured <= now
  claim identical(
    @waiting,
    with_capture(old @waiting, @is_online, @ring.depth(), raw, captured, @ring.lot),
  )
  claim @clock == now
  claim if result {
    @front() == (old self).front()
      and @watermark == old @watermark
      and identical(@held_instants(), (old self).held_instants())
  }

  claim @released_instants() == (old self).released_instants()
  claim if (old self).newest_held_at() is some(newest) { @holds_up_to(newest) }

  prove @watermark <= @horizon(captured)
  is_kept = @ring.capture(raw, captured, @is_online)
  @waiting = proof_only(with_capture(@waiting, @is_online, @ring.depth(), raw, captured, @ring.lot))
  @spans = proof_only(Spans { starts: @spans.starts[..@ring.entries.size] + [@waiting.size] })
  @clock = proof_only(now)
  if not is_kept { @watermark = horizon_of(@ring, now) }
  prove old @watermark <= @watermark
  is_kept
}

// Ends the processing of the oldest deferred interrupt, and publishes.
internal fn Lane.finish(edit self, value: Value, now: Instant) {
  proved require now >= @clock
  proved require first_deferred(@waiting) is not none
  claim identical(@waiting, with_finish(old @waiting, value, now.time))
  claim @clock == now
  claim @released_instants() == (old self).released_instants()
  claim if (old self).newest_held_at() is some(newest) { @holds_up_to(newest) }

  proof finds_first_deferred(self)
  @ring.finish(value, now.time)
  proof gaps_are_lost(old self, old @ring.deferred_from + 1, @ring.deferred_from)
  @waiting = proof_only(with_finish(@waiting, value, now.time))
  @clock = proof_only(now)
  @watermark = horizon_of(@ring, now)
}

internal fn Lane.publish(edit self, now: Instant) {
  proved require now >= @clock
  claim identical(@waiting, old @waiting) and identical(@ring, old @ring)
  claim @clock == now and @watermark == @horizon(now)

  @watermark = horizon_of(@ring, now)
  @clock = proof_only(now)
}

// Loses every deferred interrupt, and publishes.
internal fn Lane.take_offline(edit self, now: Instant) {
  proved require now >= @clock
  claim not @is_online and identical(@waiting, with_outage(old @waiting))
  claim @clock == now
  claim @released_instants() == (old self).released_instants()
  claim if (old self).newest_held_at() is some(newest) { @holds_up_to(newest) }

  @lose_deferred()
  @publish(now)
  @is_online = false
}

internal fn Lane.bring_online(edit self, now: Instant) {
  proved require now >= @clock and not @is_online
  claim identical(@waiting, old @waiting) and identical(@ring, old @ring)
  claim @is_online and @clock == now and @watermark == now

  @publish(now)
  @is_online = true
}

internal fn Lane.has_room_for_lot(self) -> Bool {
  claim result == (lot_count(@waiting) <= @ring.depth())

  proof lot_counts_agree(self, @ring.entries.size)
  @ring.lot_count() <= @ring.depth()
}

internal fn Lane.open_lot(edit self) {
  proved require @has_room_for_lot()
  claim @is_opened(old self)

  proof lots_are_in_order(self, @ring.entries.size)
  @ring.open_lot()
}

// Releases the oldest held entry.
internal fn Lane.release(edit self, now: Instant) {
  proved require now >= @clock
  proved require not @held_instants().is_empty()
  claim identical(@waiting, old @waiting) and @watermark == old @watermark
  claim @clock == now
  claim @held_instants() == (old self).held_instants()[1..]
  claim @released_instants() == (old self).released_instants() + [(old self).front()]

  @ring.release(now.time)
  @clock = proof_only(now)
}

// Removes the oldest released entry.
internal fn Lane.receive(edit self) -> Delivery<Value> {
  proved require not @released_instants().is_empty()
  claim has_times_in_order(result, @clock.time)
  claim core_of(result) == @core and reports(result, old @waiting)
  claim identical(@waiting, (old @waiting)[press_count(result)..])
  claim [(old @waiting)[0].instant()] + @released_instants() == (old self).released_instants()
  claim @held_instants() == (old self).held_instants() and @front() == (old self).front()
  claim @watermark == old @watermark and @clock == old @clock

  slot = @ring.remove()
  @waiting = proof_only(@waiting[@spans.starts[1]..])
  @spans = proof_only(Spans { starts: @spans.starts[1..].map(start => start - @spans.starts[1]) })
  delivery_of(slot, @core)
}

// Turns the deferred interrupts into losses, by removing them and the gaps among them, and then
// recording each again. That never writes past the slot that it has just read.
fn Lane.lose_deferred(edit self) {
  spec whole = old self
  spec after = with_outage(whole.waiting)
  claim identical(@waiting, after) and @ring.deferred_from == @ring.entries.size
  claim @has_only_grown(whole)

  end = @ring.size()
  @remove_deferred()
  prove lots_of(@ring.entries) == lots_of(whole.ring.entries[..@ring.entries.size])
  for at in @ring.size()..end {
    invariant @ring.deferred_from == @ring.entries.size <= at and @ring.has_slots_of(whole.ring, at)
    invariant identical(@waiting, after[..whole.spans.starts[at]])
    invariant @has_only_grown(whole)
    invariant at == end or @watermark <= whole.ring.entries[at].instant()
    invariant @ring.lot_count() == run_count(lots_of(whole.ring.entries[..at]))

    proof earlier_lots_fit(whole.ring, at)
    prove @ring.entries.last()?.lot == whole.ring.entries.get(at - 1)?.lot
    slot = @ring.slot_at(at)
    spec presses = after[..whole.spans.starts[at + 1]]
    @end_with_run(losses_of(slot), slot.instant(), slot.lot, proof_only(presses))
  }
}

// Removes the deferred interrupts and the gaps among them.
fn Lane.remove_deferred(edit self) {
  claim @is_start_of(old self) and @ring.deferred_from == @ring.entries.size

  while @has_deferred() {
    decreases @ring.size()
    invariant @is_start_of(old self)

    @remove_newest()
  }
}

// Records a run of losses behind entries that need no processing. `presses` are those that are
// waiting, followed by the run's.
fn Lane.end_with_run(
  edit self,
  run: Losses,
  first: Instant,
  lot: Lot,
  presses: ProofOnly<List<Press<Raw, Value>>>,
) {
  proved require @ring.deferred_from == @ring.entries.size
  proved require is_run(run, lot, presses, @waiting.size, presses.size)
  proved require identical(presses[..@waiting.size], @waiting)
  proved require @watermark <= first and presses[@waiting.size].instant() == first
  proved require @ring.fits_lot(lot)
  proved require @waiting.is_empty() or @waiting[@waiting.size - 1].lot <= lot
  proved require every press in presses { press.instant() <= @clock }
  proved require every j in 0..presses.size {
    every i in 0..j { presses[i].instant() <= presses[j].instant() }
  }

  claim identical(@waiting, presses) and @watermark == first and @has_only_grown(old self)
  claim @ring.deferred_from == @ring.entries.size <= old @ring.entries.size + 1
  claim @ring.has_slots_of(old @ring, @ring.entries.size)
  claim @ring.lot_count() == (old @ring).lot_count_with(lot)

  proof counts_join(
    presses,
    @spans.starts[max(@ring.entries.size - 1, 0)],
    @waiting.size,
    presses.size,
  )
  prove identical(presses, @waiting + presses[@waiting.size..])
  prove kept_count(presses[@waiting.size..]) == 0
  prove kept_count(presses) == kept_count(@waiting)
  @ring.record_losses(run, first, lot)
  @waiting = presses
  @spans = proof_only(Spans { starts: @spans.starts[..@ring.entries.size] + [@waiting.size] })
  @watermark = first
}

// Removes the newest entry, which is deferred or behind one that is.
fn Lane.remove_newest(edit self) {
  proved require @ring.deferred_from < @ring.entries.size
  claim @is_start_of(old self) and @ring.entries.size == old @ring.entries.size - 1

  _ = @ring.remove_newest()
  @waiting = proof_only(@waiting[..@spans.starts[@ring.entries.size]])
  @spans = proof_only(Spans { starts: @spans.starts[..@ring.entries.size + 1] })
}

// Returns what a deferred interrupt or a gap comes to when its core goes offline.
fn losses_of<Raw: Plain, Value: Plain>(slot: Slot<Raw, Value>) -> Losses {
  if slot.content is :lost(losses) { return losses }
  Losses { count: 1, offline_count: 1, last_at: slot.captured_at }
}

fn horizon_of<Raw: Plain, Value: Plain>(ring: Ring<Raw, Value>, now: Instant) -> Instant {
  ring.oldest_deferred()?.instant() else now
}

fn delivery_of<Raw: Plain, Value: Plain>(slot: Slot<Raw, Value>, core: Int) -> Delivery<Value> {
  proved require slot.content is :processed(_, _, _) | :lost(_)

  match slot.content {
    :processed(value, processed_at, released_at) => :event(Event {
      core,
      value,
      captured_at: slot.captured_at,
      processed_at,
      released_at,
      lot: slot.lot,
    })
    :lost(losses) => :gap(Gap {
      core,
      lost: losses.count,
      first_at: slot.captured_at,
      last_at: losses.last_at,
      lost_offline: losses.offline_count,
      lot: slot.lot,
    })
    :raw(_) | :unused => panic("only an event or a gap is ever released")
  }
}

pub spec fn Lane.released_instants(self) -> [Instant] {
  @ring.entries[..@ring.held_from].map(entry => entry.instant())
}

pub spec fn Lane.held_instants(self) -> [Instant] {
  @ring.entries[@ring.held_from..@ring.deferred_from].map(entry => entry.instant())
}

// Whether it holds an entry with this instant or a later one.
pub spec fn Lane.holds_up_to(self, instant: Instant) -> Bool {
  @ring.held_from < @ring.deferred_from
    and instant <= @ring.entries[@ring.deferred_from - 1].instant()
}

// Whether it's `before` once a lot has opened, which changes no entry and no watermark.
pub spec fn Lane.is_opened(self, before: Lane<Raw, Value>) -> Bool {
  @ring.lot == before.ring.lot + 1
    and (every press in @waiting { press.lot < @ring.lot })
    and identical(@waiting, before.waiting)
    and identical(@ring.entries, before.ring.entries)
    and @ring.held_from == before.ring.held_from
    and @ring.deferred_from == before.ring.deferred_from
    and @ring.depth() == before.ring.depth()
    and (@core, @is_online, @watermark) == (before.core, before.is_online, before.watermark)
    and @clock == before.clock
}

// Whether it has released just what `before` had, and holds at least as much.
spec fn Lane.has_only_grown(self, before: Lane<Raw, Value>) -> Bool {
  @clock == before.clock
    and @released_instants() == before.released_instants()
    and if before.newest_held_at() is some(newest) { @holds_up_to(newest) } else { true }
}

// Whether the entry stands for exactly `presses[from..to]`.
spec fn stands_for<Raw: Plain, Value: Plain>(
  entry: Slot<Raw, Value>,
  presses: [Press<Raw, Value>],
  from: Int,
  to: Int,
) -> Bool {
  if not 0 <= from < to <= presses.size
      or presses[from].instant() != entry.instant()
      or presses[from].lot != entry.lot {
    return false
  }

  match entry.content {
    :raw(raw) => to == from + 1 and identical(presses[from].fate, :deferred(raw))
    :processed(value, processed_at, _) =>
      to == from + 1 and identical(presses[from].fate, :processed(value, processed_at))
    :lost(losses) => is_run(losses, entry.lot, presses, from, to)
    :unused => false
  }
}

// Whether `presses[from..to]` are all lost and from this lot, and these are their figures.
spec fn is_run<Raw: Plain, Value: Plain>(
  losses: Losses,
  lot: Int,
  presses: [Press<Raw, Value>],
  from: Int,
  to: Int,
) -> Bool {
  0 <= from < to <= presses.size
    and to == from + losses.count
    and presses[to - 1].captured_at == losses.last_at
    and losses.offline_count == offline_count(presses[from..to])
    and every at in from..to { presses[at].fate is :lost(_) and presses[at].lot == lot }
}

// Whether it's `whole` without some of its newest entries, none of which was held or released.
spec fn Lane.is_start_of(self, whole: Lane<Raw, Value>) -> Bool {
  size = @ring.entries.size
  size <= whole.ring.entries.size
    and @waiting.size <= whole.waiting.size
    and identical(@ring.entries, whole.ring.entries[..size])
    and identical(@waiting, whole.waiting[..@waiting.size])
    and @spans.starts == whole.spans.starts[..size + 1]
    and @ring.held_from == whole.ring.held_from
    and @ring.deferred_from == whole.ring.deferred_from
    and @ring.has_slots_of(whole.ring, 0)
    and @ring.lot == whole.ring.lot
    and (@core, @is_online, @watermark) == (whole.core, whole.is_online, whole.watermark)
    and @clock == whole.clock
}

proof fn counts_join<Raw: Plain, Value: Plain>(
  presses: [Press<Raw, Value>],
  from: Int,
  at: Int,
  to: Int,
) {
  require 0 <= from <= at <= to <= presses.size
  claim offline_count(presses[from..to])
    == offline_count(presses[from..at]) + offline_count(presses[at..to])
}

proof fn finds_first_deferred<Raw: Plain, Value: Plain>(lane: Lane<Raw, Value>) {
  claim if lane.ring.deferred_from < lane.ring.entries.size {
    first_deferred(lane.waiting) == lane.spans.starts[lane.ring.deferred_from]
  } else {
    first_deferred(lane.waiting) is none
  }
}

pub proof fn horizon_is_first_deferred<Raw: Plain, Value: Plain>(
  lane: Lane<Raw, Value>,
  now: Instant,
) {
  claim lane.horizon(now) == match first_deferred(lane.waiting) {
    some(at) => lane.waiting[at].instant()
    none => now
  }
}

proof fn gaps_are_lost<Raw: Plain, Value: Plain>(lane: Lane<Raw, Value>, from: Int, to: Int) {
  require 0 <= from <= to <= lane.ring.entries.size
  require every at in from..to { is_gap(lane.ring.entries[at]) }
  claim every at in lane.spans.starts[from]..lane.spans.starts[to] {
    lane.waiting[at].fate is :lost(_)
  }

  decreases to - from

  if from < to { gaps_are_lost(lane, from, to - 1) }
}

// No press of the first `count` entries is in a later lot than the last of those.
proof fn lots_are_in_order<Raw: Plain, Value: Plain>(lane: Lane<Raw, Value>, count: Int) {
  require 0 <= count <= lane.ring.entries.size
  claim every at in 0..lane.spans.starts[count] {
    count > 0 and lane.waiting[at].lot <= lane.ring.entries[count - 1].lot
  }

  decreases count

  if count > 0 { lots_are_in_order(lane, count - 1) }
}

// The first `count` entries are from as many lots as their presses are.
proof fn lot_counts_agree<Raw: Plain, Value: Plain>(lane: Lane<Raw, Value>, count: Int) {
  require 0 <= count <= lane.ring.entries.size

  spec presses = lane.waiting[..lane.spans.starts[count]]
  claim lot_count(presses) == run_count(lots_of(lane.ring.entries[..count]))

  decreases count

  if count > 0 {
    lot_counts_agree(lane, count - 1)
    run_counts_once(presses.map(press => press.lot), lane.spans.starts[count - 1])
  }
}

// No press is earlier than what the lane will deliver next, and nor is any that's yet to come.
pub proof fn next_is_earliest<Raw: Plain, Value: Plain>(lane: Lane<Raw, Value>) {
  spec next = lane.released_instants().first() else lane.front()
  claim every press in lane.waiting { next <= press.instant() }
  claim lane.front() <= lane.clock
}

pub proof fn oldest_is_held<Raw: Plain, Value: Plain>(lane: Lane<Raw, Value>) {
  require lane.waiting.size > 0
  claim lane.waiting[0].fate is :deferred(_)
    or lane.released_instants().size > 0
    or lane.held_instants().first() == lane.waiting[0].instant()
}
