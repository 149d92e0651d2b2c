// One core's fixed memory. An interrupt stays in one slot from its capture until it's received.
//
// The claims describe it as a plain list, `entries`, which has no cursors and never wraps around.

import ./circle { after, before, wrapped }
import ./order { Instant, Lot, Ticks, Turn, next_lot }
import ./press { first_counts_once, run_count }

// A slot's contents stay behind when it's freed, so only a slot that was never used is `unused`.
// `processed` also has the times of its processing and its release, which would make every slot
// larger if they were fields of Slot.
pub type Content<Raw: Plain, Value: Plain> =
  | unused
  | raw(Raw)
  | processed(Value, Ticks, Ticks)
  | lost(Losses)

// `offline_count` says how many of the `count` were lost to being offline. The rest overflowed.
pub data Losses { count: Int, offline_count: Int = 0, last_at: Ticks }

internal fn Losses.add(edit self, later: Losses) {
  @count += later.count
  @offline_count += later.offline_count
  @last_at = later.last_at
}

pub data Slot<Raw: Plain, Value: Plain> {
  content: Content<Raw, Value>,
  captured_at: Ticks = 0,
  turn: Turn = 0,
  lot: Lot = 0,
}

fn Slot.new(content: Content<Raw, Value>, captured: Instant, lot: Lot) -> Slot<Raw, Value> {
  Slot { content, captured_at: captured.time, turn: captured.turn, lot }
}

internal fn Slot.instant(self) -> Instant { Instant { time: @captured_at, turn: @turn } }

// This is what `new` makes for the smallest depth, 1. The other claims would allow a depth of 0.
const min_slots = max_entries(1) + 1

// Four cursors chase each other around the slots. Each is at the oldest slot of its stage:
//
//     released ... held ... deferred ... free ...
//
// A held slot has been processed, and waits for the other cores. A gap needs no processing, so
// `deferred` never rests on one.
pub type Ring<Raw: Plain, Value: Plain> {
  slots: List<Slot<Raw, Value>>,
  pub readonly room: Size,    // This counts interrupts. A gap doesn't use any.
  pub readonly lot: Lot = 0,  // The next capture belongs to this one.
  earlier_lots: Int = 0,      // This many of the lots before it have an entry.
  released: Size = 0,
  held: Size = 0,
  deferred: Size = 0,
  free: Size = 0,
  // The slots that are in use, oldest first, and where the held and the deferred ones start.
  pub readonly entries: ProofOnly<List<Slot<Raw, Value>>> = proof_only([]),
  pub readonly held_from: ProofOnly<Int> = proof_only(0),
  pub readonly deferred_from: ProofOnly<Int> = proof_only(0),
} where slots.size >= min_slots
  claim @slots.size == 3 * @depth() + 2
  claim 0 <= @held_from <= @deferred_from <= @entries.size <= 3 * @depth() + 1
  // The real slots and cursors agree with the list.
  claim @released < @slots.size
  claim @held == wrapped(@released + @held_from, @slots.size)
  claim @deferred == wrapped(@released + @deferred_from, @slots.size)
  claim @free == wrapped(@released + @entries.size, @slots.size)
  claim every at, entry in @entries {
    identical(entry, @slots[wrapped(@released + at, @slots.size)])
  }
  claim every at, entry in @entries {
    match entry.content {
      :raw(_) => at >= @deferred_from
      :processed(_, _, _) => at < @deferred_from
      :lost(_) => at != @deferred_from
      :unused => false
    }
  }
  claim has_whole_runs(@entries)
  claim every entry in @entries { entry.lot <= @lot }
  claim @earlier_lots + Int(@entries.last()?.lot == @lot) == run_count(lots_of(@entries))
  claim @earlier_lots <= @depth()
  claim @room == @depth() - interrupt_count(@entries)

pub type Depth = Size where it >= 1

// An entry is an interrupt or a gap. Only an interrupt or an opening comes between two gaps, and a
// ring holds up to `depth` of each.
pub fn max_entries(depth: Size) -> Size { 3 * depth + 1 }

// Returns a ring with room for `depth` interrupts, and for the gaps of `depth` earlier lots.
internal fn Ring.new(depth: Depth) -> Ring<Raw, Value> {
  claim result.depth() == depth and result.entries.is_empty() and result.lot == 0

  // One slot is always free, so that equal cursors mean an empty stage.
  size = max_entries(depth) + 1
  Ring { slots: List.filled(size, Slot<Raw, Value> { content: :unused }), room: depth }
}

// The depth isn't stored, since `new` makes `3 * depth + 2` slots and this rounds down.
pub fn Ring.depth(self) -> Int { @slots.size / 3 }

// Returns how many entries there are.
internal fn Ring.size(self) -> Int {
  claim result == @entries.size

  if @released <= @free { @free - @released } else { @free + @slots.size - @released }
}

// Returns the slot that's `at` places after the oldest entry, whether or not it's in use.
internal fn Ring.slot_at(self, at: Int) -> read Slot<Raw, Value> {
  proved require 0 <= at <= 3 * @depth()

  until_end = @slots.size - @released
  @slots[if at < until_end { @released + at } else { at - until_end }]
}

// Stores an interrupt. If its core is offline or full, it counts it in a gap and returns false.
internal fn Ring.capture(edit self, raw: Raw, captured: Instant, is_online: Bool) -> Bool {
  claim result == (is_online and old @room > 0)
  claim @depth() == (old self).depth() and @held_from == old @held_from
  claim if result {
    Instant { time, turn } = captured
    identical(
      @entries,
      old @entries + [Slot<Raw, Value> { content: :raw(raw), captured_at: time, turn, lot: @lot }],
    )
      and @deferred_from == old @deferred_from
      and @room == old @room - 1
  } else {
    has_more_losses(
      self,
      old self,
      Losses { count: 1, offline_count: if is_online { 0 } else { 1 }, last_at: captured.time },
      captured,
      @lot,
    )
  }

  if @room == 0 or not is_online {
    loss = Losses { count: 1, offline_count: Int(not is_online), last_at: captured.time }
    @record_losses(loss, captured, @lot)
    return false
  }

  slot = Slot<Raw, Value>.new(:raw(raw), captured, @lot)
  @room -= 1
  @slots[@free] = slot
  @free = after(@free, @slots.size)
  @entries = proof_only(@entries + [slot])
  proof gaps_fit(@entries)
  true
}

// Returns how many lots the entries are from.
internal fn Ring.lot_count(self) -> Int {
  claim result == run_count(lots_of(@entries))

  @earlier_lots + Int(@ends_in_lot(@lot))
}

// Ends the run of losses, by putting later captures in the next lot. Its gaps have to fit, whatever
// is lost in it or in an earlier one.
internal fn Ring.open_lot(edit self) {
  proved require @lot_count() <= @depth()
  claim @lot == old @lot + 1

  @earlier_lots = @lot_count()
  @lot = next_lot(@lot)
}

// Returns the newest entry's position in `slots`, if there is an entry.
fn Ring.newest(self) -> Size { before(@free, @slots.size) }

// Returns whether the newest entry is in this lot. In an empty ring, that slot could still have one
// that has been removed.
fn Ring.ends_in_lot(self, lot: Lot) -> Bool { @released != @free and @slots[@newest()].lot == lot }

internal fn Ring.oldest_deferred(self) -> read Slot<Raw, Value>? {
  if @deferred == @free { none } else { @slots[@deferred] }
}

// Replaces the oldest deferred interrupt with the result of processing it, and holds that and the
// gaps that follow it.
internal fn Ring.finish(edit self, value: Value, now: Ticks) {
  spec at = old @deferred_from
  proved require at < @entries.size
  claim identical(@entries, (old @entries).with_item_at(at, Slot {
    ..(old @entries)[at],
    content: :processed(value, now, 0),
  }))

  claim @deferred_from > at and every later in at + 1..@deferred_from { is_gap(@entries[later]) }
  claim @depth() == (old self).depth() and @held_from == old @held_from and @room == old @room

  if @deferred == @free { panic("only a deferred slot can be finished") }
  @slots[@deferred].content = :processed(value, now, 0)
  @entries = proof_only(@entries.with_item_at(@deferred_from, @slots[@deferred]))
  @deferred = after(@deferred, @slots.size)
  @deferred_from = proof_only(@deferred_from + 1)
  while @deferred != @free and @slots[@deferred].content is :lost(_) {
    spec left = @entries.size - @deferred_from

    decreases left
    invariant at < @deferred_from <= @entries.size
    invariant @deferred == wrapped(@released + @deferred_from, @slots.size)
    invariant every later in at + 1..@deferred_from { is_gap(@entries[later]) }

    @deferred = after(@deferred, @slots.size)
    @deferred_from = proof_only(@deferred_from + 1)
  }
}

internal fn Ring.oldest_held(self) -> read Slot<Raw, Value>? {
  if @held == @deferred { none } else { @slots[@held] }
}

internal fn Ring.newest_held(self) -> read Slot<Raw, Value>? {
  if @held == @deferred { none } else { @slots[before(@deferred, @slots.size)] }
}

// Releases the oldest held slot.
internal fn Ring.release(edit self, now: Ticks) {
  spec at = old @held_from
  proved require at < @deferred_from
  claim identical(@entries, (old @entries).with_item_at(at, released((old @entries)[at], now)))
  claim @held_from == at + 1
  claim @depth() == (old self).depth()
    and @deferred_from == old @deferred_from
    and @room == old @room

  if @held == @deferred { panic("only a held slot can be released") }
  if edit @slots[@held].content is :processed(_, _, released_at) { released_at = now }
  @entries = proof_only(@entries.with_item_at(@held_from, @slots[@held]))
  @held = after(@held, @slots.size)
  @held_from = proof_only(@held_from + 1)
}

// Frees the oldest released slot, and returns what it had.
internal fn Ring.remove(edit self) -> Slot<Raw, Value> {
  proved require @held_from > 0
  claim identical(result, (old @entries)[0]) and identical(@entries, (old @entries)[1..])
  claim @held_from == old @held_from - 1 and @deferred_from == old @deferred_from - 1
  claim @depth() == (old self).depth() and @room == old @room + if is_gap(result) { 0 } else { 1 }

  if @released == @held { panic("only a released slot can be removed") }
  slot = @remove_at(:oldest)

  // An empty ring starts over, so that slots which it has no use for stay out of the cache.
  if @released == @free { (@released, @held, @deferred, @free) = (0, 0, 0, 0) }
  slot
}

// Frees the newest slot, which is a deferred interrupt or a gap behind one, and returns what it
// had. That stays in the slot until it's used again.
internal fn Ring.remove_newest(edit self) -> Slot<Raw, Value> {
  spec at = old @entries.size - 1
  proved require @deferred_from <= at
  claim identical(result, (old @entries)[at]) and identical(@entries, (old @entries)[..at])
  claim @held_from == old @held_from and @deferred_from == old @deferred_from
  claim @has_slots_of(old self, 0)
  claim @depth() == (old self).depth() and @room == old @room + if is_gap(result) { 0 } else { 1 }

  if @deferred == @free { panic("only a deferred slot can be given up") }
  @remove_at(:newest)
}

type End = oldest | newest

// Frees the slot at one end, and gives back its entry's room and its share of `earlier_lots`.
inline fn Ring.remove_at(edit self, end: End) -> Slot<Raw, Value> {
  proved require if end is :oldest { @held_from > 0 } else { @deferred_from < @entries.size }

  slot = @slots[if end is :oldest { @released } else { @newest() }]
  neighbor = match end {
    :oldest => {
      proof first_counts_once(lots_of(@entries))
      prove lots_of(@entries[1..]) == lots_of(@entries)[1..]
      @entries = proof_only(@entries[1..])
      @held_from = proof_only(@held_from - 1)
      @deferred_from = proof_only(@deferred_from - 1)
      @released = after(@released, @slots.size)
      @released
    }
    :newest => {
      @free = @newest()
      @entries = proof_only(@entries[..@entries.size - 1])
      before(@free, @slots.size)
    }
  }

  if slot.content is not :lost(_) { @room += 1 }

  // A lot's entries are together, so if it has another, that's the neighbor.
  if slot.lot != @lot and (@released == @free or @slots[neighbor].lot != slot.lot) {
    @earlier_lots -= 1
  }

  slot
}

// Records a run of losses that began at `first`. If the newest entry is a gap of the same lot,
// they continue it.
internal fn Ring.record_losses(edit self, losses: Losses, first: Instant, lot: Lot) {
  proved require @fits_lot(lot)
  proved require @entries.is_empty() or @entries[@entries.size - 1].lot <= lot
  claim @depth() == (old self).depth() and @held_from == old @held_from
  claim has_more_losses(self, old self, losses, first, lot)
  claim @has_slots_of(old self, @entries.size)
  claim @lot_count() == (old self).lot_count_with(lot)

  newest = @newest()
  continues_lot = @ends_in_lot(lot)
  if continues_lot and edit @slots[newest].content is :lost(earlier) {
    earlier.add(losses)
    @entries = proof_only(@entries.with_item_at(@entries.size - 1, @slots[newest]))
    return
  }

  slot = Slot<Raw, Value>.new(:lost(losses), first, lot)
  has_deferred = @deferred != @free
  if lot != @lot and not continues_lot { @earlier_lots += 1 }
  @slots[@free] = slot
  @free = after(@free, @slots.size)
  @entries = proof_only(@entries + [slot])
  proof gaps_fit(@entries)
  if not has_deferred {
    @deferred = @free
    @deferred_from = proof_only(@entries.size)
  }
}

// Returns how many lots there would be with one more entry, in `lot`.
pub spec fn Ring.lot_count_with(self, lot: Int) -> Int {
  run_count(lots_of(@entries)) + Int(@entries.last()?.lot != lot)
}

// Whether another entry may be in this lot.
pub spec fn Ring.fits_lot(self, lot: Int) -> Bool {
  lot == @lot or (lot < @lot and @lot_count_with(lot) <= @depth())
}

// Whether the slots from this position on have what they had in `earlier`.
pub spec fn Ring.has_slots_of(self, earlier: Ring<Raw, Value>, from: Int) -> Bool {
  0 <= from
    and @depth() == earlier.depth()
    and every at in from..=3 * @depth() { identical(@slot_at(at), earlier.slot_at(at)) }
}

pub spec fn has_more_losses<Raw: Plain, Value: Plain>(
  ring: Ring<Raw, Value>,
  earlier: Ring<Raw, Value>,
  added: Losses,
  first: Instant,
  lot: Int,
) -> Bool {
  size = earlier.entries.size
  if ring.room != earlier.room or ring.entries.is_empty() { return false }
  newest = ring.entries[ring.entries.size - 1]
  :lost(losses) = newest.content else return false
  if losses.last_at != added.last_at or newest.lot != lot { return false }
  if size > 0
      and earlier.entries[size - 1].lot == lot
      and earlier.entries[size - 1].content is :lost(earlier_losses) {
    identical(ring.entries, earlier.entries.with_item_at(size - 1, newest))
      and newest.instant() == earlier.entries[size - 1].instant()
      and losses.count == earlier_losses.count + added.count
      and losses.offline_count == earlier_losses.offline_count + added.offline_count
      and ring.deferred_from == earlier.deferred_from
  } else {
    identical(ring.entries, earlier.entries + [newest])
      and newest.instant() == first
      and losses == added
      and ring.deferred_from
        == if earlier.deferred_from == size { size + 1 } else { earlier.deferred_from }
  }
}

pub spec fn released<Raw: Plain, Value: Plain>(
  slot: Slot<Raw, Value>,
  now: Ticks,
) -> Slot<Raw, Value> {
  :processed(value, processed_at, _) = slot.content else return slot
  Slot { ..slot, content: :processed(value, processed_at, now) }
}

pub spec fn is_gap<Raw: Plain, Value: Plain>(entry: Slot<Raw, Value>) -> Bool {
  entry.content is :lost(_)
}

pub spec fn lots_of<Raw: Plain, Value: Plain>(entries: [Slot<Raw, Value>]) -> [Int] {
  entries.map(entry => Int(entry.lot))
}

spec fn interrupt_count<Raw: Plain, Value: Plain>(entries: [Slot<Raw, Value>]) -> Int {
  entries.count(entry => not is_gap(entry))
}

// Whether the lots are in order, and no two gaps of one lot are adjacent.
pub spec fn has_whole_runs<Raw: Plain, Value: Plain>(entries: [Slot<Raw, Value>]) -> Bool {
  every at in 1..entries.size {
    entries[at - 1].lot + Int(is_gap(entries[at - 1]) and is_gap(entries[at])) <= entries[at].lot
  }
}

// Up to any entry from before the open lot, there are at most `depth` lots.
pub proof fn earlier_lots_fit<Raw: Plain, Value: Plain>(ring: Ring<Raw, Value>, at: Int) {
  require 0 <= at < ring.entries.size
  claim run_count(lots_of(ring.entries[..at + 1]))
    <= ring.depth() + Int(ring.entries[at].lot == ring.lot)
  claim run_count(lots_of(ring.entries[..at + 1]))
    == run_count(lots_of(ring.entries[..at]))
      + Int(ring.entries.get(at - 1)?.lot != ring.entries[at].lot)
  decreases ring.entries.size - at

  if at + 1 < ring.entries.size { earlier_lots_fit(ring, at + 1) }
}

// This is why a ring can't overrun.
proof fn gaps_fit<Raw: Plain, Value: Plain>(entries: [Slot<Raw, Value>]) {
  require entries.size >= 1, has_whole_runs(entries)
  claim entries.size + Int(not is_gap(entries[entries.size - 1]))
    <= 2 * interrupt_count(entries) + run_count(lots_of(entries))
  decreases entries.size

  if entries.size >= 2 { gaps_fit(entries[..entries.size - 1]) }
}
