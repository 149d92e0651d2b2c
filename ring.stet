// One core's fixed memory. An interrupt stays in one slot from its capture until it's received.

import ./order { Ticks }

// A slot's contents stay behind when it's freed, so only a slot that was never used is `unused`.
pub type Content<Raw: Plain, Value: Plain> = unused | raw(Raw) | processed(Value) | lost(Losses)

pub data Losses { count: Int, last_at: Ticks }

pub data Slot<Raw: Plain, Value: Plain> {
  content: Content<Raw, Value>,
  captured_at: Ticks = 0,
  processed_at: Ticks = 0,
  released_at: Ticks = 0,
}

// Four cursors chase each other around the slots. Each is at the oldest slot of its stage:
//
//     released ... held ... deferred ... free ...
//
// A held slot has been processed, and waits for the other cores. A gap needs no processing, so
// `deferred` never rests on one.
pub type Ring<Raw: Plain, Value: Plain> {
  slots: List<Slot<Raw, Value>>,
  room: Size,  // This counts interrupts. A gap doesn't use any.
  released: Size = 0,
  held: Size = 0,
  deferred: Size = 0,
  free: Size = 0,
}

// An entry is an interrupt or a gap. Two gaps are never adjacent, so there are at most depth + 1.
pub fn max_entries(depth: Size) -> Size { 2 * depth + 1 }

// Returns a ring with room for `depth` interrupts.
pub fn Ring.new(depth: Size) -> Ring<Raw, Value> {
  require depth >= 1

  // One slot is always free, so that equal cursors mean an empty stage.
  size = max_entries(depth) + 1
  Ring { slots: List.filled(size, Slot<Raw, Value> { content: :unused }), room: depth }
}

// Stores an interrupt, or counts it in a gap and returns false.
pub fn Ring.capture(edit self, raw: Raw, now: Ticks) -> Bool {
  if @room == 0 {
    @record_loss(now)
    return false
  }

  @room -= 1
  @append(:raw(raw), now)
  true
}

pub fn Ring.oldest_deferred(self) -> read Slot<Raw, Value>? {
  if @deferred == @free { none } else { @slots[@deferred] }
}

// Replaces the oldest deferred interrupt with the result of processing it, and holds that.
pub fn Ring.finish(edit self, value: Value, now: Ticks) {
  if @deferred == @free { panic("the core has no deferred interrupt to finish") }
  edit slot = @slots[@deferred]
  slot.content = :processed(value)
  slot.processed_at = now
  @deferred = @after(@deferred)
  @pass_gap()
}

pub fn Ring.oldest_held(self) -> read Slot<Raw, Value>? {
  if @held == @deferred { none } else { @slots[@held] }
}

pub fn Ring.newest_held(self) -> read Slot<Raw, Value>? {
  if @held == @deferred { none } else { @slots[@before(@deferred)] }
}

// Releases the oldest held slot.
pub fn Ring.release(edit self, now: Ticks) {
  if @held == @deferred { panic("only a held slot can be released") }
  @slots[@held].released_at = now
  @held = @after(@held)
}

// Frees the oldest released slot, and returns what it had.
pub fn Ring.remove(edit self) -> Slot<Raw, Value> {
  if @released == @held { panic("only a released slot can be removed") }
  slot = @slots[@released]
  @released = @after(@released)
  if slot.content is not :lost(_) { @room += 1 }
  slot
}

// There's no room, so the newest slot is in use. If it's a gap, this loss continues it.
fn Ring.record_loss(edit self, now: Ticks) {
  if edit @slots[@before(@free)].content is :lost(losses) {
    losses.count += 1
    losses.last_at = now
    return
  }

  @append(:lost(Losses { count: 1, last_at: now }), now)
  @pass_gap()
}

fn Ring.append(edit self, content: Content<Raw, Value>, now: Ticks) {
  @slots[@free] = Slot { content, captured_at: now }
  @free = @after(@free)
}

fn Ring.pass_gap(edit self) {
  if @deferred != @free and @slots[@deferred].content is :lost(_) { @deferred = @after(@deferred) }
}

fn Ring.after(self, at: Size) -> Size {
  if at + 1 == @slots.size { 0 } else { at + 1 }
}

fn Ring.before(self, at: Size) -> Size {
  if at == 0 { @slots.size - 1 } else { at - 1 }
}
