type Letters = Ring<Int, Char>

fn Ring.capture_at(edit self, raw: Raw, time: Ticks) -> Bool {
  @capture(raw, Instant { time }, is_online: true)
}

fn Ring.release_and_remove(edit self) -> Slot<Raw, Value> {
  @release(0)
  @remove()
}

test "an interrupt passes through each stage, lap after lap" {
  var ring = Letters.new(2)
  for lap in 0..20 {
    expect ring.capture_at(lap, 10)
    expect ring.oldest_deferred()?.content == :raw(lap) and ring.oldest_held() is none
    ring.finish('a', 20)
    expect ring.oldest_deferred() is none and ring.oldest_held()?.captured_at == 10
    ring.release(30)
    expect ring.oldest_held() is none
    expect ring.remove() == Slot { content: :processed('a', 20, 30), captured_at: 10 }
  }
}

test "a run of losses is one gap, stamped by the first" {
  var ring = Letters.new(1)
  expect ring.capture_at(0, 1)
  for now in 2..=4 { expect not ring.capture_at(0, now) }
  ring.finish('a', 5)
  expect ring.release_and_remove().content == :processed('a', 5, 0)
  expect ring.release_and_remove()
    == Slot { content: :lost(Losses { count: 3, last_at: 4 }), captured_at: 2 }
}

test "a gap fits on each side of every interrupt" {
  depth = each(1..=4)
  var ring = Letters.new(depth), now = 0, accounted_for = 0
  for _ in 0..5 * depth {
    // This fills the ring and loses one more, with one interrupt to a tick.
    while ring.capture_at(0, now) {
      ring.finish('a', now)
      now += 1
    }

    now += 1
    loop {
      slot = ring.release_and_remove()
      expect slot.captured_at == accounted_for
      accounted_for += 1
      if slot.content is :processed(_, _, _) { break }
    }
  }
}

test "giving up the newest interrupt frees its room at once, and a gap had none" {
  var ring = Letters.new(2)
  for now in 1..=3 { _ = ring.capture_at(now, now) }
  expect ring.remove_newest().content is :lost(_) and ring.room == 0
  expect ring.remove_newest().content == :raw(2) and ring.room == 1
  expect ring.oldest_deferred()?.content == :raw(1)
}

test "losses of either kind continue a gap until it's removed" {
  var ring = Letters.new(1)
  for lap in 0..10 {
    ring.record_losses(
      Losses { count: 2, offline_count: 2, last_at: lap + 1 },
      Instant { time: lap },
      0,
    )
    ring.release(0)
    ring.record_losses(Losses { count: 3, offline_count: 1, last_at: 90 }, Instant { time: 80 }, 0)
    expect ring.oldest_held() is none and ring.room == 1
    expect ring.remove() == Slot {
      content: :lost(Losses { count: 5, offline_count: 3, last_at: 90 }),
      captured_at: lap,
    }
  }
}

fn Ring.lose(edit self, now: Ticks) {
  @record_losses(Losses { count: 1, last_at: now }, Instant { time: now }, @lot)
}

test "an opening ends a run of losses, and a lot with no press takes no room" {
  var ring = Letters.new(1)
  for now in 1..=2 { ring.lose(now) }
  for _ in 0..10 { ring.open_lot() }
  for now in 3..=5 { ring.lose(now) }
  expect ring.release_and_remove().content == :lost(Losses { count: 2, last_at: 2 })
  expect ring.release_and_remove().content == :lost(Losses { count: 3, last_at: 5 })
}

test "the gaps of depth earlier lots fit, with a gap on each side of every interrupt" {
  depth = each(1..=4)
  var ring = Letters.new(depth)
  for _ in 0..3 {
    for now in 0..depth {
      ring.lose(now)
      expect ring.lot_count() == now + 1
      ring.open_lot()
    }

    for now in depth..3 * depth by 2 {
      ring.lose(now)
      expect ring.capture_at(0, now + 1)
      ring.finish('a', now + 1)
    }

    ring.lose(3 * depth)
    expect ring.lot_count() == depth + 1
    for now in 0..=3 * depth { expect ring.release_and_remove().captured_at == now }
  }
}
