// When and how a core's task gives way to the other tasks on its thread.
//
// A `process` that computes without waiting keeps those tasks from running. If a core went straight
// on to its next press, what it had just finished would sit through that press, and the delay would
// be blamed on ordering. So it gives way, at most once before each press, for either of two
// reasons:
//
// - Its own event is waiting for an idle core, which only needs a turn to answer a prod.
// - It has been slow, so a busy core or the receiver may have been kept from running.
//
// It never waits for an answer, which a stopped core wouldn't give. Its press may be lost while the
// others run, so it asks for its chore again afterward.

part of tasked

// A core has been slow if this much time passed between its last two finishes, even if it was idle
// for some of that. Giving way after every press would halve the speed of a burst of quick ones.
const slow_interval: Ticks = 1000

// What's remembered of a core's task from one press to the next.
type Pace {
  last_finished_at: Ticks = 0,  // A task's first interval counts from when the layer was made.
  was_slow: Bool = false,
  has_given_way: Bool = false,  // It has done so since it last finished a press.
}

fn Pace.record_finish(edit self, now: Ticks) {
  self = Pace { last_finished_at: now, was_slow: now - @last_finished_at >= slow_interval }
}

// A task that takes over a core inherits nothing from the last one.
internal fn SharedLayer.reset_pace(edit self, core: Int) { @paces[core] = Pace {} }

// Returns whether a core that has a press to process should give way first, and if so, counts that
// as done.
fn SharedLayer.starts_giving_way(edit self, core: Int) -> Bool {
  pace = @paces[core]
  if pace.has_given_way or not (pace.was_slow or @waits_for_idle_core(core)) { return false }
  @paces[core].has_given_way = true
  true
}

// Returns whether the core has an event or a gap that's held, and the laggard has no press to
// process before it can answer.
fn SharedLayer.waits_for_idle_core(self, core: Int) -> Bool {
  @layer.newest_held_at(core) is not none
    and @layer.laggard() is some(laggard)
    and @layer.duty(laggard) is not :process(_)
}

fn give_way<Raw: Plain, Value: Plain>(layer: port SharedLayer<Raw, Value>, core: Int) fails Stopped
    uses tasks {
  let_others_run()
  if layer.is_tied_with_idle_core(core) {
    await_tick()
    layer.wake_waiters()
    let_others_run()
  }

  // The receiver is only woken by the last answer, so it needs a turn of its own.
  let_others_run()
}

// Returns whether an idle core has answered as far as it could, but needs a later tick to let this
// core's newest event go.
internal fn SharedLayer.is_tied_with_idle_core(self, core: Int) -> Bool {
  if @layer.follows_capture_order { return false }
  stamp = @layer.newest_held_at(core) else return false
  for other in 0..@layer.core_count() {
    if @layer.is_online(other)
        and @layer.watermark(other) == stamp
        and @layer.duty(other) is :await_tick | :prodded {
      return true
    }
  }

  false
}

fn let_others_run() fails Stopped {
  if tasks.sleep(0s) is not :woke { fail Stopped.canceled }
}
