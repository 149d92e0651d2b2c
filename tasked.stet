// A layer that tasks share. Each simulated core is a task or a thread that calls `run_core`, and
// sleeps until it has an interrupt or a prod. The waiting task sleeps in `receive`.
//
//     locked port Buttons = tasked.SharedLayer<Int, Bid>
//
// A tick is a microsecond of the monotonic clock, counted from `new`.

pub module

part giving_way

import semaphore { Semaphore }
import tasks { Notify }
import ./firstpress {
  BadRanking, Delivery, Layer, Offer, Opening, Reading, Results, Ticks, TieRule, TooManyLots,
}
import ./order
import ./ring

// A panic in a method that edits this would end the whole process, whoever had called it. So the
// ones that a user can call claim not to, unless the clock goes back or a count overflows.
pub port type SharedLayer<Raw: Plain, Value: Plain> {
  layer: Layer<Raw, Value>,
  started: MonotonicTime,
  core_wakers: List<Notify>,
  receiver_waker: Notify,
  runners: List<Semaphore>,  // The task that's running a core holds its one permit.
  paces: List<Pace>,         // These say when each core's task gives way.
  is_closed: Bool = false,
  has_ended: Bool = false,  // It's closed, and everything has been released.
}
  claim @core_wakers.size == @layer.core_count()

// `closed` is for a capture or an opening after `close`, and `canceled` for a wait that a cancel or
// a deadline ended. Neither loses anything that had been captured.
pub type Stopped = closed | canceled

// A call named a core that the layer doesn't have. The layer is unchanged.
pub data NoSuchCore { core: Int }

pub NoSuchCore is Shown {
  fn text(self) -> Text { "the layer has no core {@core}" }
}

// The arguments are those of `Layer.new`.
pub fn SharedLayer.new(core_count: Size, depth: Size, ties: TieRule) -> SharedLayer<Raw, Value>
    fails BadRanking uses Clock, tasks {
  SharedLayer {
    layer: Layer<Raw, Value>.new(core_count, depth, ties),
    started: Clock.monotonic(),
    core_wakers: List.filled_by(core_count, _ => Notify.new()),
    receiver_waker: Notify.new(),
    runners: List.filled_by(core_count, _ => Semaphore.new(1)),
    paces: List.filled(core_count, Pace {}),
  }
}

// Stamps an interrupt and wakes its core. Any task may call it, even while the core is busy.
pub fn SharedLayer.capture(edit self, core: Int, raw: Raw) fails Stopped | NoSuchCore
    uses Clock, tasks {
  claim never panics except [SharedLayer.read_clock, order.next_turn, ring.Losses.add]

  @check_core(core)
  if @is_closed { fail Stopped.closed }
  @catch_up()
  @layer.capture(core, raw)

  // The core can't answer a prod while it's processing, so its watermark is brought up to date now.
  @layer.publish_as(core, :published_by_capture)
  @wake_waiters()
}

// Opens the next lot, as `Layer.open_lot` does. Any task may call it.
pub fn SharedLayer.open_lot(edit self) -> Opening fails Stopped | TooManyLots uses Clock, tasks {
  claim never panics except [SharedLayer.read_clock, order.next_lot]

  if @is_closed { fail Stopped.closed }
  @catch_up()
  @layer.open_lot()
}

// Refuses further interrupts and openings. Those that were captured are still processed and
// delivered.
pub fn SharedLayer.close(edit self) uses tasks {
  claim never panics

  @is_closed = true
  @wake_waiters()
}

// Stops waiting for a core, as `Layer.take_offline` does. Any task may call it, even after `close`.
// It doesn't wait for the core's `process`, whose result will be discarded.
pub fn SharedLayer.take_offline(edit self, core: Int) fails NoSuchCore uses Clock, tasks {
  claim never panics except [SharedLayer.read_clock, firstpress.count_one, ring.Losses.add]

  @check_core(core)
  @catch_up()
  @layer.take_offline(core)
  @wake_waiters()
}

// Brings a core back, as `Layer.bring_online` does. It needs a task again from then on.
pub fn SharedLayer.bring_online(edit self, core: Int) fails NoSuchCore uses Clock, tasks {
  claim never panics except [SharedLayer.read_clock]

  @check_core(core)
  @catch_up()
  @layer.bring_online(core)
  @wake_waiters()
}

pub fn SharedLayer.is_online(self, core: Int) -> Bool fails NoSuchCore {
  @check_core(core)
  @layer.is_online(core)
}

pub fn SharedLayer.results(self) -> Results { @layer.results }

// This, `reading` and `watermark` read the clock, so that an offline core never looks stuck.
pub fn SharedLayer.laggard(edit self) -> Int? uses Clock, tasks {
  claim never panics except [SharedLayer.read_clock]

  @catch_up()
  @layer.laggard()
}

// Returns a watchdog's reading, as `Layer.reading` does.
pub fn SharedLayer.reading(edit self) -> Reading? uses Clock, tasks {
  claim never panics except [SharedLayer.read_clock]

  @catch_up()
  @layer.reading()
}

pub fn SharedLayer.watermark(edit self, core: Int) -> Ticks fails NoSuchCore uses Clock, tasks {
  claim never panics except [SharedLayer.read_clock]

  @check_core(core)
  @catch_up()
  @layer.watermark(core)
}

// Acts as `core` until the layer is closed and everything has been released. `process` runs outside
// the layer's lock, and may wait. If it fails, its interrupt stays deferred for the next call. It
// sleeps while the core is offline.
//
// It panics, and changes nothing, if another task is still running that core. Both would process
// the same interrupt.
pub fn run_core<Raw: Plain, Value: Plain, E>(
  layer: port SharedLayer<Raw, Value>,
  core: Int,
  process: fn(Raw) -> Value fails E,
) fails Stopped | E uses tasks {
  // This comes first, since a bad core number would end the process in a method that edits.
  waker = layer.waker_of_core(core)
  semaphore.with_permit_from(
    request => layer.handle_runner(core, request),
    timeout: 0s,
    () => do_duties(layer, core, waker, process),
  ) catch tasks.CancelReason(_) {
    if tasks.is_canceled() { fail Stopped.canceled }
    panic("another task is already running this core")
  }
}

fn do_duties<Raw: Plain, Value: Plain, E>(
  layer: port SharedLayer<Raw, Value>,
  core: Int,
  waker: Notify,
  process: fn(Raw) -> Value fails E,
) fails Stopped | E uses tasks {
  layer.reset_pace(core)
  loop {
    :ok(chore) = waker.wait_for_item(() => layer.poll_chore(core)) else fail Stopped.canceled
    match chore {
      :answer_prod => layer.publish(core)
      :give_way => give_way(layer, core)
      :process(offer) => layer.finish(offer, process(offer.raw))
      // A timer alone may not fire in time for a core that gives way, so a wake ends this too.
      :await_tick => _ = waker.wait(1us)
      :end => return
    }
  }
}

// Waits for the next event or gap. Returns none once the layer is closed and has delivered all.
pub fn receive<Raw: Plain, Value: Plain>(layer: port SharedLayer<Raw, Value>) -> Delivery<Value>?
    fails Stopped uses tasks {
  waker = layer.waker_of_receiver()
  loop {
    :ok(receipt) = waker.wait_for_item(() => layer.poll_receipt()) else fail Stopped.canceled
    match receipt {
      :next(delivery) => return delivery
      :await_tick => await_tick()
      :end => return none
    }
  }
}

fn await_tick() fails Stopped {
  if tasks.sleep(1us) is not :woke { fail Stopped.canceled }
}

// An offline core may have no task to wait out its tie, so the receiver is told to `await_tick`.
internal type Receipt<Value: Plain> = next(Delivery<Value>) | await_tick | end

// Returns none if the receiver should sleep.
internal fn SharedLayer.poll_receipt(edit self) -> Receipt<Value>? uses Clock, tasks {
  @catch_up()
  if @layer.receive() is some(delivery) { return :next(delivery) }
  if @layer.waits_for_offline_core() { return :await_tick }
  if @has_ended { :end } else { none }
}

// What a core's task should do next. `end` means that it will never be needed again.
internal type Chore<Raw: Plain> = answer_prod | give_way | process(Offer<Raw>) | await_tick | end

// Returns none if the core's task should sleep.
internal fn SharedLayer.poll_chore(edit self, core: Int) -> Chore<Raw>? uses Clock, tasks {
  @catch_up()
  match @layer.duty(core) {
    :prodded => :answer_prod
    :process(offer) => if @starts_giving_way(core) { :give_way } else { :process(offer) }
    :await_tick => :await_tick
    :idle if @has_ended => :end
    :idle => {
      @layer.record(core, :found_no_duty)
      if @end_awaits_tick() { :await_tick } else { none }
    }
  }
}

internal fn SharedLayer.finish(edit self, offer: Offer<Raw>, value: Value) uses Clock, tasks {
  @catch_up()
  @layer.finish(offer, value)
  @paces[offer.core].record_finish(@layer.now)
  @wake_waiters()
}

// Every idle core does this for each press, so it mustn't look at the others. It needn't, since
// `Layer.publish` gives none of them a duty.
internal fn SharedLayer.publish(edit self, core: Int) uses Clock, tasks {
  @catch_up()
  @layer.publish_as(core, :answered_prod)
  @announce_progress()
}

internal fn SharedLayer.handle_runner(
  edit self,
  core: Int,
  request: semaphore.Request,
) -> semaphore.Response uses tasks {
  @runners[core].handle(request)
}

internal fn SharedLayer.waker_of_core(self, core: Int) -> Notify { @core_wakers[core] }

internal fn SharedLayer.waker_of_receiver(self) -> Notify { @receiver_waker }

fn SharedLayer.check_core(self, core: Int) fails NoSuchCore {
  if not 0 <= core < @layer.core_count() { fail NoSuchCore { core } }
}

// The clock has to be read under the same lock as the change that uses it. Otherwise a watermark
// could pass an interrupt that had been stamped but not yet stored.
fn SharedLayer.catch_up(edit self) {
  now = @read_clock()

  // An offline core's tie ended at the very next tick, however long it has been since anyone
  // looked.
  if now > @layer.now and @layer.waits_for_offline_core() {
    @layer.advance_to(@layer.now + 1)
    @announce_progress()
  }

  @layer.advance_to(now)
}

fn SharedLayer.read_clock(self) -> Ticks {
  claim result >= @layer.now

  now = (Clock.monotonic() - @started).micros()
  if now < @layer.now { panic("the monotonic clock has gone back") }
  now
}

// A closed layer has to end even if no task is receiving, so then the cores wait out an offline
// core's tie too.
fn SharedLayer.end_awaits_tick(self) -> Bool { @is_closed and @layer.waits_for_offline_core() }

// Wakes the receiver if it has something to do, and everyone if the layer has ended or is about to.
fn SharedLayer.announce_progress(edit self) {
  @has_ended = @is_closed and @layer.laggard() is none
  if @has_ended or @layer.can_receive() or @layer.waits_for_offline_core() {
    @receiver_waker.wake_all()
  }

  if @has_ended or @end_awaits_tick() {
    for waker in @core_wakers { waker.wake_all() }
  }
}

internal fn SharedLayer.wake_waiters(edit self) uses tasks {
  @announce_progress()
  for core, waker in @core_wakers {
    if @layer.duty(core) is not :idle { waker.wake_all() }
  }
}
