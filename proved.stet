// This file is only here for its proofs, and the package's users can't import it.
//
// Each law is a `pub` function, and its helpers follow it. The few that unrelated laws share are at
// the top, with `Step`.

import ./firstpress {
  BadRanking, Delivery, Instant, Layer, Offer, Press, Reading, Ticks, TooManyLots,
}
import ./order
import ./results
import ./ring
import ./press { beats, core_of, first_deferred, is_ahead, is_deferred_at, press_count, stamp_of }

// Anything that a program can do to a layer.
pub type Step =
  | advance_to(Ticks)
  | capture(Int, Int)
  | finish(Offer<Int>, Int)
  | publish(Int)
  | run_core(Int)
  | take_offline(Int)
  | bring_online(Int)
  | open_lot
  | receive

inline fn take_step(edit layer: Layer<Int, Int>, step: Step) -> Delivery<Int>? {
  match step {
    :advance_to(time) => layer.advance_to(time)
    :capture(core, raw) => layer.capture(core, raw)
    :finish(offer, value) => layer.finish(offer, value)
    :publish(core) => layer.publish(core)
    :run_core(core) => layer.run_core(core, raw => raw)
    :take_offline(core) => layer.take_offline(core)
    :bring_online(core) => layer.bring_online(core)
    :open_lot => _ = layer.open_lot() catch TooManyLots(_) {}
    :receive => return layer.receive()
  }

  none
}

spec fn heard_count(received: [Delivery<Int>], core: Int) -> Int {
  received.sum(delivery => if core_of(delivery) == core { press_count(delivery) } else { 0 })
}

// Memory is fixed: whatever state a layer is in, none of its methods uses the heap.
pub fn call_every_method(edit layer: Layer<Int, Int>, core: Int, time: Ticks, payload: Int) {
  claim never allocates
  claim never frees

  layer.advance_to(time)
  layer.capture(core, payload)
  if layer.duty(core) is :process(offer) { layer.finish(offer, payload) }
  layer.publish(core)
  layer.run_core(core, raw => raw)
  layer.take_offline(core)
  layer.bring_online(core)
  _ = layer.open_lot() catch TooManyLots(_) {}
  if layer.can_receive() { _ = layer.receive() }
  _ = (
    layer.duty(core),
    layer.watermark(core),
    layer.laggard(),
    layer.reading(),
    layer.core_count(),
    layer.is_online(core),
  )
}

// A step that isn't a misuse always returns, unless one of the running counts overflows.
pub fn take_proper_step(edit layer: Layer<Int, Int>, step: Step) {
  proved require match step {
    :advance_to(time) => time >= layer.now
    :capture(core, _)
      | :publish(core)
      | :run_core(core)
      | :take_offline(core)
      | :bring_online(core) => 0 <= core < layer.core_count()
    :finish(offer, _) => 0 <= offer.core < layer.core_count()
    :open_lot | :receive => true
  }

  claim never panics except [
    firstpress.count_one,
    order.next_turn,
    order.next_lot,
    ring.Losses.add,
    results.add,
    results.Delays.record,
  ]
  claim terminates

  _ = take_step(edit layer, step)
}

pub fn look_at(layer: Layer<Int, Int>, core: Int) {
  require 0 <= core < layer.core_count()
  claim never panics
  claim terminates

  _ = (
    layer.duty(core),
    layer.watermark(core),
    layer.laggard(),
    layer.reading(),
    layer.can_receive(),
    layer.is_online(core),
  )
}

// Whatever is done to a layer, in whatever order, this is true of all that it delivers.
pub fn run_any_schedule(edit layer: Layer<Int, Int>, steps: [Step]) -> List<Delivery<Int>> {
  spec start = old layer

  // Nothing that arrives later should have come first.
  claim is_in_order(result, start)

  // Each press has been heard of once, or is still waiting.
  claim every core in 0..start.core_count() {
    heard_count(result, core) + layer.waiting(core).size
      == start.waiting(core).size + capture_count(steps, core)
  }

  var received = List<Delivery<Int>>()
  for done, step in steps {
    // What has arrived is in order, and ahead of all that's still to come.
    invariant is_in_order(received, start)
    invariant every earlier in received {
      every core in 0..start.core_count() {
        is_ahead(
          stamp_of(earlier),
          start.rank(core_of(earlier)),
          layer.waiting(core),
          start.rank(core),
          layer.now,
        )
      }
    }

    invariant every core in 0..start.core_count() {
      heard_count(received, core) + layer.waiting(core).size
        == start.waiting(core).size + capture_count(steps[..done], core)
    }

    if take_step(edit layer, step) is some(next) { received.push(next) }
  }

  received
}

spec fn is_in_order(received: [Delivery<Int>], layer: Layer<Int, Int>) -> Bool {
  every at, later in received {
    every earlier in received[..at] {
      not beats(
        stamp_of(later),
        layer.rank(core_of(later)),
        stamp_of(earlier),
        layer.rank(core_of(earlier)),
      )
    }
  }
}

spec fn capture_count(steps: [Step], core: Int) -> Int {
  steps.count(step => step is :capture(target, _) and target == core)
}

// Under `:first_captured`, no new press arrives until all that were already waiting have arrived or
// been counted in a gap. That holds from any moment, including the one between any two captures.
pub fn run_in_capture_order(edit layer: Layer<Int, Int>, steps: [Step]) -> List<Delivery<Int>> {
  spec start = old layer
  require layer.follows_capture_order
  claim has_no_overtaking(result, start)

  var received = List<Delivery<Int>>()
  for step in steps {
    invariant layer.follows_capture_order and layer.core_count() == start.core_count()
    invariant start.instant() <= layer.instant()
    invariant has_no_overtaking(received, start)
    invariant every core in 0..start.core_count() {
      splits_at(layer.waiting(core), unheard_count(received, start, core), start.instant())
    }

    if take_step_in_turn(edit layer, step) is some(next) { received.push(next) }
  }

  received
}

spec fn has_no_overtaking(received: [Delivery<Int>], start: Layer<Int, Int>) -> Bool {
  every at, delivery in received {
    unheard_count(received[..at], start, core_of(delivery)) > 0
      or every core in 0..start.core_count() { unheard_count(received[..at], start, core) <= 0 }
  }
}

// Returns how many of the presses that the core had at the start haven't been heard of. It's
// negative once newer ones have been.
spec fn unheard_count(received: [Delivery<Int>], start: Layer<Int, Int>, core: Int) -> Int {
  start.waiting(core).size - heard_count(received, core)
}

// Whether just the first `count` presses are from before `instant`.
spec fn splits_at(presses: [Press<Int, Int>], count: Int, instant: Instant) -> Bool {
  count <= presses.size
    and every at, press in presses { (press.instant() < instant) == (at < count) }
}

// This is `take_step`, with just what the proof of capture order needs to know of it.
fn take_step_in_turn(edit layer: Layer<Int, Int>, step: Step) -> Delivery<Int>? {
  spec before = old layer
  claim layer.follows_capture_order == before.follows_capture_order
  claim layer.core_count() == before.core_count() and layer.instant() >= before.instant()
  claim match result {
    some(next) => 1 <= press_count(next) <= before.waiting(core_of(next)).size
      and identical(
        layer.waiting(core_of(next)),
        before.waiting(core_of(next))[press_count(next)..],
      )
      and layer.others_have_same_presses(before, core_of(next))
      and every core in 0..layer.core_count() {
        before.waiting(core).is_empty()
          or before.waiting(core_of(next))[0].instant() <= before.waiting(core)[0].instant()
      }
    none => every core in 0..layer.core_count() {
      only_adds_at(layer.waiting(core), before.waiting(core), before.instant())
    }
  }

  take_step(edit layer, step)
}

// Whether these are the same presses, apart from any new ones at `instant`.
spec fn only_adds_at(
  presses: [Press<Int, Int>],
  before: [Press<Int, Int>],
  instant: Instant,
) -> Bool {
  before.size <= presses.size and every at, press in presses {
    press.instant() == if at < before.size { before[at].instant() } else { instant }
  }
}

// Under `:first_captured`, nothing waits for the clock. Once no core has a prod or a press to
// process, everything has been released.
pub proof fn needs_no_tick(layer: Layer<Int, Int>) {
  require layer.follows_capture_order
  require every core in 0..layer.core_count() { layer.duty(core) is :await_tick | :idle }
  claim layer.laggard() is none
  claim every core in 0..layer.core_count() { layer.has_released_all(core) }
}

// A result belongs to the press that was offered, whatever is done between `duty` and `finish`. It
// goes to that press if it's still deferred, and otherwise changes nothing. The press is known here
// just by its position among its core's.
pub fn finish_after_any_schedule(
  edit layer: Layer<Int, Int>,
  core: Int,
  steps: [Step],
  value: Int,
) -> ProofOnly<Bool> {
  require 0 <= core < layer.core_count()
  claim result

  :process(offer) = layer.duty(core) else return proof_only(true)
  spec var at = first_deferred(layer.waiting(core)) else -1
  spec offered = layer.waiting(core)[at]
  for step in steps {
    // Each step keeps the offer tied to its press, which moves up as earlier ones are received.
    invariant core < layer.core_count() and is_offer_of(layer, offer, offered, at)

    next = take_step_with_offer(
      edit layer,
      step,
      offer,
      proof_only(offered),
      proof_only(Position { at }),
    )
    spec at -= heard_in(next, core)
  }

  spec before = layer
  layer.finish(offer, value)
  proof_only(
    offered.fate == :deferred(offer.raw)
      and if is_deferred_at(before.waiting(core), at) {
        identical(
          layer.waiting(core),
          before.waiting(core)
            .with_item_at(at, Press { ..offered, fate: :processed(value, layer.now) }),
        )
      } else {
        identical(layer, before)
      }
  )
}

// Whether the offer is open while the press at `at` is deferred, and withdrawn once it isn't.
spec fn is_offer_of(
  layer: Layer<Int, Int>,
  offer: Offer<Int>,
  offered: Press<Int, Int>,
  at: Int,
) -> Bool {
  presses = layer.waiting(offer.core)
  if is_deferred_at(presses, at) {
    first_deferred(presses) == at and identical(presses[at], offered) and layer.is_open(offer)
  } else {
    at < presses.size and layer.has_withdrawn(offer)
  }
}

spec fn heard_in(next: Delivery<Int>?, core: Int) -> Int {
  if next is some(delivery) and core_of(delivery) == core { press_count(delivery) } else { 0 }
}

// This is `take_step`, with just what the proof about offers needs to know of it.
fn take_step_with_offer(
  edit layer: Layer<Int, Int>,
  step: Step,
  offer: Offer<Int>,
  offered: ProofOnly<Press<Int, Int>>,
  position: ProofOnly<Position>,
) -> Delivery<Int>? {
  proved require 0 <= offer.core < layer.core_count()
    and is_offer_of(layer, offer, offered, position.at)
  claim layer.core_count() == (old layer).core_count()
  claim is_offer_of(layer, offer, offered, position.at - heard_in(result, offer.core))

  take_step(edit layer, step)
}

// A place among a core's waiting presses. It's negative once that press has been heard of, and goes
// on falling without limit. A spec type's Int can hold that, where a `ProofOnly<Int>` has 64 bits.
spec data Position { at: Int }

// A core that finishes a press or answers a prod between two readings never looks stuck, whatever
// else is done before and after that.
pub fn read_around_work(
  edit layer: Layer<Int, Int>,
  earlier: [Step],
  core: Int,
  later: [Step],
) -> Bool {
  require 0 <= core < layer.core_count()
  claim result

  first = layer.reading()
  take_steps(edit layer, earlier, core)
  match layer.duty(core) {
    :prodded => layer.publish(core)
    :process(offer) => layer.finish(offer, offer.raw)
    :await_tick | :idle => return true
  }

  take_steps(edit layer, later, core)
  first?.core != core or layer.reading() != first
}

// An online core that has stopped gives equal readings, whatever is captured and the others do.
pub fn read_stopped_core(
  edit layer: Layer<Int, Int>,
  core: Int,
  steps: [Step],
) -> (Reading?, Reading?) {
  require 0 <= core < layer.core_count(), layer.is_online(core)
  proved require is_stopped_in(steps, core)
  claim if result.0?.core == core and result.1?.core == core { result.0 == result.1 }

  first = layer.reading()
  take_steps(edit layer, steps, core)
  (first, layer.reading())
}

// Whether the core does nothing in these steps, and isn't taken offline.
spec fn is_stopped_in(steps: [Step], core: Int) -> Bool {
  every step in steps {
    match step {
      :finish(offer, _) => offer.core != core
      :publish(target) | :run_core(target) | :take_offline(target) => target != core
      :advance_to(_) | :capture(_, _) | :bring_online(_) | :open_lot | :receive => true
    }
  }
}

// This takes each step, with just what the proofs about readings need to know of that.
fn take_steps(edit layer: Layer<Int, Int>, steps: [Step], core: Int) {
  spec start = old layer
  require 0 <= core < layer.core_count()
  claim layer.core_count() == start.core_count() and layer.activity(core) >= start.activity(core)
  claim if start.is_online(core) and is_stopped_in(steps, core) {
    layer.is_online(core) and layer.activity(core) == start.activity(core)
  }

  for step in steps {
    invariant if start.is_online(core) and is_stopped_in(steps, core) {
      layer.is_online(core) and layer.activity(core) == start.activity(core)
    }

    _ = take_step(edit layer, step)
  }
}

pub data Bid { price: F64 }

pub data Jammed {}

// The laws above use Ints. This has the methods' claims proved for two payload types that differ,
// and for a `process` that may fail.
pub fn use_other_payloads(raw: F32) -> Delivery<Bid>? fails BadRanking | Jammed | TooManyLots {
  var layer = Layer<F32, Bid>.new(2, 1, :lowest_core_first)
  layer.advance_to(1)
  layer.capture(0, raw)
  layer.run_core(0, price => if price < 0.0 { fail Jammed {} } else { Bid { price: F64(price) } })
  _ = layer.open_lot()
  layer.take_offline(1)
  layer.bring_online(1)
  layer.receive()
}
