// A deferred interrupt layer, which delivers events from several simulated cores in the order that
// they were captured, even when a core falls behind.
//
// A core calls `capture` when an interrupt arrives, and `finish` once it has processed it. It
// publishes a *watermark*, a time before which it has nothing left to process. An event is released
// to `receive` when every other core's watermark has passed it. An idle core would hold that up
// forever, so `duty` prods it to `publish`. `run_core` does all that `duty` asks for. A core that
// has stopped can't answer, which `reading` shows, so `take_offline` gives up its unprocessed
// presses and stops waiting for it. `open_lot` starts the next lot, and each event and gap names
// the one that it's from.
//
// The claims are about `waiting(core)`, a core's presses that the receiver hasn't heard of. Only
// `capture` adds one, and only `receive` takes any away. press.stet defines their other words.

pub module

part progress

import ./delivery
import ./lane { horizon_is_first_deferred, oldest_is_held }
import ./merge { Merge }
import ./order
import ./press {
  beats, core_of, deferred_count, first_deferred, has_times_in_order, is_ahead, is_deferred_at,
  is_only_processed, lot_count, press_count, reports, stamp_of, with_capture, with_finish,
  with_outage,
}
import ./results

pub type Ticks = order.Ticks
pub type Lot = order.Lot
pub type TieRule = order.TieRule
pub type BadRanking = order.BadRanking
pub type Delivery<Value: Plain> = delivery.Delivery<Value>
pub type Event<Value: Plain> = delivery.Event<Value>
pub type Gap = delivery.Gap
pub type Results = results.Results
pub type Delays = results.Delays

// These are only for claims.
pub type Press<Raw: Plain, Value: Plain> = press.Press<Raw, Value>
pub type Fate<Raw: Plain, Value: Plain> = press.Fate<Raw, Value>
pub type Cause = press.Cause
pub type Instant = order.Instant
pub type Turn = order.Turn

// What a core should do next.
//
// - `prodded`: its watermark is out of date and holds something back, so call `publish`.
// - `process`: work on its oldest deferred interrupt, for as long as that takes, and call `finish`.
// - `await_tick`: it holds something back only because it could still win a tie in this tick. It
//   will be prodded when the clock moves, unless it's offline, when the move alone is enough.
// - `idle`: nothing.
pub type Duty<Raw: Plain> = prodded | process(Offer<Raw>) | await_tick | idle

// An interrupt that `duty` has given a core to process. Pass it back to the same layer's `finish`.
pub type Offer<Raw: Plain> { pub readonly core: Int, pub readonly raw: Raw, number: Int }

pub Offer is Equal

// The lot that `open_lot` began, and when.
pub data Opening { lot: Lot, opened_at: Ticks }

// A lot couldn't open, since this core has unreceived presses from more lots than its depth, and no
// room for another's gaps. The layer is unchanged.
pub data TooManyLots { core: Int }

pub TooManyLots is Shown {
  fn text(self) -> Text {
    "core {@core} has unreceived presses from more lots than its depth"
  }
}

// `Raw` is what an interrupt carries when it's captured, and `Value` is what processing makes of
// it. Cores are numbered from 0, and a method panics if it's given one that doesn't exist.
pub type Layer<Raw: Plain, Value: Plain> {
  pub readonly now: Ticks = 0,
  pub readonly lot: Lot = 0,  // This is the one that's open.
  pub readonly results: Results = Results.new(),
  pub readonly follows_capture_order: Bool,  // Its tie rule is `:first_captured`.
  turn: Turn = 0,
  rank_of_core: List<Size>,
  counts: List<Counts>,  // These are in order of core.
  merge: Merge<Raw, Value>,
} where counts.size == rank_of_core.size  // Unlike a claim, this saves guards on every press.
  claim @merge.is_settled(Instant { time: @now, turn: @turn })
  // Under `:first_captured`, each press has used up its turn. Otherwise turns decide nothing.
  claim @follows_capture_order or @turn == 0
  claim every lane in @merge.lanes {
    every press in lane.waiting {
      if @follows_capture_order { press.turn < @turn } else { press.turn == 0 }
    }
  }
  claim every lane in @merge.lanes { lane.ring.lot == @lot }
  claim @rank_of_core.size == @merge.lanes.size
  claim @counts.size == @merge.lanes.size
  claim every core, rank in @rank_of_core {
    rank < @merge.lanes.size and @merge.lanes[rank].core == core
  }
  claim every rank, lane in @merge.lanes {
    0 <= lane.core < @rank_of_core.size and @rank_of_core[lane.core] == rank
  }
  claim every method {
    @rank_of_core == old @rank_of_core
      and @depth() == (old self).depth()
      and @follows_capture_order == old @follows_capture_order
  }
  claim every method except [advance_to] { @now == old @now }
  claim every method except [take_offline, bring_online] { @others_stay_as_online(old self, -1) }
  claim every method except [open_lot] { @lot == old @lot }
  claim every method except [capture, finish, receive, run_core, take_offline] {
    @has_same_presses(old self)
  }
  claim every method except [finish, run_core, take_offline] {
    every core, counts in @counts { counts.offer_number == (old @counts)[core].offer_number }
  }
  claim every method except [finish, publish, run_core, take_offline, publish_as, record] {
    every core, counts in @counts { counts.progress == (old @counts)[core].progress }
  }

// One core's two counts, which are side by side since `finish` adds to both.
data Counts {
  offer_number: Int = 0,  // Its oldest deferred interrupt is offered under this number.
  progress: Int = 0,      // progress.stet says what adds to this.
}

// Returns a layer at time 0, with all the memory that it will ever use. Each core has room for
// `depth` interrupts, and one takes up room from its capture until it's received.
pub fn Layer.new(core_count: Size, depth: Size, ties: TieRule) -> Layer<Raw, Value>
    fails BadRanking {
  require core_count >= 1, depth >= 1
  claim succeeds == order.is_valid_rule(ties, core_count)
  claim if succeeds {
    result.now == 0
      and result.lot == 0
      and result.core_count() == core_count
      and result.depth() == depth
      and result.follows_capture_order == (ties is :first_captured)
      and every core in 0..core_count {
        result.waiting(core).is_empty()
          and result.is_online(core)
          and (ties is :first_captured or order.has_rank(ties, core, result.rank(core)))
      }
  }

  cores = order.cores_by_rank(ties, core_count)
  var rank_of_core = List<Size>.filled(core_count, 0)
  for rank, core in cores {
    invariant every earlier in 0..rank { rank_of_core[cores[earlier]] == earlier }

    rank_of_core[core] = rank
  }

  Layer {
    follows_capture_order: ties is :first_captured,
    rank_of_core,
    counts: List.filled(core_count, Counts {}),
    merge: Merge<Raw, Value>.new(cores, depth),
  }
}

pub fn Layer.core_count(self) -> Size { @rank_of_core.size }

// Sets the clock that all the cores share. It can't go back. This releases whatever was only
// waiting out an offline core's tie.
pub fn Layer.advance_to(edit self, time: Ticks) {
  require time >= @now
  claim old @now <= @now == time

  // A wait for a tie ends as soon as the clock moves.
  claim if time > old @now {
    every core in 0..@core_count() { @duty(core) is not :await_tick }
  }

  @now = time
  @merge.catch_up(Instant { time, turn: @turn })
  prove time == old @now or @merge.holds_nothing_from(@instant())
}

// Stamps an interrupt with the time, and defers it. If the core is offline or has no room, the
// interrupt is lost, and is counted in a gap.
pub fn Layer.capture(edit self, core: Int, raw: Raw) {
  require 0 <= core < @core_count()
  claim identical(
    @waiting(core),
    with_capture(
      (old self).waiting(core),
      @is_online(core),
      @depth(),
      raw,
      (old self).instant(),
      @lot,
    ),
  )
  claim @others_have_same_presses(old self, core)

  // Once the turn has moved on, any core's watermark can pass this press within the same tick.
  captured = @instant()
  if @follows_capture_order { @turn = order.next_turn(@turn) }
  @merge.capture(@rank_of_core[core], raw, captured, Instant { time: @now, turn: @turn })
}

// Puts every core's later presses in the next lot, which ends its run of losses. Each lot may leave
// a gap and memory is fixed, so it fails while a core has unreceived presses from more than `depth`
// lots.
pub fn Layer.open_lot(edit self) -> Opening fails TooManyLots {
  claim fails == any core in 0..@core_count() { lot_count(@waiting(core)) > @depth() }
  claim if fails {
    identical(self, old self)
  } else {
    @lot == old @lot + 1 and result == Opening { lot: @lot, opened_at: @now }
  }

  // No later press is in the same lot as one that's waiting.
  claim if succeeds {
    every core in 0..@core_count() {
      every press in @waiting(core) { press.lot < @lot }
    }
  }

  // It holds nothing up, releases nothing, and gives no core a duty.
  claim @instant() == (old self).instant() and @can_receive() == (old self).can_receive()
  claim every core in 0..@core_count() {
    identical(@duty(core), (old self).duty(core))
      and @exact_watermark(core) == (old self).exact_watermark(core)
      and @has_released_all(core) == (old self).has_released_all(core)
  }

  for core, rank in @rank_of_core {
    invariant every earlier in 0..core { lot_count(@waiting(earlier)) <= @depth() }

    if not @merge.lanes[rank].has_room_for_lot() { fail TooManyLots { core } }
  }

  @merge.open_lot(proof_only(@instant()))
  @lot = order.next_lot(@lot)
  Opening { lot: @lot, opened_at: @now }
}

// Returns what the core should do next. A prod is like a level-triggered interrupt: it stays raised
// until the core publishes, so it can't be missed, and every core that's in the way gets it at
// once.
pub fn Layer.duty(self, core: Int) -> Duty<Raw> {
  require 0 <= core < @core_count()

  // A core is given its oldest deferred interrupt, which is the one that `finish` will end.
  claim match first_deferred(@waiting(core)) {
    some(at) => result is :prodded
      or (result is :process(offer)
        and offer.core == core
        and @is_open(offer)
        and identical(@waiting(core)[at].fate, :deferred(offer.raw)))
    none => result is not :process(_)
  }

  claim if @follows_capture_order { result is not :await_tick }

  // An offline core is given no work, and only waits while it could beat a press from this tick.
  claim if not @is_online(core) {
    result is :idle
      or (result is :await_tick and any other in 0..@core_count() {
        @rank(core) < @rank(other) and any press in @waiting(other) { press.captured_at == @now }
      })
  }

  rank = @rank_of_core[core]
  lane = @merge.lanes[rank]
  is_in_the_way = @merge.is_in_the_way(rank, @instant())

  // A prod comes first, since it's quick to answer and processing may be slow.
  if is_in_the_way and lane.is_online and lane.watermark < lane.horizon(@instant()) {
    return :prodded
  }

  if lane.ring.oldest_deferred()?.content is some(:raw(raw)) {
    return :process(Offer { core, raw, number: @counts[core].offer_number })
  }

  if is_in_the_way { :await_tick } else { :idle }
}

// Does the core's duties until it has none, in no simulated time. If `process` fails, its interrupt
// stays deferred. To let processing take time, use `duty`, `finish` and `publish` instead.
pub fn Layer.run_core<Raw: Plain, Value: Plain, E>(
  edit self,
  core: Int,
  process: fn(Raw) -> Value fails E,
) fails E {
  require 0 <= core < @core_count()

  // It only processes this core's presses, and if `process` doesn't fail, it leaves none deferred.
  claim is_only_processed(@waiting(core), (old self).waiting(core))
  claim @others_have_same_presses(old self, core)
  claim if succeeds { first_deferred(@waiting(core)) is none }
  claim @keeps_offers_true(old self, core)
  claim @only_adds_activity(old self, core)
  claim if succeeds and (old self).duty(core) is :prodded | :process(_) {
    @activity(core) > (old self).activity(core)
  }

  loop {
    decreases (deferred_count(@waiting(core)), Int(@duty(core) is :prodded))
    invariant is_only_processed(@waiting(core), (old self).waiting(core))
    invariant @others_have_same_presses(old self, core) and @others_stay_as_online(old self, -1)
    invariant @lot == old @lot and @keeps_offers_true(old self, core)
    invariant @only_adds_activity(old self, core)
    invariant identical(self, old self) or @activity(core) > (old self).activity(core)

    match @duty(core) {
      :prodded => @publish(core)
      :process(offer) => @finish(offer, process(offer.raw))
      :await_tick | :idle => return
    }
  }
}

// Ends the processing of the interrupt that was offered, with `value` as the result, and publishes
// its core's watermark. It does nothing if that interrupt has since been lost or finished.
pub fn Layer.finish(edit self, offer: Offer<Raw>, value: Value) {
  require 0 <= offer.core < @core_count()
  claim if (old self).is_open(offer) {
    identical(@waiting(offer.core), with_finish((old self).waiting(offer.core), value, @now))
  } else {
    identical(self, old self)
  }

  claim @others_have_same_presses(old self, offer.core) and @keeps_offers_true(old self, offer.core)
  claim @only_adds_activity(old self, offer.core)
  claim if (old self).is_open(offer) { @activity(offer.core) > (old self).activity(offer.core) }

  if not @is_open(offer) { return }
  count_one(edit @counts[offer.core].offer_number)
  @record(offer.core, :finished_press)
  @merge.finish(@rank_of_core[offer.core], value, @instant())
}

// Moves the core's watermark up to its oldest deferred interrupt, or to now if it has none, and
// releases whatever that makes safe. A core may call it at any time.
pub fn Layer.publish(edit self, core: Int) {
  require 0 <= core < @core_count()
  claim @exact_watermark(core) == match first_deferred(@waiting(core)) {
    some(at) => @waiting(core)[at].instant()
    none => @instant()
  }

  claim @duty(core) is not :prodded

  // It gives no core a duty, so there's none to wake afterward.
  claim every other in 0..@core_count() {
    if (old self).duty(other) is :idle { @duty(other) is :idle }
  }

  claim @only_adds_activity(old self, core)
  claim (@activity(core) > (old self).activity(core)) == ((old self).duty(core) is :prodded)

  @publish_as(core, if @duty(core) is :prodded { :answered_prod } else { :published_unprodded })
  proof horizon_is_first_deferred(@merge.lanes[@rank_of_core[core]], @instant())
}

// Stops waiting for a core, and releases whatever was waiting only for it. Its unprocessed
// interrupts are lost, and so is each that it captures until it's brought back. It does nothing if
// the core is already offline.
pub fn Layer.take_offline(edit self, core: Int) {
  require 0 <= core < @core_count()
  claim not @is_online(core) and @others_stay_as_online(old self, core)
  claim identical(@waiting(core), with_outage((old self).waiting(core)))
  claim @others_have_same_presses(old self, core)
  claim if not (old self).is_online(core) { identical(self, old self) }
  claim @keeps_offers_true(old self, core) and @only_adds_activity(old self, core)

  if not @is_online(core) { return }
  @merge.take_offline(@rank_of_core[core], @instant())
  count_one(edit @counts[core].offer_number)
  @record(core, :went_offline)
}

// Brings an offline core back, with its watermark at the present. It does nothing if the core is
// already online.
pub fn Layer.bring_online(edit self, core: Int) {
  require 0 <= core < @core_count()
  claim @is_online(core) and @others_stay_as_online(old self, core)
  claim if (old self).is_online(core) {
    identical(self, old self)
  } else {
    @exact_watermark(core) == @instant()
  }

  if not @is_online(core) { @merge.bring_online(@rank_of_core[core], @instant()) }
}

pub fn Layer.is_online(self, core: Int) -> Bool {
  require 0 <= core < @core_count()

  @merge.lanes[@rank_of_core[core]].is_online
}

// Returns the core's published watermark. It has processed or lost all that it captured before that
// time. An offline core's is always the present.
pub fn Layer.watermark(self, core: Int) -> Ticks {
  require 0 <= core < @core_count()
  claim result == @exact_watermark(core).time and result <= @now
  claim @is_online(core) or result == @now
  claim every press in @waiting(core) {
    if press.fate is :deferred(_) { result <= press.captured_at }
  }

  @merge.lanes[@rank_of_core[core]].watermark_at(@instant()).time
}

// Returns the core that's furthest behind of those that hold back an event or a gap, or else the
// one with the earliest unprocessed press. It's none once everything has been released. There's no
// timeout, so this is how to find a core that has stopped.
pub fn Layer.laggard(self) -> Int? {
  claim (result is none) == every core in 0..@core_count() { @has_released_all(core) }
  claim if result is some(core) { 0 <= core < @core_count() and @duty(core) is not :idle }

  // A press can't be stuck without a watchdog's hearing of it.
  claim if result is none and not @can_receive() {
    every core in 0..@core_count() { @waiting(core).is_empty() }
  }

  @merge.laggard(proof_only(@instant()))
}

// Returns whether `receive` would return something.
pub fn Layer.can_receive(self) -> Bool { @merge.can_receive() }

// Returns the next event or gap in the sequence, or none if it hasn't been released yet.
pub fn Layer.receive(edit self) -> Delivery<Value>? {
  spec before = old self
  claim (result is not none) == before.can_receive()
  claim if result is none { @has_same_presses(before) }

  // It reports its core's oldest presses, and exactly those stop waiting.
  claim if result is some(next) {
    core = core_of(next)
    0 <= core < @core_count()
      and reports(next, before.waiting(core))
      and identical(@waiting(core), before.waiting(core)[press_count(next)..])
      and @others_have_same_presses(before, core)
  }

  // None of an event's delays is negative.
  claim if result is some(next) { has_times_in_order(next, @now) }

  // No core has an earlier press, or could still capture one.
  claim if result is some(next) {
    every core in 0..@core_count() {
      is_ahead(stamp_of(next), @rank(core_of(next)), before.waiting(core), @rank(core), @now)
    }
  }

  // Nor does any have one from an earlier turn of the same tick.
  claim if result is some(next) {
    every core in 0..@core_count() {
      every press in before.waiting(core) {
        before.waiting(core_of(next))[0].instant() <= press.instant()
      }
    }
  }

  next = try @merge.receive(proof_only(@instant()))
  @results.record(next, @now)
  next
}

// Publishes the core's watermark. `act` says why, which decides whether that counts as progress.
internal inline fn Layer.publish_as(edit self, core: Int, act: Act) {
  require 0 <= core < @core_count()

  // Presses that pile up on a stopped core don't make it look alive.
  claim if act is :published_by_capture { @counts == old @counts }

  @record(core, act)
  @merge.publish(@rank_of_core[core], @instant())
}

// Returns whether an offline core is holding something back, which the clock's next move will end.
internal fn Layer.waits_for_offline_core(self) -> Bool { @merge.waits_for_offline_lane() }

// Returns the stamp of the core's newest event or gap that's waiting for other cores.
internal fn Layer.newest_held_at(self, core: Int) -> Ticks? {
  require 0 <= core < @core_count()

  @merge.lanes[@rank_of_core[core]].newest_held_at()?.time
}

internal fn Layer.instant(self) -> Instant { Instant { time: @now, turn: @turn } }

// Returns whether the offer's interrupt is still to be processed. Its number is enough to tell,
// unless it came from another layer.
internal fn Layer.is_open(self, offer: Offer<Raw>) -> Bool {
  require 0 <= offer.core < @core_count()

  offer.number == @counts[offer.core].offer_number
    and @merge.lanes[@rank_of_core[offer.core]].has_deferred()
}

// This is apart so that a claim can allow its overflow, and no other panic of its callers.
fn count_one(edit count: Int) { count += 1 }

// A press isn't held for longer than it has to be. If it needs no processing, and every other
// core's watermark has passed it, then there's something to receive.
pub proof fn safe_press_is_released<Raw: Plain, Value: Plain>(layer: Layer<Raw, Value>, core: Int) {
  require layer.waiting(core).size > 0

  spec oldest = layer.waiting(core)[0]

  require oldest.fate is not :deferred(_)
  require every other in 0..layer.core_count() {
    other == core
      or oldest.instant() < layer.exact_watermark(other)
      or beats(oldest.captured_at, layer.rank(core), layer.watermark(other), layer.rank(other))
  }

  claim layer.can_receive()

  oldest_is_held(layer.merge.lanes[layer.rank_of_core[core]])
}

// An offline core never holds back a press from an earlier tick. If the online cores have passed
// it, there's something to receive.
pub proof fn offline_cores_hold_nothing_back<Raw: Plain, Value: Plain>(
  layer: Layer<Raw, Value>,
  core: Int,
) {
  require layer.waiting(core).size > 0

  spec oldest = layer.waiting(core)[0]

  require oldest.fate is not :deferred(_) and oldest.captured_at < layer.now
  require every other in 0..layer.core_count() {
    other == core
      or not layer.is_online(other)
      or oldest.instant() < layer.exact_watermark(other)
      or beats(oldest.captured_at, layer.rank(core), layer.watermark(other), layer.rank(other))
  }

  claim layer.can_receive()

  safe_press_is_released(layer, core)
}

// A press can't be stranded. While one is waiting, there's something to receive or a core has a
// duty.
pub proof fn no_press_is_stranded<Raw: Plain, Value: Plain>(layer: Layer<Raw, Value>, core: Int) {
  require layer.waiting(core).size > 0
  claim layer.can_receive() or any other in 0..layer.core_count() { layer.duty(other) is not :idle }

  oldest_is_held(layer.merge.lanes[layer.rank_of_core[core]])
}

// Returns the core's presses that haven't been received or counted in a gap that was, oldest first.
pub spec fn Layer.waiting(self, core: Int) -> [Press<Raw, Value>] {
  if 0 <= core < @rank_of_core.size { @merge.lanes[@rank_of_core[core]].waiting } else { [] }
}

// Returns the core's position under the tie rule, where 0 wins. Under `:first_captured` all the
// cores are equal.
pub spec fn Layer.rank(self, core: Int) -> Int {
  if @follows_capture_order { 0 } else { @rank_of_core.get(core) else -1 }
}

// Returns the core's watermark, with the turn that `watermark` leaves out.
pub spec fn Layer.exact_watermark(self, core: Int) -> Instant {
  require 0 <= core < @rank_of_core.size

  @merge.lanes[@rank_of_core[core]].watermark_at(@instant())
}

// Whether each of the core's presses and gaps has been released, received or not.
pub spec fn Layer.has_released_all(self, core: Int) -> Bool {
  require 0 <= core < @rank_of_core.size

  ring = @merge.lanes[@rank_of_core[core]].ring
  ring.held_from == ring.entries.size
}

pub spec fn Layer.depth(self) -> Int { @merge.depth() }

// Whether the offer can never be open again.
pub spec fn Layer.has_withdrawn(self, offer: Offer<Raw>) -> Bool {
  @counts.get(offer.core) is some(counts) and offer.number < counts.offer_number
}

// Whether the core's offer has been withdrawn just if its press is no longer deferred. No other
// core's has, and no earlier offer has come back.
pub spec fn Layer.keeps_offers_true(self, before: Layer<Raw, Value>, core: Int) -> Bool {
  @counts.size == before.counts.size and every other, counts in @counts {
    (number, was) = (counts.offer_number, before.counts[other].offer_number)
    if other != core {
      number == was
    } else if first_deferred(before.waiting(core)) is some(at) {
      if is_deferred_at(@waiting(core), at) { number == was } else { number > was }
    } else {
      number >= was
    }
  }
}

pub spec fn Layer.has_same_presses(self, before: Layer<Raw, Value>) -> Bool {
  every core in 0..@rank_of_core.size { identical(@waiting(core), before.waiting(core)) }
}

pub spec fn Layer.others_have_same_presses(self, before: Layer<Raw, Value>, core: Int) -> Bool {
  every other in 0..@rank_of_core.size {
    other == core or identical(@waiting(other), before.waiting(other))
  }
}

// Whether no other core has gone offline or come back.
pub spec fn Layer.others_stay_as_online(self, before: Layer<Raw, Value>, core: Int) -> Bool {
  @core_count() == before.core_count() and every other in 0..@core_count() {
    other == core or @is_online(other) == before.is_online(other)
  }
}
