import sim
import tasks
import ./helpers { Jammed, offline_gap, overflow_gap, settled, values_of }

// --- Helpers that several subjects use ---

type Letters = Layer<Char, Char>

type Numbers = Layer<Int, Int>

fn capture_at(edit layer: Numbers, time: Ticks, core: Int, number: Int) {
  layer.advance_to(time)
  layer.capture(core, number)
}

// Returns what the core is offered, once it has answered any prod.
fn take_offer<Value: Plain>(edit layer: Layer<Value, Value>, core: Int) -> Offer<Value> {
  if layer.duty(core) is :prodded { layer.publish(core) }
  :process(offer) = layer.duty(core) else panic("the core has nothing to process")
  offer
}

// Captures an interrupt and processes it at once.
fn press(edit layer: Letters, time: Ticks, core: Int, letter: Char) {
  layer.advance_to(time)
  layer.capture(core, letter)
  offer = take_offer(edit layer, core)
  layer.finish(offer, letter)
}

fn publish_all(edit layer: Letters, time: Ticks) {
  layer.advance_to(time)
  for core in 0..layer.core_count() { layer.publish(core) }
}

// Runs the cores, without moving the clock, until none has a prod or a press to process.
fn settle<Value: Plain>(edit layer: Layer<Value, Value>) {
  cores = List.filled_by(layer.core_count(), core => core)
  while cores.find_where(core => layer.duty(core) is :prodded | :process(_)) is some(busy) {
    layer.run_core(busy, raw => raw)
  }
}

fn settle_at<Value: Plain>(edit layer: Layer<Value, Value>, time: Ticks) {
  layer.advance_to(time)
  settle(edit layer)
}

// Receives all that has been released.
fn drain<Value: Plain>(edit layer: Layer<Value, Value>) -> List<Delivery<Value>> {
  var received = List<Delivery<Value>>()
  while layer.receive() is some(next) { received.push(next) }
  received
}

// Shows an event as its letter, and a gap as its count.
fn spell(received: [Delivery<Char>]) -> Text {
  var text = ""
  for delivery in received {
    match delivery {
      :event(event) => text.push_char(event.value)
      :gap(gap) => text.add_int(gap.lost)
    }
  }

  text
}

// --- Order and ties ---

test "the first press wins, though its core is busy" {
  var layer = Letters.new(2, 4, :lowest_core_first)
  layer.advance_to(10)
  layer.capture(1, 'a')
  press(edit layer, 11, 0, 'b')
  publish_all(edit layer, 400)
  expect layer.watermark(0) == 400 and layer.watermark(1) == 10
  expect spell(drain(edit layer)) == ""

  layer.run_core(1, _ => 'A')
  expect spell(drain(edit layer)) == "Ab"
}

test "a tie goes by the declared rule, and one core's events keep their order" {
  (ties, expected) = each((TieRule.lowest_core_first, "abBc"), (TieRule.ranked([2, 0, 1]), "cabB"))
  var layer = Letters.new(3, 4, ties)
  for (core, letter) in [(1, 'b'), (2, 'c'), (1, 'B'), (0, 'a')] {
    press(edit layer, 5, core, letter)
  }

  publish_all(edit layer, 6)
  expect spell(drain(edit layer)) == expected
}

test "an event waits while a core that would win the tie can still capture in that tick" {
  var layer = Letters.new(2, 4, :lowest_core_first)
  press(edit layer, 5, 1, 'b')
  publish_all(edit layer, 5)
  expect spell(drain(edit layer)) == ""
  press(edit layer, 5, 0, 'a')
  expect spell(drain(edit layer)) == "a"
  publish_all(edit layer, 6)
  expect spell(drain(edit layer)) == "b"
}

fn four_tied_presses(ties: TieRule) -> Numbers {
  var layer = Numbers.new(3, 8, ties)
  layer.advance_to(100)
  for (core, number) in [(2, 7), (0, 8), (2, 9), (1, 10)] { layer.capture(core, number) }
  layer
}

test "under :first_captured, tied presses arrive in capture order and in their own tick" {
  var layer = four_tied_presses(:first_captured)
  for core in [0, 1] { layer.run_core(core, number => number) }
  expect layer.receive() is none

  settle(edit layer)
  for (core, number) in [(2, 7), (0, 8), (2, 9), (1, 10)] {
    expect layer.receive() == settled(core, number, 100, 100)
  }

  expect layer.receive() is none
  for core in 0..3 { expect layer.duty(core) == :idle }
}

test "under :lowest_core_first, the same presses go by core, and most wait for the next tick" {
  var layer = four_tied_presses(:lowest_core_first)
  settle(edit layer)
  expect values_of(drain(edit layer)) == [8]
  settle_at(edit layer, 101)
  expect values_of(drain(edit layer)) == [10, 7, 9]
}

test "a ranking has to list each core once" {
  rankings: List<List<Int>> = [[], [0], [0, 0], [1, 2], [-1, 0], [0, 1, 2]]
  for cores in rankings {
    expect Letters.new(2, 1, :ranked(cores)) fails BadRanking { core_count: 2 }
  }
}

test "the order holds at the end of the clock's range" {
  last = Int.max_value()
  var layer = Letters.new(2, 2, :lowest_core_first)
  press(edit layer, last - 1, 1, 'b')
  press(edit layer, last - 1, 0, 'a')
  publish_all(edit layer, last)
  expect spell(drain(edit layer)) == "ab"
}

// --- Gaps ---

test "a gap takes the place of its first loss among the other cores' events" {
  var layer = Letters.new(3, 1, :lowest_core_first)
  press(edit layer, 1, 0, 'a')
  press(edit layer, 2, 1, 'b')
  layer.advance_to(3)
  layer.capture(0, 'x')
  press(edit layer, 4, 2, 'c')
  layer.advance_to(5)
  layer.capture(0, 'y')
  publish_all(edit layer, 6)
  expect spell(drain(edit layer)) == "ab2c"
}

test "under :first_captured, a gap takes the place of its first loss within a tick" {
  time = each(0, 5, Int.max_value())
  var layer = Numbers.new(2, 1, :first_captured)
  layer.advance_to(time)
  for (core, number) in [(1, 1), (1, 2), (0, 3), (1, 4), (0, 5)] { layer.capture(core, number) }
  settle(edit layer)
  expect layer.receive() == settled(1, 1, time, time)
  expect layer.receive() == overflow_gap(1, 2, time, time)
  expect layer.receive() == settled(0, 3, time, time)
  expect layer.receive() == overflow_gap(0, 1, time, time)
  expect layer.receive() is none
}

test "a gap arrives though nothing follows it" {
  var layer = Letters.new(1, 1, :lowest_core_first)
  press(edit layer, 1, 0, 'a')
  for time in [7, 9] {
    layer.advance_to(time)
    layer.capture(0, 'x')
  }

  expect layer.receive() is some(:event(_))
  expect layer.receive() == :gap(Gap { core: 0, lost: 2, first_at: 7, last_at: 9 })
  expect layer.receive() is none
}

// --- Prods ---

test "idle cores are prodded together, and only while they hold something back" {
  var layer = Letters.new(3, 4, :lowest_core_first)
  layer.advance_to(9)
  for core in 0..3 { expect layer.duty(core) == :idle }

  press(edit layer, 10, 1, 'a')
  expect layer.duty(0) == :prodded and layer.duty(1) == :idle and layer.duty(2) == :prodded
  publish_all(edit layer, 10)
  expect layer.duty(0) == :await_tick and layer.duty(2) == :idle and layer.laggard() == 0

  layer.advance_to(11)
  expect layer.duty(0) == :prodded
  layer.publish(0)
  expect spell(drain(edit layer)) == "a" and layer.laggard() is none
  for core in 0..3 { expect layer.duty(core) == :idle }
}

test "a core's later interrupt needn't be processed for an earlier event to go" {
  var layer = Letters.new(2, 4, :lowest_core_first)
  press(edit layer, 10, 1, 'a')
  layer.advance_to(11)
  layer.capture(0, 'b')
  expect layer.duty(0) == :prodded
  layer.publish(0)
  expect spell(drain(edit layer)) == "a" and layer.duty(0) is :process(offer) and offer.raw == 'b'
}

test "running an idle core answers its prod" {
  var layer = Letters.new(2, 4, :lowest_core_first)
  press(edit layer, 10, 0, 'a')
  expect not layer.can_receive()
  layer.run_core(1, letter => letter)
  expect layer.can_receive() and spell(drain(edit layer)) == "a"
}

// --- Processing and its results ---

test "each interrupt is processed once, in order, and a lost one isn't at all" {
  var layer = Letters.new(1, 2, :lowest_core_first), processed = ""
  for letter in "abc".chars { layer.capture(0, letter) }
  layer.run_core(0, letter => {
    processed.push_char(letter)
    letter
  })

  expect processed == "ab" and spell(drain(edit layer)) == "ab1"
}

fn jam_on_b(letter: Char) -> Char {
  if letter == 'b' { fail Jammed {} } else { letter }
}

test "an interrupt whose processing fails keeps its place" {
  var layer = Letters.new(1, 4, :lowest_core_first)
  for letter in "abc".chars { layer.capture(0, letter) }
  expect layer.run_core(0, jam_on_b) fails Jammed {}
  expect spell(drain(edit layer)) == "a"
  layer.run_core(0, letter => letter)
  expect spell(drain(edit layer)) == "bc"
}

test "a result for a press that has been lost or finished changes nothing" {
  var layer = Numbers.new(1, 8, :first_captured)
  layer.capture(0, 7)
  seven = take_offer(edit layer, 0)
  layer.take_offline(0)
  layer.finish(seven, 507)
  layer.bring_online(0)

  capture_at(edit layer, 5, 0, 8)
  eight = take_offer(edit layer, 0)
  layer.finish(seven, 507)
  expect layer.duty(0) == :process(eight) and eight.raw == 8 and layer.watermark(0) == 0
  layer.finish(eight, 508)

  capture_at(edit layer, 6, 0, 8)
  layer.finish(eight, 999)
  settle_at(edit layer, 6)
  expect drain(edit layer) == [offline_gap(0, 1, 0, 0), settled(0, 508, 5, 5), settled(0, 8, 6, 6)]
}

test "a late result isn't given to a press with the same stamp and payload, or to a gap" {
  var layer = Letters.new(1, 1, :lowest_core_first)
  layer.capture(0, 'a')
  lost = take_offer(edit layer, 0)
  layer.take_offline(0)
  layer.bring_online(0)
  layer.finish(lost, 'x')
  for _ in 0..2 { layer.capture(0, 'a') }
  layer.finish(lost, 'y')
  kept = take_offer(edit layer, 0)
  for letter in "Az".chars { layer.finish(kept, letter) }
  expect spell(drain(edit layer)) == "1A1"
}

// --- The laggard ---

test "a stopped core is the laggard, though it has the only press" {
  var layer = Letters.new(3, 8, :lowest_core_first)
  layer.advance_to(100)
  layer.capture(1, 'a')
  layer.advance_to(5000)
  for core in [0, 2] { layer.run_core(core, letter => letter) }
  expect layer.laggard() == 1 and layer.duty(0) == :idle and layer.duty(2) == :idle

  for _ in 0..20 { layer.capture(1, 'b') }
  expect layer.laggard() == 1

  settle_at(edit layer, 5001)
  expect layer.laggard() is none
}

test "with nothing processed, the laggard is the core with the earliest press" {
  (ties, expected) = each(
    (TieRule.lowest_core_first, 1),
    (TieRule.ranked([0, 2, 1]), 2),
    (TieRule.first_captured, 2),
  )
  var layer = Letters.new(3, 8, ties)
  layer.advance_to(10)
  for core in [2, 1] { layer.capture(core, 'a') }
  layer.advance_to(20)
  layer.capture(0, 'b')
  expect layer.laggard() == expected
}

test "a core that holds back an event is named ahead of one that has a press to process" {
  var layer = Letters.new(3, 8, :lowest_core_first)
  press(edit layer, 10, 2, 'a')
  layer.advance_to(20)
  layer.capture(1, 'b')
  expect layer.laggard() == 0
}

test "under :first_captured, the laggard is the lowest of the cores that are furthest behind" {
  var layer = Letters.new(4, 8, :first_captured)
  press(edit layer, 10, 1, 'a')
  layer.publish(3)
  press(edit layer, 10, 1, 'b')
  for core in [2, 0] { layer.publish(core) }
  for letter in "cd".chars { press(edit layer, 10, 1, letter) }
  for core in [3, 0, 2] {
    expect layer.laggard() == core
    layer.publish(core)
  }

  expect layer.laggard() is none
}

test "under :ranked, the laggard is the first in the list of the cores that are equally behind" {
  var layer = Numbers.new(3, 8, :ranked([2, 1, 0]))
  capture_at(edit layer, 10, 0, 7)
  layer.run_core(0, number => number)
  expect layer.laggard() == 2

  layer.advance_to(11)
  layer.run_core(2, number => number)
  expect layer.laggard() == 1
  layer.run_core(1, number => number)
  expect layer.laggard() is none
  expect layer.receive() is some(:event(event)) and event.value == 7 and event.ordering_delay() == 1
}

// --- Readings ---

test "a finished press changes the reading within one tick, and presses that pile up don't" {
  var layer = Numbers.new(2, 8, :first_captured)
  expect layer.reading() is none
  for number in 1..=3 { capture_at(edit layer, 10, 1, number) }
  layer.publish(1)
  first = layer.reading()
  expect first?.core == 1 and layer.watermark(1) == 10

  offer = take_offer(edit layer, 1)
  layer.finish(offer, 1)
  layer.run_core(0, number => number)
  second = layer.reading()
  expect second?.core == 1 and layer.watermark(1) == 10 and second != first

  for number in 0..20 { capture_at(edit layer, 500, 1, number) }
  layer.publish(1)
  expect layer.reading() == second
  settle(edit layer)
  expect layer.reading() is none
}

fn press_and_read(edit layer: Numbers, time: Ticks) -> Reading? {
  capture_at(edit layer, time, 1, 7)
  layer.run_core(1, number => number)
  layer.reading()
}

test "an answer to a prod changes the reading within one tick, and another prod doesn't" {
  var layer = Numbers.new(2, 8, :first_captured)
  capture_at(edit layer, 10, 1, 7)
  settle(edit layer)
  first = press_and_read(edit layer, 10)
  expect first?.core == 0 and layer.watermark(0) == 10

  layer.run_core(0, number => number)
  second = press_and_read(edit layer, 10)
  expect second?.core == 0 and layer.watermark(0) == 10 and second != first
  expect press_and_read(edit layer, 500) == second
}

// --- Offline cores ---

test "taking a stopped core offline loses its unprocessed presses, and releases the rest" {
  var layer = Numbers.new(3, 8, :first_captured)
  capture_at(edit layer, 10, 1, 1)
  layer.run_core(1, number => number)
  for (time, core, number) in [(20, 1, 2), (30, 0, 3), (40, 1, 4)] {
    capture_at(edit layer, time, core, number)
  }

  layer.advance_to(50)
  for core in [0, 2] { layer.run_core(core, number => number) }
  expect values_of(drain(edit layer)) == [1] and layer.laggard() == 1

  layer.advance_to(1000)
  layer.take_offline(1)
  expect layer.receive() == offline_gap(1, 2, 20, 40)
  expect layer.receive()
    == :event(Event { core: 0, value: 3, captured_at: 30, processed_at: 50, released_at: 1000 })
  expect layer.receive() is none and layer.laggard() is none

  layer.advance_to(2000)
  expect layer.duty(1) == :idle and layer.watermark(1) == 2000
  expect layer.is_online(0) and not layer.is_online(1)
}

test "an overflow and an outage make one gap, which tells them apart" {
  var layer = Numbers.new(2, 2, :first_captured)
  for time in 1..=3 { capture_at(edit layer, time, 1, time) }
  layer.advance_to(4)
  layer.take_offline(1)
  capture_at(edit layer, 5, 1, 5)
  layer.advance_to(6)
  layer.bring_online(1)
  for number in [8, 9] { layer.capture(1, number) }
  settle(edit layer)
  expect layer.receive() == :gap(Gap { core: 1, lost: 4, first_at: 1, last_at: 5, lost_offline: 3 })
  expect values_of(drain(edit layer)) == [8, 9]
  results = layer.results
  expect (results.events, results.gaps, results.lost, results.lost_offline) == (2, 1, 4, 3)
}

test "an offline core can still win a tie, so what it could beat waits for the clock alone" {
  var layer = Numbers.new(2, 8, :lowest_core_first)
  layer.take_offline(0)
  capture_at(edit layer, 10, 1, 7)
  settle(edit layer)
  expect layer.receive() is none and layer.duty(0) == :await_tick and layer.laggard() == 0
  layer.advance_to(11)
  expect layer.receive()
    == :event(Event { core: 1, value: 7, captured_at: 10, processed_at: 10, released_at: 11 })
  expect layer.duty(0) == :idle and layer.laggard() is none

  capture_at(edit layer, 20, 1, 8)
  settle(edit layer)
  layer.bring_online(0)
  layer.capture(0, 9)
  settle_at(edit layer, 21)
  expect values_of(drain(edit layer)) == [9, 8]
}

test "with every core offline, what was processed still arrives, and a capture is a gap at once" {
  var layer = Numbers.new(2, 8, :first_captured)
  capture_at(edit layer, 10, 1, 5)
  layer.run_core(1, number => number)
  for _ in 0..2 { layer.take_offline(1) }
  expect layer.receive() is none and layer.laggard() == 0

  layer.advance_to(15)
  layer.take_offline(0)
  expect layer.receive()
    == :event(Event { core: 1, value: 5, captured_at: 10, processed_at: 10, released_at: 15 })
  expect layer.receive() is none
  for time in [20, 30] {
    capture_at(edit layer, time, 0, 6)
    expect layer.receive() == offline_gap(0, 1, time, time)
  }
}

test "a thousand lots are sold without delay while a core is offline" {
  var layer = Numbers.new(4, 8, :first_captured)
  capture_at(edit layer, 2, 1, -1)
  layer.advance_to(10)
  layer.take_offline(1)
  settle(edit layer)
  expect layer.receive() == offline_gap(1, 1, 2, 2)
  for lot in 0..1000 {
    (time, core) = (50 + 100 * lot, [0, 2, 3][lot % 3])
    capture_at(edit layer, time, core, lot)
    settle(edit layer)
    expect layer.receive() == settled(core, lot, time, time)
  }

  expect layer.results.events == 1000 and layer.results.ordering.longest == 0
}

// --- Lots ---

fn open_lot_at(edit layer: Numbers, time: Ticks) {
  layer.advance_to(time)
  expect layer.open_lot().opened_at == time
}

test "each event names its lot, though all share a stamp and a lot has no press" {
  (ties, time, expected) = each(
    (TieRule.first_captured, 10, [(1, 7, 0), (0, 9, 1), (1, 5, 3)]),
    (TieRule.lowest_core_first, 11, [(0, 9, 1), (1, 7, 0), (1, 5, 3)]),
  )
  var layer = Numbers.new(2, 8, ties)
  capture_at(edit layer, 10, 1, 7)
  expect layer.open_lot() == Opening { lot: 1, opened_at: 10 }
  layer.capture(0, 9)
  for lot in 2..=3 { expect layer.open_lot() == Opening { lot, opened_at: 10 } }
  layer.capture(1, 5)
  settle_at(edit layer, time)
  expect drain(edit layer)
    == expected.map(((core, number, lot)) => settled(core, number, 10, time, lot))
}

test "an opening splits a run of losses, so that the new lot's first press is seen to be lost" {
  has_opening = each(true, false)
  var layer = Numbers.new(2, 2, :first_captured)
  for time in 1..=3 { capture_at(edit layer, time, 1, time) }
  if has_opening { open_lot_at(edit layer, 50) }
  for time in [100, 102] { capture_at(edit layer, time, 1, time) }
  capture_at(edit layer, 105, 0, 9)

  var expected: List<Delivery<Int>> = [settled(1, 1, 1, 110), settled(1, 2, 2, 110)]
  if has_opening {
    expected.extend([overflow_gap(1, 1, 3, 3), overflow_gap(1, 2, 100, 102, lot: 1)])
  } else {
    expected.push(overflow_gap(1, 3, 3, 102))
  }

  expected.push(settled(0, 9, 105, 110, lot: Int(has_opening)))
  settle_at(edit layer, 110)
  expect drain(edit layer) == expected
  results = layer.results
  expect (results.events, results.gaps, results.lost) == (3, if has_opening { 2 } else { 1 }, 3)
}

test "a press that's lost when its core goes offline stays in the lot in which it was captured" {
  var layer = Numbers.new(2, 8, :first_captured)
  for time in [10, 20] { capture_at(edit layer, time, 1, time) }
  open_lot_at(edit layer, 50)
  capture_at(edit layer, 55, 0, 7)
  capture_at(edit layer, 60, 1, 60)
  layer.advance_to(70)
  layer.take_offline(1)
  capture_at(edit layer, 80, 1, 80)
  settle_at(edit layer, 80)
  expect drain(edit layer)
    == [offline_gap(1, 2, 10, 20), settled(0, 7, 55, 80, lot: 1), offline_gap(1, 2, 60, 80, lot: 1)]
}

test "within one tick, the order of the calls decides a press's lot" {
  var layer = Numbers.new(1, 8, each(TieRule.first_captured, :lowest_core_first))
  is_lost_later = each(false, true)
  if not is_lost_later { layer.take_offline(0) }
  capture_at(edit layer, 10, 0, 1)
  open_lot_at(edit layer, 10)
  for number in [2, 3] { layer.capture(0, number) }
  layer.take_offline(0)
  settle_at(edit layer, 10)
  expect drain(edit layer) == [offline_gap(0, 1, 10, 10), offline_gap(0, 2, 10, 10, lot: 1)]
}

test "an opening leaves the tie rule alone" {
  var layer = Numbers.new(2, 8, :lowest_core_first)
  layer.take_offline(1)
  capture_at(edit layer, 10, 1, 1)
  open_lot_at(edit layer, 10)
  layer.capture(1, 2)
  layer.capture(0, 7)
  settle_at(edit layer, 11)
  expect drain(edit layer)
    == [settled(0, 7, 10, 11, lot: 1), offline_gap(1, 1, 10, 10), offline_gap(1, 1, 10, 10, lot: 1)]
}

test "an opening isn't a delivery, and the earlier lot's presses still come first" {
  var layer = Numbers.new(2, 8, :first_captured)
  open_lot_at(edit layer, 5)
  expect layer.receive() is none and layer.laggard() is none
  for core in 0..2 { expect layer.duty(core) == :idle }

  capture_at(edit layer, 10, 1, 1)
  open_lot_at(edit layer, 20)
  capture_at(edit layer, 30, 0, 2)
  layer.run_core(0, number => number)
  expect layer.receive() is none and layer.laggard() == 1
  settle_at(edit layer, 40)
  expect drain(edit layer) == [
    settled(1, 1, 10, 40, lot: 1),
    :event(Event { core: 0, value: 2, captured_at: 30, processed_at: 30, released_at: 40, lot: 2 }),
  ]
}

test "an opening ends the run of every core" {
  var layer = Numbers.new(3, 8, :first_captured)
  for core in [1, 2] { layer.take_offline(core) }
  for (time, core) in [(5, 0), (10, 1), (20, 2)] { capture_at(edit layer, time, core, 7) }
  open_lot_at(edit layer, 50)
  for (time, core) in [(60, 2), (70, 1)] { capture_at(edit layer, time, core, 7) }
  settle_at(edit layer, 80)
  expect drain(edit layer) == [
    settled(0, 7, 5, 80),
    offline_gap(1, 1, 10, 10),
    offline_gap(2, 1, 20, 20),
    offline_gap(2, 1, 60, 60, lot: 1),
    offline_gap(1, 1, 70, 70, lot: 1),
  ]
}

test "any number of lots can open while the receiver keeps up" {
  var layer = Numbers.new(1, 1, :first_captured)
  layer.take_offline(0)
  layer.capture(0, 7)
  for time in 1..=1000 {
    open_lot_at(edit layer, time)
    layer.capture(0, 7)
    expect layer.receive() == offline_gap(0, 1, time - 1, time - 1, lot: time - 1)
  }
}

// --- Refused openings ---

test "an opening that a core has no room for is refused, and ends no core's run" {
  depth = each(1..=3)
  var layer = Numbers.new(3, depth, :ranked([2, 1, 0]))
  for core in 0..3 { layer.take_offline(core) }
  for time in 0..=depth {
    for _ in 0..10 { open_lot_at(edit layer, time) }
    for core in [2, 1] { layer.capture(core, 7) }
  }

  capture_at(edit layer, 10, 0, 7)
  expect layer.open_lot() fails TooManyLots { core: 1 }
  capture_at(edit layer, 11, 0, 7)
  expect layer.receive() == offline_gap(2, 1, 0, 0, lot: 10)
  expect layer.open_lot() fails TooManyLots { core: 1 }
  expect layer.receive() == offline_gap(1, 1, 0, 0, lot: 10)
  open_lot_at(edit layer, 12)
  layer.capture(0, 7)
  lot = 10 * (depth + 1)
  settle_at(edit layer, 13)
  expect drain(edit layer)[2 * depth..]
    == [offline_gap(0, 2, 10, 11, lot), offline_gap(0, 1, 12, 12, lot + 1)]
}

test "after a refused opening, presses still belong to the lot that's open" {
  var layer = Numbers.new(1, 1, :first_captured)
  layer.capture(0, 1)
  expect layer.open_lot().lot == 1
  layer.capture(0, 2)
  expect layer.open_lot() fails TooManyLots { core: 0 }
  layer.capture(0, 3)
  layer.take_offline(0)
  settle_at(edit layer, 0)
  expect drain(edit layer) == [offline_gap(0, 1, 0, 0, lot: 0), overflow_gap(0, 2, 0, 0, lot: 1)]
  expect layer.open_lot().lot == 2
  layer.capture(0, 4)
  expect layer.receive() == offline_gap(0, 1, 0, 0, lot: 2)
}

test "a refused opening names the core that's full, and not the stopped one that it's behind" {
  var layer = Numbers.new(2, 8, :first_captured)
  for time in 1..=10 {
    layer.advance_to(time)
    if time < 10 {
      expect layer.open_lot().lot == time
    } else {
      expect layer.open_lot() fails TooManyLots { core: 1 }
      expect layer.laggard() == 0
    }

    layer.capture(1, time)
    layer.run_core(1, number => number)
    expect layer.receive() is none
  }

  layer.take_offline(0)
  for lot in 1..=8 {
    expect layer.receive() is some(:event(event)) and event.lot == lot
  }

  expect layer.receive() == overflow_gap(1, 2, 9, 10, lot: 9)
  expect layer.receive() is none
  expect layer.open_lot().lot == 10
}

// --- Delays ---

test "ordering isn't blamed for a slow core's own work, or for a late receiver" {
  var layer = Letters.new(2, 4, :lowest_core_first)
  expect "{layer.results.ordering}" == "no events"
  layer.advance_to(10)
  layer.capture(1, 'a')
  press(edit layer, 15, 0, 'b')
  layer.advance_to(100)
  layer.run_core(1, letter => letter)
  layer.advance_to(1100)
  expect spell(drain(edit layer)) == "ab"
  expect "{layer.results.deferral}" == "mean 45.0, longest 90"
  expect "{layer.results.ordering}" == "mean 42.5, longest 85"
  expect "{layer.results.pickup}" == "mean 1000.0, longest 1000"
}

test "the longest possible delays add up exactly" {
  var layer = Letters.new(2, 4, :lowest_core_first)
  for letter in "abc".chars { press(edit layer, 0, 1, letter) }
  publish_all(edit layer, Int.max_value())
  expect spell(drain(edit layer)) == "abc"
  expect layer.results.ordering.total == 3 * i128(Int.max_value())
}

// --- Misuse ---

type Misuse =
  | set_clock_back
  | use_core(Int)
  | take_offline(Int)
  | bring_online(Int)
  | no_cores
  | no_depth

fn commit(misuse: Misuse) {
  var layer = Letters.new(2, 1, :lowest_core_first)
  layer.advance_to(10)
  match misuse {
    :set_clock_back => layer.advance_to(9)
    :use_core(core) => layer.capture(core, 'a')
    :take_offline(core) => layer.take_offline(core)
    :bring_online(core) => layer.bring_online(core)
    :no_cores => _ = Letters.new(0, 1, :lowest_core_first)
    :no_depth => _ = Letters.new(1, 0, :lowest_core_first)
  }
}

test "a misuse is a panic" {
  misuse = each(
    Misuse.set_clock_back,
    :use_core(-1),
    :use_core(2),
    :take_offline(2),
    :bring_online(-1),
    :no_cores,
    :no_depth,
  )
  sim.allow_panics(1)
  expect tasks.isolated(() => commit(misuse)) fails tasks.StopReport { reason: :panic, .. }
}
