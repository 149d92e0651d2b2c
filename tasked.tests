import sim
import ./firstpress { Event, Lot }
import ./helpers { Jammed, events_of, offline_gap, values_of }

// --- Helpers that several subjects use ---

locked port Buttons = SharedLayer<Int, Int>

type Core = Int where 0 <= it < 3

fn new_layer(depth: Size) -> SharedLayer<Int, Int> {
  SharedLayer<Int, Int>.new(3, depth, :lowest_core_first)
}

// Core 1 takes 50 ms over each interrupt, and the others take no time.
fn run_cores() {
  tasks.each_index(3, core => run_core(Buttons, core, raw => {
    if core == 1 { _ = tasks.sleep(50ms) }
    raw
  }))
}

fn receive_all() -> List<Delivery<Int>> {
  var received = List<Delivery<Int>>()
  while receive(Buttons) is some(delivery) { received.push(delivery) }
  received
}

fn receive_events() -> List<Event<Int>> { events_of(receive_all()) }

// A test that takes a core's steps itself has no other task to give way to.
fn next_chore(core: Int) -> Chore<Int>? {
  chore = Buttons.poll_chore(core)
  if chore is some(:give_way) { Buttons.poll_chore(core) } else { chore }
}

fn finish_next(core: Int) {
  some(:process(offer)) = next_chore(core) else panic("the core has nothing to process")
  Buttons.finish(offer, offer.raw)
}

type Step = tick | capture(Core) | do_duty(Core)

// Returns the core's chore. If it has nothing to do, the receiver takes a step instead.
fn do_duty(core: Int) -> Chore<Int>? {
  chore = next_chore(core)
  match chore {
    some(:process(offer)) => Buttons.finish(offer, offer.raw)
    some(:answer_prod) => Buttons.publish(core)
    else => _ = Buttons.poll_receipt()
  }

  chore
}

// --- Order, stamps and room ---

test "the waiting task wakes with the first press, past a slow core and an idle one" {
  sim.set_max_delay(0ms)
  with Buttons = new_layer(4) {
    _ = tasks.all(() => {
      Buttons.capture(1, 100)
      _ = tasks.sleep(1ms)
      Buttons.capture(2, 200)
      expect receive(Buttons) is some(:event(first)) and first.value == 100
      expect receive(Buttons) is some(:event(second)) and second.ordering_delay() == 49_000
      Buttons.close()
    }, run_cores)

    expect receive(Buttons) is none
    expect Buttons.capture(0, 300) fails :closed
  }
}

test "a core that's slow over a later press doesn't hold up an earlier one" {
  sim.set_max_delay(0ms)
  with Buttons = new_layer(4) {
    Buttons.capture(2, 100)
    _ = tasks.sleep(1ms)
    Buttons.capture(1, 200)
    Buttons.close()
    run_cores()
    expect receive(Buttons) is some(:event(first)) and first.ordering_delay() == 0
  }
}

test "a press is stamped when it's captured, though nothing else has read the clock" {
  sim.set_max_delay(0ms)
  with Buttons = new_layer(4) {
    for core in [2, 0] {
      _ = tasks.sleep(3ms)
      Buttons.capture(core, core)
    }

    Buttons.close()
    run_cores()
    expect receive_events().map(event => (event.core, event.captured_at)) == [(2, 3000), (0, 6000)]
  }
}

test "a shared layer settles a tie by the rule that it was given" {
  sim.set_max_delay(0ms)
  with Buttons = SharedLayer<Int, Int>.new(3, 4, :ranked([2, 0, 1])) {
    for core in 0..3 { Buttons.capture(core, core) }
    Buttons.close()
    run_cores()
    expect receive_events().map(event => event.core) == [2, 0, 1]
  }

  expect SharedLayer<Int, Int>.new(2, 4, :ranked([1, 1])) fails BadRanking { core_count: 2 }
}

test "an idle core that could win a tie lets an event go once the clock has moved" {
  sim.set_max_delay(0ms)
  with Buttons = new_layer(4) {
    Buttons.capture(2, 7)
    Buttons.close()
    run_cores()

    // The core sleeps for one tick, but the simulator rounds each sleep up to a millisecond.
    expect receive(Buttons) is some(:event(event)) and event.ordering_delay() == 1000
  }
}

test "under :first_captured, a burst arrives in order though the clock stands still" {
  sim.set_max_delay(0ms)
  with Buttons = SharedLayer<Int, Int>.new(4, 1000, :first_captured) {
    (events, _, _) = tasks.all(
      receive_events,
      () => tasks.each_index(4, core => run_core(Buttons, core, raw => raw)),
      () => {
        for number in 0..1000 { Buttons.capture(3 - number % 4, number) }
        Buttons.close()
      },
    )

    expect events.map(event => event.value) == List.filled_by(1000, number => number)
    expect events.all(event => event.captured_at == 0 and event.released_at == 0)
  }
}

test "a shared layer's core has room for exactly its depth" {
  depth = each(1..=3)
  with Buttons = new_layer(depth) {
    for number in 0..10 { Buttons.capture(0, number) }
    Buttons.close()
    run_cores()
    expect receive_all().size == depth + 1
    expect Buttons.results().events == depth and Buttons.results().lost == 10 - depth
  }
}

// --- Delays ---

// On a thread, time can pass between any two of a core's steps, so this takes them one at a time.
test "each delay is measured up to the moment that it ends" {
  sim.set_max_delay(0ms)
  with Buttons = SharedLayer<Int, Int>.new(2, 4, :lowest_core_first) {
    Buttons.capture(1, 7)
    _ = tasks.sleep(2ms)
    finish_next(1)
    expect Buttons.poll_chore(0) == :answer_prod
    _ = tasks.sleep(3ms)
    Buttons.publish(0)
    _ = tasks.sleep(4ms)

    expect receive(Buttons)
      == :event(Event { core: 1, value: 7, captured_at: 0, processed_at: 2000, released_at: 5000 })
    results = Buttons.results()
    expect [results.deferral, results.ordering, results.pickup].map(delays => delays.longest)
      == [2000, 3000, 4000]
  }
}

test "an event is released when the core that held it goes offline, and not when it's received" {
  sim.set_max_delay(0ms)
  with Buttons = SharedLayer<Int, Int>.new(2, 8, :first_captured) {
    Buttons.capture(1, 7)
    finish_next(1)
    _ = tasks.sleep(10ms)
    Buttons.take_offline(0)
    _ = tasks.sleep(5ms)
    expect receive(Buttons)
      == :event(Event { core: 1, value: 7, captured_at: 0, processed_at: 0, released_at: 10_000 })
    results = Buttons.results()
    expect results.ordering.total == 10_000 and results.pickup.total == 5000
  }
}

test "an offline core's tie lasts one tick, however late anyone looks" {
  sim.set_max_delay(0ms)
  with Buttons = SharedLayer<Int, Int>.new(2, 8, :lowest_core_first) {
    Buttons.take_offline(0)
    Buttons.capture(1, 7)
    finish_next(1)
    expect Buttons.laggard() == 0
    _ = tasks.sleep(1s)
    if each(false, true) { expect Buttons.laggard() is none }
    expect receive(Buttons) is some(:event(event)) and event.ordering_delay() == 1
  }
}

// --- Canceling, taking over a core, and misuse ---

test "a wait that's cut short loses nothing" {
  with Buttons = new_layer(4) {
    Buttons.capture(2, 7)
    _ = tasks.within(1s, () => { expect receive(Buttons) fails :canceled })
    _ = tasks.within(1s, () => { expect run_core(Buttons, 2, raw => raw) fails :canceled })
    expect Buttons.laggard() == 0

    Buttons.close()
    run_cores()
    expect receive_all() is [:event(event)] and event.value == 7
  }
}

test "a core that's canceled while it waits out a tie doesn't look as if it had finished" {
  sim.set_max_delay(0ms)
  with Buttons = new_layer(4) {
    Buttons.capture(2, 7)
    finish_next(2)
    expect Buttons.poll_chore(0) == :await_tick
    _ = tasks.cancel_when(
      () => { expect run_core(Buttons, 0, raw => raw) fails :canceled },
      () => { _ = tasks.sleep(0ms) },
    )
  }
}

test "a task that's past its deadline is told so, and isn't taken for a second runner" {
  with Buttons = new_layer(4) {
    _ = tasks.within(1ms, () => {
      _ = tasks.sleep(1s)
      expect run_core(Buttons, 0, raw => raw) fails :canceled
    })
  }
}

// Returns false if it panicked.
fn run_slow_core() -> Bool {
  tasks.isolated(() => run_core(Buttons, 0, raw => {
    _ = tasks.sleep(5ms)
    raw
  })) catch tasks.StopReport(_) {
    return false
  }

  true
}

test "a second task for a core is refused, and no press is repeated or lost" {
  sim.allow_panics(1)
  with Buttons = SharedLayer<Int, Int>.new(1, 4, :lowest_core_first) {
    for number in [7, 9] { Buttons.capture(0, number) }
    (ran, _) = simulate(
      only: [],
      () => tasks.all(
        () => tasks.map_index(2, _ => run_slow_core()),
        () => {
          _ = tasks.sleep(1h)
          Buttons.close()
        },
      ),
    )

    expect ran.sorted() == [false, true]
    expect values_of(receive_all()) == [7, 9]
  }
}

test "another task can take over a core whose processing has failed or panicked" {
  sim.allow_panics(1)
  with Buttons = SharedLayer<Int, Int>.new(1, 4, :lowest_core_first) {
    for number in [7, 9] { Buttons.capture(0, number) }
    Buttons.close()

    // This is also how the core's permit is refused, and mustn't be mistaken for that.
    expect run_core(Buttons, 0, _ => fail tasks.CancelReason.timed_out) fails :timed_out
    expect tasks.isolated(() => run_core(Buttons, 0, _ => panic("jammed"))) fails tasks.StopReport {
      reason: :panic,
      ..,
    }

    run_core(Buttons, 0, raw => raw)
    expect values_of(receive_all()) == [7, 9]
  }
}

test "naming a core that doesn't exist stops only the caller, and every press still arrives" {
  missing = each(Int.min_value(), -1, 3, Int.max_value())
  sim.allow_panics(1)
  with Buttons = new_layer(4) {
    Buttons.capture(2, 7)
    expect Buttons.capture(missing, 8) fails NoSuchCore { core } and core == missing
    expect tasks.isolated(() => run_core(Buttons, missing, raw => raw)) fails tasks.StopReport {
      reason: :panic,
      ..,
    }

    Buttons.capture(2, 9)
    Buttons.close()
    run_cores()
    expect values_of(receive_all()) == [7, 9]
  }
}

// --- Offline cores ---

test "a result that comes after its press was lost is discarded, though the core is back" {
  sim.set_max_delay(0ms)
  with Buttons = SharedLayer<Int, Int>.new(2, 8, :first_captured) {
    _ = tasks.all(
      () => tasks.each_index(2, core => run_core(Buttons, core, raw => {
        if core == 1 { _ = tasks.sleep(50ms) }
        raw + 500
      })),
      () => {
        Buttons.capture(1, 7)
        Buttons.capture(0, 9)
        _ = tasks.sleep(10ms)
        Buttons.take_offline(1)
        expect receive(Buttons) == offline_gap(1, 1, 0, 0)
        expect receive(Buttons) is some(:event(event)) and event.value == 509
        expect not Buttons.is_online(1) and Buttons.watermark(1) == 10_000

        _ = tasks.sleep(10ms)
        Buttons.bring_online(1)
        Buttons.capture(1, 8)
        Buttons.close()
        expect receive_events().map(last => (last.value, last.processed_at)) == [(508, 100_000)]
      },
    )
  }
}

test "an offline core needs no task, under any rule" {
  ties = each(TieRule.lowest_core_first, :ranked([1, 0]), :first_captured)
  with Buttons = SharedLayer<Int, Int>.new(2, 8, ties) {
    _ = simulate(
      only: [],
      () => tasks.all(
        () => run_core(Buttons, 1, raw => raw),
        () => {
          expect receive(Buttons) is some(:event(event)) and event.value == 7
          Buttons.close()
        },
        () => {
          Buttons.take_offline(0)
          Buttons.capture(1, 7)
        },
      ),
    )
  }
}

test "a core's watermark follows the clock while it's offline, and stops once it's back" {
  sim.set_max_delay(0ms)
  with Buttons = SharedLayer<Int, Int>.new(2, 8, :first_captured) {
    Buttons.take_offline(0)
    _ = tasks.sleep(10ms)
    expect Buttons.watermark(0) == 10_000
    _ = tasks.sleep(10ms)
    Buttons.bring_online(0)
    _ = tasks.sleep(10ms)
    expect Buttons.watermark(0) == 20_000
  }
}

test "a core's task sleeps through an outage, and keeps a result that no outage touched" {
  sim.set_max_delay(0ms)
  with Buttons = new_layer(4) {
    (received, _, _) = tasks.all(receive_all, run_cores, () => {
      Buttons.take_offline(1)
      Buttons.capture(1, 7)
      _ = tasks.sleep(1h)
      Buttons.bring_online(1)
      Buttons.capture(1, 8)
      _ = tasks.sleep(10ms)
      Buttons.bring_online(1)
      Buttons.take_offline(2)
      Buttons.close()
    })

    expect received is [gap, :event(event)] and gap == offline_gap(1, 1, 0, 0) and event.value == 8
    expect Buttons.results().deferral.longest == 50_000
  }
}

test "a closed layer ends once its stuck core is taken offline" {
  sim.set_max_delay(0ms)
  with Buttons = SharedLayer<Int, Int>.new(2, 8, :first_captured) {
    (received, _, _) = tasks.all(
      receive_all,
      () => run_core(Buttons, 0, raw => raw),
      () => {
        Buttons.capture(1, 7)
        Buttons.close()
        for _ in 0..2 {
          _ = tasks.sleep(10ms)
          expect Buttons.laggard() == 1 and Buttons.watermark(1) == 0
        }

        for missing in [-1, 2] {
          expect Buttons.take_offline(missing) fails NoSuchCore { core } and core == missing
          expect Buttons.bring_online(missing) fails NoSuchCore { .. }
          expect Buttons.is_online(missing) fails NoSuchCore { .. }
          expect Buttons.watermark(missing) fails NoSuchCore { .. }
        }

        expect Buttons.laggard() == 1 and Buttons.is_online(0) and Buttons.is_online(1)
        Buttons.take_offline(1)
      },
    )

    expect received == [offline_gap(1, 1, 0, 0)]
  }
}

test "a closed layer outlasts an offline core's tie, with only a core's task or only a receiver" {
  sim.set_max_delay(0ms)
  has_core_task = each(false, true)
  with Buttons = SharedLayer<Int, Int>.new(2, 8, :lowest_core_first) {
    _ = tasks.all(
      () => if has_core_task { run_core(Buttons, 1, raw => raw) } else { _ = receive_all() },
      () => {
        _ = tasks.sleep(1ms)
        for core in 0..2 { Buttons.take_offline(core) }
        Buttons.capture(1, 7)
        Buttons.close()
      },
    )

    expect receive_all() == if has_core_task { [offline_gap(1, 1, 1000, 1000)] } else { [] }
    expect Buttons.results().lost_offline == 1
  }
}

// --- Lots ---

test "a lot is sold to its own first press, and not to one from just before it opened" {
  sim.set_max_delay(0ms)
  with Buttons = SharedLayer<Int, Int>.new(2, 8, :first_captured) {
    Buttons.capture(1, 7)
    expect Buttons.open_lot().lot == 1
    if each(true, false) { _ = tasks.sleep(1ms) }
    Buttons.capture(0, 9)
    Buttons.close()
    tasks.each_index(2, core => run_core(Buttons, core, raw => raw))
    expect receive_events().map(event => (event.value, event.lot)) == [(7, 0), (9, 1)]
  }
}

test "the gaps on each side of an opening name their own lots, and their stamps agree" {
  with Buttons = SharedLayer<Int, Int>.new(2, 8, :first_captured) {
    _ = simulate(
      only: [],
      () => tasks.all(
        () => run_core(Buttons, 0, raw => raw),
        () => {
          Buttons.take_offline(1)
          Buttons.capture(1, 7)
          _ = tasks.sleep(1ms)
          opening = Buttons.open_lot()
          Buttons.capture(1, 8)
          Buttons.capture(0, 9)
          Buttons.close()
          expect Buttons.open_lot() fails :closed

          expect receive_all() is [:gap(earlier), :gap(later), :event(event)]
            and (earlier.lost, later.lost, event.value) == (1, 1, 9)
            and (earlier.lot, opening.lot, later.lot, event.lot) == (0, 1, 1, 1)
            and earlier.last_at < opening.opened_at <= later.first_at
        },
      ),
    )
  }
}

test "a refused opening stops only its caller, and one can open once a gap has been received" {
  sim.set_max_delay(0ms)
  with Buttons = SharedLayer<Int, Int>.new(1, 1, :first_captured) {
    Buttons.take_offline(0)
    for time in [1000, 2000] {
      _ = tasks.sleep(1ms)
      expect Buttons.open_lot().opened_at == time
      Buttons.capture(0, 7)
    }

    expect Buttons.open_lot() fails TooManyLots { core: 0 }
    expect receive(Buttons) == offline_gap(0, 1, 1000, 1000, lot: 1)
    expect Buttons.open_lot() == Opening { lot: 3, opened_at: 2000 }
    Buttons.capture(0, 7)
    Buttons.close()
    expect Buttons.open_lot() fails :closed
    expect receive_all()
      == [offline_gap(0, 1, 2000, 2000, lot: 2), offline_gap(0, 1, 2000, 2000, lot: 3)]
  }
}

// --- The laggard, readings and the watchdog ---

test "a core that no task runs is the laggard, until one does" {
  ties = each(TieRule.lowest_core_first, :ranked([1, 0]), :first_captured)
  with Buttons = SharedLayer<Int, Int>.new(2, 8, ties) {
    _ = tasks.all(
      () => run_core(Buttons, 0, raw => raw),
      () => {
        Buttons.capture(1, 7)
        _ = tasks.sleep(10ms)
        expect Buttons.laggard() == 1

        _ = tasks.all(
          () => run_core(Buttons, 1, raw => raw),
          () => {
            expect receive(Buttons) is some(:event(event)) and event.value == 7
            expect Buttons.laggard() is none
            Buttons.close()
          },
        )
      },
    )
  }
}

// This is the README's watchdog.
fn run_watchdog() {
  var last: Reading? = none
  while tasks.sleep(100ms) is :woke {
    reading = Buttons.reading()
    if reading == last and reading is some(stuck) { Buttons.take_offline(stuck.core) }
    last = reading
  }
}

test "the watchdog lets a core work through a burst, and still catches one with no task" {
  sim.set_max_delay(0ms)
  has_task = each(true, false)
  with Buttons = SharedLayer<Int, Int>.new(2, 8, :first_captured) {
    _ = tasks.cancel_when(
      () => tasks.all(
        () => {
          _ = tasks.sleep(20ms)
          for number in 0..8 { Buttons.capture(1, number) }
          Buttons.close()
          if has_task {
            expect values_of(receive_all()) == [0, 1, 2, 3, 4, 5, 6, 7]
          } else {
            expect receive_all() is [:gap(gap)] and gap.lost == 8 and gap.lost_offline == 8
          }
        },
        () => tasks.each_index(1 + Int(has_task), core => run_core(Buttons, core, raw => {
          _ = tasks.sleep(50ms)
          raw
        })),
      ),
      () => run_watchdog() catch _ { panic("the watchdog failed") },
    )

    expect Buttons.is_online(0) and Buttons.is_online(1) == has_task
  }
}

test "a core's task gets the credit for a prod that a capture cleared first" {
  has_seen_prod = each(true, false)
  with Buttons = SharedLayer<Int, Int>.new(2, 2, :first_captured) {
    for core in [0, 0, 1] {
      Buttons.capture(core, 7)
      finish_next(core)
    }

    if has_seen_prod { expect Buttons.poll_chore(0) == :answer_prod }
    first = Buttons.reading()
    Buttons.capture(0, 8)  // Core 0 is full, so this leaves it nothing to finish.
    if has_seen_prod { Buttons.publish(0) } else { expect Buttons.poll_chore(0) is none }

    Buttons.capture(1, 9)
    finish_next(1)
    second = Buttons.reading()
    expect first?.core == 0 and second?.core == 0 and second != first
  }
}

test "a reading ends an offline core's tie, though nothing else has read the clock" {
  sim.set_max_delay(0ms)
  with Buttons = SharedLayer<Int, Int>.new(2, 8, :lowest_core_first) {
    Buttons.take_offline(0)
    Buttons.capture(1, 7)
    finish_next(1)
    expect Buttons.reading()?.core == 0
    _ = tasks.sleep(10ms)
    expect Buttons.reading() is none
    expect receive(Buttons) is some(:event(event)) and event.value == 7 and event.released_at == 1
  }
}

test "a core whose press always fails looks stuck, and loses the next one too if it goes offline" {
  sim.set_max_delay(0ms)
  with Buttons = SharedLayer<Int, Int>.new(2, 8, :first_captured) {
    for (core, number) in [(1, 7), (1, 8), (0, 9)] { Buttons.capture(core, number) }
    Buttons.close()
    _ = tasks.all(
      () => run_core(Buttons, 0, raw => raw),
      () => {
        _ = tasks.sleep(1ms)
        first = Buttons.reading()
        expect first?.core == 1
        for _ in 0..3 {
          expect run_core(Buttons, 1, raw => if raw == 7 {
            fail Jammed {}
          } else {
            raw
          }) fails Jammed {}

          expect Buttons.reading() == first
        }

        Buttons.take_offline(1)
        expect receive_all() is [:gap(gap), :event(event)]
          and (gap.core, gap.lost, gap.lost_offline, event.value) == (1, 2, 2, 9)
      },
    )
  }
}

test "a core with no task gives equal readings, though a capture moves its watermark" (
  steps: List<Step>,
  stopped: Core,
) {
  ties = each(TieRule.lowest_core_first, :first_captured)
  with Buttons = SharedLayer<Int, Int>.new(3, 1, ties) {
    var last: Reading? = none
    for step in steps {
      match step {
        :tick => _ = tasks.sleep(1ms)
        :capture(core) => Buttons.capture(core, 7)
        :do_duty(core) => if core != stopped { _ = do_duty(core) }
      }

      reading = Buttons.reading()
      expect reading?.core == Buttons.laggard()
      if reading?.core != stopped { continue }
      expect last is none or reading == last
      last = reading
    }
  }
}

// --- Giving way ---

test "an event doesn't sit through its own core's next press while an idle core could answer" {
  sim.set_max_delay(0ms)
  with Buttons = SharedLayer<Int, Int>.new(2, 8, :first_captured) {
    (events, _) = tasks.all(
      () => {
        for number in [7, 8] { Buttons.capture(1, number) }
        Buttons.close()
        receive_events()
      },
      () => tasks.each_index(2, core => run_core(Buttons, core, raw => {
        Sim.delay(50)  // Like computing, this lets no other task run.
        raw
      })),
    )

    expect events.map(event => (event.value, event.released_at, event.ordering_delay()))
      == [(7, 50_000, 0), (8, 100_000, 0)]
  }
}

test "after a slow press, a core lets another on its thread process an earlier one" {
  sim.set_max_delay(0ms)
  slow = each(0, 1)
  milliseconds = each(1, 50)
  with Buttons = SharedLayer<Int, Int>.new(2, 8, :first_captured) {
    Buttons.capture(1 - slow, 9)
    for number in [7, 8] { Buttons.capture(slow, number) }
    Buttons.close()
    tasks.each_index(2, core => run_core(Buttons, core, raw => {
      if core == slow { Sim.delay(milliseconds) }
      raw
    }))

    events = receive_events()
    expect events.map(event => (event.value, event.ordering_delay())) == [(9, 0), (7, 0), (8, 0)]
    expect events[1..].map(event => event.released_at) == [1000 * milliseconds, 2000 * milliseconds]
  }
}

test "a task that takes over a core gives way, even if the last one already had" {
  sim.set_max_delay(0ms)
  with Buttons = SharedLayer<Int, Int>.new(2, 8, :first_captured) {
    for number in [7, 8] { Buttons.capture(1, number) }
    Buttons.close()
    expect run_core(Buttons, 1, raw => if raw == 8 { fail Jammed {} } else { raw }) fails Jammed {}

    // Core 1's task starts first, so core 0 only answers in time if it's given a turn.
    tasks.each_index(2, task => run_core(Buttons, 1 - task, raw => {
      Sim.delay(50)
      raw
    }))

    expect receive_events().map(event => event.released_at) == [0, 50_000]
  }
}

test "a core that gives way waits for no stopped one, and skips a press that's lost meanwhile" {
  sim.set_max_delay(0ms)
  is_lost = each(false, true)
  with Buttons = SharedLayer<Int, Int>.new(2, 8, :first_captured) {
    for number in [7, 8] { Buttons.capture(1, number) }
    Buttons.close()
    _ = tasks.all(
      () => {
        _ = tasks.sleep(1ms)
        run_core(Buttons, 1, raw => {
          expect Buttons.is_online(1)
          raw
        })
      },
      () => {
        _ = Buttons.waker_of_core(0).wait()
        if not is_lost { _ = tasks.sleep(1ms) }
        for core in 0..2 { Buttons.take_offline(core) }
      },
    )

    expect receive_all().size == 2 and Buttons.results().lost == Int(is_lost)
  }
}

data Job { is_slow: Bool, follows_pause: Bool }

test "with the other cores idle, an event waits for nothing but the end of its tick" (
  jobs: [Job; 6],
  busy: Core,
  offline: Core?,
) {
  sim.set_max_delay(0ms)

  // The simulator rounds the wait for a tick up to a millisecond.
  (ties, longest) = each(
    (TieRule.first_captured, 0),
    (TieRule.lowest_core_first, 1000),
    (TieRule.ranked([2, 0, 1]), 1000),
  )
  with Buttons = SharedLayer<Int, Int>.new(3, jobs.size, ties) {
    if offline is some(core) and core != busy { Buttons.take_offline(core) }
    (events, _, _) = tasks.all(
      receive_events,
      () => tasks.each_index(3, core => run_core(Buttons, core, milliseconds => {
        Sim.delay(milliseconds)
        milliseconds
      })),
      () => {
        for job in jobs {
          if job.follows_pause { _ = tasks.sleep(1ms) }
          Buttons.capture(busy, if job.is_slow { 50 } else { 0 })
        }

        Buttons.close()
      },
    )

    expect events.size == jobs.size
    for event in events { expect event.ordering_delay() <= longest }
  }
}

// --- Wakes ---

type Outage = step(Step) | take_offline(Core) | bring_online(Core) | open_lot | close

// The task is a core's, or else the receiver.
fn has_work(task: Core?) -> Bool {
  if task is some(core) {
    Buttons.poll_chore(core) is not none
  } else {
    Buttons.poll_receipt() is not none
  }
}

// A missed wake would strand a press. And every idle core answers a prod for each press, so if an
// answer woke the others, the work would grow with the square of their number. Once the layer is
// closed, an answer may end it, which does wake them all.
fn expect_wakes(steps: [Outage], watched: Core?) {
  ties = each(TieRule.lowest_core_first, :first_captured)
  with Buttons = SharedLayer<Int, Int>.new(3, 1, ties) {
    waker = if watched is some(core) {
      Buttons.waker_of_core(core)
    } else {
      Buttons.waker_of_receiver()
    }

    var is_closed = false
    for step in steps {
      had_work = has_work(watched)
      waker.watch(watch => {
        match step {
          :step(:tick) => _ = tasks.sleep(1ms)
          :step(:capture(core)) => Buttons.capture(core, 7) catch Stopped(_) { expect is_closed }
          :step(:do_duty(core)) => if do_duty(core) is some(:answer_prod) {
            expect watched is none or is_closed or not watch.was_woken()
          }
          :take_offline(core) => Buttons.take_offline(core)
          :bring_online(core) => Buttons.bring_online(core)
          :open_lot => _ = Buttons.open_lot() catch _ {}
          :close => {
            Buttons.close()
            is_closed = true
          }
        }

        was_woken = watch.was_woken()
        expect had_work or was_woken or not has_work(watched)
      })
    }
  }
}

test "a core is woken when it gets a duty, and not by another's answer to a prod" (
  steps: List<Step>,
) {
  expect_wakes(steps.map(step => Outage.step(step)), each(Core(0), 1, 2))
}

test "a core or the receiver is woken when it gets work, however cores go and come" (
  steps: List<Outage>,
  watched: Core?,
) {
  expect_wakes(steps, watched)
}

// --- Whole sales, however the tasks are scheduled ---

// The lot that was open at each of each core's presses, as the callers saw it. A task only gives
// way when it waits, so none can come between a call and its entry here.
type LotRecord { open: Lot = 0, of_presses: [List<Lot>; 3] = [[], [], []] }

fn LotRecord.add_opening(edit self) -> Lot {
  @open += 1
  @open
}

fn LotRecord.add_press(edit self, core: Int) { @of_presses[core].push(@open) }

fn LotRecord.of_press(self, core: Int, number: Int) -> Lot { @of_presses[core][number] }

locked port Lots = LotRecord { add_opening, add_press, of_press }

with Lots = LotRecord {}

// Each core gets the numbers 0 to 5, from a task of its own.
fn press_and_close() {
  tasks.each_index(3, core => {
    for number in 0..6 {
      Buttons.capture(core, number)
      Lots.add_press(core)
      if number % 3 == 2 { _ = tasks.sleep(60ms) }
    }
  })

  Buttons.close()
}

fn expect_order_counts_and_lots(received: [Delivery<Int>]) {
  var places = List<(Int, Int)>(), heard = [0; 3]
  for delivery in received {
    match delivery {
      :event(event) => {
        expect event.value == heard[event.core]
        expect event.lot == Lots.of_press(event.core, event.value)
        heard[event.core] += 1
        places.push((event.captured_at, event.core))
      }
      :gap(gap) => {
        for lost in 0..gap.lost {
          expect gap.lot == Lots.of_press(gap.core, heard[gap.core] + lost)
        }

        heard[gap.core] += gap.lost
        places.push((gap.first_at, gap.core))
      }
    }
  }

  expect places.is_sorted() and heard == [6, 6, 6]
  expect Buttons.results().gaps == received.count(delivery => delivery is :gap(_))
}

test "order and counts hold however the tasks are scheduled" {
  with Buttons = new_layer(2) {
    (received, _, _) = simulate(only: [], () => tasks.all(receive_all, run_cores, press_and_close))
    expect_order_counts_and_lots(received)
  }
}

// Core 0 never comes back. Core 1 is back before its processing returns, and core 2 joins in.
fn go_and_come() {
  Buttons.take_offline(0)
  for core in [1, 2, 1] {
    _ = tasks.sleep(20ms)
    Buttons.take_offline(core)
    _ = tasks.sleep(10ms)
    Buttons.bring_online(core)
  }
}

test "each result is its own press's, however cores go and come and tasks are scheduled" {
  with Buttons = new_layer(2) {
    (received, _, _, _) =
      simulate(only: [], () => tasks.all(receive_all, run_cores, press_and_close, go_and_come))
    expect_order_counts_and_lots(received)
  }
}

// Returns the time of each opening that wasn't refused.
fn open_lots() -> List<Ticks> {
  var times = List<Ticks>()
  for _ in 0..4 {
    _ = tasks.sleep(25ms)
    opening = Buttons.open_lot() catch _ { continue }
    expect opening.lot == Lots.add_opening()
    times.push(opening.opened_at)
  }

  times
}

test "no gap spans an opening, however tasks press, open lots and take cores offline" {
  with Buttons = new_layer(2) {
    (received, openings, _) = simulate(
      only: [],
      () => tasks.all(
        receive_all,
        () => tasks.map_index(2, _ => open_lots()),
        () => tasks.all(run_cores, press_and_close, go_and_come),
      ),
    )

    expect_order_counts_and_lots(received)

    // The lots' numbers have been checked, and the stamps mustn't contradict them.
    for delivery in received {
      :gap(gap) = delivery else continue
      expect not openings.any(times => times.any(time => gap.first_at < time < gap.last_at))
    }
  }
}
