import sim

locked port Buttons = SharedLayer<Int, Int>

fn new_layer(depth: Size) -> SharedLayer<Int, Int> {
  SharedLayer<Int, Int>.new(3, depth, :lowest_core_first)
}

// Core 1 takes 50 ms over each interrupt, and the others take no time.
fn run_cores() {
  tasks.each_index(3, core => run_core(Buttons, core, raw => {
    if core == 1 { _ = tasks.sleep(50ms) }
    raw
  }))
}

fn receive_all() -> List<Delivery<Int>> {
  var received = List<Delivery<Int>>()
  while receive(Buttons) is some(delivery) { received.push(delivery) }
  received
}

test "the waiting task wakes with the first press, past a slow core and an idle one" {
  sim.set_max_delay(0ms)
  with Buttons = new_layer(4) {
    _ = tasks.all(() => {
      Buttons.capture(1, 100)
      _ = tasks.sleep(1ms)
      Buttons.capture(2, 200)
      expect receive(Buttons) is some(:event(first)) and first.value == 100
      expect receive(Buttons) is some(:event(second)) and second.ordering_delay() == 49_000
      Buttons.close()
    }, run_cores)

    expect receive(Buttons) is none
    expect Buttons.capture(0, 300) fails :closed
  }
}

test "a core that's slow over a later press doesn't hold up an earlier one" {
  sim.set_max_delay(0ms)
  with Buttons = new_layer(4) {
    Buttons.capture(2, 100)
    _ = tasks.sleep(1ms)
    Buttons.capture(1, 200)
    Buttons.close()
    run_cores()
    expect receive(Buttons) is some(:event(first)) and first.ordering_delay() == 0
  }
}

test "a wait that's cut short loses nothing" {
  with Buttons = new_layer(4) {
    Buttons.capture(2, 7)
    _ = tasks.within(1s, () => { expect receive(Buttons) fails :canceled })
    _ = tasks.within(1s, () => { expect run_core(Buttons, 2, raw => raw) fails :canceled })
    expect Buttons.laggard() == 0

    Buttons.close()
    run_cores()
    expect receive_all() is [:event(event)] and event.value == 7
  }
}

// Each core gets the numbers 0 to 5, from a task of its own.
fn press_and_close() {
  tasks.each_index(3, core => {
    for number in 0..6 {
      Buttons.capture(core, number)
      if number % 3 == 2 { _ = tasks.sleep(60ms) }
    }
  })

  Buttons.close()
}

test "order and counts hold however the tasks are scheduled" {
  with Buttons = new_layer(2) {
    (received, _, _) = simulate(only: [], () => tasks.all(receive_all, run_cores, press_and_close))
    var places = List<(Int, Int)>(), heard = [0; 3]
    for delivery in received {
      match delivery {
        :event(event) => {
          expect event.value == heard[event.core]
          heard[event.core] += 1
          places.push((event.captured_at, event.core))
        }
        :gap(gap) => {
          heard[gap.core] += gap.lost
          places.push((gap.first_at, gap.core))
        }
      }
    }

    expect places.is_sorted() and heard == [6, 6, 6]
    expect Buttons.results().gaps == received.count(delivery => delivery is :gap(_))
  }
}

test "an idle core that could win a tie lets an event go once the clock has moved" {
  sim.set_max_delay(0ms)
  with Buttons = new_layer(4) {
    Buttons.capture(2, 7)
    Buttons.close()
    run_cores()

    // The core sleeps for one tick, but the simulator rounds each sleep up to a millisecond.
    expect receive(Buttons) is some(:event(event)) and event.ordering_delay() == 1000
  }
}
