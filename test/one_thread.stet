// Runs the cores as tasks on one thread with the real clock, while the last computes on its
// presses.

import tasks
import ../firstpress { Event, TieRule }
import ../tasked { SharedLayer }

// A press says how long to compute for. Its result is how many events had arrived when that began.
locked port Buttons = SharedLayer<Duration, Int>

fn compute(time: Duration) -> Int {
  arrived = Buttons.results().events
  started = Clock.monotonic()
  while Clock.monotonic() - started < time {}
  arrived
}

fn receive_event() -> Event<Int> {
  some(:event(event)) = tasked.receive(Buttons) else panic("a press is missing")
  event
}

fn sell(core_count: Size, ties: TieRule, times: [Duration]) {
  with Buttons = SharedLayer<Duration, Int>.new(core_count, 8, ties) {
    _ = tasks.all(
      () => {
        for time in times { Buttons.capture(core_count - 1, time) }
        Buttons.close()
        for earlier in 0..times.size {
          if receive_event().value != earlier {
            panic("an event sat through its core's next press")
          }
        }
      },
      () => tasks.each_index(
        core_count,
        core => tasked.run_core(Buttons, core, time => compute(time)),
      ),
    )
  }
}

fn main() {
  for ties in [TieRule.first_captured, :lowest_core_first] {
    sell(2, ties, [50ms, 50ms])
    sell(1000, ties, [50ms, 50ms, 50ms])

    // A quick press may be finished in the microsecond of its capture, and have a tie to wait out.
    for _ in 0..10_000 { sell(2, ties, [0s, 0s]) }
  }
}
