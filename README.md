# firstpress

A deferred interrupt layer for Stet programs. It delivers events from several simulated cores in the
order that they were captured, even when one core falls behind.

Add it with `stet add PATH/TO/THIS/FOLDER local/firstpress`.

```stet
import local/firstpress { Layer }

fn main() {
  // An interrupt carries a button's number, and processing turns that into a buyer's.
  var layer = Layer<Int, Int>.new(core_count: 3, depth: 8, ties: :lowest_core_first)
  layer.advance_to(100)
  layer.capture(1, 7)  // The first press lands on core 1, which is busy.
  layer.advance_to(103)
  layer.capture(0, 9)
  layer.run_core(0, button => 500 + button)  // The second is processed at once, and is held.

  layer.advance_to(150)
  layer.run_core(1, button => 500 + button)
  layer.run_core(2, button => 500 + button)  // Core 2 is idle, and only answers a prod.

  while layer.receive() is some(delivery) {
    match delivery {
      :event(event) => Console.print("buyer {event.value}, held for {event.ordering_delay()}")
      :gap(gap) => Console.print("core {gap.core} lost {gap.lost}")
    }
  }

  Console.print("ordering delay: {layer.results.ordering}")
}
```
```text
buyer 507, held for 0
buyer 509, held for 47
ordering delay: mean 23.5, longest 47
```

The demo is a flower auction with a busy core, a tie and an overflow:

    stet build demo/main.stet -o tmp/demo && tmp/demo

## How it works
Each core has a fixed ring, and publishes a *watermark*: a time before which it has nothing left to
process. A tournament tree compares the cores' oldest held events, using the watermark for a core
that holds none. While the winner is an event, it's released. Once it's a watermark, everything
waits, and each core whose stale watermark is in the way is prodded.

| Call | What it does |
|-|-|
| `advance_to(time)` | Moves the clock that the cores share. You choose how long a tick is. |
| `capture(core, raw)` | Stamps an interrupt and defers it. Payloads are plain values. |
| `duty(core)` | Says what the core should do: `:prodded`, `:process(raw)`, `:await_tick` or `:idle`. |
| `publish(core)` | Answers a prod. Call it before slow work too, to hold the others up less. |
| `finish(core, value)` | Ends the processing of the core's oldest interrupt, and publishes. |
| `run_core(core, process)` | Does all of the core's duties, in no simulated time. |
| `receive()` | Returns the next event or gap, if it has been released. |
| `watermark(core)`, `laggard()` | Show how far a core has got, and which one is holding things up. |
| `results` | Counts events, gaps and losses, and splits delay into `deferral`, `ordering` and `pickup`. |

- **Ties** go by `:lowest_core_first`, or by a list such as `:ranked([2, 0, 1])`. One core's events
  keep their capture order. Only the top-ranked core's events can be released in their own tick, so
  keep the clock moving.
- **Overflow.** A core has room for `depth` interrupts that haven't been received, and loses any
  newer ones. An unbroken run of losses arrives as one `Gap`, in the place of the first.
- **A core that stops** holds everything up. There's no timeout.
- A core number that doesn't exist, a clock that's set back, or a `finish` with nothing deferred
  is a panic.

## With tasks or threads
`firstpress/tasked` shares a layer between tasks, and stamps by the monotonic clock in microseconds.
A core sleeps until it has an interrupt or a prod, and the waiting task until there's a delivery.
One task runs each core at a time. A second `run_core` for it panics, and changes nothing, but a new
one can take over once the first has returned, failed or been stopped.
To use it, put `may use Clock, tasks` below this package's entry in your package.stet.

```stet
import tasks
import local/firstpress/tasked { SharedLayer }

locked port Buttons = SharedLayer<Int, Int>

fn run_cores() {
  tasks.each_index(2, core => tasked.run_core(Buttons, core, button => {
    if core == 1 { _ = tasks.sleep(50ms) }  // This core is slow.
    500 + button
  }))
}

fn sell() {
  Buttons.capture(1, 7)
  _ = tasks.sleep(1ms)
  Buttons.capture(0, 9)
  Buttons.close()
  match tasked.receive(Buttons) {
    some(:event(first)) => Console.print("sold to buyer {first.value}")  // This is 507.
    some(:gap(_)) | none => Console.print("offer it again")
  }
}

fn main() {
  with Buttons = SharedLayer<Int, Int>.new(2, 8, :lowest_core_first) {
    _ = tasks.all(sell, run_cores)
  }
}
```

## Speed
bench/main.stet sends ten million interrupts through a `Layer` on one thread. From capture to
receipt, each took about 30 ns with 4 cores, 37 ns with 64 and 90 ns with 1,024. `tasked` is slower,
since each call takes one shared lock, and each change looks at every core to see whom to wake.

## What's proved and what's tested
Proved:
- The tournament tree's winner is the earliest of its entrants, with a tie going to the better rank,
  for any number of cores. Moving one entrant leaves the others alone.
- A `Layer`'s methods never allocate or free memory after `new`. This is checked with Int payloads,
  and doesn't cover your `process` or `tasked`.

Only tested: the order of delivery, that nothing is released early, where gaps go, that prods get
everything delivered, and the delays. Random schedules, and every six-step schedule of two small
cores, are compared with a plain model and with a record of the presses. `tasked` is tested under
simulated scheduling and on real threads.
