# firstpress

This is a package for Stet programs. It takes in interrupts on several simulated processor cores,
and delivers them to you in the order that they happened, even when one core falls behind.

It was made for a flower auction with a falling price, where the first buyer to press a button wins.
Each button is wired to one core, which notes the time of a press at once and processes it later. A
busy core mustn't cost its buyer the flowers, so the package holds each result back until no core
can have an earlier one. It uses a fixed amount of memory, and reports the delay that this added.

## Words that this page uses
- A *layer* is the value that you make and call. It has all the cores, and the one clock that they
  share. The clock counts in *ticks*, and you choose how long a tick is.
- A *press* is one interrupt. To *capture* it is to give it a *stamp*, which is the clock's time,
  and to set it aside for its core to process. Two presses with the same stamp are a *tie*.
- An *event* is a press that has been processed. A *gap* stands for presses that one core lost. A
  *delivery* is either of those, and it's *released* once it's safe for you to receive it.
- A core's *depth* is the number of presses that it has room for.
- A core's *watermark* is a time before which it has nothing left to process. A *prod* asks a core
  to *publish* a newer one, so that an idle core doesn't hold up the others. Answering a prod and
  processing a press are a core's *duties*.
- The *laggard* is the core that everything is waiting for. A *reading* shows whether it's getting
  anything done, so that a *watchdog* of yours can take it *offline*, and stop waiting for it.
- A *lot* is one batch of flowers that's up for sale. The layer numbers the lots, and tells you
  which one each press was for.

## Putting presses in order
Add the package to your project with `stet add PATH/TO/THIS/FOLDER local/firstpress`. Then put this
program in src/main.stet, and run it with `stet run src/main.stet`. It uses the tie rule
`:first_captured`, which suits an auction because it favors no core.

```stet
import local/firstpress { Layer }

fn main() {
  // An interrupt carries a button's number, and processing turns that into a buyer's.
  var layer = Layer<Int, Int>.new(core_count: 3, depth: 8, ties: :first_captured)
  layer.advance_to(100)
  layer.capture(1, 7)  // The first press lands on core 1, which is busy.
  layer.advance_to(103)
  layer.capture(0, 9)
  layer.run_core(0, button => 500 + button)  // The second is processed at once, and is held.

  layer.advance_to(150)
  layer.run_core(1, button => 500 + button)
  layer.run_core(2, button => 500 + button)  // Core 2 is idle, but still has to answer a prod.

  while layer.receive() is some(delivery) {
    match delivery {
      :event(event) => Console.print("buyer {event.value}, held for {event.ordering_delay()}")
      :gap(gap) => Console.print("core {gap.core} lost {gap.lost}")
    }
  }

  Console.print("ordering delay: {layer.results.ordering}")
}
```
```text
buyer 507, held for 0
buyer 509, held for 47
ordering delay: mean 23.5, longest 47
```

Buyer 507 pressed first and arrives first, although buyer 509's press was processed 47 ticks sooner.
A real program does the same things in a loop: it moves the clock, captures any presses, runs every
core, and receives what has been released. If your cores are tasks or threads, see
[With tasks or threads](#with-tasks-or-threads).

## What's proved and what's tested
These things are **proved** of a `Layer`, for any number of cores and any order of calls:
- Deliveries arrive in the order of their stamps, and a tie goes by the rule that you chose.
- You're given nothing while a core has an earlier press, or could still capture one.
- No press vanishes or comes twice. Each is still waiting, has arrived, or was counted in one gap.
- A result only goes to the press that it was made from, and each delivery names the right lot.
- While a press hasn't been released, the layer names a laggard, and that core has a duty.
- Two readings of a core differ if it finished a press or answered a prod between them. They're
  equal if it's online and has stopped.
- A layer allocates no memory after it's made.

These things are **only tested**:
- Everything arrives in the end if the cores do their duties. The proof only shows that there's
  always a next step.
- The delays that the layer reports are exact.
- When several cores have a duty, the laggard is the one that's furthest behind.
- The version for tasks and threads behaves as this page says. The `Layer` inside it is proved, but
  the code around that is only proved not to panic in some of its calls.

[The proofs and tests in detail](#the-proofs-and-tests-in-detail) has the exact statements and their
limits. To check them yourself, run these two commands in this folder. The first runs the proofs,
which take about ten minutes the first time. The second runs the tests, and every example here.

    stet prove --thorough
    stet test --thorough --scripts

## The demo
The demo is an auction with a busy core, a tie, a core that's full and one that has stopped. Run it
in this folder. Each indented line that starts with a stamp is a delivery.

```sh
stet run demo/main.stet
```
```text
Tulips: one press, and three idle cores to prod
  402  cees, processed at 405, held for 5
  Sold to cees for 260 cents. Delay added by ordering: mean 5.0, longest 5.

Roses: the first press is on a core that's busy until 900
  300  bram, processed at 905, held for 0
  312  daan, processed at 315, held for 590
  340  anke, processed at 340, held for 565
  Sold to bram for 270 cents. Delay added by ordering: mean 385.0, longest 590.

Peonies: a tie, which the lowest core wins
  250  bram, processed at 265, held for 0
  250  daan, processed at 250, held for 15
  Sold to bram for 275 cents. Delay added by ordering: mean 7.5, longest 15.

Lilies: a button chatters on a core that's busy until 700
  500  cees, processed at 700, held for 0
  502  cees, processed at 705, held for 0
  504  cees, processed at 710, held for 0
  505  anke, processed at 505, held for 205
  506  GAP: core 2 lost 2, the last at 508
  530  daan, processed at 530, held for 180
  Sold to cees for 250 cents. Delay added by ordering: mean 77.0, longest 205.

Freesias: core 1 has stopped, and the watchdog takes it offline at 1000
  310  daan, processed at 310, held for 690
  320  GAP: core 1 lost 1 (1 to being offline), the last at 320
  345  anke, processed at 345, held for 655
  1200  GAP: core 1 lost 1 (1 to being offline), the last at 1200
  1300  cees, processed at 1300, held for 5
  Sold to daan for 269 cents. Delay added by ordering: mean 450.0, longest 690.
```

## How it works
Each core keeps its presses in a fixed ring. A tournament tree compares the cores' oldest held
events, using the watermark for a core that holds none. While the winner is an event, it's released.
Once it's a watermark, everything waits, and each core whose stale watermark is in the way is
prodded.

| Call | What it does |
|-|-|
| `advance_to(time)` | Moves the clock that the cores share. |
| `capture(core, raw)` | Stamps an interrupt and defers it. Payloads are plain values. |
| `duty(core)` | Says what the core should do: `:prodded`, `:process(offer)`, `:await_tick` or `:idle`. |
| `publish(core)` | Answers a prod. Call it before slow work too, to hold the others up less. |
| `finish(offer, value)` | Gives the offered interrupt the result of processing `offer.raw`, and publishes. |
| `run_core(core, process)` | Does all of the core's duties, in no simulated time. |
| `receive()` | Returns the next event or gap, if it has been released. |
| `open_lot()` | Starts the next lot, and returns its number and the time. |
| `watermark(core)`, `laggard()` | Show how far a core has got, and which one is holding things up. |
| `reading()` | Names the laggard, in a value that changes whenever that core gets something done. |
| `take_offline(core)`, `bring_online(core)`, `is_online(core)` | Stop waiting for a core, bring it back, and ask which it is. |
| `results` | Counts events, gaps, losses and `lost_offline`, and splits delay into `deferral`, `ordering` and `pickup`. |

An *offer* names the press that a core should process next, and `offer.raw` is what it carries. A
core is told `:await_tick` when it could still win a tie, and only a move of the clock will help.
In `results`, `deferral` runs from a press's capture until it's processed, `ordering` from then
until it's released, and `pickup` from then until you receive it.

- **Overflow.** A core has room for `depth` interrupts that haven't been received, and loses any
  newer ones. An unbroken run of losses arrives as one `Gap`, in the place of the first. The
  others may be much later, so call `open_lot` as each lot opens, or else check the gap's `last_at`
  before you take a later event for a first press.
- **A core that stops** holds everything up until you take it offline. There's no timeout, so run a
  watchdog (below). If a processed event or a gap is being held back, `laggard` names the core
  that's furthest behind. Of several that are equal it names the lowest, or under `:ranked` the
  first in your list. Otherwise it names the one with the earliest unprocessed press, and a tie goes
  by the layer's rule. It's none just when every press and gap has been released, received or not.
  So it also names a healthy core that's partway through its work.
- **A result belongs to the press that was offered.** If that has since been lost or finished,
  `finish` discards the result and changes nothing. A layer can't tell another layer's offers from
  its own, so give each back to the one that made it.
- **A press whose `process` always fails** holds up those behind it, and taking its core offline
  loses them too. To give up on just that press, return a value that marks it as bad.
- A core number that doesn't exist, or a clock that's set back, is a panic.

## Opening a lot
A layer starts in lot 0, and each `open_lot` that succeeds adds one, for all cores, even if nobody
has pressed. It returns an `Opening`, with the new `lot` and the time as `opened_at`. Every event
and gap has the `lot` in which it was captured, so no gap counts presses from two.

```stet
import local/firstpress { Layer }

fn main() {
  var layer = Layer<Int, Int>.new(core_count: 2, depth: 2, ties: :first_captured)
  for button in 1..=3 { layer.capture(1, button) }  // Core 1 is full, and loses the third.

  layer.advance_to(50)
  opening = layer.open_lot()
  layer.advance_to(100)
  layer.capture(1, 7)  // The new lot's first press is lost too, and starts a gap of its own.
  layer.advance_to(105)
  layer.capture(0, 9)
  for core in [1, 0, 1] { layer.run_core(core, button => 500 + button) }

  while layer.receive() is some(delivery) {
    match delivery {
      :event(event) if event.lot == opening.lot =>
        return Console.print("sold to buyer {event.value}")
      :gap(gap) if gap.lot == opening.lot =>
        return Console.print("a press was lost at {gap.first_at}, so offer the lot again")
      else => {}  // This is from the earlier lot.
    }
  }
}
```
```text
a press was lost at 100, so offer the lot again
```

- A press belongs to the lot in which it was captured, even if it's only lost later, when its core
  goes offline.
- Go by the number, and not by stamps. Within the opening's own tick, the order of your calls
  decides the lot, and a stamp doesn't show that. Under the two rules that rank cores, such a tie
  can even deliver the new lot's press before the earlier lot's.
- An opening isn't a delivery. It loses no press, holds none up and leaves the tie rule alone, and
  the earlier lot's presses still arrive.
- **It can be refused.** Each lot may leave a gap, and memory is fixed. So `open_lot` fails with
  `TooManyLots`, and changes nothing, while some core has unreceived presses from more than `depth`
  lots. Presses then still belong to the lot that's open. Receive what's waiting and try again, or
  give the layer more depth.
- A refused opening names the core that's full. That may be a healthy core behind a stopped one,
  which `laggard` names.

## Choosing a tie rule
Under every rule, one core's presses keep their order, and a stamp is the clock's time at capture.

- **`:first_captured`** delivers them in the order of their captures, whichever cores they're on.
  Choose it when no core should be favored, as in an auction. Nothing waits for the clock: no core
  is told `:await_tick`, and if the cores do their duties, a press is released in its own tick.
- **`:lowest_core_first`** goes by the core's number. Choose it when the order of your calls within
  a tick is an accident, such as the order in which a simulation visits its cores, and mustn't
  change the result.
- **`:ranked([2, 0, 1])`** does the same by your own list. Choose it when some cores have priority.

Under the last two, only the top-ranked core's events can be released in their own tick, so keep the
clock moving.

## Taking a core offline
Cores start online. Any or all of them may be offline, and repeating either call changes nothing.

- **`take_offline`** loses the core's unprocessed presses, including one that it's partway through,
  and frees their room. What it had processed still arrives. Whatever was waiting only for that core
  is released by the same call.
- **While it's offline,** a core is never prodded or given a press, and its watermark is the
  present. A capture on it is accepted and lost. Under the two rules that rank cores it can still
  win a tie, so what it could beat waits for the clock's next move. Only then is it told
  `:await_tick`, or named as the laggard.
- **`bring_online`** starts its watermark at the present. Nothing lost comes back.
- Between openings, an unbroken run of losses is one `Gap`, whatever caused them. Its `lost_offline`
  says how many were lost to being offline, and the rest of `lost` overflowed.

## With tasks or threads
`firstpress/tasked` shares a layer between tasks, and stamps by the monotonic clock in microseconds.
A core sleeps until it has an interrupt or a prod, and the waiting task until there's a delivery.
To use it, put `may use Clock, tasks` below this package's entry in your package.stet.

- Presses in the same microsecond are a tie, which is usual for two captures in a row. Under
  `:first_captured`, a `capture` that returned before another began comes first, and two that
  overlap may go either way. Under the other rules, the second can win.
- One task runs each core at a time. A second `run_core` for it panics, and changes nothing, but a
  new one can take over once the first has returned, failed or been stopped.
- Whatever `process` returns is delivered, even if its task was canceled, unless the core went
  offline meanwhile. To leave the interrupt for the next task, have it fail.
- Any task may take a core offline or bring it back, even after `close`, and never waits for its
  `process`. A result whose press was lost is discarded, even if the core is back by then.
- Before its next press, a core lets the idle cores on its thread answer the prods for its last, and
  the receiver take what that releases. It also gives every task that's ready a turn if a
  millisecond or more passed between its last two finishes, whether it was working or idle. It never
  waits for an answer.
- Any task may open a lot.
- After `close`, `capture` and `open_lot` fail, and everything from before it is still delivered.
- An offline core needs no task. If it has one, that sleeps until the core is back. A core that you
  bring back holds the others up until it has a task that's free to answer a prod.
- `capture`, `take_offline`, `bring_online`, `is_online` and `watermark` fail with `NoSuchCore` for
  a core that doesn't exist.

```stet
import tasks
import local/firstpress/tasked { SharedLayer }

locked port Buttons = SharedLayer<Int, Int>

fn run_cores() {
  tasks.each_index(2, core => tasked.run_core(Buttons, core, button => {
    if core == 1 { _ = tasks.sleep(50ms) }  // This core is slow.
    500 + button
  }))
}

fn sell() {
  Buttons.capture(1, 7)
  Buttons.capture(0, 9)
  Buttons.close()
  match tasked.receive(Buttons) {
    some(:event(first)) => Console.print("sold to buyer {first.value}")
    some(:gap(_)) | none => Console.print("offer it again")
  }
}

fn main() {
  with Buttons = SharedLayer<Int, Int>.new(2, 8, :first_captured) {
    _ = tasks.all(sell, run_cores)
  }
}
```
```text
sold to buyer 507
```

### A watchdog
On either layer, `reading()` is none just when there's no laggard, and otherwise its `core` names
the laggard. Two readings of a core differ if it finished a press or answered a prod between them,
even within one tick. An online core that has stopped gives equal readings, whatever is captured on
it. This watchdog takes a core offline when two readings in a row are equal.

**Leave longer between readings than a healthy core's slowest single press,** plus any time that it
may have to wait before it can run. Twice that is a fair margin, so 100 ms suits the core above that
takes 50 ms. The size of a burst doesn't matter. On a plain `Layer`, also let the clock move and run
the cores between readings. A core that you bring back may still be busy with a press that it lost,
and gets no credit for finishing that.

A `process` that computes without waiting holds up every task on its thread. So add in whatever the
other cores on a core's thread may compute in a row, or give each its own. To catch a core that
computes forever, give the watchdog its own thread too.

```stet
import tasks
import local/firstpress { Reading }
import local/firstpress/tasked { SharedLayer }

locked port Buttons = SharedLayer<Int, Int>

fn watch() {
  var last: Reading? = none
  while tasks.sleep(100ms) is :woke {
    reading = Buttons.reading()
    if reading == last and reading is some(stuck) {
      Console.print("core {stuck.core} is stuck")
      Buttons.take_offline(stuck.core)
    }

    last = reading
  }
}

fn sell() {
  Buttons.capture(1, 7)
  Buttons.capture(0, 9)
  Buttons.close()
  while tasked.receive(Buttons) is some(delivery) {
    match delivery {
      :event(event) => Console.print("buyer {event.value}")
      :gap(gap) => Console.print("core {gap.core} lost {gap.lost_offline} to being offline")
    }
  }
}

fn main() {
  with Buttons = SharedLayer<Int, Int>.new(2, 8, :first_captured) {
    // No task runs core 1, so it looks as if it has stopped.
    _ = tasks.cancel_when(
      () => tasks.all(sell, () => tasked.run_core(Buttons, 0, button => 500 + button)),
      () => watch() catch e { Log.line("the watchdog failed: {e}") },
    )
  }
}
```
```text
core 1 is stuck
core 1 lost 1 to being offline
buyer 509
```

## Speed
bench/main.stet sends ten million interrupts through a `Layer` on one thread. From capture to
receipt, each took about 30 ns with 4 cores, 37 ns with 64 and 90 ns with 1,024. `tasked` is slower,
since each call takes one shared lock, and a press has to wake every idle core. With the cores as
tasks on one thread, a lone press took about 2 µs with 4 cores, and 330 µs with 1,024. When
nothing is being held back, `laggard` looks at every core. An offline core costs a press about as
much as an idle one does: with 1,023 of 1,024 offline, a lone press took 50 µs on a plain `Layer`.
`open_lot` looks at every core. Each core has `3 * depth + 2` slots, of 56 bytes with Int payloads,
and `depth` of those are only there for the gaps of earlier lots.

## The proofs and tests in detail
**Proved** of a `Layer`, for any number of cores, any depth and tie rule, and any order of calls,
including `take_offline`, `bring_online` and `open_lot`:
- **Order.** Deliveries arrive in the order of their stamps. A tie goes by the declared rule, and
  one core's presses keep their order. A ranking is accepted just when it lists each core once.
- **Capture order.** Under `:first_captured`, no event or gap arrives before a press that was
  captured earlier has arrived or been counted in a gap. No core is told `:await_tick`, and once
  none has a prod or a press to process, everything has been released.
- **Nothing comes early.** When you receive something, no core has an earlier press, and none could
  still capture one. A watermark is true: nothing from before it is still deferred on that core.
- **No press vanishes or comes twice.** Each is still waiting, has arrived, or was counted in one
  gap. An event has its stamp from `capture` and its value from `finish`. `duty` offers the core's
  oldest unprocessed press.
- **A result is its own press's.** Whatever is done between `duty` and `finish`, the result goes to
  the press that was offered if that's still unprocessed. Otherwise nothing changes.
- **Gaps.** A press is lost only if its core is offline, already has `depth` interrupts that haven't
  been received, or goes offline before processing it. A gap takes the place of its first loss, and
  covers the whole run so far, up to the next opening. Its counts and stamps are exact.
- **Lots.** Every event and gap names the lot that was open when its presses were captured. A layer
  starts in lot 0, and only an `open_lot` that succeeds changes that, by adding one. The call
  returns the new number and the clock's time. It changes no press, watermark or duty, nor whether
  there's something to receive. It's refused just when a core has unreceived presses from more than
  `depth` lots, and then changes nothing.
- **Offline cores.** `take_offline` loses just that core's unprocessed presses. An offline core is
  never prodded or given a press, and its watermark is the present. It holds back no press from an
  earlier tick. It's only told `:await_tick`, or named as the laggard, while it could win a tie with
  a press from the current tick. `bring_online` starts its watermark at the present. Repeating
  either call changes nothing, and no other call changes whether a core is online.
- **A safe press is released.** Once a core's oldest press needs no processing and the other cores'
  watermarks have passed it, there's something to receive.
- **There's always a next step.** While a press is waiting, there's something to receive or some
  core has a duty. `publish` brings the core's watermark up to date, clears its prod, and gives no
  idle core a duty. A move of the clock ends every `:await_tick`.
- **A hold-up has a name.** `laggard` is none just when every press and gap has been released.
  Otherwise it names a core that has a duty.
- **Readings.** `reading` names the laggard, and is none just when there's none. Two readings of a
  core differ if it finished a press or answered a prod between them. They're equal if it stayed
  online and you made no call of `finish`, `publish` or `run_core` for it.
- **Memory is fixed.** No method allocates or frees after `new`, and neither a ring nor the queue of
  releases can overrun.
- **A proper call returns.** After `new`, no method loops forever. None panics, unless it fails a
  run-time check (below) or a running count or total overflows. No event has a negative delay.

The claims are on `Layer`'s methods in firstpress.stet and progress.stet, in words that press.stet
defines. Those about whole schedules of calls, panics and allocation are in proved.stet.

Of `tasked`, it's proved that `capture`, `close`, `take_offline`, `bring_online`, `open_lot`,
`laggard`, `reading` and `watermark` don't panic, unless the system's monotonic clock goes back or a
count overflows.

**Where the proofs stop.** They say nothing else of `tasked`, and nothing of what your `process`
does. The methods' claims are proved for the payload types that this package uses, which include
integers, floats and a record, and those in proved.stet for Ints. The code never looks inside a
payload. Your own release doesn't repeat the proofs, unless a claim of yours relies on one.

**Checked at run time:** a core's number, that the clock doesn't go back, that `new` is given at
least one core and a depth of one, and in `tasked`, that only one task is running a core. Each is a
panic, apart from `NoSuchCore`.

**Only tested:**
- That answering the duties gets everything delivered in the end, that a core is prodded only when
  it's in the way, and which of the cores with a duty `laggard` names.
- That `finish` and a lost capture bring the watermark fully up to date, so that nothing waits for
  a prod that it didn't need.
- Which core a refused opening names, and the readings of a core that's offline, goes or comes.
- An event's exact `released_at`, the figures in `results`, and that `run_core` calls `process` once
  for each interrupt and delivers its result.
- The rest of `tasked`: its stamps, lots, readings and wakes, closing, that a result is discarded if
  its press was lost, that a core gives way before its next press, that an offline core needs no
  task, canceling, and the refusal of a second task. It's tested under simulated scheduling, and all
  but the last two on the real clock too.

Random schedules, and every six-step schedule of two small cores, are compared with a plain model
and with a record of the presses, under both `:ranked` and `:first_captured`. So are random ones in
which cores go and come, and every such schedule of five steps. With openings, so are random ones,
and every seven-step schedule of one small core under `:first_captured`. So are random ones in which
results come late or twice. In all of them, each step's reading is checked too.

## Where things are
| Where | What's there |
|-|-|
| firstpress.stet, progress.stet | `Layer`, and the rule for what changes a reading. |
| tasked.stet, giving_way.stet | `SharedLayer`, and the rule for when a core lets other tasks run. |
| merge.stet, lane.stet, ring.stet | The merging of the cores, one core's watermark, and its memory. |
| The .tests files | Each module's tests, by subject. helpers.tests has what they share. |
| schedules/ | The plain model, and the schedules that are compared with it. |
| test/ | Scripts, which try real threads, the real clock, large sizes and this page's examples. |
| NOTES.md | The rules that must always hold, and some finer ones that this page leaves out. |
