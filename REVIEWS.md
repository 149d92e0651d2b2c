# Reviews

## 2027-01-08, after lots were added
No press arrived out of order, vanished or came twice, and nothing hung. There's one small bug.

**Tried,** from programs that import the package:
- 3,000 shared layers on real threads, with 1 to 4 cores, depths of 1 to 5 and all three tie rules.
  Each took 400 presses while lots opened, cores went and came, and the cores' tasks were canceled
  and restarted. Order, values, counts and each gap's lot matched a record of the presses.
- A `process` that fails with a timeout of its own, one that's canceled, and a task that takes over.
- Three million lots on a shared layer, in the same 14 MB as ten thousand. Layers of 10,000 cores,
  online and offline.
- Openings at the clock's last tick, at a depth of 1, and behind a stopped core.
- The README's four examples and the demo.

### Bugs
1. **Under `:ranked`, `laggard` doesn't name the lowest of equal cores.** Make a layer of three
   cores with `:ranked([2, 1, 0])`. At tick 10, capture on core 0 and run that core. Cores 1 and 2
   both hold the event back, with watermarks of 0. README.md says that `laggard` names "the lowest
   if several are equal", which is 1. It gave 2. Both cores are in the way, so little harm follows.

### For the owner to decide
README.md or NOTES.md names the first three. Each can sell a lot to the wrong buyer.
1. **On a shared layer, a press from just before an opening passes for the new lot's.** Capture 7 on
   core 1, open a lot, wait 1 ms, and capture 9 on core 0. Selling as the README's example does, to
   the first event with `captured_at >= opened_at`, sold to 7 in 493 of 1,000 runs, since its stamp
   was the opening's microsecond. Using `>` would throw away a true first press in that microsecond.
   A delivery doesn't say which lot it's from, and the README's way out, moving the clock, is only
   for a plain `Layer`. Should a receiver be able to tell?
2. **A stopped core gets openings refused, however promptly you receive.** With two cores of depth
   8, never run core 0. For each of 12 lots, open it, capture on core 1, run that core and receive.
   Lots 10 to 12 fail with `TooManyLots`, which names the healthy core 1. A caller that carries on
   gets one gap for lots 9 to 12, which is the ticket's mistake again. The failure is loud, and this
   is NOTES.md's open question.
3. **On a plain `Layer`, a late `finish` goes to another buyer's press.** Capture 7, and let `duty`
   offer it. Take the core offline, bring it back, and capture 8 at tick 5. `finish(0, 507)` then
   delivers 507 with 8's stamp. Press 8 is never processed or counted as lost, and there's no
   warning. Should the plain layer guard against this, as the shared one does?
4. **On threads, the watchdog's rule can blame a healthy core.** A reading is two calls, and a core
   can answer its prod between them. If its next prod comes just before the next reading, the two
   match. With readings 2 ms apart, each within 120 µs of a press on the other core, that happened 4
   times in 20,000. The README's own `watch`, at 100 ms, took no core offline in 80,000 readings. If
   it did, that core's presses would arrive as gaps until someone brought it back.

## 2027-01-08, a second look
No press arrived out of order, vanished or came twice. There's one small bug, in the reported delay.

**Tried,** from programs that import the package:
- 90 shared layers on real threads, with 3,000 presses each and three receivers whose waits timed
  out after 1 ms. `process` panicked or was stopped by a CPU limit, and a new task took over. In 30
  of them, two threads competed for each core. Each press arrived once or was counted as lost.
- 4,000 random schedules, each run on two layers. Renumbering the cores under `:ranked`, and extra
  calls of `publish` on offline cores, changed no delivery, watermark or laggard.
- Two shared layers in a chain, with optionals, NaN and 16 KB arrays as payloads. A copied `Layer`,
  and a shared one after ten simulated years. `stet release` of that program, and of the package.
- A press on every core of a shared layer at once: 7 ms with 1,024 cores, and 2.5 s with 16,384.
- The benchmark, against the commits from before lots and before offline cores. Each figure is
  within 3 ns of theirs. On a shared layer of four cores on one thread, a lone press took 1 µs, or
  about 50 µs if it had to wait out a tie. README.md only gives the quick case.
- The README's watchdog with a burst, and with a `process` that computes, or always fails.

### Bugs
1. **With the cores as tasks on one thread, a core's own work is blamed on ordering.** Run a shared
   layer as the README does: two cores of depth 8 under `tasks.each_index`, and `:first_captured`.
   Have core 1's `process` compute for 50 ms where the README's sleeps. Capture 7 and then 8 on core
   1, and nothing on core 0. Event 7's `ordering_delay()` should be a few microseconds, since core 0
   is idle, and NOTES.md's rule 6 blames "none of the time that its own core or I took". It was over
   50,000 in 10 runs of 10, which is the time that its own core spent on 8, and it arrived at 100 ms
   and not 50. It was under 10 with the sleep, and under 4,200 with a thread for each core. The
   event did wait for core 0 to answer a prod, but only its own core kept that one from running.
   The order is right, so the harm is a late sale and a misleading `results`.

### For the owner to decide
In each, the README's watchdog loses presses that could have arrived. They do come as gaps.
1. **One burst gets the README's own slow core taken offline.** Put its 100 ms `watch` beside its
   `run_cores`, where core 1 takes 50 ms a press. At 20 ms, capture eight presses in a row on core
   1, which has room for them. In 50 runs of 50 the healthy core went offline, and lost three or
   five. Its presses shared a stamp, so its watermark stood still while it finished one after
   another. With them 2 µs apart, it never did in 50. README.md names this ("the presses of one
   tick"), but also says that a busy core's watermark moves, and its example's 100 ms is too short
   for its other example. Nothing brings the core back. Should a watchdog be able to see progress
   within a tick?
2. **A core that's stuck computing defeats the watchdog, unless it has a thread of its own.** Run
   both cores on one thread, and `watch` on another. Capture 7 on core 1, whose `process` computes
   for 1 s, and 9 on core 0 10 ms later. In 10 runs of 10, the healthy core 0 went offline too, and
   9 was lost. When `process` slept for that second, 9 was kept. With everything on one thread, as
   in the README, the watchdog did nothing while core 1 computed for 2 s. That's how Stet's tasks
   work, but README.md doesn't say that its example only catches a core that waits or has no task.
3. **One press that can't be processed costs those behind it.** Capture 7 and 8 on core 1, and 9 on
   core 0. Have `process` always fail on 7, and restart the core's task each time. Nothing arrived
   until the watchdog took core 1 offline, which lost 8 as well. NOTES.md says that a failed
   interrupt holds its place. Should there be a way to give up on just that one, besides returning a
   value that marks it as bad?
