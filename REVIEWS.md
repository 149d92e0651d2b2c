# Reviews

## 2027-01-08, after lots were added
No press arrived out of order, vanished or came twice, and nothing hung. There's one small bug.

**Tried,** from programs that import the package:
- 3,000 shared layers on real threads, with 1 to 4 cores, depths of 1 to 5 and all three tie rules.
  Each took 400 presses while lots opened, cores went and came, and the cores' tasks were canceled
  and restarted. Order, values, counts and each gap's lot matched a record of the presses.
- A `process` that fails with a timeout of its own, one that's canceled, and a task that takes over.
- Three million lots on a shared layer, in the same 14 MB as ten thousand. Layers of 10,000 cores,
  online and offline.
- Openings at the clock's last tick, at a depth of 1, and behind a stopped core.
- The README's four examples and the demo.

### Bugs
1. **Under `:ranked`, `laggard` doesn't name the lowest of equal cores.** Make a layer of three
   cores with `:ranked([2, 1, 0])`. At tick 10, capture on core 0 and run that core. Cores 1 and 2
   both hold the event back, with watermarks of 0. README.md says that `laggard` names "the lowest
   if several are equal", which is 1. It gave 2. Both cores are in the way, so little harm follows.

### For the owner to decide
README.md or NOTES.md names the first three. Each can sell a lot to the wrong buyer.
1. **On a shared layer, a press from just before an opening passes for the new lot's.** Capture 7 on
   core 1, open a lot, wait 1 ms, and capture 9 on core 0. Selling as the README's example does, to
   the first event with `captured_at >= opened_at`, sold to 7 in 493 of 1,000 runs, since its stamp
   was the opening's microsecond. Using `>` would throw away a true first press in that microsecond.
   A delivery doesn't say which lot it's from, and the README's way out, moving the clock, is only
   for a plain `Layer`. Should a receiver be able to tell?
2. **A stopped core gets openings refused, however promptly you receive.** With two cores of depth
   8, never run core 0. For each of 12 lots, open it, capture on core 1, run that core and receive.
   Lots 10 to 12 fail with `TooManyLots`, which names the healthy core 1. A caller that carries on
   gets one gap for lots 9 to 12, which is the ticket's mistake again. The failure is loud, and this
   is NOTES.md's open question.
3. **On a plain `Layer`, a late `finish` goes to another buyer's press.** Capture 7, and let `duty`
   offer it. Take the core offline, bring it back, and capture 8 at tick 5. `finish(0, 507)` then
   delivers 507 with 8's stamp. Press 8 is never processed or counted as lost, and there's no
   warning. Should the plain layer guard against this, as the shared one does?
4. **On threads, the watchdog's rule can blame a healthy core.** A reading is two calls, and a core
   can answer its prod between them. If its next prod comes just before the next reading, the two
   match. With readings 2 ms apart, each within 120 µs of a press on the other core, that happened 4
   times in 20,000. The README's own `watch`, at 100 ms, took no core offline in 80,000 readings. If
   it did, that core's presses would arrive as gaps until someone brought it back.
