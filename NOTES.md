# Notes

## Open questions
- **Where does a gap of several lost interrupts go?** Fixed memory can't keep a stamp for each. So
  a core's unbroken run of losses is one gap, in the place of the first, with their count and the
  stamp of the last. Other cores' events from within that span come after the gap. So a receiver
  that's a whole lot behind has to read `last_at`, or it may sell to the second press. The
  alternative is a fixed number of extra gaps for each core, which would only put that off.
- **What if a core never runs again?** Everything after its watermark waits, and the other cores
  overflow. There's no timeout, since one would break rule 2.
- **Is a microsecond fine enough in `tasked`?** Two captures in a row usually fall in the same one,
  so the tie rule decides, and the second can win. The alternative is to give each capture a later
  stamp than the last, and then there would be no ties.
- **Should a result count if its task was canceled during `process`?** It does, though a wait in
  `process` may have been cut short. The alternative is to drop it, and process the interrupt twice.
- **Do the cores share a clock?** The spec doesn't say. They do, and it has no skew.

## Rules that must always hold
1. The first press comes first: events arrive in the order of their stamps, and a tie goes by the
   rule that I declared, however far a core falls behind.
2. I'm given nothing while any core still holds, or could still capture, something earlier.
3. No press vanishes or comes twice. It arrives, or is counted in a gap that arrives ahead of every
   later press.
4. An idle core doesn't hold up the sale: if time passes and the cores answer, everything arrives.
5. A layer takes no more memory after it's made.
6. The delay that's blamed on ordering is the time that a processed event waited for other cores,
   and none of the time that its own core or I took.
7. While any press is unreleased, `laggard` names a core that has a duty.

## Other rules
- A capture that's lost also publishes its core's watermark, so that the gap can be released.
- A gap takes none of a core's `depth`, and is left out of the delays in `results`.
- A core is asked to answer a prod before it's asked to process an interrupt.
- An interrupt whose processing fails stays deferred, and holds its place.
- In `tasked`, a capture after `close` fails, and everything from before it is still delivered.
