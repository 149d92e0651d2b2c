# Notes

## Rules that must always hold
1. The first press comes first, however far a core falls behind and however cores go and come.
   Events and gaps arrive in the order of their stamps, and a tie goes by the rule that I declared,
   which under `:first_captured` is the order of the captures.
2. I'm given nothing while any core still holds, or could still capture, something earlier.
3. No press vanishes or comes twice, however cores go and come. It arrives once, or is counted in
   one gap that arrives ahead of every later press.
4. An idle core doesn't hold up the sale: if time passes and the cores answer, everything arrives.
5. A layer takes no more memory after it's made.
6. The delay that's blamed on ordering is the time that a processed event waited for other cores,
   and none of the time that its own core or I took.
7. While any press is unreleased, `laggard` names a core that has a duty.
8. An offline core never holds back a press from an earlier tick.
9. On either layer, I only ever receive a result for the press that it was made from.
10. Every event and gap names the lot that was open when its presses were captured. So no gap counts
    presses from both sides of an opening.
11. An opening is refused, and changes nothing, just while some core has unreceived presses from
    more than `depth` lots. Later presses still belong to the lot that's open.
12. A core that finishes a press or answers a prod between two readings never looks stuck, and one
    that has stopped still does.
13. An event that only waits for idle cores, whose tasks are ready to answer, doesn't sit through
    its own core's next slow press.

## Other rules
- Under `:first_captured`, a watermark also has a place among its tick's captures, though
  `watermark` only shows the tick. Of two cores in one tick, the one whose watermark has passed
  fewer captures is further behind.
- Under `:first_captured`, a core may be prodded several times in one tick. That includes a
  prod for the very next press after it published, if that's on a higher-numbered core. This never
  affects the order.
- A core is asked to answer a prod before it's asked to process an interrupt.
- A gap takes none of a core's `depth`, and is left out of the delays in `results`.
- A gap grows until it's received or a lot opens, even once it has been released. A later loss
  starts a new one.
- If several cores have no room for another lot, a refused opening names the lowest-numbered.
- A capture on an offline core counts as lost to being offline, even if the core is also full.
- `publish` and `run_core` on an offline core are allowed, and change nothing.
- A `publish` with no prod to answer changes no reading. In `tasked`, a core's task that wakes to
  find its prod gone has answered it.
- Readings from before and after a core goes or comes differ, so one that's brought back gets a
  fresh start. An offline core's readings differ once the clock has moved.
- In `tasked`, after `close`, a capture fails as closed and isn't counted, even on an offline core.
  So does an opening, even one that would also have been refused.
- In `tasked`, a core whose event is tied with an idle core waits for the next microsecond before it
  starts another press.
- In `tasked`, an event that only waits out an offline core's tie is released at the very next
  microsecond, however late the next call comes. So a late receiver isn't blamed on ordering.
