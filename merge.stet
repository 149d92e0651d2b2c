// Merges the cores' lanes into one sequence. Here a core is known by its rank.
//
// The methods here and in Lane, Ring and RankQueue are `internal`. A `proved require` on a `pub`
// one would make every program that uses the package repeat these proofs in its own release.

import ./delivery { Delivery }
import ./lane { Lane, next_is_earliest }
import ./order { Instant, Place }
import ./press {
  Press, core_of, first_deferred, has_times_in_order, press_count, reports, with_capture,
  with_finish, with_outage,
}
import ./rank_queue { RankQueue }
import ./ring { Depth }
import ./tournament { Tournament }

pub type Merge<Raw: Plain, Value: Plain> {
  pub readonly lanes: List<Lane<Raw, Value>>,  // These are in order of rank.
  offline_count: Int = 0,  // This keeps a layer with every core online from looking for one.
  fronts: Tournament,
  released: RankQueue,
  last_ready: Place = Place { time: 0, rank: 0 },  // No entry that's held comes after this.
  line: ProofOnly<List<Place>> = proof_only([]),   // The places of the entries in `released`.
}
  claim @lanes.size == @fronts.entrants().size
  claim every lane in @lanes { lane.ring.depth() == @depth() }
  claim @released.capacity() == @lanes.size * (3 * @depth() + 1)
  claim @offline_count == @lanes.count(lane => not lane.is_online)
  // The queue lists exactly the lanes' released entries.
  claim @line.size == @released.items.size
  claim every at, place in @line {
    place.rank == @released.items[at] and place.rank < @lanes.size
  }
  claim every rank, lane in @lanes { instants_in(@line, rank) == lane.released_instants() }
  // They're in order, and ahead of all that any core still holds or could capture.
  claim every j in 0..@line.size {
    every i in 0..j { @line[i] <= @line[j] }
  }
  claim every place in @line {
    every rank in 0..@lanes.size { place <= @front(rank) }
  }
  // A lane is only behind `last_ready` while there's an entry that's held there.
  claim @last_ready.rank < @lanes.size
  claim @lanes[@last_ready.rank].holds_up_to(@last_ready.instant())
    or every rank in 0..@lanes.size { @last_ready <= @front(rank) }

// `cores` are in the order that they win ties.
internal fn Merge.new(cores: [Int], depth: Depth) -> Merge<Raw, Value> {
  require cores.size >= 1
  claim result.is_settled(Instant {})
    and result.depth() == depth
    and result.lanes.size == cores.size
  claim every rank, lane in result.lanes {
    lane.core == cores[rank]
      and lane.is_online
      and lane.waiting.is_empty()
      and lane.ring.lot == 0
      and lane.watermark == Instant {}
  }

  Merge {
    lanes: cores.map(core => Lane<Raw, Value>.new(core, depth)),
    fronts: Tournament.new(cores.size),
    released: RankQueue.new(cores.size * ring.max_entries(depth)),
  }
}

internal fn Merge.capture(edit self, rank: Size, raw: Raw, captured: Instant, now: Instant) {
  proved require rank < @lanes.size and @is_settled(captured) and captured <= now
  proved require captured == now or @holds_nothing_from(captured)
  claim @is_settled(now) and @only_changed(old self, rank)
  claim @lanes[rank].is_online == (old @lanes)[rank].is_online
  claim identical(
    @lanes[rank].waiting,
    with_capture(
      (old @lanes)[rank].waiting,
      @lanes[rank].is_online,
      @depth(),
      raw,
      captured,
      @lanes[rank].ring.lot,
    ),
  )

  if @lanes[rank].capture(raw, captured, now) { return }

  // No call of `finish` will follow a lost interrupt, so its gap has to be offered here.
  @settle(rank, now)
}

internal fn Merge.finish(edit self, rank: Size, value: Value, now: Instant) {
  proved require rank < @lanes.size and @is_settled(now)
  proved require first_deferred(@lanes[rank].waiting) is not none
  claim @is_settled(now) and @only_changed(old self, rank)
  claim @lanes[rank].is_online == (old @lanes)[rank].is_online
  claim identical(@lanes[rank].waiting, with_finish((old @lanes)[rank].waiting, value, now.time))

  was_holding = @lanes[rank].ring.oldest_held() is not none
  proof held_entry_waits(self, rank, now)
  @lanes[rank].finish(value, now)

  // An event that's behind one of its own core's leaves the front where it was, and releases
  // nothing.
  if was_holding { @raise_last_ready(rank) } else { @settle(rank, now) }
}

internal fn Merge.publish(edit self, rank: Size, now: Instant) {
  proved require rank < @lanes.size and @is_settled(now)
  claim @is_settled(now) and @only_changed(old self, rank)
  claim identical(@lanes[rank].waiting, (old @lanes)[rank].waiting)
  claim @lanes[rank].is_online == (old @lanes)[rank].is_online
  claim @lanes[rank].watermark_at(now) == @lanes[rank].horizon(now)
  claim @last_ready == old @last_ready

  @lanes[rank].publish(now)
  @settle(rank, now)
}

internal fn Merge.take_offline(edit self, rank: Size, now: Instant) {
  proved require rank < @lanes.size and @is_settled(now) and @lanes[rank].is_online
  claim @is_settled(now) and @only_changed(old self, rank) and not @lanes[rank].is_online
  claim identical(@lanes[rank].waiting, with_outage((old @lanes)[rank].waiting))

  @lanes[rank].take_offline(now)
  @offline_count += 1
  @settle(rank, now)
}

internal fn Merge.bring_online(edit self, rank: Size, now: Instant) {
  proved require rank < @lanes.size and @is_settled(now) and not @lanes[rank].is_online
  claim @is_settled(now) and @only_changed(old self, rank) and @lanes[rank].is_online
  claim identical(@lanes[rank].waiting, (old @lanes)[rank].waiting)
  claim @lanes[rank].watermark == now

  @lanes[rank].bring_online(now)
  @offline_count -= 1
  @settle(rank, now)
}

// Ends every lane's run of losses. That moves no front, so there's nothing to release.
internal fn Merge.open_lot(edit self, now: ProofOnly<Instant>) {
  proved require @is_settled(now) and every lane in @lanes { lane.has_room_for_lot() }
  claim @is_settled(now) and @lanes.size == old @lanes.size and @last_ready == old @last_ready
  claim every rank, lane in @lanes { lane.is_opened((old @lanes)[rank]) }
  claim @can_receive() == (old self).can_receive()

  for rank in 0..@lanes.size {
    invariant @lanes.size == old @lanes.size
    invariant @offline_count == @lanes.count(lane => not lane.is_online)
    invariant every other, lane in @lanes {
      was = (old @lanes)[other]
      if other < rank { lane.is_opened(was) } else { identical(lane, was) }
    }

    @lanes[rank].open_lot()
  }
}

// Releases whatever was waiting only for offline lanes to reach `now`.
internal inline fn Merge.catch_up(edit self, now: Instant) {
  proved require @is_drained(now)
  claim @is_settled(now) and @only_changed(old self, -1) and @last_ready == old @last_ready

  if @offline_count > 0 { @publish_offline_lanes(now) }
}

// Publishes for each offline lane that's in the way, as its core would if it were prodded. The
// others are left behind, so that a quiet tick doesn't visit every offline lane.
fn Merge.publish_offline_lanes(edit self, now: Instant) {
  proved require @is_drained(now)
  claim @is_settled(now) and @only_changed(old self, -1) and @last_ready == old @last_ready

  while @waits_for_offline_lane() and @lanes[@fronts.winner().rank].watermark < now {
    decreases behind_count(@lanes, now)
    invariant @is_drained(now) and @only_changed(old self, -1) and @last_ready == old @last_ready

    rank = @fronts.winner().rank
    spec before = @lanes
    @lanes[rank].publish(now)
    @offer(rank, now)
    proof one_less_is_behind(@lanes, before, rank, now)
  }
}

// Returns whether something is held back, and the lane that's furthest behind is offline.
internal fn Merge.waits_for_offline_lane(self) -> Bool {
  winner = @fronts.winner()
  not @lanes[winner.rank].is_online and winner < @last_ready
}

// Returns whether this lane's watermark holds something back.
internal fn Merge.is_in_the_way(self, rank: Size, now: Instant) -> Bool {
  proved require rank < @lanes.size

  @lanes[rank].watermark_at(now).place(rank) < @last_ready
}

internal fn Merge.laggard(self, now: ProofOnly<Instant>) -> Int? {
  proved require @is_settled(now)
  claim (result is none) == every lane in @lanes { lane.ring.held_from == lane.ring.entries.size }

  prove every rank, lane in @lanes {
    lane.ring.held_from == lane.ring.deferred_from or @fronts.winner() < @last_ready
  } by {
    held_entry_waits(self, rank, now)
  }

  winner = @fronts.winner()
  earliest = if winner < @last_ready { winner } else { try @earliest_deferred() }
  @lanes[earliest.rank].core
}

internal fn Merge.can_receive(self) -> Bool { not @released.is_empty() }

internal fn Merge.receive(edit self, now: ProofOnly<Instant>) -> Delivery<Value>? {
  spec before = old self
  proved require @is_settled(now)
  claim @is_settled(now)
  claim if result is some(delivery) { has_times_in_order(delivery, now.time) }
  claim (result is not none) == before.can_receive()
  claim if result is some(delivery) {
    rank = before.next_rank()
    waiting = before.lanes[rank].waiting
    0 <= rank < @lanes.size
      and @only_changed(before, rank)
      and @lanes[rank].is_online == before.lanes[rank].is_online
      and core_of(delivery) == @lanes[rank].core
      and reports(delivery, waiting)
      and identical(@lanes[rank].waiting, waiting[press_count(delivery)..])
      and every other, lane in before.lanes {
        comes_first(waiting[0].instant().place(rank), lane.waiting, other, now)
      }
  } else {
    @only_changed(before, -1)
  }

  if @released.is_empty() { return none }
  proof head_is_earliest(self, now)
  rank = try @released.pop()
  prove every other in 0..@lanes.size {
    instants_in(@line, other)
      == (if other == rank { [@line[0].instant()] } else { [] }) + instants_in(@line[1..], other)
  }

  @line = proof_only(@line[1..])
  @lanes[rank].receive()
}

// The tree only hears of a press once it's held, which keeps `capture` quick. So this has to
// search.
fn Merge.earliest_deferred(self) -> Place? {
  claim (result is none) == every lane in @lanes { not lane.has_deferred() }
  claim if result is some(place) {
    place.rank < @lanes.size and @lanes[place.rank].has_deferred()
  }

  var earliest: Place? = none
  for rank, lane in @lanes {
    invariant match earliest {
      some(place) => place.rank < rank and @lanes[place.rank].has_deferred()
      none => every other in 0..rank { not @lanes[other].has_deferred() }
    }

    slot = lane.ring.oldest_deferred() else continue
    place = slot.instant().place(rank)
    if earliest is some(best) and best < place { continue }
    earliest = place
  }

  earliest
}

// Releases whatever a change to one lane has made safe.
inline fn Merge.settle(edit self, rank: Size, now: Instant) {
  @offer(rank, now)
  @catch_up(now)
}

// Tells the tree that a lane has changed, and releases whatever the published watermarks allow.
fn Merge.offer(edit self, rank: Size, now: Instant) {
  proved require rank < @lanes.size and @is_as_of(now)
  proved require every other in 0..@lanes.size { other == rank or @is_offered(other) }
  claim @is_drained(now) and @only_released(old self)
  claim if (old self).holds_nothing_new(rank) { @last_ready == old @last_ready }

  @enter(rank, proof_only(now))

  // If the earliest front is an entry, no core can come before it. If it's only a watermark, that
  // core still might, and everything waits.
  while @lanes[@fronts.winner().rank].ring.oldest_held() is not none {
    decreases @released.capacity() - @line.size

    // A release keeps the tree up to date, and changes no press or watermark.
    invariant @is_up_to_date(now) and @only_released(old self)

    spec room = @released.capacity() - @line.size
    @release_winner(now)
    prove 0 <= @released.capacity() - @line.size < room
  }
}

fn Merge.enter(edit self, rank: Size, now: ProofOnly<Instant>) {
  proved require rank < @lanes.size and @is_as_of(now)
  proved require every other in 0..@lanes.size { other == rank or @is_offered(other) }
  claim @is_up_to_date(now) and identical(@lanes, old @lanes)
  claim if (old self).holds_nothing_new(rank) { @last_ready == old @last_ready }

  @raise_last_ready(rank)
  @fronts.enter(@lanes[rank].front().place(rank))
}

inline fn Merge.raise_last_ready(edit self, rank: Size) {
  if @lanes[rank].newest_held_at() is some(newest) {
    place = newest.place(rank)
    if @last_ready < place { @last_ready = place }
  }
}

fn Merge.release_winner(edit self, now: Instant) {
  proved require @is_up_to_date(now)
  proved require not @lanes[@fronts.winner().rank].held_instants().is_empty()
  claim @is_up_to_date(now) and @only_released(old self)
  claim @line.size == old @line.size + 1

  rank = @fronts.winner().rank
  proof queue_has_room(self, rank)
  @line = proof_only(@line + [@front(rank)])
  edit lane = @lanes[rank]
  lane.release(now)
  @released.push(rank)
  @fronts.enter(lane.front().place(rank))
}

// This holds between calls: the tree is up to date, and all that's safe has been released.
pub spec fn Merge.is_settled(self, now: Instant) -> Bool {
  @is_drained(now)
    and (not @waits_for_offline_lane() or @lanes[@fronts.winner().rank].watermark == now)
}

// Whether all that the published watermarks allow has been released.
pub spec fn Merge.is_drained(self, now: Instant) -> Bool {
  @is_up_to_date(now) and @lanes[@fronts.winner().rank].held_instants().is_empty()
}

spec fn Merge.is_up_to_date(self, now: Instant) -> Bool {
  @is_as_of(now) and every rank in 0..@lanes.size { @is_offered(rank) }
}

spec fn Merge.is_as_of(self, now: Instant) -> Bool {
  @last_ready.instant() <= now and every lane in @lanes { lane.clock <= now }
}

// Whether the tree has this lane's front, and `last_ready` covers all that it holds.
spec fn Merge.is_offered(self, rank: Int) -> Bool {
  require 0 <= rank < @lanes.size

  @fronts.entrants()[rank] == @front(rank) and @holds_nothing_new(rank)
}

spec fn Merge.holds_nothing_new(self, rank: Int) -> Bool {
  require 0 <= rank < @lanes.size

  every instant in @lanes[rank].held_instants() { instant.place(rank) <= @last_ready }
}

// Whether a lane whose watermark had reached this instant would be in nobody's way.
pub spec fn Merge.holds_nothing_from(self, instant: Instant) -> Bool {
  @last_ready <= instant.place(0)
}

pub spec fn Merge.depth(self) -> Int { @lanes.first()?.ring.depth() else 0 }

spec fn Merge.front(self, rank: Int) -> Place {
  require 0 <= rank < @lanes.size

  @lanes[rank].front().place(rank)
}

// Returns the rank of the lane that has the next delivery, if there is one.
pub spec fn Merge.next_rank(self) -> Int { @released.items.first() else -1 }

// Whether every other lane is as it was, though an offline one's watermark may have caught up.
pub spec fn Merge.only_changed(self, before: Merge<Raw, Value>, rank: Int) -> Bool {
  @depth() == before.depth() and @lanes.size == before.lanes.size and every other, lane in @lanes {
    was = before.lanes[other]
    lane.core == was.core
      and lane.ring.lot == was.ring.lot
      and (other == rank
        or (identical(lane.waiting, was.waiting)
          and lane.is_online == was.is_online
          and (not lane.is_online or lane.watermark == was.watermark)))
  }
}

// Whether every lane is as it was, down to its watermark.
spec fn Merge.only_released(self, before: Merge<Raw, Value>) -> Bool {
  @only_changed(before, -1)
    and every rank, lane in @lanes { lane.watermark == before.lanes[rank].watermark }
}

// Whether it's behind none of a lane's presses, and none that the lane could get from `now`.
spec fn comes_first<Raw: Plain, Value: Plain>(
  place: Place,
  presses: [Press<Raw, Value>],
  rank: Size,
  now: Instant,
) -> Bool {
  place <= now.place(rank) and every press in presses { place <= press.instant().place(rank) }
}

spec fn instants_in(line: [Place], rank: Int) -> [Instant] {
  line.filter(place => place.rank == rank).map(place => place.instant())
}

spec fn behind_count<Raw: Plain, Value: Plain>(lanes: [Lane<Raw, Value>], now: Instant) -> Int {
  lanes.count(lane => lane.watermark < now)
}

proof fn one_less_is_behind<Raw: Plain, Value: Plain>(
  lanes: [Lane<Raw, Value>],
  before: [Lane<Raw, Value>],
  rank: Int,
  now: Instant,
) {
  require 0 <= rank < lanes.size and lanes.size == before.size and before[rank].watermark < now
  require every other, lane in lanes {
    lane.watermark == if other == rank { now } else { before[other].watermark }
  }

  claim 0 <= behind_count(lanes, now) < behind_count(before, now)
}

// An entry is only held while some lane's watermark is in the way.
proof fn held_entry_waits<Raw: Plain, Value: Plain>(
  merge: Merge<Raw, Value>,
  rank: Int,
  now: Instant,
) {
  require 0 <= rank < merge.lanes.size, merge.is_drained(now)

  spec lane = merge.lanes[rank]
  claim lane.ring.held_from == lane.ring.deferred_from or merge.fronts.winner() < merge.last_ready

  if lane.ring.held_from < lane.ring.deferred_from { prove lane.held_instants()[0] == lane.front() }
}

proof fn head_is_earliest<Raw: Plain, Value: Plain>(merge: Merge<Raw, Value>, now: Instant) {
  require merge.is_as_of(now), merge.line.size > 0

  spec head = merge.line[0]
  claim every rank, lane in merge.lanes { comes_first(head, lane.waiting, rank, now) } by {
    next_is_earliest(lane)
    instant_is_in_line(merge.line, rank)
  }
}

proof fn instant_is_in_line(line: [Place], rank: Int) {
  claim if instants_in(line, rank).first() is some(instant) {
    any place in line { place.rank == rank and place.instant() == instant }
  }
}

// This is why the queue can't overrun.
proof fn queue_has_room<Raw: Plain, Value: Plain>(merge: Merge<Raw, Value>, rank: Int) {
  require 0 <= rank < merge.lanes.size, not merge.lanes[rank].held_instants().is_empty()
  claim merge.line.size < merge.released.capacity()

  line = merge.line + [merge.front(rank)]
  line_fits(line, merge.lanes.size, 3 * merge.depth() + 1)
}

proof fn line_fits(line: [Place], rank_count: Int, most: Int) {
  require rank_count >= 0, every rank in 0..rank_count { instants_in(line, rank).size <= most }
  claim line.count(place => place.rank < rank_count) <= rank_count * most
  decreases rank_count

  if rank_count > 0 { line_fits(line, rank_count - 1, most) }
}
