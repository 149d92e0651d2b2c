// Merges the cores' lanes into one sequence. Here a core is known by its rank.

import ./delivery { Delivery }
import ./lane { Lane }
import ./order { Place, Ticks }
import ./rank_queue { RankQueue }
import ./ring
import ./tournament { Tournament }

pub type Merge<Raw: Plain, Value: Plain> {
  pub readonly lanes: List<Lane<Raw, Value>>,  // These are in order of rank.
  fronts: Tournament,
  released: RankQueue,
  last_ready: Place = Place { time: 0, rank: 0 },  // No entry that's held comes after this.
}

// `cores` are in the order that they win ties.
pub fn Merge.new(cores: [Int], depth: Size) -> Merge<Raw, Value> {
  require cores.size >= 1, depth >= 1

  Merge {
    lanes: cores.map(core => Lane<Raw, Value>.new(core, depth)),
    fronts: Tournament.new(cores.size),
    released: RankQueue.new(cores.size * ring.max_entries(depth)),
  }
}

pub fn Merge.capture(edit self, rank: Size, raw: Raw, now: Ticks) {
  proved require @is_as_of(now)

  if @lanes[rank].capture(raw, now) { return }

  // No call of `finish` will follow a lost interrupt, so its gap has to be offered here.
  @offer(rank, now)
}

pub fn Merge.finish(edit self, rank: Size, value: Value, now: Ticks) {
  proved require @is_as_of(now)

  @lanes[rank].finish(value, now)
  @offer(rank, now)
}

pub fn Merge.publish(edit self, rank: Size, now: Ticks) {
  proved require @is_as_of(now)

  @lanes[rank].publish(now)
  @offer(rank, now)
}

// Returns whether this lane's watermark holds something back.
pub fn Merge.is_in_the_way(self, rank: Size) -> Bool {
  Place { time: @lanes[rank].watermark, rank } < @last_ready
}

pub fn Merge.laggard(self) -> Int? {
  earliest = @fronts.winner()
  if earliest < @last_ready { @lanes[earliest.rank].core } else { none }
}

pub fn Merge.can_receive(self) -> Bool { not @released.is_empty() }

pub fn Merge.receive(edit self) -> Delivery<Value>? {
  rank = try @released.pop()
  @lanes[rank].receive()
}

// Tells the tree that a lane has changed, and releases whatever that makes safe.
fn Merge.offer(edit self, rank: Size, now: Ticks) {
  proved require @is_as_of(now)

  if @lanes[rank].ring.newest_held() is some(slot) {
    place = Place { time: slot.captured_at, rank }
    if @last_ready < place { @last_ready = place }
  }

  @fronts.enter(Place { time: @lanes[rank].front(), rank })

  // If the earliest front is an entry, no core can come before it. If it's only a watermark, that
  // core still might, and everything waits.
  while @lanes[@fronts.winner().rank].ring.oldest_held() is not none { @release_winner(now) }
}

fn Merge.release_winner(edit self, now: Ticks) {
  proved require @is_as_of(now)

  rank = @fronts.winner().rank
  edit lane = @lanes[rank]
  lane.release(now)
  @released.push(rank)
  @fronts.enter(Place { time: lane.front(), rank })
}

pub spec fn Merge.is_as_of(self, now: Int) -> Bool {
  every lane in @lanes { lane.clock <= now }
}
