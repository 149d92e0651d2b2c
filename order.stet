// The order in which events are delivered: by time, and then by the declared rule for ties.

// A time on the simulated clock, or a length of time. The user decides how long a tick is.
pub type Ticks = Int where 0 <= it

// Orders what happens within one tick. Under `:first_captured` it's the number of earlier captures,
// on all cores. Under the other rules it's always 0.
pub type Turn = Int where 0 <= it

// This is apart so that a claim can allow its overflow, and no other panic of a capture.
pub fn next_turn(turn: Turn) -> Turn { turn + 1 }

// A lot's number. The first is 0, and each opening adds one. It has no say in the order.
pub type Lot = Int where 0 <= it

// This is apart so that a claim can allow its overflow, and no other panic of an opening.
pub fn next_lot(lot: Lot) -> Lot { lot + 1 }

// When a press was captured, or how far a watermark has got.
pub data Instant { time: Ticks = 0, turn: Turn = 0 }

pub Instant is Ordered

// A position in the sequence. A core's rank is its position in `cores_by_rank`, and 0 wins.
pub data Place { time: Ticks, turn: Turn = 0, rank: Size }

Place is Ordered

internal fn Instant.place(self, rank: Size) -> Place { Place { time: @time, turn: @turn, rank } }

pub spec fn Place.instant(self) -> Instant { Instant { time: @time, turn: @turn } }

// Says which core's event comes first when two have the same stamp. One core's own events always
// keep the order in which it captured them.
//
// `ranked` lists each core once, starting with the one that wins every tie. `first_captured` favors
// no core, and goes by the order of the calls of `capture`.
pub type TieRule = lowest_core_first | ranked(List<Int>) | first_captured

// A `ranked` rule didn't list each core exactly once.
pub data BadRanking { core_count: Size }

pub BadRanking is Shown {
  fn text(self) -> Text {
    "the tie rule has to list each of the {@core_count} cores once"
  }
}

// Returns the cores in the order that they win ties. Under `:first_captured` no two presses share a
// turn, so a rank only tells apart cores whose watermarks are equally far behind.
pub fn cores_by_rank(rule: TieRule, core_count: Size) -> List<Int> fails BadRanking {
  claim succeeds == is_valid_rule(rule, core_count)
  claim if succeeds {
    lists_each_once(result, core_count)
      and every rank, core in result { has_rank(rule, core, rank) }
  }

  every_core = List.filled_by(core_count, core => core)
  match rule {
    :lowest_core_first | :first_captured => every_core
    :ranked(cores) => if cores.sorted() == every_core {
      cores
    } else {
      fail BadRanking { core_count }
    }
  }
}

pub spec fn is_valid_rule(rule: TieRule, core_count: Int) -> Bool {
  match rule {
    :lowest_core_first | :first_captured => true
    :ranked(cores) => is_permutation(cores, range_list(0, core_count))
  }
}

pub spec fn has_rank(rule: TieRule, core: Int, rank: Int) -> Bool {
  match rule {
    :lowest_core_first | :first_captured => rank == core
    :ranked(cores) => cores.get(rank) == core
  }
}

pub spec fn lists_each_once(cores: [Int], core_count: Int) -> Bool {
  cores.size == core_count
    and (every core in cores { 0 <= core < core_count })
    and (every core in 0..core_count { cores.has(core) })
    and every j in 0..cores.size {
      every i in 0..j { cores[i] != cores[j] }
    }
}
