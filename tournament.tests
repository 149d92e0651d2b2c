import random

test "the lowest rank wins a tie, whatever the shape of the bracket" {
  size = each(1..=9)
  var tournament = Tournament.new(size)
  for rank in 0..size {
    expect tournament.winner() == Place { time: 0, rank }
    tournament.enter(Place { time: Int.max_value(), rank })
  }

  expect tournament.winner() == Place { time: Int.max_value(), rank: 0 }
}

test "the winner is the one that a search of all the entrants finds" (seed: u32) {
  var rng = random.new(seed)
  var times = List.filled(1 + rng.below(70), 0)
  var tournament = Tournament.new(times.size)
  for _ in 0..300 {
    moved = Place { time: rng.below(20), rank: rng.below(times.size) }
    tournament.enter(moved)
    times[moved.rank] = moved.time

    winner = tournament.winner()
    expect times.min() == winner.time and times.find(winner.time) == winner.rank
  }
}
