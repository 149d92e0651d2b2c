// A tournament tree, which keeps one place for each rank and knows the earliest.

import ./order { Place, Ticks }

// The second half of `nodes` has the entrants, by rank. Node i of the first half has the earlier of
// nodes 2i and 2i + 1, so node 1 is the winner. Node 0 isn't used. Since a place includes its rank,
// the bracket's shape can't decide a tie, and the size needn't be a power of two.
pub type Tournament { nodes: List<Place> } where nodes.size >= 2

// Returns a tournament in which every entrant is at time 0.
pub fn Tournament.new(size: Size) -> Tournament {
  require size >= 1

  var nodes = List.filled(2 * size, Place { time: 0, rank: 0 })
  for rank in 0..size { nodes[size + rank].rank = rank }
  for at in reverse 1..size { nodes[at] = earlier(nodes[2 * at], nodes[2 * at + 1]) }
  Tournament { nodes }
}

pub fn Tournament.winner(self) -> Place { @nodes[1] }

// Moves the entrant of `place.rank` to `place`, and replays its matches.
pub fn Tournament.enter(edit self, place: Place) {
  require place.rank < @nodes.size / 2

  var at = @nodes.size / 2 + place.rank, best = place
  if @nodes[at].time == place.time { return }
  @nodes[at] = place
  while at > 1 {
    best = earlier(best, @nodes[at ^ 1])
    at >>= 1
    @nodes[at] = best
  }
}

fn earlier(a: Place, b: Place) -> Place {
  if b < a { b } else { a }
}
