// A tournament tree, which keeps one place for each rank and knows the earliest.

import ./order { Place, Ticks }

// The second half of `nodes` has the entrants, by rank. Node i of the first half has the earlier of
// nodes 2i and 2i + 1, so node 1 is the winner. Node 0 isn't used. Since a place includes its rank,
// the bracket's shape can't decide a tie, and the size needn't be a power of two.
pub type Tournament { nodes: List<Place> } where nodes.size >= 2 and nodes.size % 2 == 0
  claim every at in 1..@nodes.size / 2 { is_decided(@nodes, at) }
  claim every at in @nodes.size / 2..@nodes.size { @nodes[at].rank == at - @nodes.size / 2 }

// Returns a tournament in which every entrant is at time 0.
pub fn Tournament.new(size: Size) -> Tournament {
  require size >= 1
  claim result.entrants().size == size
  claim every rank, entrant in result.entrants() { entrant == Place { time: 0, rank } }

  var nodes = List.filled(2 * size, Place { time: 0, rank: 0 })
  for rank in 0..size { nodes[size + rank].rank = rank }
  for at in reverse 1..size { nodes[at] = earlier(nodes[2 * at], nodes[2 * at + 1]) }
  Tournament { nodes }
}

pub fn Tournament.winner(self) -> Place {
  claim every entrant in @entrants() { result <= entrant }
  claim @entrants().has(result)

  prove every at in 1..@nodes.size { @nodes[1] <= @nodes[at] }
  proof is_an_entrant(self, 1)
  @nodes[1]
}

// Moves the entrant of `place.rank` to `place`, and replays its matches.
pub fn Tournament.enter(edit self, place: Place) {
  require place.rank < @nodes.size / 2
  claim @entrants().size == (old self).entrants().size
  claim every rank, entrant in @entrants() {
    entrant == if rank == place.rank { place } else { (old self).entrants()[rank] }
  }

  var at = @nodes.size / 2 + place.rank, best = place
  if @nodes[at] == place { return }
  @nodes[at] = place
  while at > 1 {
    invariant 1 <= at < @nodes.size and best == @nodes[at]
    invariant every node in 1..@nodes.size / 2 { node == at / 2 or is_decided(@nodes, node) }

    best = earlier(best, @nodes[at ^ 1])
    at >>= 1
    @nodes[at] = best
  }
}

fn earlier(a: Place, b: Place) -> Place {
  if b < a { b } else { a }
}

pub spec fn Tournament.entrants(self) -> [Place] { @nodes[@nodes.size / 2..] }

spec fn is_decided(nodes: [Place], at: Int) -> Bool {
  nodes[at] == earlier(nodes[2 * at], nodes[2 * at + 1])
}

proof fn is_an_entrant(tree: Tournament, at: Int) {
  require 1 <= at < tree.nodes.size
  claim tree.entrants().has(tree.nodes[at])
  decreases tree.nodes.size - at

  if at < tree.nodes.size / 2 {
    is_an_entrant(tree, 2 * at)
    is_an_entrant(tree, 2 * at + 1)
  }
}
