// A queue of fixed size, which says whose ring has each released entry, in the order of release.

import ./circle { after, wrapped }

// One item is always unused, so that equal cursors mean an empty queue.
pub type RankQueue {
  ranks: List<Size>,
  front: Size = 0,
  back: Size = 0,
  pub readonly items: ProofOnly<List<Size>> = proof_only([]),  // These are oldest first.
} where front < ranks.size and back < ranks.size
  claim @items.size < @ranks.size and @back == wrapped(@front + @items.size, @ranks.size)
  claim every at, item in @items { item == @ranks[wrapped(@front + at, @ranks.size)] }

internal fn RankQueue.new(capacity: Size) -> RankQueue {
  claim result.items.is_empty() and result.capacity() == capacity

  RankQueue { ranks: List<Size>.filled(capacity + 1, 0) }
}

internal fn RankQueue.is_empty(self) -> Bool {
  claim result == @items.is_empty()

  @front == @back
}

internal fn RankQueue.push(edit self, rank: Size) {
  proved require @items.size < @capacity()
  claim @items == old @items + [rank] and @capacity() == (old self).capacity()

  @ranks[@back] = rank
  @back = after(@back, @ranks.size)
  @items = proof_only(@items + [rank])
  if @is_empty() { panic("the queue has room for every entry of every ring") }
}

internal fn RankQueue.pop(edit self) -> Size? {
  claim result == (old @items).first()
  claim @items == (old @items)[min(1, old @items.size)..] and @capacity() == (old self).capacity()

  if @is_empty() { return none }
  rank = @ranks[@front]
  @front = after(@front, @ranks.size)
  @items = proof_only(@items[1..])
  rank
}

pub spec fn RankQueue.capacity(self) -> Int { @ranks.size - 1 }
