// A queue of fixed size, which says whose ring has each released entry, in the order of release.

// One item is always unused, so that equal cursors mean an empty queue.
pub type RankQueue { ranks: List<Size>, front: Size = 0, back: Size = 0 }
  where front < ranks.size and back < ranks.size

pub fn RankQueue.new(capacity: Size) -> RankQueue {
  RankQueue { ranks: List<Size>.filled(capacity + 1, 0) }
}

pub fn RankQueue.is_empty(self) -> Bool { @front == @back }

pub fn RankQueue.push(edit self, rank: Size) {
  @ranks[@back] = rank
  @back = @after(@back)
  if @is_empty() { panic("the queue has room for every entry of every ring") }
}

pub fn RankQueue.pop(edit self) -> Size? {
  if @is_empty() { return none }
  rank = @ranks[@front]
  @front = @after(@front)
  rank
}

fn RankQueue.after(self, at: Size) -> Size {
  if at + 1 == @ranks.size { 0 } else { at + 1 }
}
