// Positions in a circular list of `size` items.

// With `>=` the result is plainly a Size, which saves a guard on every step of a cursor.
pub fn after(at: Size, size: Size) -> Size {
  if at + 1 >= size { 0 } else { at + 1 }
}

pub fn before(at: Size, size: Size) -> Size {
  if at == 0 { size - 1 } else { at - 1 }
}

// This is for a position that's less than one lap past the end.
pub spec fn wrapped(at: Int, size: Int) -> Int {
  if at < size { at } else { at - size }
}
