// Sorts positions by a key, with the vector sort.

import sorted/numbers

// A position in one of the caller's lists. It has 32 bits so that it can share a word with a key.
pub type Position = u32

// Returns the positions in `items`, by rising key and then by rising position.
pub inline fn order_by<T>(items: [T], key: fn(T) -> u32) -> List<Position> {
  var keys = List.filled(items.size, u32(0))
  for at, item in items { keys[at] = key(item) }
  order_of(keys)
}

simd fn order_of(take keys: List<u32>) -> List<Position> {
  require keys.size < 1 << 32

  // Narrow words sort faster, so use them if every key leaves room for a position.
  position_bits = u32(keys.size).bit_width()
  if position_bits < 32 and u32(keys.max() else 0).bit_width() + position_bits <= 32 {
    for at in 0..keys.size { keys[at] = (keys[at] <<% position_bits) | u32(at) }
    numbers.sort_u32s(edit keys)
    for edit word in keys { word &= (u32(1) << position_bits) - 1 }
  } else {
    var words = List.filled_by(keys.size, at => (u64(keys[at]) << 32) | u64(at))
    numbers.sort_u64s(edit words)
    for at, word in words { keys[at] = u32.wrap(word) }
  }

  keys
}
