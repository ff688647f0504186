// Makes and uses lists of positions: those that pass a test, or all of them in order of a key.

import masks
import cpu/filters
import cpu/simd512
import sorted/numbers

// A position in one of the caller's lists. It has 32 bits so that it can share a word with a key.
pub type Position = u32

// A list this short is likely to be in the cache, so prefetching would only cost time.
const most_cached = 10_000

// With more positions than this, a narrow word has too little room for a key.
const most_narrow = 1 << 15

// Starts to load the item that `positions` has at `i`, if it's that long.
pub inline fn prefetch_at<T>(items: [T], positions: [Position], i: Size) {
  if i < positions.size { items.prefetch(positions[i]) }
}

// Copies the items at `positions`, in that order.
pub fn items_at<T: Copy>(items: [T], positions: [Position]) -> List<T> {
  if items.size <= most_cached { return positions.map(at => items[at]) }
  List.filled_by(positions.size, i => {
    prefetch_at(items, positions, i + 32)
    items[positions[i]]
  })
}

// Returns the positions in `items` that are wanted. Call it from a `simd fn`.
pub inline fn positions_where<T>(items: [T], is_wanted: fn(T) -> Bool) -> List<Position> {
  (count, found) = (items.size, items.count(is_wanted))
  if found == 0 { return [] }
  var positions = List.filled(found + 16, u32(0)), end: Size = 0, start: Size = 0
  while start + 16 <= count {
    wanted = u64(masks.bitmask_x16(k => is_wanted(items[start + k])))
    var row = [u32(0); 16]
    for k in 0..16 { row[k] = u32(start) +% u32(k) }
    end = filters.append_selected_u32(row, wanted, edit positions, end)
    start += 16
  }

  for at in start..count {
    positions[end] = u32(at)
    end += Int(is_wanted(items[at]))
  }

  positions.truncate(end)
  positions
}

// Returns the positions in `items`, by rising key and then by rising position.
pub inline fn order_by<T>(items: [T], key: fn(T) -> u32) -> List<Position> {
  order_of(items.map(key))
}

// Narrow words sort much faster than wide ones, so a word has a position and only as many of its
// key's top bits as fit. The few words that tie on those are put right afterward.
pub simd fn order_of(keys: [u32]) -> List<Position> {
  require keys.size < 1 << 32

  simd512.enable()
  if keys.is_sorted() { return List.filled_by(keys.size, at => u32(at)) }

  var least = u32.max_value(), most: u32 = 0
  for key in keys { (least, most) = (min(least, key), max(most, key)) }
  position_bits = u32(keys.size - 1).bit_width()
  dropped_bits = max((most - least).bit_width() + position_bits - 32, 0)
  if position_bits == 32 or (dropped_bits > 0 and keys.size > most_narrow) {
    var order = List.filled_by(keys.size, at => u32(at))
    sort_wide(edit order, keys)
    return order
  }

  var words = List.filled_by(keys.size, at => {
    (((keys[at] -% least) >> dropped_bits) <<% position_bits) | u32(at)
  })

  numbers.sort_u32s(edit words)
  position_mask = (u32(1) << position_bits) - 1
  if dropped_bits > 0 { break_ties(edit words, position_mask, keys) }
  for edit word in words { word &= position_mask }
  words
}

// Finds each run of words that differ only in their positions, and leaves just those positions
// there, in order of their whole keys.
inline fn break_ties(edit words: [u32], position_mask: u32, keys: [u32]) {
  var start: Size = 0
  while start + 1 < words.size {
    if start + 33 <= words.size {
      block = words[start..start + 33]
      ties = u64(masks.bitmask_x32(k => block[k] ^ block[k + 1] <= position_mask))
      if ties == 0 {
        start += 32
        continue
      }

      start += masks.first_set_bit(ties)
    }

    var end = start + 1
    while end < words.size and words[start] ^ words[end] <= position_mask { end += 1 }
    for edit word in words[start..end] { word &= position_mask }
    if end - start > 8 {
      sort_wide(edit words[start..end], keys)
    } else {
      sort_few(edit words[start..end], keys)
    }

    start = end
  }
}

inline fn wide_word(at: Position, keys: [u32]) -> u64 { (u64(keys[at]) << 32) | u64(at) }

fn sort_wide(edit order: [Position], keys: [u32]) {
  var words = order.map(at => wide_word(at, keys))
  if words.is_sorted() { return }
  numbers.sort_u64s(edit words)
  for i, word in words { order[i] = u32.wrap(word) }
}

// This is a bubble sort, since its branches don't depend on the keys.
inline fn sort_few(edit order: [Position], keys: [u32]) {
  for end in reverse 1..order.size {
    var last = wide_word(order[0], keys)
    for i in 0..end {
      word = wide_word(order[i + 1], keys)
      order[i] = u32.wrap(min(last, word))
      last = max(last, word)
    }

    order[end] = u32.wrap(last)
  }
}
