// Makes and uses lists of positions: those that pass a test, or all of them in order of a key.

import masks
import cpu/filters
import cpu/simd512
import sorted/numbers

// A position in one of the caller's lists. It has 32 bits so that it can share a word with a key.
pub type Position = u32

// A list this short is likely to be in the cache, so prefetching would only cost time.
const most_cached = 10_000

// With more positions than this, a narrow word has too little room for a key.
const most_narrow = 1 << 15

// Starts to load the item that `positions` has at `i`, if it's that long.
pub inline fn prefetch_at<T>(items: [T], positions: [Position], i: Size) {
  if i < positions.size { items.prefetch(positions[i]) }
}

// Copies the items at `positions`, in that order.
pub fn items_at<T: Copy>(items: [T], positions: [Position]) -> List<T> {
  proved require are_below(positions, items.size)
  claim result.size == positions.size
  claim every i, at in positions { identical(result[i], items[at]) }

  if items.size <= most_cached { return positions.map(at => items[at]) }
  List.filled_by(positions.size, i => {
    prefetch_at(items, positions, i + 32)
    items[positions[i]]
  })
}

// Returns the positions in `items` that are wanted. Call it from a `simd fn`.
pub inline fn positions_where<T>(items: [T], is_wanted: fn(T) -> Bool) -> List<Position> {
  require items.size < 1 << 32
  claim is_rising(result)
  claim every at in result { at < items.size and is_wanted(items[at]) }
  claim every at, item in items {
    if is_wanted(item) { lists(result, at) }
  }

  (count, found) = (items.size, items.count(is_wanted))
  if found == 0 { return [] }
  var positions = List.filled(found + 16, u32(0)), end: Size = 0, start: Size = 0
  while start + 16 <= count {
    invariant start <= count and end == items[..start].count(is_wanted)

    wanted = u64(masks.bitmask_x16(k => is_wanted(items[start + k])))
    prove range_list(0, 16).count(k => has_bit(wanted, k))
      == items[start..start + 16].count(is_wanted)
    end = append_positions(u32(start), wanted, edit positions, end)
    start += 16
  }

  for at in start..count {
    invariant every i in 0..end { positions[i] < at and is_wanted(items[positions[i]]) }
    invariant every other in 0..at {
      if is_wanted(items[other]) {
        any i in 0..end { positions[i] == other }
      }
    }

    positions[end] = u32(at)
    end += Int(is_wanted(items[at]))
  }

  positions.truncate(end)
  positions
}

// Writes `start + k` for each bit k that's wanted, from `end` on, and returns the new end.
inline fn append_positions(
  start: u32,
  wanted: u64,
  edit positions: List<Position>,
  end: Size,
) -> Size {
  proved require start + 16 <= 1 << 32, end + 16 <= positions.size
  claim result == end + range_list(0, 16).count(k => has_bit(wanted, k))
  claim end <= result <= positions.size and positions.size == old positions.size
  claim every i in 0..end { positions[i] == (old positions)[i] }
  claim every j in end..result {
    every i in end..j { positions[i] < positions[j] }
  }

  claim every i in end..result {
    start <= positions[i] < start + 16 and has_bit(wanted, positions[i] - start)
  }

  claim every at in start..start + 16 {
    if has_bit(wanted, at - start) {
      any i in end..result { positions[i] == at }
    }
  }

  var row = [u32(0); 16]
  for k in 0..16 { row[k] = start +% u32(k) }
  prove every k in 0..16 { row[k] == start + k }
  filters.append_selected_u32(row, wanted, edit positions, end)
}

pub spec fn are_below(positions: [Position], end: Int) -> Bool {
  every at in positions { at < end }
}

pub spec fn lists(positions: [Position], at: Int) -> Bool {
  any other in positions { other == at }
}

pub spec fn is_rising(positions: [Position]) -> Bool {
  every j in 0..positions.size {
    every i in 0..j { positions[i] < positions[j] }
  }
}

// The key at `a` is less than the one at `b`, or equal to it and earlier.
pub spec fn goes_before(keys: [u32], a: Int, b: Int) -> Bool {
  0 <= a < keys.size
    and 0 <= b < keys.size
    and (keys[a] < keys[b] or (keys[a] == keys[b] and a < b))
}

pub spec fn is_in_order(order: [Position], keys: [u32]) -> Bool {
  (every at in order { at < keys.size }) and every j in 0..order.size {
    every i in 0..j { goes_before(keys, order[i], order[j]) }
  }
}

// Returns the positions in `items`, by rising key and then by rising position.
pub inline fn order_by<T>(items: [T], key: fn(T) -> u32) -> List<Position> {
  order_of(items.map(key))
}

// Narrow words sort much faster than wide ones, so a word has a position and only as many of its
// key's top bits as fit. The few words that tie on those are put right afterward.
pub simd fn order_of(keys: [u32]) -> List<Position> {
  require keys.size < 1 << 32
  claim result.size == keys.size and is_in_order(result, keys)

  simd512.enable()
  if keys.is_sorted() { return List.filled_by(keys.size, at => u32(at)) }

  var least = u32.max_value(), most: u32 = 0
  for at, key in keys {
    invariant every i in 0..at { least <= keys[i] <= most }

    (least, most) = (min(least, key), max(most, key))
  }

  position_bits = u32(keys.size - 1).bit_width()
  dropped_bits = max((most - least).bit_width() + position_bits - 32, 0)
  if position_bits == 32 or (dropped_bits > 0 and keys.size > most_narrow) {
    var order = List.filled_by(keys.size, at => u32(at))
    sort_wide(edit order, keys)
    return order
  }

  var words = List.filled_by(keys.size, at => {
    narrow_word((keys[at] -% least) >> dropped_bits, u32(at), position_bits)
  })

  position_mask = (u32(1) << position_bits) - 1
  prove keys.size - 1 <= position_mask
  prove (most - least) >> dropped_bits <= u32.max_value() >> position_bits
  prove every key in keys {
    (key -% least) >> dropped_bits <= u32.max_value() >> position_bits
  }

  prove every at, word in words {
    word & position_mask == at and word >> position_bits == (keys[at] - least) >> dropped_bits
  }

  spec unsorted = words
  numbers.sort_u32s(edit words)
  proof permutation_distinct(words, unsorted, word => word & position_mask)
  prove every word in words {
    word & position_mask < keys.size
      and word >> position_bits == (keys[word & position_mask] - least) >> dropped_bits
  }

  prove every j in 0..words.size {
    every i in 0..j {
      words[i] <= words[j] and words[i] & position_mask != words[j] & position_mask
    }
  }

  prove every j in 0..words.size {
    every i in 0..j {
      is_sorted_pair(words[i], words[j], position_mask, keys, dropped_bits == 0)
    }
  } by {
    sorted_pair(words[i], words[j], position_bits, dropped_bits, least, keys)
  }

  if dropped_bits > 0 { break_ties(edit words, position_mask, keys) }
  prove are_in_order(words, position_mask, keys, words.size)
  for edit word in words { word &= position_mask }

  words
}

inline fn narrow_word(key: u32, at: Position, position_bits: Int) -> u32 {
  require 0 <= position_bits < 32
  claim if at <= (u32(1) << position_bits) - 1 and key <= u32.max_value() >> position_bits {
    result & ((u32(1) << position_bits) - 1) == at and result >> position_bits == key
  }

  (key <<% position_bits) | at
}

// The first `count` words' positions are in their final order.
spec fn are_in_order(words: [u32], mask: u32, keys: [u32], count: Int) -> Bool {
  (every word in words { word & mask < keys.size }) and every j in 0..words.size {
    every i in 0..min(j, count) { goes_before(keys, words[i] & mask, words[j] & mask) }
  }
}

// Two sorted words have their positions in order, unless they tie on a key that was cut short.
spec fn is_sorted_pair(a: u32, b: u32, mask: u32, keys: [u32], is_whole: Bool) -> Bool {
  a <= b
    and a & mask != b & mask
    and if is_whole or a ^ b > mask { goes_before(keys, a & mask, b & mask) }
}

// Finds each run of words that differ only in their positions, and leaves just those positions
// there, in order of their whole keys.
inline fn break_ties(edit words: [u32], position_mask: u32, keys: [u32]) {
  proved require position_mask & (position_mask +% 1) == 0
  proved require every word in words { word & position_mask < keys.size }
  proved require every j in 0..words.size {
    every i in 0..j {
      is_sorted_pair(words[i], words[j], position_mask, keys, false)
    }
  }

  claim are_in_order(words, position_mask, keys, words.size)

  spec sorted = words
  var start: Size = 0
  while start + 1 < words.size {
    invariant every i in start..words.size { words[i] == sorted[i] }
    invariant are_in_order(words, position_mask, keys, start)

    if start + 33 <= words.size {
      untied = untied_count(words[start..start + 33], position_mask)
      prove every i in start..start + untied {
        every j in i + 1..words.size { sorted[i] ^ sorted[j] > position_mask }
      } by {
        gap_widens(sorted[i], sorted[i], sorted[i + 1], sorted[j], position_mask)
      }

      start += untied
      prove are_in_order(words, position_mask, keys, start)
      if untied == 32 { continue }
    }

    var end = start + 1
    while end < words.size and words[start] ^ words[end] <= position_mask {
      invariant start < end <= words.size  // The run is never empty.

      end += 1
    }

    prove every i in start..end {
      every j in end..words.size { sorted[i] ^ sorted[j] > position_mask }
    } by {
      gap_widens(sorted[start], sorted[i], sorted[end], sorted[j], position_mask)
    }

    spec before = words
    sort_run(edit words[start..end], position_mask, keys)
    prove every i in start..end {
      words[i] & position_mask == words[i]
        and any k in start..end { words[i] == before[k] & position_mask }
    }

    prove every j in start..end {
      every i in start..j { goes_before(keys, words[i], words[j]) }
    }

    start = end
  }
}

// Returns how many of the first 32 words come before one that ties with the next.
inline fn untied_count(block: [u32], position_mask: u32) -> Size {
  require block.size == 33
  claim result <= 32 and every k in 0..result { block[k] ^ block[k + 1] > position_mask }

  ties = u64(masks.bitmask_x32(k => block[k] ^ block[k + 1] <= position_mask))
  if ties == 0 { 32 } else { masks.first_set_bit(ties) }
}

// Replaces the words with their positions, in order.
inline fn sort_run(edit run: [u32], position_mask: u32, keys: [u32]) {
  proved require run.all_distinct(word => word & position_mask)
  proved require every word in run { word & position_mask < keys.size }
  claim is_in_order(run, keys)
  claim every at in run {
    any word in old run { at == word & position_mask }
  }

  for edit word in run { word &= position_mask }

  if run.size > 8 { sort_wide(edit run, keys) } else { sort_few(edit run, keys) }
}

// Words sort by key, and then by position.
pub inline fn wide_word(key: u32, at: Position) -> u64 {
  claim result == Int(key) * (1 << 32) + at and u32.wrap(result) == at

  (u64(key) << 32) | u64(at)
}

// The same number as `wide_word`, for any position.
spec fn weight(at: Position, keys: [u32]) -> Int { Int(keys.get(at) else 0) * (1 << 32) + at }

fn sort_wide(edit order: [Position], keys: [u32]) {
  proved require order.all_distinct(at => at), every at in order { at < keys.size }
  claim is_in_order(order, keys) and is_permutation(order, old order)

  var words = order.map(at => wide_word(keys[at], at))

  if words.is_sorted() { return }

  spec unsorted = words
  numbers.sort_u64s(edit words)
  prove every word in words {
    u32.wrap(word) < keys.size and word == weight(u32.wrap(word), keys)
  }

  proof permutation_distinct(words, unsorted, word => u32.wrap(word))
  prove unsorted.map(word => u32.wrap(word)) == order
  for i, word in words {
    invariant every k in 0..i { order[k] == u32.wrap(words[k]) }

    order[i] = u32.wrap(word)
  }

  prove words.map(word => u32.wrap(word)) == order
}

// This is a bubble sort, since its branches don't depend on the keys.
inline fn sort_few(edit order: [Position], keys: [u32]) {
  proved require order.all_distinct(at => at), every at in order { at < keys.size }
  claim is_in_order(order, keys) and is_permutation(order, old order)

  for end in reverse 1..order.size {
    invariant every j in end..order.size {
      every i in 0..j { weight(order[i], keys) <= weight(order[j], keys) }
    }

    var last = wide_word(keys[order[0]], order[0])
    spec before = order
    for i in 0..end {
      invariant last == weight(u32.wrap(last), keys)
      invariant is_permutation(order.with_item_at(i, u32.wrap(last)), old order)
      invariant every k in 0..i { weight(order[k], keys) <= last }
      invariant every j in end + 1..order.size { last <= weight(before[j], keys) }

      word = wide_word(keys[order[i + 1]], order[i + 1])
      order[i] = u32.wrap(min(last, word))
      last = max(last, word)
    }

    order[end] = u32.wrap(last)
  }
}

proof fn sorted_pair(
  a: u32,
  b: u32,
  position_bits: Int,
  dropped_bits: Int,
  least: u32,
  keys: [u32],
) {
  require 0 <= position_bits < 32, 0 <= dropped_bits < 32

  spec mask = (u32(1) << position_bits) - 1

  require a <= b, a & mask != b & mask, a & mask < keys.size, b & mask < keys.size
  require least <= keys[a & mask], least <= keys[b & mask]
  require a >> position_bits == (keys[a & mask] - least) >> dropped_bits
  require b >> position_bits == (keys[b & mask] - least) >> dropped_bits

  claim is_sorted_pair(a, b, mask, keys, dropped_bits == 0)

  prove if a ^ b > mask {
    a >> position_bits < b >> position_bits
  } else {
    a >> position_bits == b >> position_bits and a & mask < b & mask
  }
}

// A gap between two sorted words is also one between any that lie on either side of them.
proof fn gap_widens(a: u32, b: u32, c: u32, d: u32, mask: u32) {
  require mask & (mask +% 1) == 0, a <= b <= c <= d
  claim if b ^ c > mask { a ^ d > mask }
  claim if a ^ c > mask and a ^ b <= mask { b ^ d > mask }
}
