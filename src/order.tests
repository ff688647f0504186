fn plain_order(keys: [u32]) -> List<Position> {
  List.filled_by(keys.size, at => u32(at)).sorted_by(at => keys[at])
}

test "positions go by key, and ties by position" (keys: List<u32>, shift: u8) {
  shifted = keys.map(key => key >> (shift % 32))
  expect order_by(shifted, key => key) == plain_order(shifted)
}

test "keys that only just leave room for a position, or only just don't" {
  largest = u32(0xffff_ffff) >> each(0..12)
  keys = List.filled_by(each(1, 2, 255, 256, 257), at => largest - u32(at * 7 % 5))
  expect order_by(keys, key => key) == plain_order(keys)
}

test "keys that only differ in the bits that a narrow word drops" {
  (count, run) = (each(33, 34, 100, 600), each(1, 2, 3, 9, 50))
  keys = List.filled_by(count, at => u32(at * 37 % count / run) * 0x60_0000 + u32(at * 5 % 7))
  expect order_by(keys + [0xffff_ffff], key => key) == plain_order(keys + [0xffff_ffff])
}
