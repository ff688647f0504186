// Puts rectangles in Z order, so that those which may overlap are close together. This only affects
// the tree's speed, since it finds the same rectangles whatever their order.

import ../overlap { Rect, greater, lesser }
import ./order { Position, are_below, order_by }
import ./shape { usual_shape }

// Screening this many costs less than sorting them.
const few = 64

// A cell gets a finer order of its own if it holds two samples that are this far apart in the
// order.
const crowded = 256

// The order runs through this many bits of cells each way, which cover all the centers. A cell has
// the rectangles' usual shape.
const cell_bits = 14
const last_cell = (1 << cell_bits) - 1

// Returns each position in `rects` once.
pub fn neighbors_together(rects: [Rect]) -> List<Position> {
  require rects.size < 1 << 32
  claim result.size == rects.size and are_below(result, rects.size)

  if rects.size <= few { return List.filled_by(rects.size, at => u32(at)) }
  keys = z_keys(rects)
  var order = order_by(keys, key => key)

  // One stray rectangle far away squeezes all the others into a cell, so look for such cells.
  for sample in crowded..order.size by crowded {
    key = keys[order[sample]]
    if keys[order[sample - crowded]] != key { continue }
    start = start_of_keys_from(order, keys, key)
    end = start_of_keys_from(order, keys, Int(key) + 1)
    is_first_sample = sample - start < 2 * crowded
    if is_first_sample and end - start < order.size {
      crowd = copy order[start..end]

      // allow(may-not-terminate): each level magnifies an axis 255 times, and each has room for 35
      for i, member in neighbors_together(crowd.map(at => rects[at])) {
        order[start + i] = crowd[member]
      }
    }
  }

  order
}

// Returns where the keys of `limit` or more start in the order.
inline fn start_of_keys_from(order: [Position], keys: [u32], limit: Int) -> Size {
  proved require are_below(order, keys.size)
  proved require every j in 0..order.size {
    every i in 0..j { keys[order[i]] <= keys[order[j]] }
  }

  claim result <= order.size and every i, at in order { (keys[at] < limit) == (i < result) }

  order.partition_point(at => keys[at] < limit)
}

// A key has a rectangle's rough size, so that a large one doesn't stretch the bounds of small ones,
// and then its center's place in the Z order. It's worked out in F64, where the distance between
// two centers can't overflow, and nor can the scale unless they're all the same.
simd fn z_keys(rects: [Rect]) -> List<u32> {
  require rects.size < 1 << 32
  claim result.size == rects.size

  var left = F64.infinity(), top = F64.infinity(), right = -F64.infinity(), bottom = -F64.infinity()
  for rect in rects {
    (x, y) = center(rect)
    (left, top) = (lesser(left, x), lesser(top, y))
    (right, bottom) = (greater(right, x), greater(bottom, y))
  }

  shape = usual_shape(rects)
  x_scale = last_cell / greater(right - left, (bottom - top) * shape)
  y_scale = x_scale * shape

  // A short list only needs 18 bits of the key, and then gets the faster sort.
  dropped_bits = if rects.size < 1 << 14 { 12 } else { 0 }
  rects.map(rect => {
    (x, y) = center(rect)
    place = (spread_bits(cell((y - top) * y_scale)) << 1) | spread_bits(cell((x - left) * x_scale))
    size = greater(rect.width() * x_scale, rect.height() * y_scale)
    size_class = u32(Int(size >= 16) + Int(size >= 128) + Int(size >= 1024))
    ((size_class << (2 * cell_bits)) | place) >> dropped_bits
  })
}

inline fn center(rect: Rect) -> (F64, F64) {
  ((F64(rect.left) + F64(rect.right)) / 2, (F64(rect.top) + F64(rect.bottom)) / 2)
}

inline fn cell(position: F64) -> u32 { u32(position.to_int_clamped(0, last_cell)) }

// Moves each of the low 16 bits to twice its position.
inline fn spread_bits(bits: u32) -> u32 {
  var spread = (bits | (bits <<% 8)) & 0x00ff_00ff
  spread = (spread | (spread <<% 4)) & 0x0f0f_0f0f
  spread = (spread | (spread <<% 2)) & 0x3333_3333
  (spread | (spread <<% 1)) & 0x5555_5555
}
