// Finds the rectangles that a given one may overlap by enough, without looking at distant ones.
//
// It's a packed R-tree whose nodes are tiles. A leaf's lanes hold rectangles, and any other tile's
// hold the bounds of up to 16 tiles below it.

import ../overlap { Rect, greater, lesser }
import ./order { Position, order_by }
import ./tiles { Screen, Tile, lanes }

const max_levels = 8  // That's enough for 2^32 rectangles.

pub type Tree {
  screen: Screen,
  // The leaves come first, then each level above them, and the root last.
  tiles: List<Tile>,
  leaf_count: Size,
  // The tiles that a search has yet to screen. It's kept here so that searches don't allocate.
  pending: List<Position>,
}

// Holds `rects`, to look for overlaps of at least `bar`.
pub simd fn Tree.new(rects: [Rect], bar: F64) -> Tree {
  screen = Screen(bar)
  leaf_count = max(rects.size.ceil_div(lanes), 1)
  var tiles = List<Tile>()
  tiles.reserve(leaf_count + leaf_count / (lanes - 1) + max_levels)
  tiles.grow_by(leaf_count, Tile.empty())
  for slot, at in neighbors_together(rects) {
    tiles[slot / lanes].put(slot % lanes, screen.probe(rects[at]), at)
  }

  var level_start = 0
  while tiles.size - level_start > 1 {
    level_end = tiles.size
    tiles.grow_by((level_end - level_start).ceil_div(lanes), Tile.empty())
    for slot in 0..level_end - level_start {
      child = level_start + slot
      bounds = tiles[child].bounds()
      tiles[level_end + slot / lanes].put(slot % lanes, bounds, u32(child))
    }

    level_start = level_end
  }

  Tree { screen, tiles, leaf_count, pending: [] }
}

// Visits the position of every rectangle that shares some area with `rect` and overlaps it by at
// least the bar, and maybe of some that fall just short. Each is visited once, in no set order.
// Call it from a `simd fn`.
pub inline fn Tree.each_near(edit self, rect: Rect, visit: fn(Position)) {
  probe = @screen.probe(rect)
  @pending.push(u32(@tiles.size - 1))
  while @pending.pop() is some(at) {
    if at < @leaf_count {
      @tiles[at].each_near(probe, visit)
    } else {
      @tiles[at].each_near(probe, child => @pending.push(child))
    }
  }
}

// The Z curve runs through a square of this many bits each way, which covers all the rectangles.
const cell_bits = 14
const last_cell = (1 << cell_bits) - 1

// Orders rectangles by their rough size, so that a large one doesn't stretch the bounds of small
// ones, and then along a Z curve. This only affects speed, since any order finds the same ones.
inline fn neighbors_together(rects: [Rect]) -> List<Position> {
  // Screening a few leaves costs less than sorting them.
  if rects.size <= 4 * lanes { return List.filled_by(rects.size, at => u32(at)) }

  var low = F32.infinity(), high = -F32.infinity()
  for rect in rects {
    low = lesser(low, lesser(rect.left, rect.top))
    high = greater(high, greater(rect.right, rect.bottom))
  }

  scale = last_cell / (high - low)

  // A short list only needs 18 bits of the key, and then gets the faster sort.
  dropped_bits = if rects.size < 1 << 14 { 12 } else { 0 }
  order_by(rects, rect => {
    size = cell(greater(rect.right - rect.left, rect.bottom - rect.top) * scale)
    x = cell(((rect.left + rect.right) * 0.5 - low) * scale)
    y = cell(((rect.top + rect.bottom) * 0.5 - low) * scale)
    size_class = u32(Int(size >= 16) + Int(size >= 128) + Int(size >= 1024))
    key = (size_class << (2 * cell_bits)) | (spread_bits(y) << 1) | spread_bits(x)
    key >> dropped_bits
  })
}

inline fn cell(position: F32) -> u32 { u32(position.to_int_clamped(0, last_cell)) }

// Moves each of the low 16 bits to twice its position.
inline fn spread_bits(bits: u32) -> u32 {
  var spread = (bits | (bits <<% 8)) & 0x00ff_00ff
  spread = (spread | (spread <<% 4)) & 0x0f0f_0f0f
  spread = (spread | (spread <<% 2)) & 0x3333_3333
  (spread | (spread <<% 1)) & 0x5555_5555
}
