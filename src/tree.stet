// Finds the rectangles that a given one may overlap by enough, without looking at distant ones.
//
// It's a packed R-tree whose nodes are tiles. A leaf's lanes hold rectangles, and any other tile's
// hold the bounds of up to 16 tiles below it.

import ../overlap { Rect }
import ./curve { neighbors_together }
import ./order { Position }
import ./tiles { Screen, Tile, lanes }

const max_levels = 8  // That's enough for 2^32 rectangles.

pub type Tree {
  screen: Screen,
  // The leaves come first, then each level above them, and the root last.
  tiles: List<Tile>,
  leaf_count: Size,
  // The tiles that a search has yet to screen. It's kept here so that searches don't allocate.
  pending: List<Position>,
}

// Holds `rects`, to look for overlaps of at least `bar`.
pub simd fn Tree.new(rects: [Rect], bar: F64) -> Tree {
  screen = Screen(bar)
  leaf_count = max(rects.size.ceil_div(lanes), 1)
  var tiles = List<Tile>()
  tiles.reserve(leaf_count + leaf_count / (lanes - 1) + max_levels)
  tiles.grow_by(leaf_count, Tile.empty())
  for slot, at in neighbors_together(rects) {
    tiles[slot / lanes].put(slot % lanes, screen.probe(rects[at]), at)
  }

  var level_start = 0
  while tiles.size - level_start > 1 {
    level_end = tiles.size
    tiles.grow_by((level_end - level_start).ceil_div(lanes), Tile.empty())
    for slot in 0..level_end - level_start {
      child = level_start + slot
      bounds = tiles[child].bounds()
      tiles[level_end + slot / lanes].put(slot % lanes, bounds, u32(child))
    }

    level_start = level_end
  }

  Tree { screen, tiles, leaf_count, pending: [] }
}

// Visits the position of every rectangle that shares some area with `rect` and overlaps it by at
// least the bar, and maybe of some that fall just short. Each is visited once, in no set order.
// Call it from a `simd fn`.
pub inline fn Tree.each_near(edit self, rect: Rect, visit: fn(Position)) {
  probe = @screen.probe(rect)
  @pending.push(u32(@tiles.size - 1))
  while @pending.pop() is some(at) {
    if at < @leaf_count {
      @tiles[at].each_near(probe, visit)
    } else {
      @tiles[at].each_near(probe, child => @pending.push(child))
    }
  }
}
