// Finds the rectangles that a given one may overlap by enough, without looking at distant ones.
//
// It's a packed R-tree whose nodes are tiles. A leaf's lanes hold rectangles, and any other tile's
// hold the bounds of up to 16 tiles below it.

import ../overlap { Rect }
import ./curve { neighbors_together }
import ./order { Position }
import ./tiles { Screen, Tile, lanes }

const max_levels = 8  // That's enough for 2^32 rectangles.

pub type Tree {
  screen: Screen,
  // The leaves come first, then each level above them, and the root last.
  tiles: List<Tile>,
  // The number of levels above the leaves.
  height: Size,
  // The tiles that a search has reached. It's kept here so that searches don't allocate.
  reached: List<Position>,
}

// Holds `rects`, to look for overlaps of at least `bar`.
pub simd fn Tree.new(rects: [Rect], bar: F64) -> Tree {
  screen = Screen(bar)
  leaf_count = max(rects.size.ceil_div(lanes), 1)
  var tiles = List<Tile>()
  tiles.reserve(leaf_count + leaf_count / (lanes - 1) + max_levels)
  tiles.grow_by(leaf_count, Tile.empty())
  for slot, at in neighbors_together(rects) {
    tiles[slot / lanes].put(slot % lanes, screen.probe(rects[at]), at)
  }

  var level_start = 0, height: Size = 0
  while tiles.size - level_start > 1 {
    level_end = tiles.size
    tiles.grow_by((level_end - level_start).ceil_div(lanes), Tile.empty())
    for slot in 0..level_end - level_start {
      child = level_start + slot
      bounds = tiles[child].bounds()
      tiles[level_end + slot / lanes].put(slot % lanes, bounds, u32(child))
    }

    level_start = level_end
    height += 1
  }

  Tree { screen, tiles, height, reached: [] }
}

// Visits the position of every rectangle that shares some area with `rect` and overlaps it by at
// least the bar, and maybe of some that fall just short. Each is visited once, in no set order.
// Call it from a `simd fn`.
pub inline fn Tree.each_near(edit self, rect: Rect, visit: fn(Position)) {
  probe = @screen.probe(rect)
  @reached.clear()
  @reached.push(u32(@tiles.size - 1))

  // This goes down a level at a time, and that level's tiles are the ones from `start` on.
  var start: Size = 0
  for _ in 0..@height {
    end = @reached.size
    for i in start..end {
      invariant end <= @reached.size

      @tiles[@reached[i]].each_near(probe, child => @reached.push(child))
    }

    start = end
  }

  for at in @reached[start..] { @tiles[at].each_near(probe, visit) }
}
