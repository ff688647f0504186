// Finds the rectangles that a given one may overlap by enough, without looking at distant ones.
//
// It's a packed R-tree whose nodes are tiles. A leaf's lanes hold rectangles, and any other tile's
// hold the bounds of up to 16 tiles below it.

import ../overlap { Rect }
import ./order { Position, are_below }
import ./screens { each_lane, lanes }
import ./tiles { QuotaRect, Screen, Tile }
import ./z_order { neighbors_together }

const max_levels = 8  // That's enough for 2^32 rectangles.

pub type Tree {
  pub readonly size: Size,
  screen: Screen,
  // The leaves come first, then each level above them, and the root last.
  tiles: List<Tile>,
  // Where each tile but the root has its bounds, as 16 times the tile above it, plus the lane.
  homes: List<Size>,
  // The number of levels above the leaves.
  height: Size,
  // How far each tile is above the leaves.
  levels: ProofOnly<List<Size>>,
  // The tiles that a search has reached. It's kept here so that searches don't allocate.
  reached: List<Position>,
}
  claim are_linked(@tiles, @levels, @size) and @levels.last() == @height
  claim every home in @homes { home / lanes < @tiles.size }

// A leaf's ids are positions of rectangles, and any other tile's are tiles one level down.
spec fn are_linked(tiles: [Tile], levels: [Size], size: Size) -> Bool {
  levels.size == tiles.size and 0 < tiles.size < 1 << 32 and every at, tile in tiles {
    if levels[at] == 0 {
      are_below(tile.ids, max(size, 1))
    } else {
      every id in tile.ids { id < tiles.size and levels[id] == levels[at] - 1 }
    }
  }
}

// Holds `rects`, to look for overlaps of at least `bar`.
pub simd fn Tree.new(rects: [Rect], bar: F64) -> Tree {
  require rects.size < 1 << 32
  claim result.size == rects.size

  screen = Screen(bar)
  leaf_count = max(rects.size.ceil_div(lanes), 1)
  var tiles = List<Tile>()
  tiles.reserve(leaf_count + leaf_count / (lanes - 1) + max_levels)
  tiles.grow_by(leaf_count, Tile.empty(0))
  spec var levels = range_list(0, leaf_count).map(_ => Size(0))
  for slot, at in neighbors_together(rects) {
    tiles[slot / lanes].fill_lane(slot % lanes, screen.with_quota(rects[at]), at)
  }

  var level_start = 0, height: Size = 0, homes = List<Size>()
  while tiles.size - level_start > 1 {
    invariant level_start + 2 * (tiles.size - level_start) <= 2 * leaf_count + height
    invariant height + (tiles.size - level_start) <= leaf_count
    invariant are_linked(tiles, levels, rects.size)
    invariant every at in level_start..tiles.size { levels[at] == height }

    level_end = tiles.size
    parents = (level_end - level_start).ceil_div(lanes)
    tiles.grow_by(parents, Tile.empty(u32(level_start)))
    spec levels = levels + range_list(0, parents).map(_ => Size(height + 1))
    for slot in 0..level_end - level_start {
      child = level_start + slot
      bounds = tiles[child].bounds()
      tiles[level_end + slot / lanes].fill_lane(slot % lanes, bounds, u32(child))
      homes.push(level_end * lanes + slot)
    }

    level_start = level_end
    height += 1
  }

  Tree { size: rects.size, screen, tiles, homes, height, levels: proof_only(levels), reached: [] }
}

// Visits the position of every rectangle that shares some area with `rect` and overlaps it by at
// least the bar, and maybe of some that fall just short. Each is visited once, in no set order.
// Call it from a `simd fn`.
pub inline fn Tree.each_near(edit self, rect: Rect, visit: fn(Position)) {
  @remove_near(rect, at => {
    visit(at)
    false
  })
}

// Visits the same positions, and takes each out of the tree if its visit returns true. Later
// searches then cost no more for its having been there, however large it was.
pub inline fn Tree.remove_near(edit self, rect: Rect, is_done: fn(Position) -> Bool) {
  if @size == 0 { return }
  sought = @screen.with_quota(rect)
  start = @reach_leaves(sought)
  for i in start..@reached.size {
    leaf = @reached[i]
    if @tiles[leaf].remove_near(sought, is_done) { shrink_bounds(edit @tiles, @homes, leaf) }
  }
}

// Fits the bounds above a leaf to the lanes that it has left.
inline fn shrink_bounds(edit tiles: [Tile], homes: [Size], leaf: Position) {
  proved require leaf < tiles.size, every home in homes { home / lanes < tiles.size }
  claim every at, tile in tiles { tile.ids == (old tiles)[at].ids }

  // Each pass goes up a level, until it reaches the root or bounds that already fit.
  var at = Int(leaf)
  while homes.get(at) is some(home) {
    bounds = tiles[at].bounds()
    at = home / lanes
    if tiles[at].rect_at(home % lanes) == bounds { return }
    tiles[at].set_rect(home % lanes, bounds)
  }
}

// Finds the leaves that the sought rectangle gets through to, and returns where they start in
// `reached`.
inline fn Tree.reach_leaves(edit self, sought: QuotaRect) -> Size {
  claim @size == old @size and result <= @reached.size
  claim are_at(@reached, result, @reached.size, @levels, 0)

  @reached.clear()
  @reached.push(u32(@tiles.size - 1))

  // This goes down a level at a time, and that level's tiles are the ones from `start` on.
  var start: Size = 0
  for depth in 0..@height {
    invariant start <= @reached.size
      and are_at(@reached, start, @reached.size, @levels, @height - depth)

    end = @reached.size
    for i in start..end {
      invariant are_at(@reached, end, @reached.size, @levels, @height - depth - 1)

      tile = @tiles[@reached[i]]
      each_lane(tile.lanes_near(sought), lane => @reached.push(tile.ids[lane]))
    }

    start = end
  }

  start
}

spec fn are_at(reached: [Position], start: Int, end: Int, levels: [Size], level: Int) -> Bool {
  every i in start..end {
    reached.get(i) is some(at) and at < levels.size and levels[at] == level
  }
}
