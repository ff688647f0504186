// Screens a rectangle against 16 others at a time, to find those that it may overlap by enough.
//
// The screen works in F32 and doesn't divide, so it isn't exact. It errs on one side only: it may
// let through a pair that falls just short, but never drops one that reaches the bar. Callers
// decide each pair that gets through with `Rect.overlap`, so rounding here can't change a result.

import masks
import ../overlap { Rect, greater, lesser }

const lanes = 16

// A rectangle that's ready to be screened. Two rectangles reach the bar when their shared area is
// at least the sum of their quotas, because shared / (a + b - shared) >= bar is the same as
// shared >= (a + b) * bar / (1 + bar).
pub type Probe { rect: Rect, quota: F32 }

pub type Screen { quota_per_area: F64 }

// Screens for pairs that share some area, and whose overlap is at least `bar`.
pub fn Screen.new(bar: F64) -> Screen {
  // Rounding the width, the height and a quota to F32 costs at most 2^-24 each, which this covers
  // five times over. Rounding the product and the sum can't reverse their order.
  margin = 1.0 - 1.0 / F64(1 << 20)
  Screen { quota_per_area: bar / (1.0 + bar) * margin }
}

pub inline fn Screen.probe(self, rect: Rect) -> Probe {
  quota = rect.area() * @quota_per_area

  // A subnormal F32 could round up by more than the margin.
  Probe { rect, quota: if quota < F64(F32.smallest_normal()) { 0.0 } else { F32(quota) } }
}

// Spare lanes hold rectangles with no area, which never get through.
type Tile {
  left: [F32; lanes] = [F32(0); lanes],
  top: [F32; lanes] = [F32(0); lanes],
  right: [F32; lanes] = [F32(0); lanes],
  bottom: [F32; lanes] = [F32(0); lanes],
  quota: [F32; lanes] = [F32(0); lanes],
  ids: [Size; lanes] = [0; lanes],
}

// Returns a bit for each lane that gets through.
inline fn Tile.screen(self, probe: Probe) -> u16 {
  rect = probe.rect
  masks.bitmask_x16(k => {
    width = lesser(rect.right, @right[k]) - greater(rect.left, @left[k])
    height = lesser(rect.bottom, @bottom[k]) - greater(rect.top, @top[k])
    (width > 0.0) & (height > 0.0) & (width * height >= probe.quota + @quota[k])
  })
}

// A growing list of rectangles, each with an id that the caller chooses.
pub type Tiles { tiles: List<Tile> = [], size: Size = 0 }

pub fn Tiles.new() -> Tiles { Tiles {} }

pub fn Tiles.add(edit self, probe: Probe, id: Size) {
  lane = @size % lanes
  if lane == 0 { @tiles.push(Tile {}) }
  edit tile = @tiles[@size / lanes]
  tile.left[lane] = probe.rect.left
  tile.top[lane] = probe.rect.top
  tile.right[lane] = probe.rect.right
  tile.bottom[lane] = probe.rect.bottom
  tile.quota[lane] = probe.quota
  tile.ids[lane] = id
  @size += 1
}

// Visits the id of each rectangle that gets through. Call it from a `simd fn`.
pub inline fn Tiles.each_near(self, probe: Probe, visit: fn(Size)) {
  for tile in @tiles {
    var passed = u64(tile.screen(probe))
    while passed != 0 {
      visit(tile.ids[masks.first_set_bit(passed)])
      passed = masks.clear_first_set_bit(passed)
    }
  }
}
