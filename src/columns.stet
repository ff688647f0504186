// Compares a rectangle with a tile of 16 others at a time, in F32 and without dividing.
//
// An overlap reaches a bar when shared / (a + b - shared) >= bar, which is the same as
// shared >= (a + b) * bar / (1 + bar). Rounding puts the two sides off by at most 9 parts in 2^24
// between them, so each comparison has a margin of 16 parts. A pair that's within the margin is
// left for `Rect.overlap` to decide, and so rounding here can't change a result.

import masks
import ../overlap { Rect, greater, lesser }

pub const lanes = 16

// Has a bit for each lane of a tile.
pub type Mask = u64

const margin = 1.0 / F64(1 << 20)

// Within these limits nothing overflows, and the right side of a comparison is never subnormal.
const least_area: F32 = 1e-27
const most_area: F32 = 1e30
const least_share = 1e-9

// A slot with either of these for its area fails every comparison.
const vacant = F32.infinity()
const no_area = F32.nan()

// Holds rectangles in numbered slots, with a list for each edge. A tile can start at any slot,
// since there's a tile's worth with no area at the end.
pub type Columns {
  left: List<F32>,
  top: List<F32>,
  right: List<F32>,
  bottom: List<F32>,
  area: List<F32>,
}
  where top.size == left.size
    and right.size == left.size
    and bottom.size == left.size
    and area.size == left.size

// Call `put` for each slot, and then `measure`.
pub inline fn Columns.new(slots: Size) -> Columns {
  size = slots + lanes
  Columns {
    left: List.filled(size, F32(0)),
    top: List.filled(size, F32(0)),
    right: List.filled(size, F32(0)),
    bottom: List.filled(size, F32(0)),
    area: List.filled(size, F32(0)),
  }
}

pub inline fn Columns.put(edit self, slot: Size, rect: Rect) {
  @left[slot] = rect.left
  @top[slot] = rect.top
  @right[slot] = rect.right
  @bottom[slot] = rect.bottom
}

// Works out the areas. Returns false if any is too large or
// too small to be compared in F32. Call it from a `simd fn`.
pub inline fn Columns.measure(edit self) -> Bool {
  var misfits: u32 = 0
  for slot in 0..@area.size {
    area = area_of(@right[slot] - @left[slot], @bottom[slot] - @top[slot])
    misfits |= if is_misfit(area) { 1 } else { 0 }
    @area[slot] = area
  }

  misfits == 0
}

inline fn area_of(width: F32, height: F32) -> F32 {
  if (width > 0.0) & (height > 0.0) { width * height } else { no_area }
}

inline fn is_misfit(area: F32) -> Bool { (area < least_area) | (area > most_area) }

// Returns the greatest width and the greatest height. Call it from a `simd fn`.
pub inline fn Columns.largest_sides(self) -> (F32, F32) {
  // A float that isn't negative sorts as its bits do, and a loop over integers is vectorized.
  var width: u32 = 0, height: u32 = 0
  for slot in 0..@area.size {
    width = max(width, (@right[slot] - @left[slot]).abs().bits())
    height = max(height, (@bottom[slot] - @top[slot]).abs().bits())
  }

  (F32.from_bits(width), F32.from_bits(height))
}

pub inline fn Columns.is_vacant(self, slot: Size) -> Bool { @area[slot] >= vacant }

pub inline fn Columns.can_overlap(self, slot: Size) -> Bool { @area[slot] < vacant }

pub inline fn Columns.vacate(edit self, slot: Size) { @area[slot] = vacant }

pub inline fn Columns.vacate_lanes(edit self, start: Size, chosen: Mask) {
  edit areas = @area[start..start + lanes]
  bits = u32.wrap(chosen)
  var row = [F32(0); lanes]
  for k in 0..lanes { row[k] = areas[k] }
  for k in 0..lanes {
    row[k] = if bits & (u32(1) << k) != 0 { vacant } else { row[k] }
  }

  for k in 0..lanes { areas[k] = row[k] }
}

pub inline fn Columns.rect(self, slot: Size) -> Rect {
  Rect { left: @left[slot], top: @top[slot], right: @right[slot], bottom: @bottom[slot] }
}

// A rectangle that's ready to be compared with tiles.
pub data Probe { left: F32, top: F32, right: F32, bottom: F32, area: F32 }

// Returns none if the rectangle is too large or too small to be compared in F32.
pub inline fn Probe.of(rect: Rect) -> Probe? {
  area = area_of(rect.right - rect.left, rect.bottom - rect.top)
  if is_misfit(area) { return none }
  Probe { left: rect.left, top: rect.top, right: rect.right, bottom: rect.bottom, area }
}

pub inline fn Columns.probe(self, slot: Size) -> Probe {
  Probe {
    left: @left[slot],
    top: @top[slot],
    right: @right[slot],
    bottom: @bottom[slot],
    area: @area[slot],
  }
}

// The shares of two rectangles' summed areas that lie a margin below and above a bar.
pub data Shares { low: F32, high: F32 }

pub fn Shares.new(bar: F64) -> Shares {
  share = bar / (1.0 + bar)
  low = if share < least_share { 0.0 } else { share * (1.0 - margin) }
  Shares { low: F32(low), high: F32(greater(share, least_share) * (1.0 + margin)) }
}

// Returns the lanes of the tile at `start` that share at least `share` of the sum of their area
// and the probe's. Call it from a `simd fn`.
pub inline fn Columns.sharing(self, start: Size, probe: Probe, share: F32) -> Mask {
  @sharing_by_lane(start, probe, [share; lanes])
}

pub inline fn Columns.sharing_by_lane(
  self,
  start: Size,
  probe: Probe,
  shares: [F32; lanes],
) -> Mask {
  require start + lanes <= @left.size

  u64(masks.bitmask_x16(k => {
    width = lesser(probe.right, @right[start + k]) - greater(probe.left, @left[start + k])
    height = lesser(probe.bottom, @bottom[start + k]) - greater(probe.top, @top[start + k])
    (width > 0.0) & (width * height >= (probe.area + @area[start + k]) * shares[k])
  }))
}

// Returns a mask of a tile's first lanes, which is all of them if `count` is 16 or more.
pub inline fn first_lanes(count: Size) -> Mask { (u64(1) << min(count, lanes)) - 1 }
