// Compares a rectangle with a block of 16 others at a time, in F32. screens.stet has the algebra,
// and says how a block differs from a tile.
//
// Rounding puts the two sides of a comparison off by at most 9 parts in 2^24 between them, which
// the margin covers. A pair that's within the margin is left for `Rect.overlap` to decide.
//
// Call a block's functions from a `simd fn`.

part proofs/blocks

import ../overlap { Detection, Rect, covers, greater, is_usual, is_usual_side, lesser }
import ./choice { nobody }
import ./order { Position, are_below }
import ./screens { Lane, Mask, has_lane, lanes, lanes_where, margin, share_at }

// Within these limits nothing overflows, and the right side of a comparison is never subnormal.
const least_area: F32 = 1e-27
const most_area: F32 = 1e30
const least_share = 1e-9

// A rectangle with this for its area fails every comparison.
pub const no_area = F32.nan()

inline fn area_of(width: F32, height: F32) -> F32 {
  if (width > 0.0) & (height > 0.0) { width * height } else { no_area }
}

inline fn is_misfit(area: F32) -> Bool { (area < least_area) | (area > most_area) }

// A rectangle that's ready to be compared with blocks.
pub data Probe { left: F32, top: F32, right: F32, bottom: F32, area: F32 }

pub inline fn Probe.new(rect: Rect) -> Probe {
  Rect { left, top, right, bottom } = rect
  Probe { left, top, right, bottom, area: (right - left) * (bottom - top) }
}

// Says whether a rectangle is neither too large nor too small to be compared in F32.
pub inline fn Probe.fits(rect: Rect) -> Bool {
  not is_misfit(area_of(rect.right - rect.left, rect.bottom - rect.top))
}

// The shares of two rectangles' summed areas that lie a margin below and above a bar.
pub data Shares { low: F32, high: F32 }

pub fn Shares.new(bar: F64) -> Shares {
  claim if 0.0 <= bar <= 1.0 { is_above(result.high, bar) }

  share = share_at(bar)
  low = if share < least_share { 0.0 } else { share * (1.0 - margin) }
  Shares { low: F32(low), high: F32(greater(share, least_share) * (1.0 + margin)) }
}

pub data Block {
  left: [F32; lanes],
  top: [F32; lanes],
  right: [F32; lanes],
  bottom: [F32; lanes],
  area: [F32; lanes],
}

pub inline fn Block.gather(detections: [Detection], positions: [Position; lanes]) -> Block {
  proved require are_below(positions, detections.size)
  claim result.is_of(positions, detections)

  var left = [F32(0); lanes], top = left, right = left, bottom = left, area = left
  for k in 0..lanes { left[k] = detections[Int(positions[k])].rect.left }
  for k in 0..lanes { top[k] = detections[Int(positions[k])].rect.top }
  for k in 0..lanes { right[k] = detections[Int(positions[k])].rect.right }
  for k in 0..lanes { bottom[k] = detections[Int(positions[k])].rect.bottom }
  for k in 0..lanes { area[k] = area_of(right[k] - left[k], bottom[k] - top[k]) }
  Block { left, top, right, bottom, area }
}

// Says whether any rectangle is too large or too small to be compared in F32.
pub inline fn Block.has_misfit(self) -> Bool { lanes_where(k => is_misfit(@area[k])) != 0 }

pub inline fn Block.probe(self, k: Lane) -> Probe {
  Probe { left: @left[k], top: @top[k], right: @right[k], bottom: @bottom[k], area: @area[k] }
}

// Returns the width and the height that a lane has in common with the probe. Either may be
// negative.
inline fn Block.common_sides(self, k: Lane, probe: Probe) -> (F32, F32) {
  (left, top, right, bottom) = (@left[k], @top[k], @right[k], @bottom[k])
  width = lesser(probe.right, right) - greater(probe.left, left)
  (width, lesser(probe.bottom, bottom) - greater(probe.top, top))
}

// Says whether a lane and the probe have at least `share` of the sum of their areas in common.
pub inline fn Block.shares(self, k: Lane, probe: Probe, share: F32) -> Bool {
  (width, height) = @common_sides(k, probe)
  (width > 0.0) & (width * height >= (probe.area + @area[k]) * share)
}

// Returns the share of the sum of their areas that a lane and the probe have in common. It's
// negative if they're apart, and NaN if the lane has no area.
pub inline fn Block.share(self, k: Lane, probe: Probe) -> F32 {
  (width, height) = @common_sides(k, probe)
  share = width * height / (probe.area + @area[k])
  if width < 0.0 { -1.0 } else { share }
}

// Returns those of the lanes `found` that `keeper`, whose probe this is, does overlap by too much.
pub inline fn Block.confirmed(
  self,
  found: Mask,
  members: [Position],
  keeper: Position,
  probe: Probe,
  high: F32,
  detections: [Detection],
  max_overlap: F64,
) -> Mask {
  proved require @is_of(members, detections), is_above(high, max_overlap)
  proved require keeper < detections.size, probe.is_of(detections[keeper].rect)
  claim result & found == result
  claim every k in 0..lanes {
    if has_lane(result, k) { covers(detections, keeper, members[k], max_overlap) }
  }

  sure = lanes_where(k => @shares(k, probe, high))
  if found & ~sure != 0 {
    return found & exact_duplicates(detections, members, keeper, max_overlap)
  }

  proof passing_is_covering(self, members, probe, keeper, high, detections, max_overlap)

  found
}

// Returns a bit for each member that `keeper` overlaps by too much.
inline fn exact_duplicates(
  detections: [Detection],
  members: [Position],
  keeper: Position,
  max_overlap: F64,
) -> Mask {
  proved require keeper < detections.size,
    members.size <= lanes,
    are_below(members, detections.size)

  claim every k, at in members {
    if has_bit(result, k) { covers(detections, keeper, at, max_overlap) }
  }

  var found: Mask = 0
  for k, at in members {
    found |= u64(Int(detections[keeper].rect.overlap(detections[at].rect) > max_overlap)) << k
  }

  found
}

pub inline fn row_at(numbers: [u32], start: Size) -> [u32; lanes] {
  proved require start + lanes <= numbers.size
  claim every k in 0..lanes { result[k] == numbers[start + k] }

  var row = [u32(0); lanes]
  row.copy_from(numbers[start..start + lanes])
  row
}

// Returns the positions from `start` on. Any that would reach `end` repeat the last one before it.
pub inline fn row_from(start: Size, end: Size) -> [Position; lanes] {
  proved require start < end < 1 << 32
  claim are_below(result, end)

  (first, last_lane) = (u32(start), u32(end - 1 - start))
  var row = [u32(0); lanes]
  for k in 0..lanes { row[k] = first + min(u32(k), last_lane) }
  row
}

// Gathers a block from far apart in a long list, and starts to load the one after the next.
pub inline fn Block.gather_from(
  detections: [Detection],
  positions: [Position],
  start: Size,
) -> Block {
  proved require start + lanes <= positions.size, are_below(positions, detections.size)

  claim result.is_of(positions[start..start + lanes], detections)

  if start + 3 * lanes <= positions.size {
    for k in 2 * lanes..3 * lanes { detections.prefetch(positions[start + k]) }
  }

  Block.gather(detections, row_at(positions, start))
}
