// What the two screens share. Each compares a rectangle with 16 others at once, in F32, and leaves
// whatever F32 can't tell to `Rect.overlap`, so that its rounding can't change a result.
//
// - A block (blocks.stet) keeps each rectangle's area. So it serves for any bar, can rank pairs,
//   and decides nearly all of them by itself. But it refuses sizes that F32 can't multiply.
// - A tile (tiles.stet) keeps each rectangle's quota for one bar, which was worked out in F64. So
//   it takes any size, and one lane can stand for a whole tile below it in a tree. But it only
//   rules pairs out.

import masks

pub const lanes = 16

pub type Lane = masks.Lane16

// Has a bit for each lane.
pub type Mask = u64

// This is 16 parts in 2^24. Each screen says how many of those its rounding can use up.
pub const margin = 1.0 / F64(1 << 20)

// Returns the share of the sum of their areas that two rectangles have in common when their overlap
// is at the bar. It spares a division for each pair, because shared / (a + b - shared) >= bar is
// the same as shared >= (a + b) * bar / (1 + bar).
pub inline fn share_at(bar: F64) -> F64 { bar / (1.0 + bar) }

pub inline fn lanes_where(is_wanted: fn(Lane) -> Bool) -> Mask { u64(masks.bitmask_x16(is_wanted)) }

pub inline fn has_lane(mask: Mask, k: Lane) -> Bool { u32.wrap(mask) & (u32(1) << k) != 0 }

// Returns a mask of the first lanes, which is all of them if `count` is 16 or more.
pub inline fn first_lanes(count: Size) -> Mask { (u64(1) << min(count, lanes)) - 1 }

pub inline fn each_lane(mask: Mask, visit: fn(Lane)) {
  proved require mask < 1 << lanes

  var rest = mask
  while rest != 0 {
    visit(masks.first_set_bit(rest))
    rest = masks.clear_first_set_bit(rest)
  }
}
