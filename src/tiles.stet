// Screens a rectangle against a tile of 16 others at a time, to find those that it may overlap by
// enough. screens.stet has the algebra, and says how a tile differs from a block.
//
// The screen works in F32 and doesn't divide, so it isn't exact. It errs on one side only: it may
// let through a pair that falls just short, but never drops one that reaches the bar. Callers
// decide each pair that gets through with `Rect.overlap`, so rounding here can't change a result.

import ../overlap { Rect, greater, lesser }
import ./order { Position }
import ./screens { Lane, Mask, each_lane, lanes, lanes_where, margin, share_at }

// A rectangle and its quota, which is its area times the bar's share. Two rectangles reach the bar
// when their shared area is at least the sum of their quotas.
pub type QuotaRect { left: F32, top: F32, right: F32, bottom: F32, quota: F32 }

pub type Screen { quota_per_area: F64 }

// Screens for pairs that share some area, and whose overlap is at least `bar`.
pub fn Screen.new(bar: F64) -> Screen {
  // Rounding the width, the height and a quota to F32 costs at most 2^-24 each, which the margin
  // covers five times over. Rounding the product and the sum can't reverse their order.
  Screen { quota_per_area: share_at(bar) * (1.0 - margin) }
}

pub inline fn Screen.with_quota(self, rect: Rect) -> QuotaRect {
  exact = rect.area() * @quota_per_area

  // A subnormal F32 could round up by more than the margin.
  quota = F32(if exact < F64(F32.smallest_normal()) { 0.0 } else { exact })
  QuotaRect { left: rect.left, top: rect.top, right: rect.right, bottom: rect.bottom, quota }
}

// A spare lane is inside out, so it never gets through, and adds nothing to its tile's bounds.
const far = F32.infinity()
const spare = QuotaRect { left: far, top: far, right: -far, bottom: -far, quota: far }

pub type Tile {
  left: [F32; lanes],
  top: [F32; lanes],
  right: [F32; lanes],
  bottom: [F32; lanes],
  quota: [F32; lanes],
  pub readonly ids: [Position; lanes],
}

// The spare lanes' id is never used, and only has to be in range for the proof.
pub fn Tile.empty(id: Position) -> Tile {
  claim every other in result.ids { other == id }

  (high, low) = ([far; lanes], [-far; lanes])
  Tile { left: high, top: high, right: low, bottom: low, quota: high, ids: [id; lanes] }
}

// Puts a rectangle and its id in a spare lane.
pub inline fn Tile.fill_lane(edit self, lane: Lane, rect: QuotaRect, id: Position) {
  claim every k in 0..lanes {
    @ids[k] == if k == lane { id } else { (old @ids)[k] }
  }

  @set_rect(lane, rect)
  @ids[lane] = id
}

// Changes a lane's rectangle, and keeps its id.
pub inline fn Tile.set_rect(edit self, lane: Lane, rect: QuotaRect) {
  claim @ids == old @ids

  @left[lane] = rect.left
  @top[lane] = rect.top
  @right[lane] = rect.right
  @bottom[lane] = rect.bottom
  @quota[lane] = rect.quota
}

pub inline fn Tile.rect_at(self, lane: Lane) -> QuotaRect {
  QuotaRect {
    left: @left[lane],
    top: @top[lane],
    right: @right[lane],
    bottom: @bottom[lane],
    quota: @quota[lane],
  }
}

// Returns a rectangle that covers every lane and has the least of their quotas. So whatever gets
// through with one of the lanes also gets through with it.
pub inline fn Tile.bounds(self) -> QuotaRect {
  var left = @left[0], top = @top[0], right = @right[0], bottom = @bottom[0], quota = @quota[0]
  for k in 1..lanes {
    (left, top) = (lesser(left, @left[k]), lesser(top, @top[k]))
    (right, bottom) = (greater(right, @right[k]), greater(bottom, @bottom[k]))
    quota = lesser(quota, @quota[k])
  }

  QuotaRect { left, top, right, bottom, quota }
}

// Visits the id of each lane that gets through, and makes the lane spare if its visit returns true.
// Says whether any did.
pub inline fn Tile.remove_near(edit self, rect: QuotaRect, is_done: fn(Position) -> Bool) -> Bool {
  claim @ids == old @ids

  var has_changed = false
  each_lane(@lanes_near(rect), lane => {
    if is_done(@ids[lane]) {
      @set_rect(lane, spare)
      has_changed = true
    }
  })

  has_changed
}

// Returns the lanes that get through. Call it from a `simd fn`.
pub inline fn Tile.lanes_near(self, rect: QuotaRect) -> Mask {
  claim result < 1 << lanes

  lanes_where(k => {
    width = lesser(rect.right, @right[k]) - greater(rect.left, @left[k])
    height = lesser(rect.bottom, @bottom[k]) - greater(rect.top, @top[k])
    (width > 0.0) & (height > 0.0) & (width * height >= rect.quota + @quota[k])
  })
}
