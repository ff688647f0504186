// Screens a rectangle against 16 others at a time, to find those that it may overlap by enough.
//
// The screen works in F32 and doesn't divide, so it isn't exact. It errs on one side only: it may
// let through a pair that falls just short, but never drops one that reaches the bar. Callers
// decide each pair that gets through with `Rect.overlap`, so rounding here can't change a result.

import masks
import ../overlap { Rect, greater, lesser }
import ./order { Position }

pub const lanes = 16

// A rectangle that's ready to be screened. Two rectangles reach the bar when their shared area is
// at least the sum of their quotas, because shared / (a + b - shared) >= bar is the same as
// shared >= (a + b) * bar / (1 + bar).
pub type Probe { left: F32, top: F32, right: F32, bottom: F32, quota: F32 }

pub type Screen { quota_per_area: F64 }

// Screens for pairs that share some area, and whose overlap is at least `bar`.
pub fn Screen.new(bar: F64) -> Screen {
  // Rounding the width, the height and a quota to F32 costs at most 2^-24 each, which this covers
  // five times over. Rounding the product and the sum can't reverse their order.
  margin = 1.0 - 1.0 / F64(1 << 20)
  Screen { quota_per_area: bar / (1.0 + bar) * margin }
}

pub inline fn Screen.probe(self, rect: Rect) -> Probe {
  exact = rect.area() * @quota_per_area

  // A subnormal F32 could round up by more than the margin.
  quota = F32(if exact < F64(F32.smallest_normal()) { 0.0 } else { exact })
  Probe { left: rect.left, top: rect.top, right: rect.right, bottom: rect.bottom, quota }
}

// A spare lane is inside out, so it never gets through, and adds nothing to its tile's bounds.
const far = F32.infinity()
const spare = Probe { left: far, top: far, right: -far, bottom: -far, quota: far }

pub type Tile {
  left: [F32; lanes],
  top: [F32; lanes],
  right: [F32; lanes],
  bottom: [F32; lanes],
  quota: [F32; lanes],
  pub readonly ids: [Position; lanes],
}

// The spare lanes' id is never used, and only has to be in range for the proof.
pub fn Tile.empty(id: Position) -> Tile {
  claim every other in result.ids { other == id }

  (high, low) = ([far; lanes], [-far; lanes])
  Tile { left: high, top: high, right: low, bottom: low, quota: high, ids: [id; lanes] }
}

pub inline fn Tile.put(edit self, lane: Size, probe: Probe, id: Position) {
  require lane < lanes
  claim every k in 0..lanes {
    @ids[k] == if k == lane { id } else { (old @ids)[k] }
  }

  @set(lane, probe)
  @ids[lane] = id
}

pub inline fn Tile.set(edit self, lane: Size, probe: Probe) {
  require lane < lanes
  claim @ids == old @ids

  @left[lane] = probe.left
  @top[lane] = probe.top
  @right[lane] = probe.right
  @bottom[lane] = probe.bottom
  @quota[lane] = probe.quota
}

pub inline fn Tile.has(self, lane: Size, probe: Probe) -> Bool {
  require lane < lanes

  probe == Probe {
    left: @left[lane],
    top: @top[lane],
    right: @right[lane],
    bottom: @bottom[lane],
    quota: @quota[lane],
  }
}

// Returns a probe that covers every lane and has the least of their quotas. So whatever gets
// through with one of the lanes also gets through with it.
pub inline fn Tile.bounds(self) -> Probe {
  var left = @left[0], top = @top[0], right = @right[0], bottom = @bottom[0], quota = @quota[0]
  for k in 1..lanes {
    (left, top) = (lesser(left, @left[k]), lesser(top, @top[k]))
    (right, bottom) = (greater(right, @right[k]), greater(bottom, @bottom[k]))
    quota = lesser(quota, @quota[k])
  }

  Probe { left, top, right, bottom, quota }
}

// Visits the id of each lane that gets through. Call it from a `simd fn`.
pub inline fn Tile.each_near(self, probe: Probe, visit: fn(Position)) {
  var passed = @lanes_near(probe)
  while passed != 0 {
    visit(@ids[masks.first_set_bit(passed)])
    passed = masks.clear_first_set_bit(passed)
  }
}

// Visits the same ids, and makes a lane spare if its visit returns true. Says whether any did.
pub inline fn Tile.remove_near(edit self, probe: Probe, is_done: fn(Position) -> Bool) -> Bool {
  claim @ids == old @ids

  var passed = @lanes_near(probe), has_changed = false
  while passed != 0 {
    lane = masks.first_set_bit(passed)
    if is_done(@ids[lane]) {
      @set(lane, spare)
      has_changed = true
    }

    passed = masks.clear_first_set_bit(passed)
  }

  has_changed
}

inline fn Tile.lanes_near(self, probe: Probe) -> u64 {
  claim result < 1 << lanes

  u64(masks.bitmask_x16(k => {
    width = lesser(probe.right, @right[k]) - greater(probe.left, @left[k])
    height = lesser(probe.bottom, @bottom[k]) - greater(probe.top, @top[k])
    (width > 0.0) & (height > 0.0) & (width * height >= probe.quota + @quota[k])
  }))
}
