// Shows that the margin covers F32's rounding: a pair that passes at the high share really overlaps
// by more than the bar. Each step allows one rounding 6e-8, which is just over 2^-24.

part of blocks

// The share is far enough above the bar's.
pub spec fn is_above(share: F32, bar: F64) -> Bool {
  0.0 <= bar <= 1.0
    and 0.9e-9 <= F64(share) <= 0.6
    and F64(share) >= bar / (1.0 + bar) * 1.000_000_85
}

// The probe has the rectangle's edges, and either its area or none.
pub spec fn Probe.is_of(self, rect: Rect) -> Bool {
  identical((@left, @top, @right, @bottom), (rect.left, rect.top, rect.right, rect.bottom))
    and (@area.is_nan() or identical(@area, (rect.right - rect.left) * (rect.bottom - rect.top)))
}

// Each lane is its member's, and has no area unless that has.
pub spec fn Block.is_of(self, members: [Position], detections: [Detection]) -> Bool {
  members.size == lanes and every k in 0..lanes {
    detections.get(members[k]) is some(detection) and @probe(k).is_lane_of(detection.rect)
  }
}

spec fn Probe.is_lane_of(self, rect: Rect) -> Bool {
  @is_of(rect)
    and (@area.is_nan() or (rect.right - rect.left > 0.0 and rect.bottom - rect.top > 0.0))
}

pub proof fn passing_is_covering(
  block: Block,
  members: [Position],
  probe: Probe,
  keeper: Position,
  share: F32,
  detections: [Detection],
  bar: F64,
) {
  require block.is_of(members, detections), is_above(share, bar)
  require keeper < detections.size, probe.is_of(detections[keeper].rect)
  claim every k in 0..lanes {
    if block.shares(k, probe, share) { covers(detections, keeper, members[k], bar) }
  }

  prove every k in 0..lanes {
    if block.shares(k, probe, share) { covers(detections, keeper, members[k], bar) }
  } by {
    spec (member, kept) = (detections[members[k]].rect, detections[keeper].rect)
    if is_usual(member) and is_usual(kept) {
      passing_is_overlapping(block.probe(k), probe, member, kept, share, bar)
    }
  }
}

// Each member that has an owner is covered by it.
pub spec fn are_covered(
  members: [Position],
  owners: [Position],
  detections: [Detection],
  bar: F64,
) -> Bool {
  members.size == owners.size and every k, owner in owners {
    owner == nobody or covers(detections, owner, members[k], bar)
  }
}

spec fn passes(lane: Probe, probe: Probe, share: F32) -> Bool {
  width = lesser(probe.right, lane.right) - greater(probe.left, lane.left)
  height = lesser(probe.bottom, lane.bottom) - greater(probe.top, lane.top)
  width > 0.0 and width * height >= (probe.area + lane.area) * share
}

spec fn is_near(rough: F32, exact: F64) -> Bool {
  1e-32 <= exact <= 3e9 and exact * 0.999_999_94 <= F64(rough) <= exact * 1.000_000_06
}

proof fn side_is_near(low: F32, high: F32) {
  require -1e9 <= low <= 1e9, -1e9 <= high <= 1e9, high - low >= 1e-31
  claim is_near(high - low, F64(high) - F64(low))
}

proof fn area_is_near(width: F32, height: F32, exact_width: F64, exact_height: F64) {
  require is_near(width, exact_width), is_near(height, exact_height), width * height >= 1e-22
  claim F64(width * height) <= exact_width * exact_height * 1.000_000_19
  claim F64(width * height) >= exact_width * exact_height * 0.999_999_81
}

// The quota is the right side of the comparison: the share of the two areas' sum.
proof fn quota_is_near(a: F32, b: F32, exact_a: F64, exact_b: F64, share: F32) {
  require 1e-13 <= exact_a <= 1e19, 1e-13 <= exact_b <= 1e19, 0.9e-9 <= F64(share) <= 0.6
  require exact_a * 0.999_999_81 <= F64(a) <= 2e19, exact_b * 0.999_999_81 <= F64(b) <= 2e19
  claim F64((a + b) * share) >= (exact_a + exact_b) * F64(share) * 0.999_999_68
  claim (a + b) * share >= 1e-22
}

// shared >= sum * bar / (1 + bar) is the same as shared / (sum - shared) >= bar, and what's left of
// the margin covers the rounding in F64.
proof fn share_is_overlap(shared: F64, sum: F64, share: F64, bar: F64) {
  require 1e-23 <= shared <= 1e19, 1e-13 <= sum <= 2e19, shared <= sum * 0.6
  require 0.0 <= bar <= 1.0, 0.9e-9 <= share <= 0.6, share >= bar / (1.0 + bar) * 1.000_000_85
  require shared >= sum * share * 0.999_999_4
  claim shared / (sum - shared) > bar

  if bar >= 1e-43 { prove shared >= sum * (bar / (1.0 + bar)) * 1.000_000_2 }
}

// Both rectangles' sides in one direction, and the part that they have in common.
proof fn common_side(a_low: F32, a_high: F32, b_low: F32, b_high: F32) {
  require is_usual_side(a_low, a_high), is_usual_side(b_low, b_high)

  spec (low, high) = (greater(a_low, b_low), lesser(a_high, b_high))
  claim -3e9 <= high - low <= 3e9
  claim if high - low > 0.0 { a_high - a_low >= 1e-6 and b_high - b_low >= 1e-6 }
  claim if high - low >= 1e-31 { F64(high) - F64(low) <= (F64(a_high) - F64(a_low)) * 1.01 }
  claim if high - low >= 1e-31 { F64(high) - F64(low) <= (F64(b_high) - F64(b_low)) * 1.01 }

  if high - low >= 1e-31 {
    is_narrower(low, high, a_low, a_high)
    is_narrower(low, high, b_low, b_high)
  }
}

proof fn is_narrower(low: F32, high: F32, outer_low: F32, outer_high: F32) {
  require -1e9 <= outer_low <= low <= 1e9, -1e9 <= high <= outer_high <= 1e9, high - low >= 1e-31
  claim F64(high) - F64(low) <= (F64(outer_high) - F64(outer_low)) * 1.01

  side_is_near(outer_low, outer_high)
}

proof fn is_about_half(shared: F64, a: F64, b: F64) {
  require 1e-13 <= a <= 1e19, 1e-13 <= b <= 1e19, 0.0 <= shared <= a * 1.1, shared <= b * 1.1
  claim shared <= (a + b) * 0.6
}

proof fn has_sides(width: F32, height: F32) {
  require 0.0 < width <= 3e9, -3e9 <= height <= 3e9, width * height >= 8e-22
  claim width >= 1e-31 and height >= 1e-31
}

proof fn passing_is_overlapping(
  lane: Probe,
  probe: Probe,
  member: Rect,
  keeper: Rect,
  share: F32,
  bar: F64,
) {
  require lane.is_of(member), probe.is_of(keeper), is_usual(member), is_usual(keeper)
  require lane.area.is_nan()
    or (member.right - member.left > 0.0 and member.bottom - member.top > 0.0)
  require is_above(share, bar), passes(lane, probe, share)
  claim keeper.overlap(member) > bar

  spec (left, right) = (greater(keeper.left, member.left), lesser(keeper.right, member.right))
  spec (top, bottom) = (greater(keeper.top, member.top), lesser(keeper.bottom, member.bottom))
  spec (width, height) = (right - left, bottom - top)
  spec (exact_width, exact_height) = (F64(right) - F64(left), F64(bottom) - F64(top))
  common_side(keeper.left, keeper.right, member.left, member.right)
  common_side(keeper.top, keeper.bottom, member.top, member.bottom)
  prove not lane.area.is_nan() and not probe.area.is_nan()
  rect_is_near(member)
  prove 0.0 <= probe.area <= 1e19
  quota_is_positive(probe.area, lane.area, share)
  prove width > 0.0 and width * height >= (probe.area + lane.area) * share
  prove width * height >= 8e-22
  has_sides(width, height)
  rect_is_near(keeper)
  side_is_near(left, right)
  side_is_near(top, bottom)
  area_is_near(width, height, exact_width, exact_height)
  quota_is_near(probe.area, lane.area, keeper.area(), member.area(), share)
  spec (shared, sum) = (exact_width * exact_height, keeper.area() + member.area())
  is_smaller(exact_width, exact_height, keeper.width(), keeper.height())
  is_smaller(exact_width, exact_height, member.width(), member.height())
  chain(width * height, (probe.area + lane.area) * share, shared, sum * F64(share))
  is_about_half(shared, keeper.area(), member.area())
  share_is_overlap(shared, sum, F64(share), bar)
}

// The eight roundings of the quota and the common area use up less than 6e-7 between them.
proof fn chain(common: F32, quota: F32, shared: F64, exact_quota: F64) {
  require 1e-22 <= quota <= common <= 1e19, 1e-23 <= exact_quota <= 2e19, 0.0 <= shared <= 1e19
  require F64(common) <= shared * 1.000_000_19, F64(quota) >= exact_quota * 0.999_999_68
  claim shared >= exact_quota * 0.999_999_4 and shared >= 1e-23
}

// A common part is no larger than either rectangle, which keeps the overlap's divisor away from 0.
proof fn is_smaller(width: F64, height: F64, wider: F64, taller: F64) {
  require 1e-32 <= width <= wider * 1.01, 1e-32 <= height <= taller * 1.01
  require 1e-32 <= wider <= 3e9, 1e-32 <= taller <= 3e9
  claim width * height <= wider * taller * 1.1
}

proof fn quota_is_positive(a: F32, b: F32, share: F32) {
  require 0.0 <= a <= 1e19, 0.99e-12 <= b <= 1e19, 0.9e-9 <= F64(share) <= 0.6
  claim (a + b) * share >= 8e-22
}

proof fn rect_is_near(rect: Rect) {
  require is_usual(rect), rect.right - rect.left > 0.0, rect.bottom - rect.top > 0.0

  spec area = (rect.right - rect.left) * (rect.bottom - rect.top)
  claim 0.99e-12 <= area <= 1e19 and 1e-13 <= rect.area() <= 1e19
  claim F64(area) >= rect.area() * 0.999_999_81
  claim 1e-32 <= rect.width() <= 3e9 and 1e-32 <= rect.height() <= 3e9

  prove 1e-6 <= rect.right - rect.left <= 3e9 and 1e-6 <= rect.bottom - rect.top <= 3e9
  side_is_near(rect.left, rect.right)
  side_is_near(rect.top, rect.bottom)
  area_is_near(rect.right - rect.left, rect.bottom - rect.top, rect.width(), rect.height())
}
