// What thinning decides, as positions in its input.

import cpu/filters
import ./blocks { Mask, lanes }
import ./order { Position }

// No list is long enough to have this position.
pub const nobody = u32.max_value()

pub data Choice {
  // The survivors, with the most confident first.
  kept: List<Position>,
  // The other detections, in no set order, and for each, the survivor that removed it.
  removed: List<Position>,
  keepers: List<Position>,
}

// Collects removals a block at a time. The first `count` items of each list are in use.
pub type Removals { removed: List<Position>, keepers: List<Position>, count: Size }

pub inline fn Removals.new(detections: Size) -> Removals {
  room = detections + lanes
  Removals { removed: List.filled(room, u32(0)), keepers: List.filled(room, u32(0)), count: 0 }
}

// Notes that each member in the lanes `gone` was removed by its owner. Call it from a `simd fn`.
pub inline fn Removals.add(
  edit self,
  members: [Position; lanes],
  owners: [Position; lanes],
  gone: Mask,
) {
  _ = filters.append_selected_u32(owners, gone, edit @keepers, @count)
  @count = filters.append_selected_u32(members, gone, edit @removed, @count)
}

// `order` has every position once, with the most confident first.
pub fn Removals.finish(take self, take order: List<Position>) -> Choice {
  var removed = take @removed, keepers = take @keepers
  removed.truncate(@count)
  keepers.truncate(@count)

  var is_removed = List.filled(order.size, false), count: Size = 0
  for at in removed { is_removed[at] = true }
  for turn in 0..order.size {
    at = order[turn]
    order[count] = at
    count += Int(not is_removed[at])
  }

  order.truncate(count)
  Choice { kept: order, removed, keepers }
}
