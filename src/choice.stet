// What thinning decides, as positions in its input.

import cpu/filters
import ../overlap { Detection, are_ranked, covers, is_ranking, ranks_before, stands_for }
import ./order { Position, are_below, lists }
import ./screens { first_lanes, lanes, lanes_where }

// No list is long enough to have this position.
pub const nobody = u32.max_value()

pub data Choice {
  // The survivors, with the most confident first.
  kept: List<Position>,
  // The other detections, in no set order, and for each, the survivor that removed it.
  removed: List<Position>,
  keepers: List<Position>,
}

// Each detection is either kept or removed, and the survivors are in order.
pub spec fn Choice.splits(self, detections: [Detection]) -> Bool {
  are_ranked(@kept, detections)
    and @keepers.size == @removed.size
    and (every at in @removed { at < detections.size })
    and every at in 0..detections.size { lists(@kept, at) != lists(@removed, at) }
}

// Also, each one that's removed names a survivor that can stand for it.
pub spec fn Choice.is_sound(self, detections: [Detection]) -> Bool {
  @splits(detections) and every i, keeper in @keepers {
    lists(@kept, keeper) and can_remove(detections, keeper, @removed[i])
  }
}

pub spec fn Choice.is_covered(self, detections: [Detection], limit: F64) -> Bool {
  @keepers.size == @removed.size
    and every i, keeper in @keepers { covers(detections, keeper, @removed[i], limit) }
}

pub spec fn can_remove(detections: [Detection], keeper: Position, at: Position) -> Bool {
  keeper < detections.size
    and at < detections.size
    and stands_for(detections[keeper], detections[at])
}

// Collects removals a block at a time. The first `count` items of each list are in use.
pub type Removals {
  pub readonly removed: List<Position>,
  pub readonly keepers: List<Position>,
  pub readonly count: Size,
} where count <= removed.size and keepers.size == removed.size

pub inline fn Removals.new(detections: Size) -> Removals {
  claim result.count == 0 and result.removed.size == detections + lanes

  room = detections + lanes
  Removals { removed: List.filled(room, u32(0)), keepers: List.filled(room, u32(0)), count: 0 }
}

// Each keeper can stand for what it removed, and wasn't removed itself.
pub spec fn Removals.is_sound(self, detections: [Detection]) -> Bool {
  every i in 0..@count {
    can_remove(detections, @keepers[i], @removed[i]) and @spares(@keepers[i])
  }
}

pub spec fn Removals.are_below(self, end: Int) -> Bool {
  every i in 0..@count { @removed[i] < end and @keepers[i] < end }
}

pub spec fn Removals.is_covered(self, detections: [Detection], limit: F64) -> Bool {
  every i in 0..@count { covers(detections, @keepers[i], @removed[i], limit) }
}

pub spec fn Removals.spares(self, at: Position) -> Bool {
  every i in 0..@count { @removed[i] != at }
}

// Notes that each of the first `size` members was removed by its owner, if it has one. Call it from
// a `simd fn`.
pub inline fn Removals.add(
  edit self,
  members: [Position; lanes],
  owners: [Position; lanes],
  size: Size,
) {
  proved require @count + lanes <= @removed.size
  claim old @count <= @count <= old @count + min(size, lanes) and @removed.size == old @removed.size
  claim every i in 0..old @count {
    @removed[i] == (old @removed)[i] and @keepers[i] == (old @keepers)[i]
  }

  claim every i in old @count..@count {
    any k in 0..min(size, lanes) {
      owners[k] != nobody and @removed[i] == members[k] and @keepers[i] == owners[k]
    }
  }

  gone = first_lanes(size) & lanes_where(k => owners[k] != nobody)
  prove every k in 0..lanes { has_bit(gone, k) == (k < size and owners[k] != nobody) }
  prove every end in 0..=lanes {
    range_list(0, end).count(k => has_bit(gone, k)) <= min(size, end)
  }

  _ = filters.append_selected_u32(owners, gone, edit @keepers, @count)
  @count = filters.append_selected_u32(members, gone, edit @removed, @count)
}

// `order` has every position once, with the most confident first.
pub fn Removals.finish(
  take self,
  take order: List<Position>,
  detections: ProofOnly<List<Detection>>,
) -> Choice {
  proved require is_ranking(order, detections), @are_below(detections.size)
  claim result.splits(detections) and are_below(result.keepers, detections.size)
  claim if (old self).is_sound(detections) { result.is_sound(detections) }

  claim result.removed == (old self).removed[..(old self).count]
    and result.keepers == (old self).keepers[..(old self).count]

  var removed = take @removed, keepers = take @keepers
  removed.truncate(@count)
  keepers.truncate(@count)

  var is_removed = List.filled(order.size, false), count: Size = 0
  for i, at in removed {
    invariant every other, flag in is_removed {
      flag == any j in 0..i { removed[j] == other }
    }

    is_removed[at] = true
  }

  spec ranking = order
  for turn in 0..order.size {
    invariant every i in 0..count { order[i] < order.size and not is_removed[order[i]] }
    invariant every i in 0..count {
      every t in turn..order.size { ranks_before(detections, order[i], ranking[t]) }
    }

    invariant every j in 0..count {
      every i in 0..j { ranks_before(detections, order[i], order[j]) }
    }

    invariant every t in 0..turn {
      is_removed[ranking[t]] or any i in 0..count { order[i] == ranking[t] }
    }

    at = order[turn]
    order[count] = at
    count += Int(not is_removed[at])
  }

  order.truncate(count)
  Choice { kept: order, removed, keepers }
}
