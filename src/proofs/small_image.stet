// Shows why a small image's removals are sound: each keeper is in an earlier slot of the same
// group.

part of small_image

// Any of a group's detections can stand for those in its later slots, and none has two slots.
spec fn is_lined_up(positions: [Position], starts: [u32], detections: [Detection]) -> Bool {
  never_falls(starts) and every number in 1..starts.size {
    is_line(positions, starts[number - 1], starts[number], detections)
  }
}

spec fn is_line(positions: [Position], start: Int, end: Int, detections: [Detection]) -> Bool {
  0 <= start and every slot in start..end {
    slot < positions.size
      and slot_of(positions, positions[slot]) == slot
      and every earlier in start..slot {
        can_remove(detections, positions[earlier], positions[slot])
      }
  }
}

spec fn slot_of(positions: [Position], at: Position) -> Int { positions.find(at) else -1 }

// The removals are sound, and only name detections in the slots before `end`.
spec fn is_settled(
  removals: Removals,
  positions: [Position],
  end: Int,
  detections: [Detection],
) -> Bool {
  removals.is_sound(detections) and every i in 0..removals.count {
    slot_of(positions, removals.removed[i]) < end and slot_of(positions, removals.keepers[i]) < end
  }
}

// The survivors are in the slots `start..end`, and haven't been removed.
spec fn are_spared(
  kept: [Position],
  removals: Removals,
  positions: [Position],
  start: Int,
  end: Int,
) -> Bool {
  every keeper in kept {
    start <= slot_of(positions, keeper) < end and removals.spares(keeper)
  }
}

// The detection is in one of the lanes before `end`, and has no owner.
spec fn survives_in(members: [Position], owners: [Position], end: Int, at: Position) -> Bool {
  any k in 0..end { members.get(k) == at and owners.get(k) == nobody }
}

proof fn dealt_is_lined_up(
  positions: [Position],
  order: [Position],
  groups: Groups,
  detections: [Detection],
) {
  require groups.is_counted(), groups.numbers.size == detections.size, is_ranking(order, detections)
  require every i, one in detections {
    every j, other in detections {
      if groups.numbers[i] == groups.numbers[j] { one.label == other.label }
    }
  }

  require every group in 0..groups.starts.size - 1 {
    groups.has_dealt(positions, order, group, groups.starts[group + 1], order.size)
  }

  claim is_lined_up(positions, groups.starts, detections)

  spec starts = groups.starts

  prove every group in 0..starts.size {
    every slot in 0..starts[group] {
      slot < positions.size
        and positions[slot] < detections.size
        and groups.numbers[positions[slot]] < group
    }
  }

  prove every number in 1..starts.size {
    is_line(positions, starts[number - 1], starts[number], detections)
  } by {
    prove groups.has_dealt(positions, order, number - 1, starts[number], order.size)

    prove every slot in starts[number - 1]..starts[number] {
      every earlier in starts[number - 1]..slot {
        ranks_before(detections, positions[earlier], positions[slot])
      }
    }
  }
}

// The block of `size` slots at `start` has been thinned, in the group that begins at `first`.
proof fn block_is_settled(
  before: Removals,
  after: Removals,
  had_kept: [Position],
  kept: [Position],
  owners: [Position],
  positions: [Position],
  first: Int,
  start: Int,
  size: Int,
  detections: [Detection],
) {
  require 0 <= first <= start,
    start + lanes <= positions.size,
    0 <= size <= lanes,
    owners.size == lanes

  spec members = positions[start..start + lanes]

  require is_line(positions, first, start + size, detections)
  require is_settled(before, positions, start, detections)
  require are_spared(had_kept, before, positions, first, start)
  require every k in 0..size {
    owners[k] == nobody or lists(had_kept, owners[k]) or survives_in(members, owners, k, owners[k])
  }

  require every keeper in kept {
    lists(had_kept, keeper) or survives_in(members, owners, size, keeper)
  }

  require before.count <= after.count,
    every i in 0..before.count {
      after.removed[i] == before.removed[i] and after.keepers[i] == before.keepers[i]
    }

  require every i in before.count..after.count {
    any k in 0..size {
      owners[k] != nobody and after.removed[i] == members[k] and after.keepers[i] == owners[k]
    }
  }

  claim is_settled(after, positions, start + size, detections)
  claim are_spared(kept, after, positions, first, start + size)
}
