// Thins an image whose labels have few detections each, as most photos' do. They're sorted once,
// and then each block of a label's detections is compared with all of its survivors so far.

part proofs/small_image

import masks
import cpu/simd
import cpu/simd512
import ../overlap { Detection, Overlap, is_ranking, keys_rank, rank_key, ranks_before, read_ahead }
import ./blocks { Block, Probe, Shares, are_covered, is_above, passing_is_covering, row_at }
import ./groups { Groups, never_falls }
import ./order { Position, are_below, lists, order_of }
import ./choice { Choice, Removals, can_remove, nobody }
import ./screens { first_lanes, has_lane, lanes, lanes_where }

const most_detections = 12_000
const most_of_a_label = 3000

// Laying out a detection in a grid costs about as much as comparing it with this many survivors.
const grid_cost = 200

// Returns none if a grid would be faster, or a rectangle can't be compared in F32.
pub simd fn choose(detections: [Detection], max_overlap: Overlap) -> Choice? {
  claim if result is some(chosen) {
    chosen.is_sound(detections) and chosen.is_covered(detections, max_overlap)
  }

  count = detections.size
  if count > most_detections { return none }
  var confidences = List.filled(count, F32(0)), labels = List.filled(count, u32(0))
  for at, detection in detections {
    detections.prefetch(at + read_ahead)
    (confidences[at], labels[at]) = (detection.confidence, detection.label)
  }

  groups = Groups(labels)
  if groups.largest() > most_of_a_label { return none }
  keys = confidences.map(confidence => rank_key(confidence))
  order = order_of(keys)
  proof keys_rank(order, keys, detections)

  // Each label's slots run from its most confident detection to its least.
  positions = groups.dealt(order, padding: lanes)
  proof dealt_is_lined_up(positions, order, groups, detections)
  removals = try sweep_labels(detections, positions, groups, max_overlap)
  removals.finish(order, proof_only(detections))
}

simd fn sweep_labels(
  detections: [Detection],
  positions: [Position],
  groups: Groups,
  max_overlap: Overlap,
) -> Removals? {
  proved require is_lined_up(positions, groups.starts, detections)
  proved require positions.size == detections.size + lanes,
    are_below(positions, max(detections.size, 1))
  proved require every start in groups.starts { start <= detections.size }
  claim if result is some(removals) {
    removals.is_sound(detections) and removals.is_covered(detections, max_overlap)
  }

  simd512.enable()
  simd.enable_gathers()
  shares = Shares(max_overlap)
  var removals = Removals(detections.size), kept = List.filled(groups.largest(), u32(0))
  for number in 1..groups.starts.size {
    // The proof's plan: all slots before this label's are settled, and each block settles more.
    invariant is_settled(removals, positions, groups.starts.get(number - 1) else 0, detections)

    // Each of those slots was removed at most once, so the list has room for the rest.
    invariant removals.count <= (groups.starts.get(number - 1) else 0)
      and removals.removed.size == positions.size

    var start = Int(groups.starts[number - 1]), kept_count: Size = 0
    end = Int(groups.starts[number])
    spec first = start
    prove is_line(positions, first, end, detections)
    while start < end {
      invariant first <= start <= end and kept_count <= start - first and end - first <= kept.size
      invariant removals.count <= start and removals.removed.size == positions.size
      invariant removals.is_covered(detections, max_overlap)
      invariant are_below(kept[..kept_count], detections.size)

      // All slots before this block are settled.
      invariant is_settled(removals, positions, start, detections)

      if kept_count * (end - start) > grid_cost * detections.size { return none }

      // The short block goes first, where it has no survivors to be compared with.
      size = (end - start - 1) % lanes + 1
      members = positions[start..start + lanes]
      block = Block.gather(detections, row_at(members, 0))
      if block.has_misfit() { return none }

      spec (had_kept, had_removed) = (kept[..kept_count], removals)
      var owners = owners_among(kept[..kept_count], block, members, shares, detections, max_overlap)
      kept_count = thin_block(
        edit owners,
        edit kept,
        kept_count,
        block,
        members,
        size,
        shares,
        detections,
        max_overlap,
      )
      removals.add(row_at(members, 0), owners, size)
      proof block_is_settled(
        had_removed,
        removals,
        had_kept,
        kept[..kept_count],
        owners,
        positions,
        first,
        start,
        size,
        detections,
      )
      start += size
    }
  }

  removals
}

// Returns the first of `kept` that removes each member.
inline fn owners_among(
  kept: [Position],
  block: Block,
  members: [Position],
  shares: Shares,
  detections: [Detection],
  max_overlap: F64,
) -> [Position; lanes] {
  proved require members.size == lanes,
    are_below(members, detections.size),
    are_below(kept, detections.size)
  proved require block.is_of(members, detections), is_above(shares.high, max_overlap)
  claim are_covered(members, result, detections, max_overlap)
  claim every owner in result { owner == nobody or lists(kept, owner) }

  // Each lane ends up with the first survivor that surely removes it, and the first that may.
  Shares { low, high } = shares
  var owners = [nobody; lanes], suspects = [nobody; lanes]
  for keeper in reverse kept {
    probe = Probe(detections[keeper].rect)
    proof passing_is_covering(block, members, probe, keeper, high, detections, max_overlap)
    for k in 0..lanes {
      suspects[k] = if block.shares(k, probe, low) { keeper } else { suspects[k] }
      owners[k] = if block.shares(k, probe, high) { keeper } else { owners[k] }
    }
  }

  if lanes_where(k => suspects[k] != owners[k]) != 0 {
    owners = exact_owners(detections, members, kept, max_overlap)
  }

  owners
}

// Thins those of the first `size` members that have no owner yet. It adds their survivors to the
// first `count` of `kept`, and returns the new count.
inline fn thin_block(
  edit owners: [Position; lanes],
  edit kept: [Position],
  count: Size,
  block: Block,
  members: [Position],
  size: Size,
  shares: Shares,
  detections: [Detection],
  max_overlap: F64,
) -> Size {
  proved require count + size <= kept.size, members.size == lanes, size <= lanes
  proved require are_below(members, detections.size)
  proved require block.is_of(members, detections), is_above(shares.high, max_overlap)
  proved require are_covered(members, owners, detections, max_overlap)
  claim are_covered(members, owners, detections, max_overlap)
  claim count <= result <= count + size and every i in 0..count { kept[i] == (old kept)[i] }
  claim every i in count..result { survives_in(members, owners, size, kept[i]) }
  claim every k in 0..lanes {
    owners[k] == (old owners)[k] or survives_in(members, owners, k, owners[k])
  }

  // The first lane that's left survives, and may remove later ones.
  var kept_count = count, undecided = first_lanes(size) & lanes_where(k => owners[k] == nobody)
  spec var from = 0
  while undecided != 0 {
    invariant are_covered(members, owners, detections, max_overlap)
    invariant 0 <= from <= size and count <= kept_count <= count + from
    invariant every k in 0..64 {
      if has_bit(undecided, k) { from <= k < size and owners[k] == nobody }
    }

    invariant every i in count..kept_count { survives_in(members, owners, from, kept[i]) }
    invariant every k in 0..lanes {
      owners[k] == (old owners)[k] or survives_in(members, owners, min(k, from), owners[k])
    }

    spec from = masks.first_set_bit(undecided) + 1
    keeper = members[masks.first_set_bit(undecided)]
    undecided = masks.clear_first_set_bit(undecided)
    kept[kept_count] = keeper
    kept_count += 1

    probe = Probe(detections[keeper].rect)
    var found = undecided & lanes_where(k => block.shares(k, probe, shares.low))
    if found == 0 { continue }
    found = block.confirmed(found, members, keeper, probe, shares.high, detections, max_overlap)
    prove every k in 0..lanes {
      if has_lane(found, k) { has_bit(undecided, k) and from <= k }
    }

    spec before = owners
    for k in 0..lanes {
      invariant every j in 0..lanes {
        owners[j] == if j < k and has_lane(found, j) { keeper } else { before[j] }
      }

      owners[k] = if has_lane(found, k) { keeper } else { owners[k] }
    }

    undecided &= ~found
  }

  kept_count
}

// Returns the first of `kept` that overlaps each member by too much.
fn exact_owners(
  detections: [Detection],
  members: [Position],
  kept: [Position],
  max_overlap: F64,
) -> [Position; lanes] {
  proved require members.size == lanes,
    are_below(members, detections.size),
    are_below(kept, detections.size)
  claim are_covered(members, result, detections, max_overlap)
  claim every owner in result { owner == nobody or lists(kept, owner) }

  var owners = [nobody; lanes]
  for k, at in members {
    rect = detections[at].rect
    owners[k] =
      kept.first_where(keeper => detections[keeper].rect.overlap(rect) > max_overlap) else nobody
  }

  owners
}
