// Thins an image whose labels have few detections each, as most photos' do. They're sorted once,
// and then each block of a label's detections is compared with all of its survivors so far.

import masks
import cpu/simd
import cpu/simd512
import ../overlap { Detection, keys_rank, rank_key, read_ahead }
import ./blocks {
  Block, Probe, Shares, exact_duplicates, first_lanes, has_lane, lanes, lanes_where, row_at,
}
import ./groups { Groups }
import ./order { Position, order_of }
import ./choice { Choice, Removals, nobody }

const most_detections = 12_000
const most_of_a_label = 3000

// Laying out a detection in a grid costs about as much as comparing it with this many survivors.
const grid_cost = 200

// Returns none if a grid would be faster, or a rectangle can't be compared in F32.
pub simd fn choose(detections: [Detection], max_overlap: F64) -> Choice? {
  count = detections.size
  if count > most_detections { return none }
  var confidences = List.filled(count, F32(0)), labels = List.filled(count, u32(0))
  for at, detection in detections {
    invariant every i in 0..at {
      identical(confidences[i], detections[i].confidence) and labels[i] == detections[i].label
    }

    detections.prefetch(at + read_ahead)
    (confidences[at], labels[at]) = (detection.confidence, detection.label)
  }

  groups = Groups(labels)
  if groups.largest() > most_of_a_label { return none }
  keys = confidences.map(confidence => rank_key(confidence))
  order = order_of(keys)
  proof keys_rank(order, keys, detections)

  // Each label's slots run from its most confident detection to its least.
  var positions = List.filled(count + lanes, u32(0)), cursors = copy groups.starts
  for at in order {
    number = groups.numbers[at]
    slot = cursors[number]
    cursors[number] = slot + 1
    positions[slot] = at
  }

  removals = try sweep_labels(detections, positions, groups, max_overlap)
  removals.finish(order, proof_only(detections))
}

simd fn sweep_labels(
  detections: [Detection],
  positions: [Position],
  groups: Groups,
  max_overlap: F64,
) -> Removals? {
  simd512.enable()
  simd.enable_gathers()
  Shares { low, high } = Shares(max_overlap)
  var removals = Removals(detections.size), kept = List.filled(groups.largest(), u32(0))
  for number in 1..groups.starts.size {
    var start = Int(groups.starts[number - 1]), kept_count: Size = 0
    end = Int(groups.starts[number])
    while start < end {
      if kept_count * (end - start) > grid_cost * detections.size { return none }

      // The short block goes first, where it has no survivors to be compared with.
      size = (end - start - 1) % lanes + 1
      members = positions[start..start + lanes]
      block = Block.gather(detections, row_at(members, 0))
      if block.has_misfit() { return none }

      // Each lane ends up with the first survivor that surely removes it, and the first that may.
      var owners = [nobody; lanes], suspects = [nobody; lanes]
      for keeper in reverse kept[..kept_count] {
        probe = Probe(detections[keeper].rect)
        for k in 0..lanes {
          suspects[k] = if block.shares(k, probe, low) { keeper } else { suspects[k] }
          owners[k] = if block.shares(k, probe, high) { keeper } else { owners[k] }
        }
      }

      if lanes_where(k => suspects[k] != owners[k]) != 0 {
        owners = exact_owners(detections, members, kept[..kept_count], max_overlap)
      }

      // The first lane that's left survives, and may remove later ones.
      var undecided = first_lanes(size) & lanes_where(k => owners[k] == nobody)
      while undecided != 0 {
        keeper = members[masks.first_set_bit(undecided)]
        undecided = masks.clear_first_set_bit(undecided)
        kept[kept_count] = keeper
        kept_count += 1

        probe = Probe(detections[keeper].rect)
        var found = undecided & lanes_where(k => block.shares(k, probe, low))
        if found == 0 { continue }
        if found & ~lanes_where(k => block.shares(k, probe, high)) != 0 {
          found &= exact_duplicates(detections, members, keeper, max_overlap)
        }

        for k in 0..lanes {
          owners[k] = if has_lane(found, k) { keeper } else { owners[k] }
        }

        undecided &= ~found
      }

      gone = first_lanes(size) & lanes_where(k => owners[k] != nobody)
      removals.add(row_at(members, 0), owners, gone)
      start += size
    }
  }

  removals
}

// Returns the first of `kept` that overlaps each member by too much.
fn exact_owners(
  detections: [Detection],
  members: [Position],
  kept: [Position],
  max_overlap: F64,
) -> [Position; lanes] {
  var owners = [nobody; lanes]
  for k, at in members {
    rect = detections[at].rect
    owners[k] =
      kept.first_where(keeper => detections[keeper].rect.overlap(rect) > max_overlap) else nobody
  }

  owners
}
