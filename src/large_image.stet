// Thins any image. Labels are shared among the cores, and each gets an index that spares a survivor
// from being compared with distant detections.

import parallel
import cpu/simd512
import sorted/numbers
import ./groups { Groups }
import ../overlap { Detection, Rect, rank_key }
import ./grid { Layout, most_tiles_per_rect }
import ./order { Position, order_of }
import ./sweep { Choice, Removals, Sweep }
import ./tree { Tree }

const batch_size = 64

pub fn choose(detections: [Detection], max_overlap: F64) -> Choice {
  var labels = List.filled(detections.size, u32(0))
  labels.parallel_chunks(4096, (start, edit chunk) => {
    for i, detection in detections[start..start + chunk.size] { chunk[i] = detection.label }
  })

  groups = Groups(labels)
  positions = groups.positions()
  choices = parallel.map(groups.spans(), ((start, end)) => {
    choose_in_label(detections, positions[start..end], max_overlap)
  })

  merged(choices, detections)
}

simd fn merged(choices: [Choice], detections: [Detection]) -> Choice {
  var words = List<u64>(), removals = Removals { removed: [], keepers: [] }
  for choice in choices {
    for at in choice.kept {
      words.push((u64(rank_key(detections[at].confidence)) << 32) | u64(at))
    }

    removals.removed.extend(choice.removals.removed)
    removals.keepers.extend(choice.removals.keepers)
  }

  numbers.sort_u64s(edit words)
  Choice { kept: words.map(word => u32.wrap(word)), removals }
}

// Thins one label's detections, whose positions are in `members` in rising order.
simd fn choose_in_label(detections: [Detection], members: [Position], max_overlap: F64) -> Choice {
  simd512.enable()
  var confidences = List.filled(members.size, F32(0))
  rects = List.filled_by(members.size, member => {
    confidences[member] = detections[members[member]].confidence
    detections[members[member]].rect
  })

  order = order_of(confidences.map(confidence => rank_key(confidence)))
  choose_by_grid(rects, members, order, max_overlap)
    else choose_by_tree(rects, members, order, max_overlap)
}

// Returns none if the rectangles don't suit a grid.
simd fn choose_by_grid(
  rects: [Rect],
  members: [Position],
  order: [u32],
  max_overlap: F64,
) -> Choice? {
  simd512.enable()
  var layout = try Layout(rects, max_overlap)
  for edit position in layout.positions { position = members[position] }
  var sweep = Sweep(take layout.columns, take layout.positions, max_overlap)
  var kept = List<Position>()
  var tiles_left = rects.size * most_tiles_per_rect
  var waiting = [u32(0); batch_size]
  for batch in order.chunks(batch_size) {
    // Most were removed long ago, and this passes over them without a branch.
    var count = 0
    for member in batch {
      waiting[count] = member
      count += Int(not sweep.columns.is_vacant(layout.slots[member]))
    }

    for member in waiting[..count] {
      slot = layout.slots[member]
      if sweep.columns.is_vacant(slot) { continue }
      kept.push(members[member])
      if not sweep.columns.can_overlap(slot) { continue }
      probe = sweep.columns.probe(slot)
      sweep.columns.vacate(slot)
      tiles_left -= layout.grid.each_span(
        rects[member],
        (start, end) => sweep.remove_duplicates(slot, probe, start, end),
      )
    }

    if tiles_left < 0 { return none }
  }

  Choice { kept, removals: sweep.finish() }
}

simd fn choose_by_tree(
  rects: [Rect],
  members: [Position],
  order: [u32],
  max_overlap: F64,
) -> Choice {
  var tree = Tree(rects, max_overlap), is_decided = List.filled(members.size, false)
  var kept = List<Position>(), removals = Removals { removed: [], keepers: [] }
  for member in order {
    if is_decided[member] { continue }
    is_decided[member] = true
    kept.push(members[member])
    tree.each_near(rects[member], other => {
      if not is_decided[other] and rects[member].overlap(rects[other]) > max_overlap {
        is_decided[other] = true
        removals.removed.push(members[other])
        removals.keepers.push(members[member])
      }
    })
  }

  Choice { kept, removals }
}
