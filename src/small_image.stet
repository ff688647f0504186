// Thins an image whose labels have few detections each, as most photos' do. They're sorted once,
// and then each survivor is compared with all the weaker detections of its label.

import hint
import cpu/simd512
import ../overlap { Detection, rank_key }
import ./columns { Columns, lanes }
import ./groups { Groups }
import ./order { Position, order_of }
import ./sweep { Choice, Removals, Sweep }

const most_detections = 12_000
const most_of_a_label = 1500

// Returns none if the image isn't small, or has a rectangle that can't be compared in F32.
pub simd fn choose(detections: [Detection], max_overlap: F64) -> Choice? {
  simd512.enable()
  count = detections.size
  if count > most_detections { return none }
  var confidences = List.filled(count, F32(0)), labels = List.filled(count, u32(0))
  for at, detection in detections {
    (confidences[at], labels[at]) = (detection.confidence, detection.label)
  }

  groups = Groups(labels)
  if groups.largest() > most_of_a_label { return none }
  order = order_of(confidences.map(confidence => rank_key(confidence)))

  // Each label's slots run from its most confident detection to its least.
  var columns = Columns(count), positions = List.filled(count + lanes, u32(0))
  var cursors = copy groups.starts, ends = List.filled(count, u32(0))
  for at in order {
    number = groups.numbers[at]
    slot = cursors[number]
    cursors[number] = slot + 1
    columns.put(slot, detections[at].rect)
    (positions[slot], ends[slot]) = (at, groups.starts[number + 1])
  }

  if not columns.measure() { return none }
  removals = sweep_labels(Sweep(columns, positions, max_overlap), ends)
  Choice { kept: without(order, removals.removed), removals }
}

// `ends` says where each slot's label ends.
simd fn sweep_labels(take sweep: Sweep, ends: [u32]) -> Removals {
  hint.no_inline()
  simd512.enable()
  for slot, end in ends {
    if not sweep.columns.can_overlap(slot) { continue }
    sweep.remove_duplicates(slot, sweep.columns.probe(slot), slot + 1, end)
  }

  sweep.finish()
}

// `order` has every position once.
fn without(take order: List<Position>, removed: [Position]) -> List<Position> {
  var is_kept = List.filled(order.size, u8(1)), count: Size = 0
  for at in removed { is_kept[at] = 0 }
  for i in 0..order.size {
    at = order[i]
    order[count] = at
    count += is_kept[at]
  }

  order.truncate(count)
  order
}
