// Thins any image a label at a time, with an index that spares a survivor from being compared with
// distant detections.

import ../overlap { Detection, rank_key }
import ./order { Position, order_by }
import ./sweep { Choice, Removals }
import ./tree { Tree }

pub fn choose(detections: [Detection], max_overlap: F64) -> Choice {
  var kept = List<Position>(), removals = Removals { removed: [], keepers: [] }
  by_label = order_by(detections, detection => detection.label)
  for members in by_label.chunks_by(at => detections[at].label) {
    choice = choose_by_tree(detections, members, max_overlap)
    kept.extend(choice.kept)
    removals.removed.extend(choice.removals.removed)
    removals.keepers.extend(choice.removals.keepers)
  }

  kept.sort()  // Ties between labels go by input order too.
  ranking = order_by(kept, at => rank_key(detections[at].confidence))
  Choice { kept: ranking.map(i => kept[i]), removals }
}

// Thins one label's detections, whose positions are in `members` in rising order.
simd fn choose_by_tree(detections: [Detection], members: [Position], max_overlap: F64) -> Choice {
  rects = members.map(at => detections[at].rect)
  var tree = Tree(rects, max_overlap), is_decided = List.filled(members.size, false)
  var kept = List<Position>(), removals = Removals { removed: [], keepers: [] }
  for member in order_by(members, at => rank_key(detections[at].confidence)) {
    if is_decided[member] { continue }
    is_decided[member] = true
    kept.push(members[member])
    tree.each_near(rects[member], other => {
      if not is_decided[other] and rects[member].overlap(rects[other]) > max_overlap {
        is_decided[other] = true
        removals.removed.push(members[other])
        removals.keepers.push(members[member])
      }
    })
  }

  Choice { kept, removals }
}
