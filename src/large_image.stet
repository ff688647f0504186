// Thins any image. Labels are shared among the cores, and each gets an index that spares a survivor
// from being compared with distant detections.

import parallel
import sorted/numbers
import ../overlap { Detection, most_confident_first, rank_key }
import ./choice { Choice }
import ./groups { Groups }
import ./order { Position }
import ./sweep
import ./tree { Tree }

pub fn choose(detections: [Detection], max_overlap: F64) -> Choice {
  var labels = List.filled(detections.size, u32(0))
  labels.parallel_chunks(4096, (start, edit chunk) => {
    for i, detection in detections[start..start + chunk.size] { chunk[i] = detection.label }
  })

  groups = Groups(labels)
  positions = groups.positions()
  choices = parallel.map(groups.spans(), ((start, end)) => {
    choose_in_label(detections, positions[start..end], max_overlap)
  })

  merged(choices, detections)
}

simd fn merged(choices: [Choice], detections: [Detection]) -> Choice {
  var words = List<u64>(), removed = List<Position>(), keepers = List<Position>()
  for choice in choices {
    for at in choice.kept {
      words.push((u64(rank_key(detections[at].confidence)) << 32) | u64(at))
    }

    removed.extend(choice.removed)
    keepers.extend(choice.keepers)
  }

  numbers.sort_u64s(edit words)
  Choice { kept: words.map(word => u32.wrap(word)), removed, keepers }
}

// Thins one label's detections, whose positions are in `members` in rising order.
fn choose_in_label(detections: [Detection], members: [Position], max_overlap: F64) -> Choice {
  own = members.map(at => detections[at])
  Choice { kept, removed, keepers } =
    (sweep.choose(own, max_overlap) else choose_by_tree(own, max_overlap))
  Choice {
    kept: kept.map(at => members[at]),
    removed: removed.map(at => members[at]),
    keepers: keepers.map(at => members[at]),
  }
}

simd fn choose_by_tree(detections: [Detection], max_overlap: F64) -> Choice {
  rects = detections.map(detection => detection.rect)
  var tree = Tree(rects, max_overlap), is_decided = List.filled(rects.size, false)
  var chosen = Choice { kept: [], removed: [], keepers: [] }
  for at in most_confident_first(detections) {
    if is_decided[at] { continue }
    is_decided[at] = true
    chosen.kept.push(at)
    tree.each_near(rects[at], other => {
      if not is_decided[other] and rects[at].overlap(rects[other]) > max_overlap {
        is_decided[other] = true
        chosen.removed.push(other)
        chosen.keepers.push(at)
      }
    })
  }

  chosen
}
