// Thins detections of one label with a tree. It's the slowest search, but it takes any rectangles.

import ../overlap {
  Detection, Rect, are_ranked, have_one_label, most_confident_first, ranks_before,
}
import ./choice { Choice }
import ./order { Position, lists }
import ./tree { Tree }

pub simd fn choose(detections: [Detection], max_overlap: F64) -> Choice {
  require detections.size < 1 << 32
  claim if have_one_label(detections) { result.is_sound(detections) }
  claim result.is_covered(detections, max_overlap)

  rects = detections.map(detection => detection.rect)
  var tree = Tree(rects, max_overlap), is_decided = List.filled(rects.size, false)
  var chosen = Choice { kept: [], removed: [], keepers: [] }
  order = most_confident_first(detections)
  for turn, at in order {
    invariant is_under_way(chosen, is_decided, detections)
    invariant tree.size == detections.size and chosen.is_covered(detections, max_overlap)
    invariant every t in 0..turn { is_decided[order[t]] }
    invariant every kept in chosen.kept {
      every t in turn..order.size { ranks_before(detections, kept, order[t]) }
    }

    if is_decided[at] { continue }
    prove every other, flag in is_decided {
      flag or other == at or ranks_before(detections, at, other)
    }

    is_decided[at] = true
    chosen.kept.push(at)
    spec decided = is_decided

    // Whatever is decided leaves the tree, or every later survivor under it would meet it again.
    tree.remove_near(rects[at], other => {
      invariant every i, flag in decided {
        if flag { is_decided[i] }
      }

      remove_if_duplicate(edit chosen, edit is_decided, rects, at, other, max_overlap)
      is_decided[other]
    })
  }

  chosen
}

inline fn remove_if_duplicate(
  edit chosen: Choice,
  edit is_decided: [Bool],
  rects: [Rect],
  keeper: Position,
  at: Position,
  max_overlap: F64,
) {
  proved require is_decided.size == rects.size, keeper < rects.size, at < rects.size

  if not is_decided[at] and rects[keeper].overlap(rects[at]) > max_overlap {
    is_decided[at] = true
    chosen.removed.push(at)
    chosen.keepers.push(keeper)
  }
}

// The choice is sound, as far as the detections that have been decided.
spec fn is_under_way(chosen: Choice, is_decided: [Bool], detections: [Detection]) -> Bool {
  is_decided.size == detections.size
    and are_ranked(chosen.kept, detections)
    and chosen.keepers.size == chosen.removed.size
    and (every at in chosen.kept { is_decided[at] })
    and (every at in chosen.removed { at < detections.size and is_decided[at] })
    and (every at, flag in is_decided {
      if flag { lists(chosen.kept, at) != lists(chosen.removed, at) }
    })
    and every i, keeper in chosen.keepers {
      lists(chosen.kept, keeper) and ranks_before(detections, keeper, chosen.removed[i])
    }
}
