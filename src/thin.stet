// Removes duplicate detections, by greedy non-maximum suppression.

part of overlap

import ./order { Position, order_by, positions_where }
import ./tree { Tree }
import ./small_image
import ./choice { Choice }
import ./large_image

pub data Thinned {
  // One detection for each object, with the most confident first.
  survivors: List<Detection>,
  // Where each survivor was in the input.
  sources: List<Size>,
  // For each detection of the input, the position in `survivors` of the one that stands for it.
  survivor_of: List<Size>,
}

// Takes the detections from most to least confident, with ties in their input order. Each is
// removed if a survivor of its label overlaps it by more than `max_overlap`, and then names the
// first such survivor. Otherwise it survives.
pub fn thin(detections: [Detection], max_overlap: Overlap = 0.5) -> Thinned {
  tested claim result.survivor_of.size == detections.size
  tested claim every at, detection in detections {
    stands_for(result.survivors[result.survivor_of[at]], detection)
  }

  tested claim every at, place in result.survivor_of {
    result.sources[place] == at
      or result.survivors[place].rect.overlap(detections[at].rect) > max_overlap
  }

  thinned_by(choose(detections, max_overlap), detections)
}

spec fn stands_for(survivor: Detection, detection: Detection) -> Bool {
  survivor.label == detection.label and survivor.confidence >= detection.confidence
}

fn choose(detections: [Detection], max_overlap: Overlap) -> Choice {
  // Nothing overlaps by more than 1, and a search would visit every pair of copies.
  if max_overlap == 1.0 {
    return Choice { kept: most_confident_first(detections), removed: [], keepers: [] }
  }

  small_image.choose(detections, max_overlap) else large_image.choose(detections, max_overlap)
}

simd fn thinned_by(choice: Choice, detections: [Detection]) -> Thinned {
  Choice { kept, removed, keepers } = choice
  var survivor_of = List<Size>.filled(detections.size, 0)
  survivors = List.filled_by(kept.size, place => {
    at = kept[place]
    survivor_of[at] = place
    detections[at]
  })

  for i, at in removed { survivor_of[at] = survivor_of[keepers[i]] }
  Thinned { survivors, sources: kept.map(at => at), survivor_of }
}
