// Removes duplicate detections, by greedy non-maximum suppression.

part of overlap

import ./choice { Choice }
import ./order { Position, items_at, order_by, positions_where }
import ./parts
import ./small_image
import ./sweep
import ./tree { Tree }

pub data Thinned {
  // One detection for each object, with the most confident first.
  survivors: List<Detection>,
  // Where each survivor was in the input.
  sources: List<Size>,
  // For each detection of the input, the position in `survivors` of the one that stands for it.
  survivor_of: List<Size>,
}

// Takes the detections from most to least confident, with ties in their input order. Each is
// removed if a survivor of its label overlaps it by more than `max_overlap`, and then names the
// first such survivor. Otherwise it survives.
pub fn thin(detections: [Detection], max_overlap: Overlap = 0.5) -> Thinned {
  tested claim result.survivor_of.size == detections.size
  tested claim every at, detection in detections {
    stands_for(result.survivors[result.survivor_of[at]], detection)
  }

  tested claim every at, place in result.survivor_of {
    result.sources[place] == at
      or result.survivors[place].rect.overlap(detections[at].rect) > max_overlap
  }

  thin_with(detections, max_overlap, :dropped)
}

spec fn stands_for(survivor: Detection, detection: Detection) -> Bool {
  survivor.label == detection.label and survivor.confidence >= detection.confidence
}

// What becomes of the duplicates' edges.
type Duplicates = dropped | blended

// Tries the fastest way first. Each returns none for an image that doesn't suit it.
fn thin_with(detections: [Detection], max_overlap: Overlap, duplicates: Duplicates) -> Thinned {
  // Nothing overlaps by more than 1, and a search would visit every pair of copies.
  if max_overlap == 1.0 {
    everyone = Choice { kept: most_confident_first(detections), removed: [], keepers: [] }
    return thinned_by(everyone, detections, duplicates)
  }

  if small_image.choose(detections, max_overlap) is some(chosen) {
    return thinned_by(chosen, detections, duplicates)
  }

  // allow(may-not-terminate): each level settles one of a label's 8 hex digits
  parts.thin(detections, part => thin_with(part, max_overlap, duplicates))
    else thinned_by(choose_in_label(detections, max_overlap), detections, duplicates)
}

// The detections all have one label.
fn choose_in_label(detections: [Detection], max_overlap: F64) -> Choice {
  sweep.choose(detections, max_overlap) else choose_by_tree(detections, max_overlap)
}

simd fn choose_by_tree(detections: [Detection], max_overlap: F64) -> Choice {
  rects = detections.map(detection => detection.rect)
  var tree = Tree(rects, max_overlap), is_decided = List.filled(rects.size, false)
  var chosen = Choice { kept: [], removed: [], keepers: [] }
  for at in most_confident_first(detections) {
    if is_decided[at] { continue }
    is_decided[at] = true
    chosen.kept.push(at)
    tree.each_near(rects[at], other => {
      if not is_decided[other] and rects[at].overlap(rects[other]) > max_overlap {
        is_decided[other] = true
        chosen.removed.push(other)
        chosen.keepers.push(at)
      }
    })
  }

  chosen
}

simd fn thinned_by(chosen: Choice, detections: [Detection], duplicates: Duplicates) -> Thinned {
  Choice { kept, removed, keepers } = chosen
  var survivor_of = List<Size>.filled(detections.size, 0)
  for place, at in kept { survivor_of[at] = place }
  for i, at in removed { survivor_of[at] = survivor_of[keepers[i]] }
  var thinned = Thinned {
    survivors: items_at(detections, kept),
    sources: kept.map(at => at),
    survivor_of,
  }

  if duplicates is :blended { thinned.blend_piles(detections, keepers) }
  thinned
}
