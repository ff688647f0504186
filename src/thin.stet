// Removes duplicate detections, by greedy non-maximum suppression.

part of overlap

import ./order { Position, order_by }
import ./tree { Tree }

pub data Thinned {
  // One detection for each object, with the most confident first.
  survivors: List<Detection>,
  // Where each survivor was in the input.
  sources: List<Size>,
  // For each detection of the input, the position in `survivors` of the one that stands for it.
  survivor_of: List<Size>,
}

// Takes the detections from most to least confident, with ties in their input order. Each is
// removed if a survivor of its label overlaps it by more than `max_overlap`, and then names the
// first such survivor. Otherwise it survives.
pub fn thin(detections: [Detection], max_overlap: Overlap = 0.5) -> Thinned {
  tested claim result.survivor_of.size == detections.size
  tested claim every at, detection in detections {
    stands_for(result.survivors[result.survivor_of[at]], detection)
  }

  tested claim every at, place in result.survivor_of {
    result.sources[place] == at
      or result.survivors[place].rect.overlap(detections[at].rect) > max_overlap
  }

  // A keeper is the input position of the survivor that stands for a detection.
  var keepers = List<Size>.filled(detections.size, 0), kept = List<Position>()
  by_label = order_by(detections, detection => detection.label)
  for group in by_label.chunks_by(at => detections[at].label) {
    kept.append(thin_label(detections, group, max_overlap, edit keepers))
  }

  kept.sort()  // Ties between labels go by input order too.
  ranking = order_by(kept, at => rank_key(detections[at].confidence))
  sources: List<Size> = ranking.map(i => kept[i])

  var places = List<Position>.filled(detections.size, 0)
  for place, at in sources { places[at] = u32(place) }
  for edit keeper in keepers { keeper = places[keeper] }
  Thinned { survivors: sources.map(at => detections[at]), sources, survivor_of: keepers }
}

spec fn stands_for(survivor: Detection, detection: Detection) -> Bool {
  survivor.label == detection.label and survivor.confidence >= detection.confidence
}

const undecided: Position = 0xffff_ffff

// Thins one label's detections, whose positions are in `group` in rising order. Records their
// keepers, and returns the survivors' positions. Only survivors search the tree, and they're few.
simd fn thin_label(
  detections: [Detection],
  group: [Position],
  max_overlap: Overlap,
  edit keepers: [Size],
) -> List<Position> {
  rects = group.map(at => detections[at].rect)
  var tree = Tree(rects, max_overlap), kept = List<Position>()

  // A member's owner is the first position in `kept` whose survivor overlaps it by too much.
  var owners = List.filled(group.size, undecided)
  for member in order_by(group, at => rank_key(detections[at].confidence)) {
    if owners[member] != undecided { continue }
    rect = rects[member]
    rank = u32(kept.size)
    owners[member] = rank
    kept.push(group[member])

    // Nothing overlaps by more than 1, and a search would visit every copy of this rectangle.
    if max_overlap == 1.0 { continue }
    tree.each_near(rect, other => {
      is_duplicate = rect.overlap(rects[other]) > max_overlap

      // This is faster than a branch that skips those already decided.
      owners[other] = min(owners[other], if is_duplicate { rank } else { undecided })
    })
  }

  for member, at in group { keepers[at] = kept[owners[member]] }
  kept
}
