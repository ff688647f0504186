// Removes duplicate detections, by greedy non-maximum suppression.

part of overlap

import ./tiles { Screen, Tiles }

pub data Thinned {
  // One detection for each object, with the most confident first.
  survivors: List<Detection>,
  // Where each survivor was in the input.
  sources: List<Size>,
  // For each detection of the input, the position in `survivors` of the one that stands for it.
  survivor_of: List<Size>,
}

// Takes the detections from most to least confident, with ties in their input order. Each is
// removed if a survivor of its label overlaps it by more than `max_overlap`, and then names the
// first such survivor. Otherwise it survives.
pub fn thin(detections: [Detection], max_overlap: Overlap = 0.5) -> Thinned {
  tested claim result.survivor_of.size == detections.size
  tested claim every at, detection in detections {
    stands_for(result.survivors[result.survivor_of[at]], detection)
  }

  tested claim every at, place in result.survivor_of {
    result.sources[place] == at
      or result.survivors[place].rect.overlap(detections[at].rect) > max_overlap
  }

  // A keeper is the input position of the survivor that stands for a detection.
  var keepers = List<Size>.filled(detections.size, 0), sources = List<Size>()
  var order = List<Size>.filled_by(detections.size, at => at)
  order.sort_by_int(at => label_then_rank_key(detections[at]))
  for group in order.chunks_by(at => detections[at].label) {
    sources.append(thin_label(detections, group, max_overlap, edit keepers))
  }

  sources.sort()  // Ties between labels go by input order too.
  sources.sort_by_int(at => rank_key(detections[at].confidence))

  var places = List<Size>.filled(detections.size, 0)
  for place, at in sources { places[at] = place }
  survivors = sources.map(at => detections[at])
  Thinned { survivors, sources, survivor_of: keepers.map(keeper => places[keeper]) }
}

spec fn stands_for(survivor: Detection, detection: Detection) -> Bool {
  survivor.label == detection.label and survivor.confidence >= detection.confidence
}

inline fn label_then_rank_key(detection: Detection) -> Int {
  (Int(detection.label) - (1 << 31)) * (1 << 32) + rank_key(detection.confidence)
}

// Thins one label's detections, whose positions are in `order` with the most confident first.
// Records their keepers, and returns the survivors' positions.
simd fn thin_label(
  detections: [Detection],
  order: [Size],
  max_overlap: Overlap,
  edit keepers: [Size],
) -> List<Size> {
  screen = Screen(max_overlap)
  var tiles = Tiles(), kept = List<Size>()
  for at in order {
    rect = detections[at].rect
    probe = screen.probe(rect)
    var first = kept.size
    tiles.each_near(probe, rank => {
      if rank < first and rect.overlap(detections[kept[rank]].rect) > max_overlap { first = rank }
    })

    if first == kept.size {
      tiles.add(probe, first)
      kept.push(at)
    }

    keepers[at] = kept[first]
  }

  kept
}
