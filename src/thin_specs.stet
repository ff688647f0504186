// Defines the terms in the claims about thinning and blending.

part of overlap

// Each survivor is a detection that stands for itself, and the most confident come first. Each
// detection names a survivor of its label and at least its confidence.
internal spec fn Thinned.accounts_for(self, detections: [Detection]) -> Bool {
  @survivors.size == @sources.size
    and @survivor_of.size == detections.size
    and (every place, at in @sources {
      at < detections.size
        and @survivor_of[at] == place
        and @survivors[place].label == detections[at].label
        and identical(@survivors[place].confidence, detections[at].confidence)
    })
    and (every j in 0..@sources.size {
      every i in 0..j { ranks_before(detections, @sources[i], @sources[j]) }
    })
    and every at, place in @survivor_of {
      place < @survivors.size and stands_for(@survivors[place], detections[at])
    }
}

internal spec fn Thinned.has_edges_of(self, detections: [Detection]) -> Bool {
  @survivors.size == @sources.size and every place, at in @sources {
    at < detections.size and identical(@survivors[place].rect, detections[at].rect)
  }
}

// No object vanishes: each removed detection is covered by the one that it names, as that was
// before any blending.
internal spec fn Thinned.loses_no_object(self, detections: [Detection], max_overlap: F64) -> Bool {
  every at, place in @survivor_of {
    @sources.get(place) is some(source)
      and (source == at or covers(detections, source, at, max_overlap))
  }
}

// The keeper overlaps the other by more than the limit, unless either has an unusual size.
internal spec fn covers(detections: [Detection], keeper: Int, at: Int, limit: F64) -> Bool {
  0 <= keeper < detections.size
    and 0 <= at < detections.size
    and (detections[keeper].rect.overlap(detections[at].rect) > limit
      or not (is_usual(detections[keeper].rect) and is_usual(detections[at].rect)))
}

// Each removed detection, of whatever size, is a duplicate of an earlier one that survives.
spec fn Thinned.removes_only_duplicates(self, detections: [Detection], max_overlap: F64) -> Bool {
  every at, place in @survivor_of {
    source = @sources[place]
    source == at
      or (ranks_before(detections, source, at)
        and is_duplicate(detections[source], detections[at], max_overlap))
  }
}

// No detection is a duplicate of a survivor that comes before the one that it names.
spec fn Thinned.names_first_keeper(self, detections: [Detection], max_overlap: F64) -> Bool {
  every at, place in @survivor_of {
    every source in @sources[..place] {
      not is_duplicate(detections[source], detections[at], max_overlap)
    }
  }
}

internal spec fn stands_for(survivor: Detection, detection: Detection) -> Bool {
  survivor.label == detection.label and survivor.confidence >= detection.confidence
}

spec fn is_duplicate(survivor: Detection, detection: Detection, max_overlap: F64) -> Bool {
  survivor.label == detection.label and survivor.rect.overlap(detection.rect) > max_overlap
}

internal spec fn have_one_label(detections: [Detection]) -> Bool {
  every detection in detections { detection.label == detections[0].label }
}
