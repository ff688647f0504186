// Merges duplicate detections into their survivors, which is also known as box voting.

part of overlap

// The detection at this position can't be blended, because confidences are used as weights.
pub data NegativeConfidence { at: Size }

NegativeConfidence is Shown {
  fn text(self) -> Text {
    "detection {@at} has a negative confidence, so it can't be blended"
  }
}

// Thins the detections, and then moves each survivor's edges to the mean of those that it stands
// for, weighted by confidence. A survivor keeps its label and its confidence.
pub fn blend(detections: [Detection], max_overlap: Overlap = 0.5) -> Thinned
    fails NegativeConfidence {
  tested claim fails == detections.any(detection => detection.confidence < 0.0)
  tested claim if succeeds {
    every at, detection in detections {
      stands_for(result.survivors[result.survivor_of[at]], detection)
    }
  }

  if detections.find_where(detection => detection.confidence < 0.0) is some(at) {
    fail NegativeConfidence { at }
  }

  thin_with(detections, max_overlap, :blended)
}

fn Thinned.blend_piles(edit self, detections: [Detection]) {
  var votes = List.filled(@survivors.size, Votes {})
  for at, detection in detections { votes[@survivor_of[at]].add(detection) }
  for place, edit survivor in @survivors {
    if votes[place].mean() is some(rect) { survivor.rect = rect }
  }
}

// Sums of weighted edges. They're F64s, which round far more finely than the F32s that come out,
// so a mean stays within the edges that went in.
type Votes {
  left: F64 = 0.0,
  top: F64 = 0.0,
  right: F64 = 0.0,
  bottom: F64 = 0.0,
  weight: F64 = 0.0,
}

fn Votes.add(edit self, detection: Detection) {
  weight = F64(detection.confidence)
  @left += weight * F64(detection.rect.left)
  @top += weight * F64(detection.rect.top)
  @right += weight * F64(detection.rect.right)
  @bottom += weight * F64(detection.rect.bottom)
  @weight += weight
}

// Returns none if every confidence was 0.
fn Votes.mean(self) -> Rect? {
  if @weight == 0.0 { return none }
  Rect {
    left: F32(@left / @weight),
    top: F32(@top / @weight),
    right: F32(@right / @weight),
    bottom: F32(@bottom / @weight),
  }
}
