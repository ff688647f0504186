// Thins an object detector's overlapping rectangles to one per object, and scores the survivors
// against hand-drawn answers.

pub module

part src/rect, src/overlap_table, src/thin, src/blend, src/marks, src/judge, src/scores

// The detector's number for a kind of object.
pub type Label = u32

// Higher is surer. Any scale will do, such as 0 to 1, percentages or logits.
pub type Confidence = F32 where it.is_finite()

pub data Detection { rect: Rect, label: Label, confidence: Confidence }

// The first pass over a caller's detections prefetches the one that's this far ahead.
internal const read_ahead = 96

// A share of two rectangles' combined area.
pub type Overlap = F64 where 0.0 <= it <= 1.0

// The detection at `a` is more confident than the one at `b`, or ties with it and is earlier.
internal spec fn ranks_before(detections: [Detection], a: Int, b: Int) -> Bool {
  0 <= a < detections.size
    and 0 <= b < detections.size
    and (detections[a].confidence > detections[b].confidence
      or (detections[a].confidence == detections[b].confidence and a < b))
}

// Returns a key that sorts the most confident first.
internal inline fn rank_key(confidence: F32) -> u32 {
  // Adding 0 turns -0 into 0, so that the two tie.
  ~(confidence + 0.0).ordered_bits()
}

// Returns the detections' positions from most to least confident, with ties in their input order.
internal simd fn most_confident_first(detections: [Detection]) -> List<Position> {
  // The keys are worked out faster from a list of plain numbers, in vectors.
  order_by(detections.map(detection => F32(detection.confidence)), rank_key)
}
