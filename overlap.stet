// Thins an object detector's overlapping rectangles to one per object, and scores the survivors
// against hand-drawn answers.

pub module

must only panic explicitly

part src/rect, src/overlap_table, src/ranks
part src/thin, src/thin_specs, src/thin_methods, src/blend, src/whole_pixels
part src/marks, src/judge, src/scores
part src/outcomes, src/precision_curve, src/ranked_at_bar, src/ranked_scores
part src/proofs/scores, src/proofs/ranked, src/proofs/whole_pixels

// The detector's number for a kind of object.
pub type Label = u32

// Higher is surer. Any scale will do, such as 0 to 1, percentages or logits.
pub type Confidence = F32 where it.is_finite()

pub data Detection { rect: Rect, label: Label, confidence: Confidence }

// The first pass over a caller's detections prefetches the one that's this far ahead.
internal const read_ahead = 96

// A share of two rectangles' combined area.
pub type Overlap = F64 where 0.0 <= it <= 1.0

// A position in a list has to fit in 32 bits.
inline fn check_size(size: Size) {
  claim size < 1 << 32

  if size >= 1 << 32 {
    panic("a list can't have more than 2^32 - 1 detections or answers")
  }
}
