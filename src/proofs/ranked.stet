// Lemmas for the claims about ranked scores.

part of overlap

// Rounding can't lift a sum past a whole number that it doesn't really pass.
proof fn sum_stays_below(sum: F64, precision: F64, count: Size) {
  require count < 1 << 48, 0.0 <= sum <= F64(count), 0.0 <= precision <= 1.0
  claim 0.0 <= sum + precision <= F64(count + 1)

  prove F64(count) + 1.0 == F64(count + 1)
}

proof fn kinds_add_up(outcomes: [Outcome], cutoff: Confidence) {
  claim outcomes.count(outcome => outcome.confidence >= cutoff)
    == outcomes.count(outcome => outcome.confidence >= cutoff and outcome.kind == :correct)
      + outcomes.count(outcome => outcome.confidence >= cutoff and outcome.kind == :duplicate)
      + outcomes.count(outcome => outcome.confidence >= cutoff and outcome.kind == :wrong_label)
      + outcomes.count(outcome => outcome.confidence >= cutoff and outcome.kind == :poor_placement)
      + outcomes.count(outcome => outcome.confidence >= cutoff and outcome.kind == :spurious)
  claim outcomes.count(outcome => outcome.kind == :correct)
    == outcomes.count(outcome => outcome.confidence >= cutoff and outcome.kind == :correct)
      + outcomes.count(outcome => outcome.confidence < cutoff and outcome.kind == :correct)
}

// A cutoff that falls between two neighbors keeps just the outcomes up to there.
proof fn cutoff_keeps_first(ranked: [Outcome], end: Int, cutoff: Confidence) {
  require 0 <= end <= ranked.size
  require every i, outcome in ranked { (outcome.confidence >= cutoff) == (i < end) }
  claim ranked.count(outcome => outcome.confidence >= cutoff) == end
  claim ranked.count(outcome => outcome.confidence >= cutoff and outcome.kind == :correct)
    == ranked[..end].count(outcome => outcome.kind == :correct)
}

// Each confidence has a step with its counts, even if the confidence is -0 and the step's cutoff 0.
proof fn has_each_cutoff(curve: Curve, outcomes: Outcomes) {
  require curve.is_of(outcomes)
  claim every cutoff: Confidence {
    if outcomes.has_confidence(cutoff) {
      any step in curve.steps {
        step.cutoff == cutoff
          and step.kept == outcomes.kept_at(cutoff)
          and step.correct == outcomes.correct_at(cutoff)
      }
    }
  }
}
