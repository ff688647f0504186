// Remembers what became of each detection, so that it can be counted at any cutoff.
//
// Judging goes from most to least confident, so no verdict depends on a less confident detection.
// Dropping those leaves the other verdicts as they were, and one judging serves for every cutoff.

part of overlap

type Outcome { confidence: Confidence, kind: Kind }

// The detections are in no set order. The misses are the answers that aren't found at any cutoff.
type Outcomes { detections: List<Outcome> = [], misses: Size = 0 }

fn Outcomes.include(edit self, other: Outcomes) {
  @detections.extend(other.detections)
  @misses = as_count(@misses + other.misses)
}

fn Outcomes.tally(self, cutoff: Confidence) -> Tally {
  claim result.correct == @correct_at(cutoff)
  claim result.detected() == @kept_at(cutoff) and result.marked() == @answers()

  proof kinds_add_up(@detections, cutoff)
  lost = @detections.count(outcome => outcome.confidence < cutoff and outcome.kind == :correct)
  tally_of(kind => @kept(cutoff, kind), as_count(@misses + lost))
}

fn Outcomes.kept(self, cutoff: Confidence, kind: Kind) -> Size {
  @detections.count(outcome => outcome.confidence >= cutoff and outcome.kind == kind)
}

spec fn Outcomes.kept_at(self, cutoff: Confidence) -> Int {
  @detections.count(outcome => outcome.confidence >= cutoff)
}

spec fn Outcomes.correct_at(self, cutoff: Confidence) -> Int {
  @detections.count(outcome => outcome.confidence >= cutoff and outcome.kind == :correct)
}

spec fn Outcomes.answers(self) -> Int {
  @misses + @detections.count(outcome => outcome.kind == :correct)
}

spec fn Outcomes.has_confidence(self, confidence: Confidence) -> Bool {
  any outcome in @detections { outcome.confidence == confidence }
}

// It's positive if the cutoff `a` has a higher F1 than `b`, and 0 if they tie.
spec fn Outcomes.f1_lead(self, a: Confidence, b: Confidence) -> Int {
  @correct_at(a) * (@kept_at(b) + @answers()) - @correct_at(b) * (@kept_at(a) + @answers())
}

// The cutoff keeps something correct, and has at least this precision.
spec fn Outcomes.meets(self, cutoff: Confidence, precision: Precision) -> Bool {
  @correct_at(cutoff) > 0 and F64(@correct_at(cutoff)) / F64(@kept_at(cutoff)) >= precision
}
