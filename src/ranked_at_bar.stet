// Ranked scores at one "on" bar. Where a label is optional, none stands for all labels together.

part of overlap

pub type RankedAtBar { bars: Bars, by_label: Map<Label, Outcomes> }

fn RankedAtBar.add(edit self, detections: [Detection], answers: [Answer]) {
  marks = mark(detections, answers, @bars)
  for at, detection in detections {
    outcome = Outcome { confidence: detection.confidence, grade: marks.best.grades[at] }
    @by_label.get_or_insert(detection.label, Outcomes {}).detections.push(outcome)
  }

  for at, answer in answers {
    if marks.found_by[at] is none {
      @by_label.get_or_insert(answer.label, Outcomes {}).misses += 1
    }
  }
}

fn RankedAtBar.combine(edit self, other: RankedAtBar) {
  for label, outcomes in other.by_label {
    @by_label.get_or_insert(label, Outcomes {}).include(outcomes)
  }
}

fn RankedAtBar.labels(self) -> List<Label> { @by_label.keys().sorted() }

fn RankedAtBar.outcomes(self, label: Label?) -> Outcomes {
  if label is some(wanted) { return @by_label.get(wanted) else Outcomes {} }

  var all = Outcomes {}
  for _, outcomes in @by_label { all.include(outcomes) }
  all
}

// Counts just the detections that are at least as confident as the cutoff. An answer whose finder
// is cut off is a miss.
pub fn RankedAtBar.tally(self, cutoff: Confidence, label: Label? = none) -> Tally {
  @outcomes(label).tally(cutoff)
}

// Returns a point for each distinct confidence among the detections, with the highest first.
pub fn RankedAtBar.curve(self, label: Label? = none) -> List<Point> {
  // Each point has the precision and the recall of the tally at its cutoff.
  claim every point in result {
    tally = @tally(point.cutoff, label)
    identical(tally.precision(), some(point.precision)) and identical(tally.recall(), point.recall)
  }

  // The cutoffs fall, and are just the detections' confidences.
  claim every j in 0..result.size {
    every i in 0..j { result[i].cutoff > result[j].cutoff }
  }

  claim every confidence: Confidence {
    (any point in result { point.cutoff == confidence })
      == @outcomes(label).has_confidence(confidence)
  }

  Curve(@outcomes(label)).points()
}

// Returns the cutoff with the highest F1, and the highest of those that tie. It's none if nothing
// is correct.
pub fn RankedAtBar.best_cutoff(self, label: Label? = none) -> Confidence? {
  spec outcomes = @outcomes(label)
  claim if result is some(best) {
    outcomes.has_confidence(best) and outcomes.correct_at(best) > 0
  }

  claim every other: Confidence {
    if outcomes.has_confidence(other) and outcomes.correct_at(other) > 0 {
      result is some(best) and wins(outcomes.f1_lead(best, other), best, other)
    }
  }

  precision_curve = Curve(@outcomes(label))
  proof has_each_cutoff(precision_curve, outcomes)
  precision_curve.with_best_f1()?.cutoff
}

// Returns the cutoff with the most recall among those that have at least this precision, and the
// highest of those that tie. It's none if no such cutoff keeps anything correct.
pub fn RankedAtBar.cutoff_for_precision(
  self,
  precision: Precision,
  label: Label? = none,
) -> Confidence? {
  spec outcomes = @outcomes(label)
  claim if result is some(best) {
    outcomes.has_confidence(best) and outcomes.meets(best, precision)
  }

  claim every other: Confidence {
    if outcomes.has_confidence(other) and outcomes.meets(other, precision) {
      result is some(best)
        and wins(outcomes.correct_at(best) - outcomes.correct_at(other), best, other)
    }
  }

  precision_curve = Curve(@outcomes(label))
  proof has_each_cutoff(precision_curve, outcomes)
  precision_curve.with_most_recall(precision)?.cutoff
}

// Takes the highest precision that reaches each of the recalls 0, 0.01, … 1, or 0 if none does, and
// averages those. It's none if the label has no answers.
pub fn RankedAtBar.average_precision(self, label: Label) -> F64? {
  claim is_none_or_share(result)

  Curve(@outcomes(label)).average_precision()
}

// Returns the mean over the labels that have answers, or none if no label does.
pub fn RankedAtBar.mean_average_precision(self) -> F64? {
  claim is_none_or_share(result)

  mean(@labels().filter_map(label => @average_precision(label)))
}
