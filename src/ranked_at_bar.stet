// Ranked scores at one "on" bar. Where a label is optional, none stands for all labels together.

part of overlap

pub type RankedAtBar { bars: Bars, by_label: Map<Label, Outcomes> }

fn RankedAtBar.add(edit self, detections: [Detection], answers: [Answer]) {
  claim identical(@bars, old @bars)
  claim if mark(detections, answers, @bars) returns marks {
    @has_added(old self, marks, detections, answers)
  }

  marks = mark(detections, answers, @bars)
  for at, detection in detections {
    invariant every label: Label {
      @misses_of(label) == (old self).misses_of(label)
        and identical(
          @detections_of(label),
          (old self).detections_of(label) + outcomes_under(label, detections, marks.kinds, at),
        )
    }

    outcome = Outcome { confidence: detection.confidence, kind: marks.kinds[at] }
    @by_label.get_or_insert(detection.label, Outcomes {}).detections.push(outcome)
  }

  spec graded = self
  for at, answer in answers {
    invariant every label: Label {
      identical(@detections_of(label), graded.detections_of(label))
        and @misses_of(label)
          == graded.misses_of(label) + missed_count(marks.found_by, answers, label, at)
    }

    if marks.found_by[at] is none {
      @by_label.get_or_insert(answer.label, Outcomes {}).misses += 1
    }
  }
}

fn RankedAtBar.combine(edit self, other: RankedAtBar) {
  claim identical(@bars, old @bars) and @is_sum_of(old self, other)

  for label, outcomes in other.by_label {
    invariant every each: Label {
      if _rest.has(each) {
        identical(@detections_of(each), (old self).detections_of(each))
          and @misses_of(each) == (old self).misses_of(each)
      } else {
        identical(@detections_of(each), (old self).detections_of(each) + other.detections_of(each))
          and @misses_of(each) == (old self).misses_of(each) + other.misses_of(each)
      }
    }

    @by_label.get_or_insert(label, Outcomes {}).include(outcomes)
  }
}

fn RankedAtBar.labels(self) -> List<Label> { @by_label.keys().sorted() }

fn RankedAtBar.outcomes(self, label: Label?) -> Outcomes {
  if label is some(wanted) { return @by_label.get(wanted) else Outcomes {} }

  var all = Outcomes {}
  for _, outcomes in @by_label { all.include(outcomes) }
  all
}

// Counts just the detections that are at least as confident as the cutoff. An answer whose finder
// is cut off is a miss.
pub fn RankedAtBar.tally(self, cutoff: Confidence, label: Label? = none) -> Tally {
  @outcomes(label).tally(cutoff)
}

// Returns a point for each distinct confidence among the detections, with the highest first.
pub fn RankedAtBar.curve(self, label: Label? = none) -> List<Point> {
  // Each point has the precision and the recall of the tally at its cutoff.
  claim every point in result {
    tally = @tally(point.cutoff, label)
    identical(tally.precision(), some(point.precision)) and identical(tally.recall(), point.recall)
  }

  // The cutoffs fall, and are just the detections' confidences.
  claim every j in 0..result.size {
    every i in 0..j { result[i].cutoff > result[j].cutoff }
  }

  claim every confidence: Confidence {
    (any point in result { point.cutoff == confidence })
      == @outcomes(label).has_confidence(confidence)
  }

  Curve(@outcomes(label)).points()
}

// Returns the cutoff with the highest F1, and the highest of those that tie. It's none if nothing
// is correct.
pub fn RankedAtBar.best_cutoff(self, label: Label? = none) -> Confidence? {
  spec outcomes = @outcomes(label)
  claim if result is some(best) {
    outcomes.has_confidence(best) and outcomes.correct_at(best) > 0
  }

  claim every other: Confidence {
    if outcomes.has_confidence(other) and outcomes.correct_at(other) > 0 {
      result is some(best) and wins(outcomes.f1_lead(best, other), best, other)
    }
  }

  precision_curve = Curve(@outcomes(label))
  proof has_each_cutoff(precision_curve, outcomes)
  precision_curve.with_best_f1()?.cutoff
}

// Returns the cutoff with the most recall among those that have at least this precision, and the
// highest of those that tie. It's none if no such cutoff keeps anything correct.
pub fn RankedAtBar.cutoff_for_precision(
  self,
  precision: Precision,
  label: Label? = none,
) -> Confidence? {
  spec outcomes = @outcomes(label)
  claim if result is some(best) {
    outcomes.has_confidence(best) and outcomes.meets(best, precision)
  }

  claim every other: Confidence {
    if outcomes.has_confidence(other) and outcomes.meets(other, precision) {
      result is some(best)
        and wins(outcomes.correct_at(best) - outcomes.correct_at(other), best, other)
    }
  }

  precision_curve = Curve(@outcomes(label))
  proof has_each_cutoff(precision_curve, outcomes)
  precision_curve.with_most_recall(precision)?.cutoff
}

// Takes the highest precision that reaches each of the recalls 0, 0.01, … 1, or 0 if none does, and
// averages those. It's none if the label has no answers.
pub fn RankedAtBar.average_precision(self, label: Label) -> F64? {
  claim is_none_or_share(result)

  Curve(@outcomes(label)).average_precision()
}

// Returns the mean over the labels that have answers, or none if no label does.
pub fn RankedAtBar.mean_average_precision(self) -> F64? {
  claim is_none_or_share(result)

  mean(@labels().filter_map(label => @average_precision(label)))
}

spec fn RankedAtBar.detections_of(self, label: Label) -> [Outcome] {
  if @by_label.get(label) is some(outcomes) { outcomes.detections } else { [] }
}

spec fn RankedAtBar.misses_of(self, label: Label) -> Int {
  if @by_label.get(label) is some(outcomes) { outcomes.misses } else { 0 }
}

// Each label has what it had in `a`, and what it has in `b`.
spec fn RankedAtBar.is_sum_of(self, a: RankedAtBar, b: RankedAtBar) -> Bool {
  every label: Label {
    identical(@detections_of(label), a.detections_of(label) + b.detections_of(label))
      and @misses_of(label) == a.misses_of(label) + b.misses_of(label)
  }
}

// Each label has what it had before, and its own share of one image's marks.
spec fn RankedAtBar.has_added(
  self,
  before: RankedAtBar,
  marks: Marks,
  detections: [Detection],
  answers: [Answer],
) -> Bool {
  every label: Label {
    identical(
      @detections_of(label),
      before.detections_of(label) + outcomes_under(label, detections, marks.kinds, detections.size),
    )
      and @misses_of(label)
        == before.misses_of(label) + missed_count(marks.found_by, answers, label, answers.size)
  }
}

// Lists the outcomes of those of the first detections that have the label.
spec fn outcomes_under(
  label: Label,
  detections: [Detection],
  kinds: [Kind],
  end: Int,
) -> [Outcome] {
  if end <= 0 { return [] }
  earlier = outcomes_under(label, detections, kinds, end - 1)
  if detections.get(end - 1) is some(detection)
      and detection.label == label
      and kinds.get(end - 1) is some(kind) {
    earlier + [Outcome { confidence: detection.confidence, kind }]
  } else {
    earlier
  }
}
