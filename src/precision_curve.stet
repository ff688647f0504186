// Follows precision and recall as the cutoff falls.

part of overlap

// The recall is none if there are no answers.
pub data Point { cutoff: Confidence, precision: F64, recall: F64? }

// Counts the detections that a cutoff keeps, and those of them that are correct.
type Step { cutoff: Confidence, kept: Size, correct: Size }

fn Step.precision(self) -> F64 { F64(@correct) / F64(@kept) }

// Has a step for each distinct confidence, with the highest first. It's made of whole counts, so
// the order of the outcomes can't change it.
type Curve { steps: List<Step>, answers: Size }

fn Curve.new(take outcomes: Outcomes) -> Curve {
  var ranked = take outcomes.detections
  ranked.sort_by_int(outcome => Int(rank_key(outcome.confidence)))

  var steps = List<Step>(), correct: Size = 0
  for at, outcome in ranked {
    correct += Int(outcome.grade == credited)
    if at + 1 == ranked.size or ranked[at + 1].confidence != outcome.confidence {
      // Adding 0 turns -0 into 0, so that it doesn't matter which of the two came last.
      steps.push(Step { cutoff: outcome.confidence + 0.0, kept: at + 1, correct })
    }
  }

  Curve { steps, answers: as_count(correct + outcomes.misses) }
}

fn Curve.points(self) -> List<Point> {
  @steps.map(step => Point {
    cutoff: step.cutoff,
    precision: step.precision(),
    recall: share(step.correct, @answers),
  })
}
