// Follows precision and recall as the cutoff falls.

part of overlap

pub type Precision = F64 where 0.0 <= it <= 1.0

// The recall is none if there are no answers.
pub data Point { cutoff: Confidence, precision: F64, recall: F64? }

// Counts the detections that a cutoff keeps, and those of them that are correct.
type Step { cutoff: Confidence, kept: Size, correct: Size }
  claim 0 < @kept and @correct <= @kept

fn Step.precision(self) -> F64 {
  claim 0.0 <= result <= 1.0

  F64(@correct) / F64(@kept)
}

// Has a step for each distinct confidence, with the highest first. It's made of whole counts, so
// the order of the outcomes can't change it.
type Curve { steps: List<Step>, answers: Size }
  claim are_falling(@steps)

fn Curve.new(take outcomes: Outcomes) -> Curve {
  claim result.is_of(old outcomes)

  spec all = outcomes
  var ranked = take outcomes.detections
  ranked.sort_by_int(outcome => Int(rank_key(outcome.confidence)))
  prove every j in 0..ranked.size {
    every i in 0..j { ranked[i].confidence >= ranked[j].confidence }
  } by {
    key_order(ranked[j].confidence, ranked[i].confidence)
  }

  var steps = List<Step>(), correct: Size = 0
  for at, outcome in ranked {
    invariant correct == ranked[..at].count(each => each.kind == :correct)

    // The steps so far are right, and in order.
    invariant are_falling(steps) and every step in steps { step.is_of(all) }
    invariant every step in steps { at == ranked.size or step.cutoff > ranked[at].confidence }
    invariant every i in 0..at {
      (at < ranked.size and ranked[i].confidence == ranked[at].confidence)
        or has_cutoff(steps, ranked[i].confidence)
    }

    correct += Int(outcome.kind == :correct)
    if at + 1 == ranked.size or ranked[at + 1].confidence != outcome.confidence {
      step = Step { cutoff: without_negative_zero(outcome.confidence), kept: at + 1, correct }
      proof cutoff_keeps_first(ranked, at + 1, step.cutoff)
      prove step.is_of(all)
      steps.push(step)
    }
  }

  Curve { steps, answers: as_count(correct + outcomes.misses) }
}

spec fn Curve.is_of(self, outcomes: Outcomes) -> Bool {
  @answers == outcomes.answers()
    and (every step in @steps { step.is_of(outcomes) })
    and every outcome in outcomes.detections { has_cutoff(@steps, outcome.confidence) }
}

spec fn Step.is_of(self, outcomes: Outcomes) -> Bool {
  @kept == outcomes.kept_at(@cutoff)
    and @correct == outcomes.correct_at(@cutoff)
    and outcomes.has_confidence(@cutoff)
}

spec fn are_falling(steps: [Step]) -> Bool {
  every j in 0..steps.size {
    every i in 0..j { steps[i].cutoff > steps[j].cutoff }
  }
}

spec fn has_cutoff(steps: [Step], cutoff: Confidence) -> Bool {
  any step in steps { step.cutoff == cutoff }
}

// 0 and -0 share a step, whose cutoff mustn't depend on which of them came last.
fn without_negative_zero(confidence: Confidence) -> Confidence {
  if confidence == 0.0 { 0.0 } else { confidence }
}

fn Curve.points(self) -> List<Point> {
  @steps.map(step => Point {
    cutoff: step.cutoff,
    precision: step.precision(),
    recall: share(step.correct, @answers),
  })
}

fn Curve.with_best_f1(self) -> Step? {
  claim if result is some(best) { best.correct > 0 and lists_step(@steps, best) }
  claim every step in @steps {
    if step.correct > 0 {
      result is some(best)
        and wins(
          best.correct * (step.kept + @answers) - step.correct * (best.kept + @answers),
          best.cutoff,
          step.cutoff,
        )
    }
  }

  @choose(_ => true, (a, b) => has_higher_f1(a, b, @answers))
}

// F1 is 2 * correct / (kept + answers). Cross-multiplying compares two of them without rounding.
fn has_higher_f1(a: Step, b: Step, answers: Size) -> Bool {
  i128(a.correct) * (b.kept + answers) > i128(b.correct) * (a.kept + answers)
}

fn Curve.with_most_recall(self, precision: Precision) -> Step? {
  claim if result is some(best) {
    best.correct > 0 and best.precision() >= precision and lists_step(@steps, best)
  }

  claim every step in @steps {
    if step.correct > 0 and step.precision() >= precision {
      result is some(best) and wins(best.correct - step.correct, best.cutoff, step.cutoff)
    }
  }

  @choose(step => step.precision() >= precision, (a, b) => a.correct > b.correct)
}

// Returns the best wanted step that has something correct, and the first of those that tie.
inline fn Curve.choose(
  self,
  is_wanted: fn(Step) -> Bool,
  is_better: fn(Step, Step) -> Bool,
) -> Step? {
  var best: Step? = none
  for at, step in @steps {
    invariant if best is some(so_far) {
      so_far.correct > 0 and is_wanted(so_far) and any i in 0..at { identical(@steps[i], so_far) }
    }

    invariant every i in 0..at {
      if @steps[i].correct > 0 and is_wanted(@steps[i]) {
        best is some(so_far)
          and not is_better(@steps[i], so_far)
          and (is_better(so_far, @steps[i]) or so_far.cutoff >= @steps[i].cutoff)
      }
    }

    if step.correct == 0 or not is_wanted(step) { continue }
    if best is some(so_far) and not is_better(step, so_far) { continue }
    best = step
  }

  best
}

spec fn lists_step(steps: [Step], step: Step) -> Bool {
  any other in steps { identical(other, step) }
}

// One cutoff wins over another if it has a lead, or if they tie and it's no lower.
spec fn wins(lead: Int, cutoff: Confidence, other: Confidence) -> Bool {
  lead > 0 or (lead == 0 and cutoff >= other)
}

// Averages the highest precision that reaches each recall from 0% to 100%.
fn Curve.average_precision(self) -> F64? {
  claim (result is none) == (@answers == 0) and is_none_or_share(result)

  if @answers == 0 { return none }

  // Recall never falls, so the steps that reach a level are the last ones, from `start` on.
  var precisions = List<F64>(), highest = 0.0, start = @steps.size
  for percent in reverse 0..=100 {
    while start > 0 and @steps[start - 1].correct * 100 >= percent * @answers {
      start -= 1
      highest = greater(highest, @steps[start].precision())
    }

    precisions.push(highest)
  }

  mean(precisions)
}

// The last digit depends on the order of the precisions, so callers have to keep that fixed.
fn mean(precisions: [F64]) -> F64? {
  proved require every precision in precisions { 0.0 <= precision <= 1.0 }
  claim (result is none) == precisions.is_empty() and is_none_or_share(result)

  if precisions.is_empty() { return none }

  var sum = 0.0
  for at, precision in precisions {
    // This is exact, with no allowance for rounding, so the mean can't pass 1 in its last digit.
    invariant 0.0 <= sum <= F64(at)

    proof sum_stays_below(sum, precision, at)
    sum += precision
  }

  sum / F64(precisions.size)
}

spec fn is_none_or_share(average: F64?) -> Bool {
  if average is some(number) { 0.0 <= number <= 1.0 }
}
