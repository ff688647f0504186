// Adds up verdicts by label, over any number of images.

part of overlap

// A detection counts under the label that the detector gave it, and a miss under its answer's.
pub data Tally {
  correct: Size = 0,
  duplicates: Size = 0,
  wrong_labels: Size = 0,
  poor_placements: Size = 0,
  spurious: Size = 0,
  misses: Size = 0,
}

pub fn Tally.detections(self) -> Size {
  @correct + @duplicates + @wrong_labels + @poor_placements + @spurious
}

pub fn Tally.answers(self) -> Size { @correct + @misses }

// Returns the share of the detections that were correct, or none if there weren't any.
pub fn Tally.precision(self) -> F64? { share(@correct, @detections()) }

// Returns the share of the answers that were found, or none if there weren't any.
pub fn Tally.recall(self) -> F64? { share(@correct, @answers()) }

fn share(count: Size, total: Size) -> F64? {
  if total == 0 { none } else { F64(count) / F64(total) }
}

fn Tally.add(edit self, other: Tally) {
  @correct += other.correct
  @duplicates += other.duplicates
  @wrong_labels += other.wrong_labels
  @poor_placements += other.poor_placements
  @spurious += other.spurious
  @misses += other.misses
}

// Counts a label's detections by the grade of their best fit, and its answers.
type Counts { graded: [Size; 4] = [0; 4], found: Size = 0, missed: Size = 0 }

fn Counts.add_answer(edit self, is_found: Bool) {
  @found += Int(is_found)
  @missed += Int(not is_found)
}

fn Counts.tally(self) -> Tally {
  Tally {
    correct: @found,
    duplicates: @graded[picks.right] - @found,
    wrong_labels: @graded[picks.mislabeled],
    poor_placements: @graded[picks.near],
    spurious: @graded[picks.apart],
    misses: @missed,
  }
}

// Labels below this index a list, which is much faster than a Map.
const listed_labels = 4096

pub type Scores {
  bars: Bars,
  listed: List<Counts>,
  others: Map<Label, Counts>,
  pub readonly total: Tally,
}

pub fn Scores.new(bars: Bars = Bars {}) -> Scores {
  Scores { bars, listed: [], others: Map(), total: Tally {} }
}

fn Scores.counts(edit self, label: Label) -> edit Counts {
  if label >= listed_labels { return @others.get_or_insert(label, Counts {}) }
  @listed.grow_to(Int(label) + 1, Counts {})
  @listed[label]
}

// Judges one image, and counts its verdicts and its misses.
pub simd fn Scores.add(edit self, detections: [Detection], answers: [Answer]) {
  marks = mark(detections, answers, @bars)
  var image = Counts {}
  for grade in picks.apart..=picks.right {
    image.graded[grade] = marks.best.grades.count(best => min(best, picks.right) == u32(grade))
  }

  for at, best in marks.best.grades {
    (label, grade) = (detections[at].label, min(best, picks.right))
    if label < @listed.size {
      @listed[label].graded[grade] += 1
    } else {
      @counts(label).graded[grade] += 1
    }
  }

  for at, finder in marks.found_by {
    image.add_answer(finder is not none)
    @counts(answers[at].label).add_answer(finder is not none)
  }

  @total.add(image.tally())
}

// Returns each label that a detection or an answer has had, in rising order.
pub fn Scores.labels(self) -> List<Label> {
  var labels = List<Label>()
  for label, counts in @listed {
    if counts != Counts {} { labels.push(u32(label)) }
  }

  labels + @others.keys().sorted()
}

// A label that hasn't been seen has a tally of zeros.
pub fn Scores.tally(self, label: Label) -> Tally {
  (@listed.get(label) else @others.get(label) else Counts {}).tally()
}
