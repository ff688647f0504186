// Adds up verdicts by label, over any number of images.

part of overlap

// A detection counts under the label that the detector gave it, and a miss under its answer's.
pub data Tally {
  correct: Size = 0,
  duplicates: Size = 0,
  wrong_labels: Size = 0,
  poor_placements: Size = 0,
  spurious: Size = 0,
  misses: Size = 0,
}

pub fn Tally.detections(self) -> Size {
  claim result == @detected()

  as_count(@correct + @duplicates + @wrong_labels + @poor_placements + @spurious)
}

pub fn Tally.answers(self) -> Size {
  claim result == @marked()

  as_count(@correct + @misses)
}

inline fn as_count(sum: Int) -> Size {
  claim result == sum

  Size.of(sum) else panic("a tally can't count past 2^56")
}

// Returns the share of the detections that were correct, or none if there weren't any.
pub fn Tally.precision(self) -> F64? {
  claim (result is none) == (@detected() == 0)
  claim if result is some(precision) { identical(precision, F64(@correct) / F64(@detections())) }

  share(@correct, @detections())
}

// Returns the share of the answers that were found, or none if there weren't any.
pub fn Tally.recall(self) -> F64? {
  claim (result is none) == (@marked() == 0)
  claim if result is some(recall) { identical(recall, F64(@correct) / F64(@answers())) }

  share(@correct, @answers())
}

fn share(count: Size, total: Size) -> F64? {
  if total == 0 { none } else { F64(count) / F64(total) }
}

// Counts a label's detections by their grade, and then its misses.
type Counts = [Size; 6]

const miss: Grade = credited + 1
const no_counts: Counts = [0; 6]

fn tally_of(counts: Counts) -> Tally {
  Tally {
    correct: counts[credited],
    duplicates: counts[picks.right],
    wrong_labels: counts[picks.mislabeled],
    poor_placements: counts[picks.near],
    spurious: counts[picks.apart],
    misses: counts[miss],
  }
}

// Labels below this index a list, which is much faster than a Map.
const listed_labels = 4096

pub type Scores {
  bars: Bars,
  listed: List<Counts>,
  others: Map<Label, Counts>,
  pub readonly total: Tally,
} where listed.size <= listed_labels

pub fn Scores.new(bars: Bars = Bars {}) -> Scores {
  claim identical(result.bars, bars) and result.total == Tally {}
  claim every label: Label { result.tally(label) == Tally {} }

  Scores { bars, listed: [], others: Map(), total: Tally {} }
}

fn Scores.counts(self, label: Label) -> Counts {
  (if label < listed_labels { @listed.get(label) } else { @others.get(label) }) else no_counts
}

inline fn Scores.count(edit self, label: Label, kind: Grade) {
  require kind <= miss
  claim identical(@bars, old @bars) and @total == old @total
  claim every other: Label {
    every k in 0..6 {
      @counts(other)[k] == (old self).counts(other)[k] + Int(other == label and k == kind)
    }
  }

  if label < @listed.size { @listed[label][kind] += 1 } else { @count_unlisted(label, kind) }
}

fn Scores.count_unlisted(edit self, label: Label, kind: Grade) {
  require kind <= miss

  if label >= listed_labels {
    @others.get_or_insert(label, no_counts)[kind] += 1
  } else {
    @listed.grow_to(Int(label) + 1, no_counts)
    @listed[label][kind] += 1
  }
}

// Judges one image, and counts its verdicts and its misses.
pub simd fn Scores.add(edit self, detections: [Detection], answers: [Answer]) {
  claim identical(@bars, old @bars)

  // The total and each label's tally grow by `judge`'s verdicts and misses, kind by kind.
  claim if judge(detections, answers, @bars) returns judgment {
    @total.is_after(old @total, judgment, detections, answers, none) and every label: Label {
      @tally(label).is_after((old self).tally(label), judgment, detections, answers, label)
    }
  }

  // Every detection and every answer is counted once, in all and under its label.
  claim @total.has_each_once(old @total, detections, answers, none)
  claim every label: Label {
    @tally(label).has_each_once((old self).tally(label), detections, answers, label)
  }

  marks = mark(detections, answers, @bars)
  @total.count_all(marks, proof_only(detections), proof_only(answers))
  @count_by_label(marks, detections, answers)

  proof counted_once(old @total, @total, marks, detections, answers, @bars, none)
  prove every label: Label {
    @tally(label).has_each_once((old self).tally(label), detections, answers, label)
  } by {
    counted_once((old self).tally(label), @tally(label), marks, detections, answers, @bars, label)
  }

  prove every judgment: Judgment {
    if judgment.is_read_from(marks) {
      @total.is_after(old @total, judgment, detections, answers, none)
    }
  } by {
    counted_as_judged(old @total, @total, marks, judgment, detections, answers, @bars, none)
  }

  prove every judgment: Judgment {
    every label: Label {
      if judgment.is_read_from(marks) {
        @tally(label).is_after((old self).tally(label), judgment, detections, answers, label)
      }
    }
  } by {
    counted_as_judged(
      (old self).tally(label),
      @tally(label),
      marks,
      judgment,
      detections,
      answers,
      @bars,
      label,
    )
  }
}

inline fn Tally.count_all(
  edit self,
  marks: Marks,
  detections: ProofOnly<List<Detection>>,
  answers: ProofOnly<List<Answer>>,
) {
  proved require marks.best.grades.size == detections.size, marks.found_by.size == answers.size
  claim @has_marks(old self, marks, detections, answers, none)

  grades = marks.best.grades
  prove every grade in 0..=credited {
    graded_count(grades, detections, none, grade, grades.size)
      == grades.count(best => best == grade)
  } by {
    all_are_graded(grades, detections, grade, grades.size)
  }

  proof all_are_missed(marks.found_by, answers, answers.size)
  @correct = as_count(@correct + grades.count(grade => grade == credited))
  @duplicates = as_count(@duplicates + grades.count(grade => grade == picks.right))
  @wrong_labels = as_count(@wrong_labels + grades.count(grade => grade == picks.mislabeled))
  @poor_placements = as_count(@poor_placements + grades.count(grade => grade == picks.near))
  @spurious = as_count(@spurious + grades.count(grade => grade == picks.apart))
  @misses = as_count(@misses + marks.found_by.count(finder => finder is none))
}

inline fn Scores.count_by_label(
  edit self,
  marks: Marks,
  detections: [Detection],
  answers: [Answer],
) {
  require marks.best.grades.size == detections.size, marks.found_by.size == answers.size
  proved require every grade in marks.best.grades { grade <= credited }
  claim identical(@bars, old @bars) and @total == old @total
  claim every label: Label {
    @tally(label).has_marks((old self).tally(label), marks, detections, answers, label)
  }

  for at, grade in marks.best.grades {
    invariant every label: Label {
      every k in 0..6 {
        @counts(label)[k]
          == (old self).counts(label)[k] + graded_count(marks.best.grades, detections, label, k, at)
      }
    }

    @count(detections[at].label, grade)
  }

  spec graded = self
  for at, finder in marks.found_by {
    invariant every label: Label {
      every k in 0..6 {
        @counts(label)[k]
          == graded.counts(label)[k]
            + if k == miss { missed_count(marks.found_by, answers, label, at) } else { 0 }
      }
    }

    if finder is none { @count(answers[at].label, miss) }
  }

  prove every label: Label {
    graded_count(marks.best.grades, detections, label, miss, detections.size) == 0
  }
}

// These are `detections` and `answers`, with sums that can't overflow.
spec fn Tally.detected(self) -> Int {
  @correct + @duplicates + @wrong_labels + @poor_placements + @spurious
}

spec fn Tally.marked(self) -> Int { @correct + @misses }

spec fn Tally.has_each_once(
  self,
  before: Tally,
  detections: [Detection],
  answers: [Answer],
  label: Label?,
) -> Bool {
  opaque

  @detected() == before.detected() + detections.count(detection => is_under(detection.label, label))
    and @marked() == before.marked() + answers.count(answer => is_under(answer.label, label))
}

// The tally is `before`, plus the verdicts and the misses that have the label, or all if it's none.
spec fn Tally.is_after(
  self,
  before: Tally,
  judgment: Judgment,
  detections: [Detection],
  answers: [Answer],
  label: Label?,
) -> Bool {
  opaque

  @correct == before.correct + judgment.count(detections, label, verdict => verdict is :correct(_))
    and @duplicates
      == before.duplicates + judgment.count(detections, label, verdict => verdict is :duplicate(_))
    and @wrong_labels
      == before.wrong_labels
        + judgment.count(detections, label, verdict => verdict is :wrong_label(_))
    and @poor_placements
      == before.poor_placements
        + judgment.count(detections, label, verdict => verdict is :poor_placement(_))
    and @spurious
      == before.spurious + judgment.count(detections, label, verdict => verdict is :spurious)
    and @misses == before.misses + missed_count(judgment.found_by, answers, label, answers.size)
}

spec fn Judgment.count(
  self,
  detections: [Detection],
  label: Label?,
  is_kind: fn(Verdict) -> Bool,
) -> Int {
  range_list(0, detections.size).count(at => {
    detections.get(at) is some(detection)
      and is_under(detection.label, label)
      and @verdicts.get(at) is some(verdict)
      and is_kind(verdict)
  })
}

spec fn is_under(label: Label, wanted: Label?) -> Bool { wanted is none or wanted == label }

// Counts the misses among the first answers.
spec fn missed_count(found_by: [Size?], answers: [Answer], label: Label?, end: Int) -> Int {
  range_list(0, end).count(at => {
    answers.get(at) is some(answer)
      and is_under(answer.label, label)
      and found_by.get(at) is some(none)
  })
}

// Returns each label that a detection or an answer has had, in rising order.
pub fn Scores.labels(self) -> List<Label> {
  var labels = List<Label>()
  for label, counts in @listed {
    if counts != no_counts { labels.push(u32(label)) }
  }

  labels + @others.keys().sorted()
}

// A label that hasn't been seen has a tally of zeros.
pub fn Scores.tally(self, label: Label) -> Tally { tally_of(@counts(label)) }
