// Adds up verdicts by label, over any number of images.

part of overlap

import ./grades { kind_count, tally_of }

// A detection counts under the label that the detector gave it, and a miss under its answer's.
pub data Tally {
  correct: Size = 0,
  duplicates: Size = 0,
  wrong_labels: Size = 0,
  poor_placements: Size = 0,
  spurious: Size = 0,
  misses: Size = 0,
}

pub fn Tally.detections(self) -> Size {
  claim result == @detected()

  as_count(@correct + @duplicates + @wrong_labels + @poor_placements + @spurious)
}

pub fn Tally.answers(self) -> Size {
  claim result == @marked()

  as_count(@correct + @misses)
}

inline fn Tally.plus(self, other: Tally) -> Tally {
  Tally {
    correct: as_count(@correct + other.correct),
    duplicates: as_count(@duplicates + other.duplicates),
    wrong_labels: as_count(@wrong_labels + other.wrong_labels),
    poor_placements: as_count(@poor_placements + other.poor_placements),
    spurious: as_count(@spurious + other.spurious),
    misses: as_count(@misses + other.misses),
  }
}

inline fn as_count(sum: Int) -> Size {
  claim result == sum

  Size.of(sum) else panic("a tally can't count past 2^56")
}

// Returns the share of the detections that were correct, or none if there weren't any.
pub fn Tally.precision(self) -> F64? {
  claim (result is none) == (@detected() == 0)
  claim if result is some(precision) { identical(precision, F64(@correct) / F64(@detections())) }

  share(@correct, @detections())
}

// Returns the share of the answers that were found, or none if there weren't any.
pub fn Tally.recall(self) -> F64? {
  claim (result is none) == (@marked() == 0)
  claim if result is some(recall) { identical(recall, F64(@correct) / F64(@answers())) }

  share(@correct, @answers())
}

fn share(count: Size, total: Size) -> F64? {
  if total == 0 { none } else { F64(count) / F64(total) }
}

// Counts a label's detections by their kind, and its misses.
type Counts { by_kind: [Size; kind_count] = [0; kind_count], misses: Size = 0 }

inline fn Counts.of(self, kind: Kind) -> Size { @by_kind[Int(kind)] }

// Labels below this index a list, which is much faster than a Map.
const listed_labels = 4096

pub type Scores {
  bars: Bars,
  listed: List<Counts>,
  others: Map<Label, Counts>,
  pub readonly total: Tally,
} where listed.size <= listed_labels

pub fn Scores.new(bars: Bars = Bars {}) -> Scores {
  claim identical(result.bars, bars) and result.total == Tally {}
  claim every label: Label { result.tally(label) == Tally {} }

  Scores { bars, listed: [], others: Map(), total: Tally {} }
}

fn Scores.counts(self, label: Label) -> Counts {
  (if label < listed_labels { @listed.get(label) } else { @others.get(label) }) else Counts {}
}

inline fn Scores.count_detection(edit self, label: Label, kind: Kind) {
  claim identical(@bars, old @bars) and @total == old @total
  claim every other: Label {
    @counts(other).misses == (old self).counts(other).misses and every each: Kind {
      @counts(other).of(each)
        == (old self).counts(other).of(each) + Int(other == label and each == kind)
    }
  }

  @edit_counts(label, (edit counts) => { counts.by_kind[Int(kind)] += 1 })
}

inline fn Scores.count_miss(edit self, label: Label) {
  claim identical(@bars, old @bars) and @total == old @total
  claim every other: Label {
    @counts(other).by_kind == (old self).counts(other).by_kind
      and @counts(other).misses == (old self).counts(other).misses + Int(other == label)
  }

  @edit_counts(label, (edit counts) => { counts.misses += 1 })
}

inline fn Scores.edit_counts(edit self, label: Label, change: fn(edit Counts)) {
  if label < @listed.size { change(edit @listed[label]) } else { @edit_unlisted(label, change) }
}

fn Scores.edit_unlisted(edit self, label: Label, change: fn(edit Counts)) {
  if label >= listed_labels {
    change(edit @others.get_or_insert(label, Counts {}))
  } else {
    @listed.grow_to(Int(label) + 1, Counts {})
    change(edit @listed[label])
  }
}

// Judges one image, and counts its verdicts and its misses.
pub simd fn Scores.add(edit self, detections: [Detection], answers: [Answer]) {
  claim identical(@bars, old @bars)

  // The total and each label's tally grow by `judge`'s verdicts and misses, kind by kind.
  claim if judge(detections, answers, @bars) returns judgment {
    @total.is_after(old @total, judgment, detections, answers, none) and every label: Label {
      @tally(label).is_after((old self).tally(label), judgment, detections, answers, label)
    }
  }

  // Every detection and every answer is counted once, in all and under its label.
  claim @total.has_each_once(old @total, detections, answers, none)
  claim every label: Label {
    @tally(label).has_each_once((old self).tally(label), detections, answers, label)
  }

  marks = mark(detections, answers, @bars)
  @total.count_all(marks, proof_only(detections), proof_only(answers))
  @count_by_label(marks, detections, answers)

  proof counted_once(old @total, @total, marks, detections, answers, @bars, none)
  prove every label: Label {
    @tally(label).has_each_once((old self).tally(label), detections, answers, label)
  } by {
    counted_once((old self).tally(label), @tally(label), marks, detections, answers, @bars, label)
  }

  prove every judgment: Judgment {
    if judgment.is_read_from(marks) {
      @total.is_after(old @total, judgment, detections, answers, none)
    }
  } by {
    counted_as_judged(old @total, @total, marks, judgment, detections, answers, @bars, none)
  }

  prove every judgment: Judgment {
    every label: Label {
      if judgment.is_read_from(marks) {
        @tally(label).is_after((old self).tally(label), judgment, detections, answers, label)
      }
    }
  } by {
    counted_as_judged(
      (old self).tally(label),
      @tally(label),
      marks,
      judgment,
      detections,
      answers,
      @bars,
      label,
    )
  }
}

inline fn Tally.count_all(
  edit self,
  marks: Marks,
  detections: ProofOnly<List<Detection>>,
  answers: ProofOnly<List<Answer>>,
) {
  proved require marks.kinds.size == detections.size, marks.found_by.size == answers.size
  claim @has_marks(old self, marks, detections, answers, none)

  prove every kind: Kind {
    count_of_kind(marks.kinds, detections, none, kind, marks.kinds.size)
      == marks.kinds.count(each => each == kind)
  }

  proof all_are_missed(marks.found_by, answers, answers.size)
  misses = marks.found_by.count(finder => finder is none)
  self = @plus(tally_of(kind => marks.kinds.count(each => each == kind), misses))
}

inline fn Scores.count_by_label(
  edit self,
  marks: Marks,
  detections: [Detection],
  answers: [Answer],
) {
  require marks.kinds.size == detections.size, marks.found_by.size == answers.size
  claim identical(@bars, old @bars) and @total == old @total
  claim every label: Label {
    @tally(label).has_marks((old self).tally(label), marks, detections, answers, label)
  }

  for at, kind in marks.kinds {
    invariant every label: Label {
      @counts(label).misses == (old self).counts(label).misses and every each: Kind {
        @counts(label).of(each)
          == (old self).counts(label).of(each)
            + count_of_kind(marks.kinds, detections, label, each, at)
      }
    }

    @count_detection(detections[at].label, kind)
  }

  spec before = self
  for at, finder in marks.found_by {
    invariant every label: Label {
      @counts(label).by_kind == before.counts(label).by_kind
        and @counts(label).misses
          == before.counts(label).misses + missed_count(marks.found_by, answers, label, at)
    }

    if finder is none { @count_miss(answers[at].label) }
  }
}

// These are `detections` and `answers`, with sums that can't overflow.
spec fn Tally.detected(self) -> Int {
  @correct + @duplicates + @wrong_labels + @poor_placements + @spurious
}

spec fn Tally.marked(self) -> Int { @correct + @misses }

spec fn Tally.has_each_once(
  self,
  before: Tally,
  detections: [Detection],
  answers: [Answer],
  label: Label?,
) -> Bool {
  opaque

  @detected() == before.detected() + detections.count(detection => is_under(detection.label, label))
    and @marked() == before.marked() + answers.count(answer => is_under(answer.label, label))
}

// The tally is `before`, plus the verdicts and the misses that have the label, or all if it's none.
spec fn Tally.is_after(
  self,
  before: Tally,
  judgment: Judgment,
  detections: [Detection],
  answers: [Answer],
  label: Label?,
) -> Bool {
  opaque

  @correct == before.correct + judgment.count(detections, label, verdict => verdict is :correct(_))
    and @duplicates
      == before.duplicates + judgment.count(detections, label, verdict => verdict is :duplicate(_))
    and @wrong_labels
      == before.wrong_labels
        + judgment.count(detections, label, verdict => verdict is :wrong_label(_))
    and @poor_placements
      == before.poor_placements
        + judgment.count(detections, label, verdict => verdict is :poor_placement(_))
    and @spurious
      == before.spurious + judgment.count(detections, label, verdict => verdict is :spurious)
    and @misses == before.misses + missed_count(judgment.found_by, answers, label, answers.size)
}

spec fn Judgment.count(
  self,
  detections: [Detection],
  label: Label?,
  is_kind: fn(Verdict) -> Bool,
) -> Int {
  range_list(0, detections.size).count(at => {
    detections.get(at) is some(detection)
      and is_under(detection.label, label)
      and @verdicts.get(at) is some(verdict)
      and is_kind(verdict)
  })
}

spec fn is_under(label: Label, wanted: Label?) -> Bool { wanted is none or wanted == label }

// Counts the misses among the first answers.
spec fn missed_count(found_by: [Size?], answers: [Answer], label: Label?, end: Int) -> Int {
  range_list(0, end).count(at => {
    answers.get(at) is some(answer)
      and is_under(answer.label, label)
      and found_by.get(at) is some(none)
  })
}

// Returns each label that a detection or an answer has had, in rising order.
pub fn Scores.labels(self) -> List<Label> {
  var labels = List<Label>()
  for label, counts in @listed {
    if counts != (Counts {}) { labels.push(u32(label)) }
  }

  labels + @others.keys().sorted()
}

// A label that hasn't been seen has a tally of zeros.
pub fn Scores.tally(self, label: Label) -> Tally {
  counts = @counts(label)
  tally_of(kind => counts.of(kind), counts.misses)
}
