// Shows why counting an image's marks is the same as counting its verdicts, and counts each
// detection and each answer once.

part of overlap

// Counts those of the first detections that have the label and the kind.
spec fn count_of_kind(
  kinds: [Kind],
  detections: [Detection],
  label: Label?,
  kind: Kind,
  end: Int,
) -> Int {
  range_list(0, end).count(at => has_kind(kinds, detections, label, kind, at))
}

spec fn has_kind(
  kinds: [Kind],
  detections: [Detection],
  label: Label?,
  kind: Kind,
  at: Int,
) -> Bool {
  detections.get(at) is some(detection)
    and is_under(detection.label, label)
    and kinds.get(at) is some(own)
    and own == kind
}

spec fn is_found(found_by: [Size?], answers: [Answer], label: Label?, at: Int) -> Bool {
  answers.get(at) is some(answer)
    and is_under(answer.label, label)
    and found_by.get(at) is some(some(_))
}

// Credit pairs detections with answers of their label, so there are as many of each.
proof fn credits_pair_up(
  marks: Marks,
  detections: [Detection],
  answers: [Answer],
  bars: Bars,
  label: Label?,
) {
  require marks.is_sound(detections, answers, bars)
  claim count_of_kind(marks.kinds, detections, label, :correct, detections.size)
    == range_list(0, answers.size).count(a => is_found(marks.found_by, answers, label, a))

  spec finders = range_list(0, detections.size)
    .filter(at => has_kind(marks.kinds, detections, label, :correct, at))
  spec found = range_list(0, answers.size).filter(a => is_found(marks.found_by, answers, label, a))
  prove finders.all_distinct(at => at) and found.all_distinct(a => a)
  prove every at in 0..detections.size {
    finders.has(at) == has_kind(marks.kinds, detections, label, :correct, at)
  } by {
    prove range_list(0, detections.size)[at] == at
  }

  prove every a in 0..answers.size {
    found.has(a) == is_found(marks.found_by, answers, label, a)
  } by {
    prove range_list(0, answers.size)[a] == a
  }

  prove every at in finders { 0 <= at < detections.size and marks.kinds[at] == :correct }

  prove every a in found { 0 <= a < answers.size and marks.found_by[a] is not none }
  pigeonhole(finders, at => Int(marks.answers.get(at) else 0), found)
  pigeonhole(found, a => Int((marks.found_by.get(a) else none) else 0), finders)
}

// The tally has grown by the marks that have the label, or by all of them if it's none.
spec fn Tally.has_marks(
  self,
  before: Tally,
  marks: Marks,
  detections: [Detection],
  answers: [Answer],
  label: Label?,
) -> Bool {
  opaque

  (kinds, count) = (marks.kinds, detections.size)
  @correct == before.correct + count_of_kind(kinds, detections, label, :correct, count)
    and @duplicates
      == before.duplicates + count_of_kind(kinds, detections, label, :duplicate, count)
    and @wrong_labels
      == before.wrong_labels + count_of_kind(kinds, detections, label, :wrong_label, count)
    and @poor_placements
      == before.poor_placements + count_of_kind(kinds, detections, label, :poor_placement, count)
    and @spurious == before.spurious + count_of_kind(kinds, detections, label, :spurious, count)
    and @misses == before.misses + missed_count(marks.found_by, answers, label, answers.size)
}

proof fn counted_as_judged(
  before: Tally,
  after: Tally,
  marks: Marks,
  judgment: Judgment,
  detections: [Detection],
  answers: [Answer],
  bars: Bars,
  label: Label?,
) {
  require marks.is_sound(detections, answers, bars), judgment.is_read_from(marks)
  require after.has_marks(before, marks, detections, answers, label)
  claim after.is_after(before, judgment, detections, answers, label)

  verdicts_are_kinds(marks, judgment, detections, label)
}

proof fn counted_once(
  before: Tally,
  after: Tally,
  marks: Marks,
  detections: [Detection],
  answers: [Answer],
  bars: Bars,
  label: Label?,
) {
  require marks.is_sound(detections, answers, bars)
  require after.has_marks(before, marks, detections, answers, label)
  claim after.has_each_once(before, detections, answers, label)

  credits_pair_up(marks, detections, answers, bars, label)
  each_has_a_kind(marks.kinds, detections, label, detections.size)
}

proof fn each_has_a_kind(kinds: [Kind], detections: [Detection], label: Label?, end: Int) {
  require 0 <= end <= detections.size, kinds.size == detections.size
  claim detections[..end].count(detection => is_under(detection.label, label))
    == count_of_kind(kinds, detections, label, :correct, end)
      + count_of_kind(kinds, detections, label, :duplicate, end)
      + count_of_kind(kinds, detections, label, :wrong_label, end)
      + count_of_kind(kinds, detections, label, :poor_placement, end)
      + count_of_kind(kinds, detections, label, :spurious, end)
}

proof fn verdicts_are_kinds(
  marks: Marks,
  judgment: Judgment,
  detections: [Detection],
  label: Label?,
){
  require judgment.is_read_from(marks)

  spec end = detections.size
  spec kinds = marks.kinds
  claim judgment.count(detections, label, verdict => verdict is :correct(_))
    == count_of_kind(kinds, detections, label, :correct, end)
  claim judgment.count(detections, label, verdict => verdict is :duplicate(_))
    == count_of_kind(kinds, detections, label, :duplicate, end)
  claim judgment.count(detections, label, verdict => verdict is :wrong_label(_))
    == count_of_kind(kinds, detections, label, :wrong_label, end)
  claim judgment.count(detections, label, verdict => verdict is :poor_placement(_))
    == count_of_kind(kinds, detections, label, :poor_placement, end)
  claim judgment.count(detections, label, verdict => verdict is :spurious)
    == count_of_kind(kinds, detections, label, :spurious, end)
}

proof fn all_are_missed(found_by: [Size?], answers: [Answer], end: Int) {
  require 0 <= end <= answers.size, found_by.size == answers.size
  claim missed_count(found_by, answers, none, end)
    == found_by[..end].count(finder => finder is none)
}
