// Shows why counting an image's marks is the same as counting its verdicts, and counts each
// detection and each answer once.

part of overlap

// Counts those of the first detections that have the label and the grade.
spec fn graded_count(
  grades: [Grade],
  detections: [Detection],
  label: Label?,
  grade: Int,
  end: Int,
) -> Int {
  range_list(0, end).count(at => has_grade(grades, detections, label, grade, at))
}

spec fn has_grade(
  grades: [Grade],
  detections: [Detection],
  label: Label?,
  grade: Int,
  at: Int,
) -> Bool {
  detections.get(at) is some(detection)
    and is_under(detection.label, label)
    and grades.get(at) is some(own)
    and own == grade
}

spec fn is_found(found_by: [Size?], answers: [Answer], label: Label?, at: Int) -> Bool {
  answers.get(at) is some(answer)
    and is_under(answer.label, label)
    and found_by.get(at) is some(some(_))
}

// Credit pairs detections with answers of their label, so there are as many of each.
proof fn credits_pair_up(
  marks: Marks,
  detections: [Detection],
  answers: [Answer],
  bars: Bars,
  label: Label?,
) {
  require marks.is_sound(detections, answers, bars)
  claim graded_count(marks.best.grades, detections, label, credited, detections.size)
    == range_list(0, answers.size).count(a => is_found(marks.found_by, answers, label, a))

  spec finders = range_list(0, detections.size)
    .filter(at => has_grade(marks.best.grades, detections, label, credited, at))
  spec found = range_list(0, answers.size).filter(a => is_found(marks.found_by, answers, label, a))
  prove finders.all_distinct(at => at) and found.all_distinct(a => a)
  prove every at in 0..detections.size {
    finders.has(at) == has_grade(marks.best.grades, detections, label, credited, at)
  } by {
    prove range_list(0, detections.size)[at] == at
  }

  prove every a in 0..answers.size {
    found.has(a) == is_found(marks.found_by, answers, label, a)
  } by {
    prove range_list(0, answers.size)[a] == a
  }

  prove every at in finders {
    0 <= at < detections.size and marks.best.grades[at] == credited
  }

  prove every a in found { 0 <= a < answers.size and marks.found_by[a] is not none }
  pigeonhole(finders, at => Int(marks.best.answers.get(at) else 0), found)
  pigeonhole(found, a => Int((marks.found_by.get(a) else none) else 0), finders)
}

// The tally has grown by the marks that have the label, or by all of them if it's none.
spec fn Tally.has_marks(
  self,
  before: Tally,
  marks: Marks,
  detections: [Detection],
  answers: [Answer],
  label: Label?,
) -> Bool {
  opaque

  (grades, count) = (marks.best.grades, detections.size)
  @correct == before.correct + graded_count(grades, detections, label, credited, count)
    and @duplicates
      == before.duplicates + graded_count(grades, detections, label, picks.right, count)
    and @wrong_labels
      == before.wrong_labels + graded_count(grades, detections, label, picks.mislabeled, count)
    and @poor_placements
      == before.poor_placements + graded_count(grades, detections, label, picks.near, count)
    and @spurious == before.spurious + graded_count(grades, detections, label, picks.apart, count)
    and @misses == before.misses + missed_count(marks.found_by, answers, label, answers.size)
}

proof fn counted_as_judged(
  before: Tally,
  after: Tally,
  marks: Marks,
  judgment: Judgment,
  detections: [Detection],
  answers: [Answer],
  bars: Bars,
  label: Label?,
) {
  require marks.is_sound(detections, answers, bars), judgment.is_read_from(marks)
  require after.has_marks(before, marks, detections, answers, label)
  claim after.is_after(before, judgment, detections, answers, label)

  verdicts_are_grades(marks, judgment, detections, label)
}

proof fn counted_once(
  before: Tally,
  after: Tally,
  marks: Marks,
  detections: [Detection],
  answers: [Answer],
  bars: Bars,
  label: Label?,
) {
  require marks.is_sound(detections, answers, bars)
  require after.has_marks(before, marks, detections, answers, label)
  claim after.has_each_once(before, detections, answers, label)

  credits_pair_up(marks, detections, answers, bars, label)
  each_has_a_grade(marks.best.grades, detections, label, detections.size)
}

proof fn each_has_a_grade(grades: [Grade], detections: [Detection], label: Label?, end: Int) {
  require 0 <= end <= detections.size,
    grades.size == detections.size,
    every grade in grades { grade <= credited }
  claim detections[..end].count(detection => is_under(detection.label, label))
    == graded_count(grades, detections, label, credited, end)
      + graded_count(grades, detections, label, picks.right, end)
      + graded_count(grades, detections, label, picks.mislabeled, end)
      + graded_count(grades, detections, label, picks.near, end)
      + graded_count(grades, detections, label, picks.apart, end)
}

proof fn verdicts_are_grades(
  marks: Marks,
  judgment: Judgment,
  detections: [Detection],
  label: Label?,
){
  require judgment.is_read_from(marks), every grade in marks.best.grades { grade <= credited }

  spec end = detections.size
  spec grades = marks.best.grades
  claim judgment.count(detections, label, verdict => verdict is :correct(_))
    == graded_count(grades, detections, label, credited, end)
  claim judgment.count(detections, label, verdict => verdict is :duplicate(_))
    == graded_count(grades, detections, label, picks.right, end)
  claim judgment.count(detections, label, verdict => verdict is :wrong_label(_))
    == graded_count(grades, detections, label, picks.mislabeled, end)
  claim judgment.count(detections, label, verdict => verdict is :poor_placement(_))
    == graded_count(grades, detections, label, picks.near, end)
  claim judgment.count(detections, label, verdict => verdict is :spurious)
    == graded_count(grades, detections, label, picks.apart, end)
}

proof fn all_are_graded(grades: [Grade], detections: [Detection], grade: Int, end: Int) {
  require 0 <= end <= detections.size, grades.size == detections.size
  claim graded_count(grades, detections, none, grade, end)
    == grades[..end].count(best => best == grade)
}

proof fn all_are_missed(found_by: [Size?], answers: [Answer], end: Int) {
  require 0 <= end <= answers.size, found_by.size == answers.size
  claim missed_count(found_by, answers, none, end)
    == found_by[..end].count(finder => finder is none)
}
