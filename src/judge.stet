// Compares one image's detections with the answers that a person marked on it.

part of overlap

import ./grades { verdict_for }

pub data Answer { rect: Rect, label: Label }

// A bar of 0 would be met by rectangles that are nowhere near each other.
pub type Bar = F64 where 0.0 < it <= 1.0

// A detection is on an answer if their overlap is at least `on`, and otherwise near it if their
// overlap is at least `near`.
pub data Bars { on: Bar = 0.5, near: Bar = 0.1 }

// A detection gets the first of these that applies. Each number is an answer's position.
pub type Verdict =
  | correct(Size)  // It's on an answer of its label, and is credited with it.
  | duplicate(Size)  // It's on an answer of its label that another detection was credited with.
  | wrong_label(Size)  // It's on an answer of another label.
  | poor_placement(Size)  // It's only near an answer of its label.
  | spurious

pub data Judgment {
  // One for each detection.
  verdicts: List<Verdict>,
  // For each answer, the position of the detection that's credited with it, or none for a miss.
  found_by: List<Size?>,
}

// Takes the detections from most to least confident, with ties in their input order. If several
// answers would give the same kind of verdict, it names the one that overlaps most, and the
// earliest of those.
pub simd fn judge(detections: [Detection], answers: [Answer], bars: Bars = Bars {}) -> Judgment {
  claim result.verdicts.size == detections.size and result.found_by.size == answers.size

  // No answer is credited to two detections.
  claim every i, first in result.verdicts {
    every j, second in result.verdicts {
      if first is :correct(a) and second is :correct(b) and a == b { i == j }
    }
  }

  // Credit is earned, and an answer that's credited isn't also reported as a miss.
  claim every at, verdict in result.verdicts {
    if verdict is :correct(a) {
      a < answers.size and result.found_by[a] == at and is_right(detections[at], answers[a], bars)
    }
  }

  // An answer is only reported as found by the detection whose verdict credits it with that answer.
  claim every a, finder in result.found_by {
    if finder is some(at) {
      at < detections.size and result.verdicts[at] is :correct(b) and b == a
    }
  }

  // No detection is blamed for a mistake that it didn't make.
  tested claim every at, verdict in result.verdicts {
    detection = detections[at]
    match verdict {
      :correct(_) => true
      :duplicate(a) => is_right(detection, answers[a], bars) and result.found_by[a] is not none
      :wrong_label(a) =>
        detection.label != answers[a].label and detection.rect.overlap(answers[a].rect) >= bars.on
      :poor_placement(a) => detection.label == answers[a].label
        and bars.near <= detection.rect.overlap(answers[a].rect) < bars.on
      :spurious => not answers.any(answer => {
        overlap = detection.rect.overlap(answer.rect)
        overlap >= bars.on or (detection.label == answer.label and overlap >= bars.near)
      })
    }
  }

  // An answer is only missed if each detection that's right for it was credited with another.
  tested claim every a, finder in result.found_by {
    finder is not none or every at, verdict in result.verdicts {
      verdict is :correct(_) or not is_right(detections[at], answers[a], bars)
    }
  }

  // Scores rely on this, since they count the marks without making verdicts of them.
  claim result.is_read_from(mark(detections, answers, bars))

  var marks = mark(detections, answers, bars)
  verdicts = List.filled_by(detections.size, at => verdict_for(marks.kinds[at], marks.answers[at]))
  Judgment { verdicts, found_by: take marks.found_by }
}

spec fn is_right(detection: Detection, answer: Answer, bars: Bars) -> Bool {
  detection.label == answer.label and detection.rect.overlap(answer.rect) >= bars.on
}

spec fn Judgment.is_read_from(self, marks: Marks) -> Bool {
  @found_by == marks.found_by
    and @verdicts.size == marks.kinds.size == marks.answers.size
    and every at, verdict in @verdicts {
      verdict == verdict_for(marks.kinds[at], marks.answers[at])
    }
}
