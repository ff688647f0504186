// Finds the answer that each detection fits best, and the detection that's credited with each
// answer. Verdicts and scores are both read from these.

part of overlap

import cpu/simd512
import ./picks { Grade, Picks }
import ./tree { Tree }

// The grade of a detection that's credited with its answer. One that's only `right` is a duplicate.
const credited: Grade = picks.right + 1

// Each grade is `credited` or lower, and stands for one kind of verdict.
type Marks { best: Picks, found_by: List<Size?> }

simd fn mark(detections: [Detection], answers: [Answer], bars: Bars) -> Marks {
  claim result.is_sound(detections, answers, bars)

  simd512.enable()
  check_size(max(detections.size, answers.size))
  var best = Picks(detections, answers, bars)
  var tree = Tree(answers.map(answer => answer.rect), lesser(bars.on, bars.near))
  doubtful = positions_where(best.grades, grade => grade == picks.unsure)
  for at in doubtful {
    fit = best_fit(edit tree, detections[at], answers, bars, _ => true)
    best.grades[at] = if fit.grade == picks.right { picks.right_twice } else { fit.grade }
    best.answers[at] = fit.answer
  }

  prove if answers.is_empty() {
    every grade in best.grades { grade == picks.apart }
  }

  var found_by = List<Size?>.filled(answers.size, none)
  contenders = positions_where(best.grades, grade => grade >= picks.right)
  turns = order_by(contenders, at => key_at(detections, at))
  spec graded = best.grades
  for done, turn in turns {
    invariant best.is_for(detections, answers) and tree.size == answers.size
    invariant credits_are_earned(best, found_by, detections, answers, bars)
    invariant every finder in found_by {
      every t in done..turns.size { finder != Int(contenders[turns[t]]) }
    }

    invariant every at, grade in graded {
      if grade < picks.right { best.grades[at] == grade }
    }

    invariant every t in 0..done {
      at = contenders[turns[t]]
      best.grades[at] == picks.right
        or (best.grades[at] == credited and found_by.get(best.answers[at]) == some(some(Int(at))))
    }

    at = contenders[turn]
    var a = best.answers[at]
    if best.grades[at] == picks.right_twice and found_by[a] is not none {
      a = best_fit(edit tree, detections[at], answers, bars, b => is_free(found_by, b)).answer
    }

    if found_by[a] is none and earns_credit(detections[at], answers[a], bars) {
      (found_by[a], best.grades[at], best.answers[at]) = (at, credited, a)
    } else {
      best.grades[at] = picks.right
    }
  }

  proof pigeonhole_in_range(turns, turn => Int(turn), 0, turns.size)
  prove every at, grade in graded {
    grade < picks.right or any turn in turns { contenders[turn] == at }
  }

  Marks { best, found_by }
}

// Each detection has a grade, and the credited ones are paired with the answers that are found.
spec fn Marks.is_sound(self, detections: [Detection], answers: [Answer], bars: Bars) -> Bool {
  @best.grades.size == detections.size == @best.answers.size
    and credits_are_earned(@best, @found_by, detections, answers, bars)
    and every at, grade in @best.grades {
      grade < credited or (grade == credited and @found_by.get(@best.answers[at]) == some(some(at)))
    }
}

// Each answer that's found names a detection that's right for it, and is credited with just it.
spec fn credits_are_earned(
  best: Picks,
  found_by: [Size?],
  detections: [Detection],
  answers: [Answer],
  bars: Bars,
) -> Bool {
  found_by.size == answers.size and every a, finder in found_by {
    if finder is some(at) {
      at < detections.size
        and best.grades.get(at) == credited
        and best.answers.get(at) is some(answer)
        and answer == a
        and is_right(detections[at], answers[a], bars)
    }
  }
}

inline fn key_at(detections: [Detection], at: Position) -> u32 {
  proved require at < detections.size

  rank_key(detections[at].confidence)
}

inline fn is_free(found_by: [Size?], answer: Position) -> Bool {
  proved require answer < found_by.size

  found_by[answer] is none
}

inline fn earns_credit(detection: Detection, answer: Answer, bars: Bars) -> Bool {
  detection.label == answer.label and detection.rect.overlap(answer.rect) >= bars.on
}

type Fit { grade: Grade = picks.apart, overlap: F64 = 0.0, answer: Position = 0 }

inline fn Fit.new(detection: Detection, answers: [Answer], answer: Position, bars: Bars) -> Fit {
  proved require answer < answers.size

  overlap = detection.rect.overlap(answers[answer].rect)
  is_on = overlap >= bars.on
  is_near = (detection.label == answers[answer].label) & (is_on | (overlap >= bars.near))
  Fit { grade: u32(2 * Int(is_on) + Int(is_near)), overlap, answer }
}

// Returns a key that's highest for the best fit.
inline fn Fit.merit(self) -> (Grade, F64, Int) { (@grade, @overlap, -Int(@answer)) }

// Measures a detection exactly against the wanted answers that are near it.
inline fn best_fit(
  edit tree: Tree,
  detection: Detection,
  answers: [Answer],
  bars: Bars,
  is_wanted: fn(Position) -> Bool,
) -> Fit {
  proved require tree.size == answers.size
  claim result.answer < max(answers.size, 1) and tree.size == answers.size

  var best = Fit {}
  tree.each_near(detection.rect, answer => {
    invariant best.answer < max(answers.size, 1)

    if is_wanted(answer) {
      fit = Fit(detection, answers, answer, bars)
      if fit.merit() > best.merit() { best = fit }
    }
  })

  best
}
