// Finds the answer that each detection fits best, and the detection that's credited with each
// answer. Verdicts and scores are both read from these.

part of overlap

import cpu/simd512
import ./picks { Grade, Picks }

// None of the picks is unsure.
type Marks { best: Picks, found_by: List<Size?> }

simd fn mark(detections: [Detection], answers: [Answer], bars: Bars) -> Marks {
  claim result.found_by.size == answers.size
  claim every a, finder in result.found_by {
    if finder is some(at) {
      at < detections.size and is_right(detections[at], answers[a], bars)
    }
  }

  simd512.enable()
  var best = Picks(detections, answers, bars)
  var tree = Tree(answers.map(answer => answer.rect), lesser(bars.on, bars.near))
  for at in positions_where(best.grades, grade => grade == picks.unsure) {
    fit = best_fit(edit tree, detections[at], answers, bars, _ => true)
    best.grades[at] = if fit.grade == picks.right { picks.right_twice } else { fit.grade }
    best.answers[at] = fit.answer
  }

  var found_by = List<Size?>.filled(answers.size, none)
  contenders = positions_where(best.grades, grade => grade >= picks.right)
  for turn in order_by(contenders, at => rank_key(detections[at].confidence)) {
    invariant every b, finder in found_by {
      if finder is some(i) {
        i < detections.size and is_right(detections[i], answers[b], bars)
      }
    }

    at = contenders[turn]
    var a = best.answers[at]
    if best.grades[at] == picks.right_twice and found_by[a] is not none {
      a = best_fit(edit tree, detections[at], answers, bars, b => found_by[b] is none).answer
    }

    if found_by[a] is none and earns_credit(detections[at], answers[a], bars) { found_by[a] = at }
  }

  Marks { best, found_by }
}

inline fn earns_credit(detection: Detection, answer: Answer, bars: Bars) -> Bool {
  detection.label == answer.label and detection.rect.overlap(answer.rect) >= bars.on
}

type Fit { grade: Grade = picks.apart, overlap: F64 = 0.0, answer: Position = 0 }

// Returns a key that's highest for the best fit.
inline fn Fit.merit(self) -> (Grade, F64, Int) { (@grade, @overlap, -Int(@answer)) }

// Measures a detection exactly against the wanted answers that are near it.
inline fn best_fit(
  edit tree: Tree,
  detection: Detection,
  answers: [Answer],
  bars: Bars,
  is_wanted: fn(Position) -> Bool,
) -> Fit {
  var best = Fit {}
  tree.each_near(detection.rect, answer => {
    if is_wanted(answer) {
      overlap = detection.rect.overlap(answers[answer].rect)
      is_on = overlap >= bars.on
      is_near = (detection.label == answers[answer].label) & (is_on | (overlap >= bars.near))
      fit = Fit { grade: u32(2 * Int(is_on) + Int(is_near)), overlap, answer }
      if fit.merit() > best.merit() { best = fit }
    }
  })

  best
}
