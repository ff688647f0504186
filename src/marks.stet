// Finds the answer that each detection fits best, and the detection that's credited with each
// answer. Verdicts and scores are both read from these. grades.stet describes the stages.

part of overlap

import cpu/simd512
import ./grades { Grade, Kind, kind_without_credit }
import ./picks { Picks }
import ./tree { Tree }

type Marks {
  // For each detection, its kind of verdict and the answer that the verdict names.
  kinds: List<Kind>,
  answers: List<Position>,
  // For each answer, the detection that's credited with it.
  found_by: List<Size?>,
}

simd fn mark(detections: [Detection], answers: [Answer], bars: Bars) -> Marks {
  claim result.is_sound(detections, answers, bars)

  simd512.enable()
  check_size(max(detections.size, answers.size))
  var best = Picks(detections, answers, bars)
  var tree: Tree? = none
  doubtful = positions_where(best.grades, grade => grade == grades.unsure)
  for at in doubtful {
    fit = best_fit(edit tree, detections[at], answers, bars, _ => true)
    best.grades[at] = if fit.grade == grades.right { grades.right_twice } else { fit.grade }
    best.answers[at] = fit.answer
  }

  prove if answers.is_empty() {
    every grade in best.grades { grade == grades.apart }
  }

  var marks = Marks {
    kinds: best.grades.map(grade => kind_without_credit(grade)),
    answers: take best.answers,
    found_by: List.filled(answers.size, none),
  }

  contenders = positions_where(best.grades, grade => grade >= grades.right)
  turns = order_by(contenders, at => key_at(detections, at))
  for done, turn in turns {
    invariant marks.is_sound(detections, answers, bars) and is_none_or_of(tree, answers)
    invariant are_below(marks.answers, max(answers.size, 1))
    invariant every t in done..turns.size { marks.kinds[contenders[turns[t]]] != :correct }

    at = contenders[turn]
    var a = marks.answers[at]
    if best.grades[at] == grades.right_twice and marks.found_by[a] is not none {
      a = best_fit(edit tree, detections[at], answers, bars, b => is_free(marks.found_by, b)).answer
    }

    if marks.found_by[a] is none and earns_credit(detections[at], answers[a], bars) {
      (marks.found_by[a], marks.kinds[at], marks.answers[at]) = (at, :correct, a)
    }
  }

  marks
}

// Each detection has a kind, and the correct ones are paired with the answers that are found.
spec fn Marks.is_sound(self, detections: [Detection], answers: [Answer], bars: Bars) -> Bool {
  @kinds.size == detections.size == @answers.size
    and @credits_are_earned(detections, answers, bars)
    and every at, kind in @kinds {
      if kind == :correct { @found_by.get(@answers[at]) == some(some(at)) }
    }
}

// Each answer that's found names a detection that's right for it, and is credited with just it.
spec fn Marks.credits_are_earned(
  self,
  detections: [Detection],
  answers: [Answer],
  bars: Bars,
) -> Bool {
  @found_by.size == answers.size and every a, finder in @found_by {
    if finder is some(at) {
      at < detections.size
        and @kinds.get(at) is some(:correct)
        and @answers.get(at) is some(answer)
        and answer == a
        and is_right(detections[at], answers[a], bars)
    }
  }
}

inline fn key_at(detections: [Detection], at: Position) -> u32 {
  proved require at < detections.size

  rank_key(detections[at].confidence)
}

inline fn is_free(found_by: [Size?], answer: Position) -> Bool {
  proved require answer < found_by.size

  found_by[answer] is none
}

inline fn earns_credit(detection: Detection, answer: Answer, bars: Bars) -> Bool {
  detection.label == answer.label and detection.rect.overlap(answer.rect) >= bars.on
}

type Fit { grade: Grade = grades.apart, overlap: F64 = 0.0, answer: Position = 0 }

inline fn Fit.new(detection: Detection, answers: [Answer], answer: Position, bars: Bars) -> Fit {
  proved require answer < answers.size

  overlap = detection.rect.overlap(answers[answer].rect)
  is_on = overlap >= bars.on
  is_near = (detection.label == answers[answer].label) & (is_on | (overlap >= bars.near))
  Fit { grade: u32(2 * Int(is_on) + Int(is_near)), overlap, answer }
}

// Returns a key that's highest for the best fit.
inline fn Fit.merit(self) -> (Grade, F64, Int) { (@grade, @overlap, -Int(@answer)) }

// Measures a detection exactly against the wanted answers that are near it. Most images never need
// this, so the answers' tree is only built by the first call.
inline fn best_fit(
  edit tree: Tree?,
  detection: Detection,
  answers: [Answer],
  bars: Bars,
  is_wanted: fn(Position) -> Bool,
) -> Fit {
  proved require answers.size < 1 << 32, is_none_or_of(tree, answers)
  claim result.answer < max(answers.size, 1) and is_none_or_of(tree, answers)

  var built = tree.take() else tree_of(answers, bars)
  var best = Fit {}
  built.each_near(detection.rect, answer => {
    invariant best.answer < max(answers.size, 1)

    if is_wanted(answer) {
      fit = Fit(detection, answers, answer, bars)
      if fit.merit() > best.merit() { best = fit }
    }
  })

  tree = built
  best
}

fn tree_of(answers: [Answer], bars: Bars) -> Tree {
  require answers.size < 1 << 32
  claim result.size == answers.size

  Tree(answers.map(answer => answer.rect), lesser(bars.on, bars.near))
}

spec fn is_none_or_of(tree: Tree?, answers: [Answer]) -> Bool {
  if tree is some(built) { built.size == answers.size }
}
