// Finds the answer that each detection fits best, and the detection that's credited with each
// answer. Verdicts and scores are both read from these.

part of overlap

import ./contacts { Contacts }

// From worst to best.
type Grade = apart | near | wrong_label | right

// Says how well a detection and an answer fit, and higher is better. The top two bits are their
// grade, and the rest are their overlap's.
type Fit = u64

const grade_shift = 62

inline fn fit_of(detection: Detection, answer: Answer, bars: Bars) -> Fit {
  overlap = detection.rect.overlap(answer.rect)
  (is_on, is_near) = (overlap >= bars.on, overlap >= bars.near)
  grade = 2 * Int(is_on) + Int((detection.label == answer.label) & (is_on | is_near))
  (u64(grade) << grade_shift) | overlap.bits()
}

inline fn grade_of(fit: Fit) -> Grade { Grade.all[fit >> grade_shift] }

// The best fit so far, and the earliest answer that gives it.
type Pick { fit: Fit = 0, answer: Position = 0 }

inline fn Pick.consider(edit self, answer: Position, fit: Fit) {
  is_better = (fit > @fit) | ((fit == @fit) & (answer < @answer))
  @answer = if is_better { answer } else { @answer }
  @fit = max(fit, @fit)
}

type Marks { picks: List<Pick>, found_by: List<Size?> }

inline fn Marks.new(detections: Size, answers: Size) -> Marks {
  Marks { picks: List.filled(detections, Pick {}), found_by: List<Size?>.filled(answers, none) }
}

fn mark(detections: [Detection], answers: [Answer], bars: Bars) -> Marks {
  found =
    contacts.find(detections, answers, bars) else return mark_by_tree(detections, answers, bars)
  mark_contacts(detections, answers, bars, found)
}

simd fn mark_contacts(
  detections: [Detection],
  answers: [Answer],
  bars: Bars,
  found: Contacts,
) -> Marks {
  var marks = Marks(detections.size, answers.size)

  // These chain each detection's contacts that could earn it credit. A link counts from 1.
  var latest = List.filled(detections.size, u32(0))
  var earlier = List.filled(found.detections.size, u32(0))
  for i, at in found.detections {
    fit = fit_of(detections[at], answers[found.answers[i]], bars)
    marks.picks[at].consider(found.answers[i], fit)
    earlier[i] = latest[at]
    latest[at] = if grade_of(fit) is :right { u32(i + 1) } else { earlier[i] }
  }

  contenders = positions_where(detections.size, at => latest[at] != 0)
  for i in order_by(contenders, at => rank_key(detections[at].confidence)) {
    at = contenders[i]
    var free = Pick {}, link = latest[at]
    while link != 0 {
      a = found.answers[link - 1]
      if marks.found_by[a] is none { free.consider(a, fit_of(detections[at], answers[a], bars)) }
      link = earlier[link - 1]
    }

    if grade_of(free.fit) is :right { marks.found_by[free.answer] = at }
  }

  marks
}

simd fn mark_by_tree(detections: [Detection], answers: [Answer], bars: Bars) -> Marks {
  var marks = Marks(detections.size, answers.size)
  var tree = Tree(answers.map(answer => answer.rect), lesser(bars.on, bars.near))
  for at in order_by(detections, detection => rank_key(detection.confidence)) {
    var free = Pick {}
    tree.each_near(detections[at].rect, a => {
      fit = fit_of(detections[at], answers[a], bars)
      marks.picks[at].consider(a, fit)
      if marks.found_by[a] is none { free.consider(a, fit) }
    })

    if grade_of(free.fit) is :right { marks.found_by[free.answer] = at }
  }

  marks
}
