// Compares one image's detections with the answers that a person marked on it.

part of overlap

pub data Answer { rect: Rect, label: Label }

// A bar of 0 would be met by rectangles that are nowhere near each other.
pub type Bar = F64 where 0.0 < it <= 1.0

// A detection is on an answer if their overlap is at least `on`, and otherwise near it if their
// overlap is at least `near`.
pub data Bars { on: Bar = 0.5, near: Bar = 0.1 }

// A detection gets the first of these that applies. Each number is an answer's position.
pub type Verdict =
  | correct(Size)  // It's on an answer of its label, and is credited with it.
  | duplicate(Size)  // It's on an answer of its label that another detection was credited with.
  | wrong_label(Size)  // It's on an answer of another label.
  | poor_placement(Size)  // It's only near an answer of its label.
  | spurious

pub data Judgment {
  // One for each detection.
  verdicts: List<Verdict>,
  // For each answer, the position of the detection that's credited with it, or none for a miss.
  found_by: List<Size?>,
}

// Takes the detections from most to least confident, with ties in their input order. If several
// answers would give the same kind of verdict, it names the one that overlaps most, and the
// earliest of those.
pub simd fn judge(detections: [Detection], answers: [Answer], bars: Bars = Bars {}) -> Judgment {
  claim result.verdicts.size == detections.size and result.found_by.size == answers.size

  // No answer is credited to two detections.
  claim every i, first in result.verdicts {
    every j, second in result.verdicts {
      if first is :correct(a) and second is :correct(b) and a == b { i == j }
    }
  }

  // Credit is earned, and an answer that's credited isn't also reported as a miss.
  claim every at, verdict in result.verdicts {
    if verdict is :correct(a) {
      a < answers.size and result.found_by[a] == at and is_right(detections[at], answers[a], bars)
    }
  }

  var tree = Tree(answers.map(answer => answer.rect), lesser(bars.on, bars.near))
  var verdicts = List.filled(detections.size, Verdict.spurious)
  var found_by = List<Size?>.filled(answers.size, none)
  for at in order_by(detections, detection => rank_key(detection.confidence)) {
    invariant every i, verdict in verdicts {
      if verdict is :correct(a) {
        a < answers.size and found_by[a] == i and is_right(detections[i], answers[a], bars)
      }
    }

    detection = detections[at]
    var best = Pairing { verdict: :spurious, overlap: 0.0 }
    tree.each_near(detection.rect, a => {
      invariant if best.verdict is :correct(b) {
        b < answers.size and found_by[b] is none and is_right(detection, answers[b], bars)
      }

      pairing = pair(detection, answers[a], a, found_by[a] is not none, bars)
      if pairing.beats(best) { best = pairing }
    })

    verdicts[at] = best.verdict
    if best.verdict is :correct(a) { found_by[a] = at }
  }

  Judgment { verdicts, found_by }
}

spec fn is_right(detection: Detection, answer: Answer, bars: Bars) -> Bool {
  detection.label == answer.label and detection.rect.overlap(answer.rect) >= bars.on
}

// The verdict that a detection would get from one answer alone.
type Pairing { verdict: Verdict, overlap: F64 }

inline fn pair(
  detection: Detection,
  answer: Answer,
  at: Size,
  is_taken: Bool,
  bars: Bars,
) -> Pairing {
  overlap = detection.rect.overlap(answer.rect)
  is_same_label = detection.label == answer.label
  verdict: Verdict = if overlap >= bars.on {
    if not is_same_label {
      :wrong_label(at)
    } else if is_taken {
      :duplicate(at)
    } else {
      :correct(at)
    }
  } else if is_same_label and overlap >= bars.near {
    :poor_placement(at)
  } else {
    :spurious
  }

  Pairing { verdict, overlap }
}

inline fn Pairing.beats(self, other: Pairing) -> Bool { @precedence() < other.precedence() }

// Returns a key that's lowest for the pairing that decides a detection's verdict.
inline fn Pairing.precedence(self) -> (Int, F64, Size) {
  match @verdict {
    :correct(at) => (0, -@overlap, at)
    :duplicate(at) => (1, -@overlap, at)
    :wrong_label(at) => (2, -@overlap, at)
    :poor_placement(at) => (3, -@overlap, at)
    :spurious => (4, 0.0, 0)
  }
}
