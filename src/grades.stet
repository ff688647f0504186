// What's known about a detection at each stage of judging.
//
// 1. `Picks` (picks.stet) gives each detection a `Grade`, for the answer that it fits best. It
//    works in F32, so it may leave one `unsure`.
// 2. `mark` (marks.stet) measures the unsure ones exactly, which leaves none unsure.
// 3. `mark` then gives each detection a `Kind`. That starts as `kind_without_credit` of its grade,
//    and becomes `:correct` if it's credited with an answer.
// 4. Verdicts and tallies are read from the kinds, by `verdict_for` and `tally_of`.
//
// A miss is neither a grade nor a kind, since it's an answer and not a detection.

import ../overlap { Tally, Verdict }
import ./order { Position }

// Says how a detection fits an answer, whoever is credited with it. It's a number so that it can go
// in a lane.
pub type Grade = u32

// These go from worst to best. Being on an answer counts 2, and being near it with its label 1.
pub const apart: Grade = 0
pub const near: Grade = 1
pub const mislabeled: Grade = 2
pub const right: Grade = 3

// The detection is right for its pick, and may be right for another answer too.
pub const right_twice: Grade = 4

// The detection's grade or its pick could depend on F32's rounding.
pub const unsure: Grade = 5

// A kind of verdict, without the answer that a `Verdict` names.
pub type Kind = spurious | poor_placement | wrong_label | duplicate | correct

pub const kind_count = Kind.all.size

pub inline fn kind_without_credit(grade: Grade) -> Kind {
  if grade >= right { return :duplicate }
  if grade == mislabeled { return :wrong_label }
  if grade == near { :poor_placement } else { :spurious }
}

// A `match` would compile to an indirect jump, which is slower here.
pub inline fn verdict_for(kind: Kind, answer: Position) -> Verdict {
  if kind == :correct { return :correct(answer) }
  if kind == :duplicate { return :duplicate(answer) }
  if kind == :wrong_label { return :wrong_label(answer) }
  if kind == :poor_placement { :poor_placement(answer) } else { :spurious }
}

// Makes a tally from the number of detections of each kind.
pub inline fn tally_of(count: fn(Kind) -> Size, misses: Size) -> Tally {
  Tally {
    correct: count(:correct),
    duplicates: count(:duplicate),
    wrong_labels: count(:wrong_label),
    poor_placements: count(:poor_placement),
    spurious: count(:spurious),
    misses,
  }
}
