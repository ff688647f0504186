// Worked examples of ranked scores.

import overlap { Answer, Bar, Confidence, Detection, Label, Point, RankedScores, Rect, Tally }
import ./helpers { found, is_close, marked, refusal }
import ./validation_set { Image }

const a = Rect { left: 0, top: 0, right: 10, bottom: 10 }
const b = Rect { left: 20, top: 0, right: 30, bottom: 10 }
const c = Rect { left: 40, top: 0, right: 50, bottom: 10 }
const x = Rect { left: 100, top: 100, right: 110, bottom: 110 }
const large_label: Label = 4_000_000_000

fn point(cutoff: Confidence, precision: F64, recall: F64?) -> Point {
  Point { cutoff, precision, recall }
}

fn one_image(detections: [Detection], answers: [Answer], on: [Bar] = [0.5]) -> RankedScores {
  var ranked = RankedScores(on)
  ranked.add(detections, answers)
  ranked
}

fn two_of_three_found() -> RankedScores {
  one_image(
    [found(a, 0.9), found(x, 0.8), found(b, 0.7), found(a, 0.6)],
    [marked(a), marked(b), marked(c)],
  )
}

fn expect_two_of_three(ranked: RankedScores) {
  (half, label) = (ranked.at(0.5), each(some(Label(1)), none))
  expect half.tally(0.95, label) == Tally { misses: 3 }
  expect half.tally(0.75, label) == Tally { correct: 1, spurious: 1, misses: 2 }
  expect half.tally(0.6, label) == Tally { correct: 2, duplicates: 1, spurious: 1, misses: 1 }
  expect half.curve(label) == [
    point(0.9, 1, 1.0 / 3),
    point(0.8, 0.5, 1.0 / 3),
    point(0.7, 2.0 / 3, 2.0 / 3),
    point(0.6, 0.5, 2.0 / 3),
  ]

  expect half.best_cutoff(label) == 0.7
  expect half.cutoff_for_precision(0.9, label) == 0.9
  expect half.cutoff_for_precision(0.5, label) == 0.7
  expect is_close(half.average_precision(1), 56.0 / 101)
}

test "two of three answers are found, among mistakes" { expect_two_of_three(two_of_three_found()) }

test "an overlap of exactly 0.85 meets the default bars up to that one" {
  ranked = one_image(
    [found(Rect(0, 0, 17, 10), 0.9)],
    [marked(Rect(0, 0, 20, 10))],
    overlap.default_on_bars,
  )

  expect ranked.at(0.85).tally(0.9) == Tally { correct: 1 }
  expect ranked.at(0.9).tally(0.9) == Tally { poor_placements: 1, misses: 1 }
  expect ranked.at(0.9).best_cutoff(1) is none
  expect ranked.at(0.9).cutoff_for_precision(0, 1) is none
  for bar in [0.5, 0.55, 0.6, 0.65, 0.7, 0.75, 0.8, 0.85] {
    expect ranked.at(bar).average_precision(1) == 1.0
  }

  for bar in [0.9, 0.95] { expect ranked.at(bar).average_precision(1) == 0.0 }
  expect is_close(ranked.mean_average_precision(1), 0.8)
}

test "the credit goes to another detection at a higher bar" {
  var ranked = RankedScores()
  ranked.add([found(Rect(0, 0, 6, 10), 0.9), found(Rect(0, 0, 9, 10), 0.8)], [marked(a)])
  for bar in [0.5, 0.55, 0.6] {
    expect ranked.at(bar).tally(0.9) == Tally { correct: 1 }
    expect ranked.at(bar).tally(0.8) == Tally { correct: 1, duplicates: 1 }
    expect ranked.at(bar).average_precision(1) == 1.0
  }

  for bar in [0.65, 0.7, 0.75, 0.8, 0.85, 0.9] {
    expect ranked.at(bar).tally(0.9) == Tally { poor_placements: 1, misses: 1 }
    expect ranked.at(bar).tally(0.8) == Tally { correct: 1, poor_placements: 1 }
    expect ranked.at(bar).average_precision(1) == 0.5
  }

  expect ranked.at(0.95).average_precision(1) == 0.0
  expect is_close(ranked.mean_average_precision(each(some(Label(1)), none)), 0.6)
}

fn at_two_bars() -> RankedScores {
  var ranked = RankedScores([0.25, 0.75], near: 0.5)
  ranked.add(
    [
      found(Rect(0, 0, 4, 10), 0.9),
      found(Rect(0, 0, 6, 10), 0.8),
      found(Rect(0, 0, 3, 10), 0.7, 2),
    ],
    [marked(a)],
  )

  ranked
}

test "the near bar may be above one bar and below another" {
  ranked = at_two_bars()
  expect ranked.at(0.25).tally(0.7) == Tally { correct: 1, duplicates: 1, wrong_labels: 1 }
  expect ranked.at(0.75).tally(0.7) == Tally { poor_placements: 1, spurious: 2, misses: 1 }
  expect ranked.mean_average_precision() == 0.5
}

test "confidences of 0 and -0 enter together, as 0" {
  hit = Image { detections: [found(a, 0)], answers: [marked(a)] }
  stray = Image { detections: [found(x, -0.0)], answers: [] }
  (first, second) = each((hit, stray), (stray, hit))
  var ranked = one_image(first.detections, first.answers)
  if each(true, false) {
    ranked.add(second.detections, second.answers)
  } else {
    ranked.combine(one_image(second.detections, second.answers))
  }

  curve = ranked.at(0.5).curve(1)
  expect curve == [point(0, 0.5, 1.0)] and curve[0].cutoff.bits() == 0
  expect ranked.at(0.5).average_precision(1) == 0.5
}

test "a label may have only answers, or only detections" {
  var ranked = RankedScores([0.5])
  expect ranked.labels() == []
  expect ranked.mean_average_precision() is none and ranked.at(0.5).mean_average_precision() is none

  ranked.add([found(a, 0.9), found(b, 0.8, large_label)], [marked(a), marked(b, 2)])
  half = ranked.at(0.5)
  expect ranked.labels() == [1, 2, large_label]
  expect half.tally(0.8, large_label) == Tally { wrong_labels: 1 }
  expect half.curve(2) == [] and half.best_cutoff(2) is none
  expect half.curve(large_label) == [point(0.8, 0, none)]
  expect half.curve() == [point(0.9, 1, 0.5), point(0.8, 0.5, 0.5)]
  expect half.best_cutoff() == 0.9
  expect ranked.labels().map(label => half.average_precision(label)) == [some(1.0), some(0.0), none]
  expect half.mean_average_precision() == 0.5 and ranked.mean_average_precision() == 0.5
  expect ranked.mean_average_precision(large_label) is none
}

test "results can be read between additions, and 7 of 20 reaches a recall of 0.35" {
  var ranked = RankedScores([0.5])
  for _ in 0..7 { ranked.add([found(a, 0.9)], [marked(a)]) }
  expect ranked.at(0.5).average_precision(1) == 1.0

  for _ in 7..20 { ranked.add([], [marked(a)]) }
  expect is_close(ranked.at(0.5).average_precision(1), 36.0 / 101)
}

test "each recall level is met exactly" {
  hits = each(1..=100)
  var ranked = one_image([], List.filled(100 - hits, marked(a)))
  for _ in 0..hits { ranked.add([found(a, 0.9)], [marked(a)]) }
  expect is_close(ranked.at(0.5).average_precision(1), F64(hits + 1) / 101)
}

test "a tie in F1 goes to the higher cutoff" {
  ranked =
    one_image([found(a, -1), found(x, -2), found(x, -3), found(b, -4)], [marked(a), marked(b)])
  half = ranked.at(0.5)
  expect half.best_cutoff(1) == -1.0
  expect half.cutoff_for_precision(0.5, 1) == -4.0
  expect is_close(half.average_precision(1), 76.0 / 101)
}

// Exactly, 1/10 is a little less than the F64 that's nearest to it.
test "a precision is met as it's reported" {
  ranked = one_image(List.filled(9, found(x, 0.9)) + [found(a, 0.8)], [marked(a)])
  expect ranked.at(0.5).cutoff_for_precision(0.1) == 0.8
  expect ranked.at(0.5).cutoff_for_precision(F64(0.1).nextafter(1)) is none
}

test "a label that hasn't been seen has no detections and no answers" {
  ranked = two_of_three_found()
  half = ranked.at(0.5)
  expect half.tally(0, 7) == Tally {}
  expect half.curve(7) == [] and half.best_cutoff(7) is none
  expect half.average_precision(7) is none and ranked.mean_average_precision(7) is none
}

test "the near bar is 0.1 unless it's given" {
  var usual = RankedScores(), strict = RankedScores(near: 0.2)
  detections = [found(Rect(0, 0, 1, 10), 0.9), found(Rect(0, 0, 1, 9), 0.9)]
  usual.add(detections, [marked(a)])
  strict.add(detections, [marked(a)])
  expect usual.at(0.5).tally(0) == Tally { poor_placements: 1, spurious: 1, misses: 1 }
  expect strict.at(0.5).tally(0) == Tally { spurious: 2, misses: 1 }
}

test "bars that are missing, out of order or not listed are refused" {
  expect RankedScores([]) fails :empty
  expect RankedScores([0.75, 0.5]) fails :not_rising
  expect RankedScores([0.5, 0.5]) fails :not_rising
  expect RankedScores([0.5, 0.75, 0.6]) fails :not_rising

  ranked = two_of_three_found()
  expect ranked.at(0.6) fails :not_listed(_)
  expect ranked.at(each(0.0, 0.1, F64(0.5).nextafter(1), 2.0, F64.nan())) fails :not_listed(_)
}

test "a refusal says what's wrong with the bars" {
  expect refusal(() => { _ = RankedScores([]) }) == `ranked scores need at least one "on" bar`
  expect refusal(() => { _ = RankedScores([0.5, 0.5]) })
    == `each "on" bar has to be higher than the one before`

  var ranked = at_two_bars()
  usual = RankedScores()
  expect refusal(() => { _ = ranked.at(0.6) }) == `0.6 isn't one of these ranked scores' "on" bars`
  expect refusal(() => ranked.combine(usual))
    == "ranked scores with different bars can't be combined"
}

test "combining is refused if any bar differs, and changes nothing" {
  var ranked = two_of_three_found()
  var other = each(RankedScores([0.75]), RankedScores([0.5], near: 0.2), RankedScores([0.5, 0.75]))
  other.add([found(c, 1, 2)], [marked(c, 2)])

  expect ranked.combine(other) fails :different
  expect other.combine(ranked) fails :different
  expect ranked.labels() == [1] and other.labels() == [2]
  expect_two_of_three(ranked)
}

test "bars that only differ after the first are refused before anything changes" {
  var ranked = RankedScores([0.5, 0.6])
  expect ranked.combine(one_image([found(a, 1)], [], [0.5, 0.7])) fails :different
  expect ranked.at(0.5).tally(0) == Tally {}
}

test "combining ranked scores with themselves counts each image twice" {
  var ranked = two_of_three_found()
  ranked.combine(ranked)
  expect ranked.at(0.5).tally(0.75) == Tally { correct: 2, spurious: 2, misses: 4 }
}
