// Checks that the tests and the scripts' programs share. A program can't use `expect`.

import overlap { Bar, Bars, Confidence, Label, RankedScores, Scores }
import ./validation_set { Image }

pub fn ensure(is_true: Bool, what: Str) {
  if not is_true { panic("it's not true that {what}") }
}

pub fn ranked_scores(
  images: [Image],
  on: [Bar] = overlap.default_on_bars,
  near: Bar = 0.1,
) -> RankedScores {
  var ranked = RankedScores(on, near)
  for image in images { ranked.add(image.detections, image.answers) }
  ranked
}

// Compares the tallies at a cutoff with those that `Scores` gives once the less confident
// detections are dropped. It tries the total, each label that was seen, and `more_labels`.
pub fn check_same_as_dropping(
  ranked: RankedScores,
  images: [Image],
  bars: Bars,
  cutoff: Confidence,
  more_labels: [Label] = [],
) {
  var scores = Scores(bars)
  for image in images {
    kept = image.detections.filter(detection => detection.confidence >= cutoff)
    scores.add(kept, image.answers)
  }

  at_bar = ranked.at(bars.on)
  ensure(at_bar.tally(cutoff) == scores.total, "the total at {cutoff} is what dropping gives")
  for label in ranked.labels() + more_labels {
    ensure(
      at_bar.tally(cutoff, label) == scores.tally(label),
      "label {label}'s tally at {cutoff} is what dropping gives",
    )
  }
}
