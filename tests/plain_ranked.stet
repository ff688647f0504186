// A slow and obvious version of ranked scores, which judges every image again for each cutoff. It
// shares none of the package's code.

import overlap { Bars, Confidence, Label, Point, Rect, Tally }
import ./plain
import ./validation_set { Image }

pub data Cut { cutoff: Confidence, tally: Tally }

fn tally_at(images: [Image], bars: Bars, cutoff: Confidence, label: Label?) -> Tally {
  var tallies = plain.Tallies {}
  for image in images {
    kept = image.detections.filter(detection => detection.confidence >= cutoff)
    tallies.add(kept, image.answers, plain.judge(kept, image.answers, bars, Rect.overlap))
  }

  if label is some(wanted) { tallies.by_label.get(wanted) else Tally {} } else { tallies.total }
}

// Returns the tally at each distinct confidence, with the highest first.
pub fn cuts(images: [Image], bars: Bars, label: Label?) -> List<Cut> {
  var cutoffs = List<Confidence>()
  for image in images {
    for detection in image.detections {
      if label is none or label == detection.label { cutoffs.push_unique(detection.confidence) }
    }
  }

  cutoffs.sort_with((a, b) => a > b)
  cutoffs.map(cutoff => Cut { cutoff, tally: tally_at(images, bars, cutoff, label) })
}

fn Cut.kept(self) -> Int {
  Tally { correct, duplicates, wrong_labels, poor_placements, spurious, .. } = @tally
  correct + duplicates + wrong_labels + poor_placements + spurious
}

fn Cut.answers(self) -> Int { @tally.correct + @tally.misses }
fn Cut.precision(self) -> F64 { F64(@tally.correct) / F64(@kept()) }

pub fn curve(cuts: [Cut]) -> List<Point> {
  cuts.map(cut => Point {
    cutoff: cut.cutoff,
    precision: cut.precision(),
    recall: if cut.answers() == 0 { none } else { F64(cut.tally.correct) / F64(cut.answers()) },
  })
}

fn highest_with_most(cuts: [Cut], merit: fn(Cut) -> F64) -> Confidence? {
  useful = cuts.filter(cut => cut.tally.correct > 0)
  most = try useful.map(merit).max()
  useful.filter(cut => merit(cut) == most).map(cut => cut.cutoff).max()
}

// With the counts that tests have, rounding can't make two different F1s equal.
pub fn best_cutoff(cuts: [Cut]) -> Confidence? {
  highest_with_most(cuts, cut => F64(2 * cut.tally.correct) / F64(cut.kept() + cut.answers()))
}

pub fn cutoff_for_precision(cuts: [Cut], precision: F64) -> Confidence? {
  precise = cuts.filter(cut => cut.precision() >= precision)
  highest_with_most(precise, cut => F64(cut.tally.correct) / F64(cut.answers()))
}

// Each recall and each level is rounded just once, so with the counts that tests have, they compare
// as the exact fractions do.
pub fn average_precision(cuts: [Cut], answers: Size) -> F64? {
  if answers == 0 { return none }
  points = curve(cuts)
  mean(List.filled_by(101, level => {
    reaching = points.filter(point => point.recall is some(recall) and recall >= F64(level) / 100)
    some(reaching.map(point => point.precision).max() else 0.0)
  }))
}

// Leaves out the values that are none.
pub fn mean(values: [F64?]) -> F64? {
  known = values.filter_map(value => value)
  if known.is_empty() { none } else { known.sum() / F64(known.size) }
}
