// Adds up verdicts by label, over any number of images.

part of overlap

// A detection counts under the label that the detector gave it, and a miss under its answer's.
pub data Tally {
  correct: Size = 0,
  duplicates: Size = 0,
  wrong_labels: Size = 0,
  poor_placements: Size = 0,
  spurious: Size = 0,
  misses: Size = 0,
}

pub fn Tally.detections(self) -> Size {
  @correct + @duplicates + @wrong_labels + @poor_placements + @spurious
}

pub fn Tally.answers(self) -> Size { @correct + @misses }

// Returns the share of the detections that were correct, or none if there weren't any.
pub fn Tally.precision(self) -> F64? { share(@correct, @detections()) }

// Returns the share of the answers that were found, or none if there weren't any.
pub fn Tally.recall(self) -> F64? { share(@correct, @answers()) }

fn share(count: Size, total: Size) -> F64? {
  if total == 0 { none } else { F64(count) / F64(total) }
}

fn Tally.add(edit self, verdict: Verdict) {
  match verdict {
    :correct(_) => @correct += 1
    :duplicate(_) => @duplicates += 1
    :wrong_label(_) => @wrong_labels += 1
    :poor_placement(_) => @poor_placements += 1
    :spurious => @spurious += 1
  }
}

pub type Scores { bars: Bars, tallies: Map<Label, Tally>, pub readonly total: Tally }

pub fn Scores.new(bars: Bars = Bars {}) -> Scores {
  Scores { bars, tallies: Map(), total: Tally {} }
}

// Judges one image, and counts its verdicts and its misses.
pub fn Scores.add(edit self, detections: [Detection], answers: [Answer]) {
  judgment = judge(detections, answers, @bars)
  for at, verdict in judgment.verdicts {
    @tallies.get_or_insert(detections[at].label, Tally {}).add(verdict)
    @total.add(verdict)
  }

  for at, finder in judgment.found_by {
    if finder is none {
      @tallies.get_or_insert(answers[at].label, Tally {}).misses += 1
      @total.misses += 1
    }
  }
}

// Returns each label that a detection or an answer has had, in rising order.
pub fn Scores.labels(self) -> List<Label> { @tallies.keys().sorted() }

// A label that hasn't been seen has a tally of zeros.
pub fn Scores.tally(self, label: Label) -> Tally { @tallies.get(label) else Tally {} }
