// Takes each image once, and answers for every cutoff at each of several "on" bars.

part of overlap

// These are written out, since adding up steps of 0.05 gives slightly different numbers.
pub const default_on_bars: List<Bar> = [0.5, 0.55, 0.6, 0.65, 0.7, 0.75, 0.8, 0.85, 0.9, 0.95]

pub type BadBars = empty | not_rising | not_listed(F64) | different

BadBars is Shown {
  fn text(self) -> Text {
    match self {
      :empty => "ranked scores need at least one \"on\" bar"
      :not_rising => "each \"on\" bar has to be higher than the one before"
      :not_listed(bar) => "{bar} isn't one of these ranked scores' \"on\" bars"
      :different => "ranked scores with different bars can't be combined"
    }
  }
}

pub type RankedScores { by_bar: List<RankedAtBar> } where by_bar.size > 0

pub fn RankedScores.new(on: [Bar] = default_on_bars, near: Bar = 0.1) -> RankedScores
    fails BadBars {
  claim succeeds == (on.size > 0 and every i in 1..on.size { on[i - 1] < on[i] })
  claim if succeeds {
    result.by_bar.size == on.size and every i, ranked in result.by_bar {
      ranked.bars == Bars { on: on[i], near } and ranked.by_label.is_empty()
    }
  }

  if on.is_empty() { fail :empty }
  if any i in 1..on.size { on[i - 1] >= on[i] } { fail :not_rising }
  RankedScores {
    by_bar: on.map(bar => RankedAtBar { bars: Bars { on: bar, near }, by_label: Map() }),
  }
}

// Judges one image afresh at each bar.
pub fn RankedScores.add(edit self, detections: [Detection], answers: [Answer]) {
  // At each bar, it keeps the marks that `judge` reads its verdicts from.
  claim @by_bar.size == old @by_bar.size and every i, before in old @by_bar {
    identical(@by_bar[i].bars, before.bars)
      and if mark(detections, answers, before.bars) returns marks {
        @by_bar[i].has_added(before, marks, detections, answers)
      }
  }

  for edit ranked in @by_bar { ranked.add(detections, answers) }
}

// Takes in the images that were added to `other`. It's refused if any bar differs, even `near`.
pub fn RankedScores.combine(edit self, other: RankedScores) fails BadBars {
  claim succeeds
    == (@by_bar.size == other.by_bar.size
      and every i, before in old @by_bar { before.bars == other.by_bar[i].bars })
  claim if fails { identical(self, old self) }
  claim if succeeds {
    @by_bar.size == old @by_bar.size and every i, before in old @by_bar {
      identical(@by_bar[i].bars, before.bars) and @by_bar[i].is_sum_of(before, other.by_bar[i])
    }
  }

  if @bars() != other.bars() { fail :different }
  for i, edit ranked in @by_bar { ranked.combine(other.by_bar[i]) }
}

fn RankedScores.bars(self) -> List<Bars> { @by_bar.map(ranked => ranked.bars) }

// Returns each label that a detection or an answer has had, in rising order.
pub fn RankedScores.labels(self) -> List<Label> { @by_bar[0].labels() }

// Returns the results at one of the "on" bars, without copying them.
pub fn RankedScores.at(self, bar: F64) -> read RankedAtBar fails BadBars {
  claim succeeds == any ranked in @by_bar { ranked.bars.on == bar }
  claim if succeeds { result.bars.on == bar }

  @by_bar.first_where(ranked => ranked.bars.on == bar) else fail :not_listed(bar)
}

// Returns a label's mean over the bars, or with no label, the mean over both bars and labels.
// Labels that have no answers are left out, and it's none if nothing is left.
pub fn RankedScores.mean_average_precision(self, label: Label? = none) -> F64? {
  claim is_none_or_share(result)

  mean(@by_bar.filter_map(ranked => {
    if label is some(wanted) {
      ranked.average_precision(wanted)
    } else {
      ranked.mean_average_precision()
    }
  }))
}
