// Slow and obvious versions of the package's jobs. They share none of its code, so that one slip
// can't be in both.

import overlap { Answer, Bars, Detection, Judgment, Label, Rect, Scores, Tally, Thinned, Verdict }

fn pixels(edge: F32) -> Int {
  require edge == edge.round()

  edge.to_int() else panic("an edge is too far out to count in pixels")
}

fn pixel_area(left: F32, top: F32, right: F32, bottom: F32) -> Int {
  max(pixels(right) - pixels(left), 0) * max(pixels(bottom) - pixels(top), 0)
}

// Measures the overlap of rectangles with whole-pixel corners, counting their areas in integers.
pub fn pixel_overlap(a: Rect, b: Rect) -> F64 {
  shared = pixel_area(
    max(a.left, b.left),
    max(a.top, b.top),
    min(a.right, b.right),
    min(a.bottom, b.bottom),
  )

  if shared == 0 { return 0.0 }
  both = pixel_area(a.left, a.top, a.right, a.bottom) + pixel_area(b.left, b.top, b.right, b.bottom)
  F64(shared) / F64(both - shared)
}

fn most_confident_first(detections: [Detection]) -> List<Size> {
  var order = List<Size>.filled_by(detections.size, at => at)
  order.sort_with((a, b) => detections[a].confidence > detections[b].confidence)
  order
}

pub fn thin(detections: [Detection], max_overlap: F64, measure: fn(Rect, Rect) -> F64) -> Thinned {
  var survivors = List<Detection>(), sources = List<Size>()
  var survivor_of = List<Size>.filled(detections.size, 0)
  for at in most_confident_first(detections) {
    detection = detections[at]
    found = survivors.find_where(survivor => {
      survivor.label == detection.label and measure(survivor.rect, detection.rect) > max_overlap
    })

    survivor_of[at] = found else survivors.size
    if found is none {
      survivors.push(detection)
      sources.push(at)
    }
  }

  Thinned { survivors, sources, survivor_of }
}

pub fn blend(detections: [Detection], max_overlap: F64, measure: fn(Rect, Rect) -> F64) -> Thinned {
  var thinned = thin(detections, max_overlap, measure)
  var piles = List.filled(thinned.survivors.size, List<Detection>())
  for at, place in thinned.survivor_of { piles[place].push(detections[at]) }
  for place, pile in piles {
    if pile.all(detection => detection.confidence == 0.0) { continue }
    thinned.survivors[place].rect = Rect {
      left: mean_edge(pile, rect => rect.left),
      top: mean_edge(pile, rect => rect.top),
      right: mean_edge(pile, rect => rect.right),
      bottom: mean_edge(pile, rect => rect.bottom),
    }
  }

  thinned
}

fn mean_edge(pile: [Detection], edge: fn(Rect) -> F32) -> F32 {
  var sum = 0.0, weight = 0.0
  for detection in pile {
    sum += F64(detection.confidence) * F64(edge(detection.rect))
    weight += F64(detection.confidence)
  }

  F32(sum / weight)
}

// Rounds the result of blending.
pub fn to_whole_pixels(blended: Thinned) -> Thinned {
  var rounded = copy blended
  for edit survivor in rounded.survivors {
    Rect { left, top, right, bottom } = survivor.rect
    survivor.rect = Rect {
      left: whole_edge(left),
      top: whole_edge(top),
      right: whole_edge(right),
      bottom: whole_edge(bottom),
    }
  }

  rounded
}

fn whole_edge(edge: F32) -> F32 {
  (below, above) = (edge.floor(), edge.ceil())
  if F64(edge) < (F64(below) + F64(above)) / 2.0 { below } else { above }
}

// Returns the position of the first of the highest overlaps that `is_wanted` accepts.
fn closest(overlaps: [F64], is_wanted: fn(Size) -> Bool) -> Size? {
  var best: Size? = none
  for at, overlap in overlaps {
    if not is_wanted(at) { continue }
    if best is some(so_far) and overlaps[so_far] >= overlap { continue }
    best = at
  }

  best
}

pub fn judge(
  detections: [Detection],
  answers: [Answer],
  bars: Bars,
  measure: fn(Rect, Rect) -> F64,
) -> Judgment {
  var verdicts = List.filled(detections.size, Verdict.spurious)
  var found_by = List<Size?>.filled(answers.size, none)
  for at in most_confident_first(detections) {
    overlaps = answers.map(answer => measure(detections[at].rect, answer.rect))
    same = answers.map(answer => answer.label == detections[at].label)
    if closest(overlaps, a => same[a] and overlaps[a] >= bars.on and found_by[a] is none)
        is some(a) {
      verdicts[at] = :correct(a)
      found_by[a] = at
    } else if closest(overlaps, a => same[a] and overlaps[a] >= bars.on) is some(a) {
      verdicts[at] = :duplicate(a)
    } else if closest(overlaps, a => overlaps[a] >= bars.on) is some(a) {
      verdicts[at] = :wrong_label(a)
    } else if closest(overlaps, a => same[a] and overlaps[a] >= bars.near) is some(a) {
      verdicts[at] = :poor_placement(a)
    }
  }

  Judgment { verdicts, found_by }
}

// Counts verdicts and misses one at a time.
pub data Tallies { total: Tally = Tally {}, by_label: Map<Label, Tally> = Map() }

pub fn Tallies.add(edit self, detections: [Detection], answers: [Answer], judgment: Judgment) {
  for at, verdict in judgment.verdicts {
    count_verdict(edit @total, verdict)
    count_verdict(edit @by_label.get_or_insert(detections[at].label, Tally {}), verdict)
  }

  for at, finder in judgment.found_by {
    @total.misses += Int(finder is none)
    @by_label.get_or_insert(answers[at].label, Tally {}).misses += Int(finder is none)
  }
}

fn count_verdict(edit tally: Tally, verdict: Verdict) {
  match verdict {
    :correct(_) => tally.correct += 1
    :duplicate(_) => tally.duplicates += 1
    :wrong_label(_) => tally.wrong_labels += 1
    :poor_placement(_) => tally.poor_placements += 1
    :spurious => tally.spurious += 1
  }
}

pub fn Tallies.matches(self, scores: Scores) -> Bool {
  scores.total == @total
    and scores.labels() == @by_label.keys().sorted()
    and @by_label.all((label, tally) => scores.tally(label) == tally)
}
