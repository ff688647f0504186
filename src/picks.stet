// Finds the answer that each detection fits best, by comparing each answer with blocks of
// detections. A detection whose pick could depend on F32's rounding is left unsure.

import cpu/simd
import cpu/simd512
import ../overlap { Answer, Bar, Bars, Detection, Label, greater, lesser }
import ./blocks { Block, Probe, Shares, row_at, row_from }
import ./grades { Grade, apart, mislabeled, near, right, right_twice, unsure }
import ./grid { Layout, most_blocks_per_rect }
import ./order { Position, are_below }
import ./screens { Lane, lanes }

// Has each detection's best grade, and the answer that it overlaps most with that grade.
pub data Picks { grades: List<Grade>, answers: List<Position> }

pub spec fn Picks.is_for(self, detections: [Detection], answers: [Answer]) -> Bool {
  @grades.size == detections.size == @answers.size and are_below(@answers, max(answers.size, 1))
}

// Comparing each detection with this many answers costs less than finding its cell.
const few_answers = 64

// A score is within 7 parts in 2^24 of the exact one, so two that are this far apart are in order.
const clear_lead: F32 = 1.0 / F32(1 << 19)

pub fn Picks.new(detections: [Detection], answers: [Answer], bars: Bars) -> Picks {
  require detections.size < 1 << 32, answers.size < 1 << 32
  claim result.is_for(detections, answers)
  claim if answers.is_empty() {
    every grade in result.grades { grade == apart }
  }

  if answers.is_empty() { return Picks.filled(detections.size, apart) }
  hurdles = Hurdles { on: Shares(bars.on), near: Shares(lesser(bars.on, bars.near)) }
  found = if answers.size <= few_answers {
    pick_among_all(detections, answers, hurdles)
  } else {
    pick_by_grid(detections, answers, hurdles, lesser(bars.on, bars.near))
  }

  found else Picks.filled(detections.size, unsure)
}

inline fn Picks.filled(count: Size, grade: Grade) -> Picks {
  Picks { grades: List.filled(count, grade), answers: List.filled(count, u32(0)) }
}

// Returns none if a rectangle can't be compared in F32.
simd fn pick_among_all(detections: [Detection], answers: [Answer], hurdles: Hurdles) -> Picks? {
  require detections.size < 1 << 32, answers.size < 1 << 32
  claim if result is some(picks) { picks.is_for(detections, answers) }

  simd512.enable()
  simd.enable_gathers()
  if answers.any(answer => not Probe.fits(answer.rect)) { return none }
  probes = answers.map(answer => (Probe(answer.rect), answer.label))
  var picks = Picks.filled(detections.size + lanes, apart)
  for start in 0..detections.size by lanes {
    members = row_from(start, detections.size)
    (block, labels) = (Block.gather(detections, members), labels_of(detections, members))
    if block.has_misfit() { return none }
    var race = Race {}
    for at, (probe, label) in probes { race.enter(block, labels, probe, label, u32(at), hurdles) }

    picks.grades[start..start + lanes].copy_from(race.grades(hurdles))
    picks.answers[start..start + lanes].copy_from(race.leader)
  }

  picks.grades.truncate(detections.size)
  picks.answers.truncate(detections.size)
  picks
}

// Returns none if a rectangle can't be compared in F32, or they don't suit a grid.
simd fn pick_by_grid(
  detections: [Detection],
  answers: [Answer],
  hurdles: Hurdles,
  bar: Bar,
) -> Picks? {
  require detections.size < 1 << 32, answers.size < 1 << 32
  claim if result is some(picks) { picks.is_for(detections, answers) }

  simd512.enable()
  simd.enable_gathers()
  layout = Layout(detections, bar)
  var heats = List<Heat>()
  heats.reserve_exact(detections.size.ceil_div(lanes))
  for start in 0..detections.size by lanes {
    members = row_at(layout.positions, start)
    block = Block.gather_from(detections, layout.positions, start)
    if block.has_misfit() { return none }
    heats.push(Heat { block, labels: labels_of(detections, members), race: Race {} })
  }

  var budget = (detections.size + answers.size) * most_blocks_per_rect
  for at, answer in answers {
    invariant are_led_by(heats, answers)

    if not Probe.fits(answer.rect) { return none }
    if answer.rect.area() == 0.0 { continue }
    probe = Probe(answer.rect)
    budget -= layout.grid.each_span(layout.grid.window(answer.rect), (first, end) => {
      enter_heats(edit heats, first, end, probe, answer.label, u32(at), hurdles)
    })

    if budget < 0 { return none }
  }

  var picks = Picks.filled(detections.size, apart)
  for number, heat in heats {
    invariant are_below(picks.answers, max(answers.size, 1))

    grades = heat.race.grades(hurdles)
    for k, at in layout.positions[number * lanes..detections.size].first_items(lanes) {
      (picks.grades[at], picks.answers[at]) = (grades[k], heat.race.leader[k])
    }
  }

  picks
}

inline fn enter_heats(
  edit heats: [Heat],
  first: u32,
  end: u32,
  probe: Probe,
  label: Label,
  at: Position,
  hurdles: Hurdles,
) {
  proved require first <= end <= heats.size
  claim every i, heat in heats {
    every k in 0..lanes {
      heat.race.leader[k] == at or heat.race.leader[k] == (old heats)[i].race.leader[k]
    }
  }

  for edit heat in heats[first..end] {
    heat.race.enter(heat.block, heat.labels, probe, label, at, hurdles)
  }
}

spec fn are_led_by(heats: [Heat], answers: [Answer]) -> Bool {
  every heat in heats { are_below(heat.race.leader, max(answers.size, 1)) }
}

inline fn labels_of(detections: [Detection], members: [Position; lanes]) -> [Label; lanes] {
  var labels = [u32(0); lanes]
  for k in 0..lanes { labels[k] = detections[Int(members[k])].label }
  labels
}

// The two bars, as shares. Whatever is on an answer is also near it.
type Hurdles { on: Shares, near: Shares }

// The answers' race for each lane's detection. An answer's score is the best grade that it may
// have, plus its share, which is at most a half.
type Race {
  best: [F32; lanes] = [F32(0); lanes],
  second: [F32; lanes] = [F32(0); lanes],
  leader: [Position; lanes] = [u32(0); lanes],
}

type Heat { block: Block, labels: [Label; lanes], race: Race }

inline fn Race.enter(
  edit self,
  block: Block,
  labels: [Label; lanes],
  probe: Probe,
  label: Label,
  at: Position,
  hurdles: Hurdles,
) {
  claim every k in 0..lanes { @leader[k] == at or @leader[k] == (old @leader)[k] }

  for k in 0..lanes {
    share = block.share(k, probe)
    placed = if share >= hurdles.on.low { share + F32(mislabeled) } else { share }
    is_near = (labels[k] == label) & (share >= hurdles.near.low)
    score = if is_near { placed + F32(near) } else { placed }

    // A lane with no area scores NaN, which changes none of these.
    (best, second, leader) = (@best[k], @second[k], @leader[k])
    @leader[k] = if score > best { at } else { leader }
    @second[k] = greater(lesser(best, score), second)
    @best[k] = greater(score, best)
  }
}

inline fn Race.grades(self, hurdles: Hurdles) -> [Grade; lanes] {
  (on, close) = (hurdles.on.high + clear_lead, hurdles.near.high + clear_lead)
  var grades = [apart; lanes]
  for k in 0..lanes {
    (best, second) = (@best[k], @second[k])
    grade = u32(best.to_int_clamped(0, 3))
    hurdle = if grade >= mislabeled { on } else { close }
    is_clear = (grade == apart) | ((best - best.floor() >= hurdle) & (best - second > clear_lead))
    clear_grade = if second >= F32(right) { right_twice } else { grade }
    grades[k] = if is_clear { clear_grade } else { unsure }
  }

  grades
}
