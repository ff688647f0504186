// Merges duplicate detections into their survivors, which is also known as box voting.

part of overlap

import parallel
import ./order { are_below, positions_where }

// The detection at this position can't be blended, because confidences are used as weights.
pub data NegativeConfidence { at: Size }

NegativeConfidence is Shown {
  fn text(self) -> Text {
    "detection {@at} has a negative confidence, so it can't be blended"
  }
}

// Thins the detections, and then moves each survivor's edges to the mean of those that it stands
// for, weighted by confidence. A survivor keeps its label and its confidence.
//
// With `whole_pixels`, each edge then moves to the nearer whole number, or to the greater from
// halfway. That may leave a survivor with no area.
pub fn blend(
  detections: [Detection],
  max_overlap: Overlap = 0.5,
  whole_pixels: Bool = false,
) -> Thinned fails NegativeConfidence {
  claim fails == detections.any(detection => detection.confidence < 0.0)
  claim if succeeds { result.accounts_for(detections) }
  claim if succeeds { result.loses_no_object(detections, max_overlap) }
  claim if succeeds and whole_pixels {
    every survivor in result.survivors { has_whole_edges(survivor.rect) }
  }

  tested claim if succeeds { result.removes_only_duplicates(detections, max_overlap) }
  tested claim if succeeds { result.names_first_keeper(detections, max_overlap) }

  // A blended rectangle never reaches outside the rectangles that went into it, or with
  // `whole_pixels`, outside the pixels that they touch.
  tested claim if succeeds {
    every place, survivor in result.survivors {
      pile = range_list(0, detections.size).filter(at => result.survivor_of[at] == place)
      rects = pile.map(at => detections[at].rect)
      if whole_pixels {
        is_within_pixels(survivor.rect, rects)
      } else {
        is_within(survivor.rect, rects)
      }
    }
  }

  if first_negative(detections) is some(at) { fail NegativeConfidence { at } }
  var blended = thin_with(detections, max_overlap, :blended)
  if whole_pixels { blended.round_edges() }
  blended
}

// The rectangle is within the smallest one around the pile.
spec fn is_within(rect: Rect, pile: [Rect]) -> Bool {
  pile.any(other => other.left <= rect.left)
    and pile.any(other => other.top <= rect.top)
    and pile.any(other => other.right >= rect.right)
    and pile.any(other => other.bottom >= rect.bottom)
}

// It's within the smallest whole-pixel rectangle around the pile. `round_edges` is proved to take a
// blend from `is_within` to this, and that the blend starts there is only tested.
spec fn is_within_pixels(rect: Rect, pile: [Rect]) -> Bool {
  pile.any(other => other.left.floor() <= rect.left)
    and pile.any(other => other.top.floor() <= rect.top)
    and pile.any(other => other.right.ceil() >= rect.right)
    and pile.any(other => other.bottom.ceil() >= rect.bottom)
}

// A list that's longer than this is worth searching on several cores.
const most_for_one_core = 16_000

fn first_negative(detections: [Detection]) -> Size? {
  claim result == detections.find_where(detection => detection.confidence < 0.0)

  if detections.size <= most_for_one_core { return find_negative(detections) }
  has_one = parallel.map(detections.chunks(4096).list(), chunk => find_negative(chunk) is not none)
  if has_one.has(true) { find_negative(detections) } else { none }
}

fn find_negative(detections: [Detection]) -> Size? {
  claim result == detections.find_where(detection => detection.confidence < 0.0)

  for at, detection in detections {
    detections.prefetch(at + read_ahead)
    if detection.confidence < 0.0 { return at }
  }

  none
}

// It's a number and not a Bool so that it can be added to a count, and its range shows the prover
// that the count grows by at most 1.
type Flag = u8 where it <= 1

// Blends the survivors whose sources are in `keepers`. Any other is its own mean.
simd fn Thinned.blend_piles(edit self, detections: [Detection], keepers: [Position]) {
  proved require @survivor_of.size == detections.size < 1 << 32, @survivors.size < 1 << 32
  proved require are_below(keepers, detections.size)
  proved require every place in @survivor_of { place < @survivors.size }
  claim @sources == old @sources and @survivor_of == old @survivor_of
  claim differ_only_in_edges(@survivors, old @survivors)

  var has_pile = List<Flag>.filled(@survivors.size, 0)
  for keeper in keepers { has_pile[@survivor_of[keeper]] = 1 }
  places = positions_where(has_pile, flag => flag == 1)
  proof pigeonhole_in_range(places, place => Int(place), 0, has_pile.size)
  var pile_of = List.filled(@survivors.size, u32(0))
  for pile, place in places {
    invariant are_below(pile_of, max(places.size, 1))

    pile_of[place] = u32(pile)
  }

  // Votes are added in input order, since another order could round differently. Whether the next
  // detection is in a pile is hard to predict, so this doesn't branch on it. It writes down every
  // detection but counts only those in a pile, and one that isn't counted is written over.
  var voters = List.filled(detections.size, u32(0)), count: Size = 0
  for at, place in @survivor_of {
    invariant count <= at and are_below(voters, detections.size)
    invariant count == 0 or places.size > 0

    voters[count] = u32(at)
    count += has_pile[place]
  }

  var votes = List.filled(places.size, Votes {})
  for at in voters[..count] { votes[pile_of[@survivor_of[at]]].add(detections[at]) }
  for pile, place in places {
    invariant differ_only_in_edges(@survivors, old @survivors)

    if votes[pile].mean() is some(rect) { @survivors[place].rect = rect }
  }
}

spec fn differ_only_in_edges(these: [Detection], those: [Detection]) -> Bool {
  these.size == those.size and every at, this in these {
    this.label == those[at].label and identical(this.confidence, those[at].confidence)
  }
}

// Sums of weighted edges. They're F64s, which round far more finely than the F32s that come out,
// so a mean stays within the edges that went in.
type Votes { edges: [F64; 4] = [0.0; 4], weight: F64 = 0.0 }

inline fn Votes.add(edit self, detection: Detection) {
  Rect { left, top, right, bottom } = detection.rect
  (edges, weight) = ([left, top, right, bottom], F64(detection.confidence))
  for k in 0..4 { @edges[k] += weight * F64(edges[k]) }
  @weight += weight
}

// Returns none if every confidence was 0.
inline fn Votes.mean(self) -> Rect? {
  if @weight == 0.0 { return none }
  var edges = [F32(0); 4]
  for k in 0..4 { edges[k] = F32(@edges[k] / @weight) }
  Rect(edges[0], edges[1], edges[2], edges[3]) catch _ {
    panic("a mean of rectangles is a rectangle")
  }
}
