// Moves blended survivors' edges to whole pixels, without letting them reach outside their piles.

part of overlap

simd fn Thinned.round_edges(edit self, detections: [Detection]) {
  proved require @survivor_of.size == detections.size
  proved require every place in @survivor_of { place < @survivors.size }
  claim @sources == old @sources and @survivor_of == old @survivor_of
  claim differ_only_in_edges(@survivors, old @survivors)

  var bounds = @survivors.map(survivor => survivor.rect)
  for at, place in @survivor_of { bounds[place] = bounds[place].around(detections[at].rect) }
  for place, bound in bounds {
    invariant differ_only_in_edges(@survivors, old @survivors)

    @survivors[place].rect = @survivors[place].rect.rounded_within(bound)
  }
}

// Returns the smallest rectangle that holds both.
inline fn Rect.around(self, other: Rect) -> Rect {
  Rect {
    left: lesser(@left, other.left),
    top: lesser(@top, other.top),
    right: greater(@right, other.right),
    bottom: greater(@bottom, other.bottom),
  }
}

inline fn Rect.rounded_within(self, bound: Rect) -> Rect {
  Rect {
    left: rounded_edge(@left, bound.left, bound.right),
    top: rounded_edge(@top, bound.top, bound.bottom),
    right: rounded_edge(@right, bound.left, bound.right),
    bottom: rounded_edge(@bottom, bound.top, bound.bottom),
  }
}

// Returns the nearest whole number from `low` to `high`, or the edge itself if there's none.
inline fn rounded_edge(edge: F32, low: F32, high: F32) -> F32 {
  (first, last) = (low.ceil(), high.floor())
  if first > last { return edge }

  // Adding 0 turns -0 into 0.
  lesser(greater(edge.round_half_ceiling(), first), last) + 0.0
}
