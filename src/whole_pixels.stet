// Moves blended survivors' edges to whole pixels, without letting them reach outside their piles.

part of overlap

simd fn Thinned.round_edges(edit self, detections: [Detection]) {
  proved require @survivor_of.size == detections.size
  proved require every place in @survivor_of { place < @survivors.size }
  claim @sources == old @sources and @survivor_of == old @survivor_of
  claim differ_only_in_edges(@survivors, old @survivors)

  var bounds = @survivors.map(survivor => survivor.rect)
  for at, place in @survivor_of { bounds[place] = bounds[place].around(detections[at].rect) }
  for place, bound in bounds {
    invariant differ_only_in_edges(@survivors, old @survivors)

    @survivors[place].rect = @survivors[place].rect.rounded_within(bound)
  }
}

// Returns the smallest rectangle that holds both.
inline fn Rect.around(self, other: Rect) -> Rect {
  Rect {
    left: lesser(@left, other.left),
    top: lesser(@top, other.top),
    right: greater(@right, other.right),
    bottom: greater(@bottom, other.bottom),
  }
}

// The four edges are rounded side by side, in one vector.
inline fn Rect.rounded_within(self, bound: Rect) -> Rect {
  var edges = [@left, @top, @right, @bottom]
  lows = [bound.left, bound.top, bound.left, bound.top]
  highs = [bound.right, bound.bottom, bound.right, bound.bottom]
  for k in 0..4 { edges[k] = rounded_edge(edges[k], lows[k], highs[k]) }
  Rect { left: edges[0], top: edges[1], right: edges[2], bottom: edges[3] }
}

// Returns the nearest whole number from `low` to `high`, or the edge itself if there's none.
inline fn rounded_edge(edge: F32, low: F32, high: F32) -> F32 {
  (below, above) = (edge.floor(), edge.ceil())
  nearer = if edge - below < 0.5 { below } else { above }
  whole = if below < low { above } else if above > high { below } else { nearer }

  // Adding 0 turns -0 into 0.
  if whole <= high { whole + 0.0 } else { edge }
}
