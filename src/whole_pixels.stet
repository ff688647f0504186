// Moves blended survivors' edges to whole pixels, without letting them reach outside their piles.

part of overlap

simd fn Thinned.round_edges(edit self, detections: [Detection]) {
  proved require @survivor_of.size == detections.size
  proved require every place in @survivor_of { place < @survivors.size }
  claim @is_rounding_of(old self, detections)

  bounds = @pile_bounds(detections)
  for place, bound in bounds {
    @survivors[place].rect = @survivors[place].rect.rounded_within(bound)
  }
}

spec fn has_whole_edges(rect: Rect) -> Bool {
  is_whole(rect.left) and is_whole(rect.top) and is_whole(rect.right) and is_whole(rect.bottom)
}

// -0 doesn't count.
spec fn is_whole(edge: F32) -> Bool { edge == edge.floor() and not identical(edge, -0.0) }

// Only the edges differ, and each is rounded within its pile's bounds.
spec fn Thinned.is_rounding_of(self, blended: Thinned, detections: [Detection]) -> Bool {
  @sources == blended.sources
    and @survivor_of == blended.survivor_of
    and differ_only_in_edges(@survivors, blended.survivors)
    and every place, survivor in @survivors {
      any bound: Rect {
        blended.is_bound_of(place, bound, detections)
          and is_rounded(survivor.rect, blended.survivors[place].rect, bound)
      }
    }
}

// It's the smallest rectangle that holds both the survivor and its pile.
spec fn Thinned.is_bound_of(self, place: Int, bound: Rect, detections: [Detection]) -> Bool {
  @survivor_of.size == detections.size
    and 0 <= place < @survivors.size
    and holds(bound, @survivors[place].rect)
    and (every at, detection in detections {
      if @survivor_of[at] == place { holds(bound, detection.rect) }
    })
    and @is_tight(place, bound, detections)
}

// Each of the bound's edges comes from the survivor or its pile.
spec fn Thinned.is_tight(self, place: Int, bound: Rect, detections: [Detection]) -> Bool {
  @pile_has(place, detections, rect => rect.left == bound.left)
    and @pile_has(place, detections, rect => rect.top == bound.top)
    and @pile_has(place, detections, rect => rect.right == bound.right)
    and @pile_has(place, detections, rect => rect.bottom == bound.bottom)
}

spec fn Thinned.pile_has(
  self,
  place: Int,
  detections: [Detection],
  is_wanted: fn(Rect) -> Bool,
) -> Bool {
  is_wanted(@survivors[place].rect)
    or any at, detection in detections { @survivor_of[at] == place and is_wanted(detection.rect) }
}

spec fn holds(outer: Rect, inner: Rect) -> Bool {
  outer.left <= inner.left
    and outer.top <= inner.top
    and inner.right <= outer.right
    and inner.bottom <= outer.bottom
}

spec fn is_rounded(rect: Rect, blend: Rect, bound: Rect) -> Bool {
  is_rounded_edge(rect.left, blend.left, bound.left, bound.right)
    and is_rounded_edge(rect.top, blend.top, bound.top, bound.bottom)
    and is_rounded_edge(rect.right, blend.right, bound.left, bound.right)
    and is_rounded_edge(rect.bottom, blend.bottom, bound.top, bound.bottom)
}

// It's from `low` to `high`, and isn't -0. Unless no whole number is there, it's one of those on
// either side of the edge.
spec fn is_rounded_edge(rounded: F32, edge: F32, low: F32, high: F32) -> Bool {
  low <= rounded <= high
    and not identical(rounded, -0.0)
    and if low.ceil() <= high {
      rounded == edge.floor() or rounded == edge.ceil()
    } else {
      rounded == edge
    }
}

// Each bound holds its blend too, which may be just outside a pile of fifty million or more.
inline fn Thinned.pile_bounds(self, detections: [Detection]) -> List<Rect> {
  proved require @survivor_of.size == detections.size
  proved require every place in @survivor_of { place < @survivors.size }
  claim result.size == @survivors.size
  claim every place, bound in result { @is_bound_of(place, bound, detections) }

  var bounds = @survivors.map(survivor => survivor.rect)
  for at, place in @survivor_of {
    invariant every p, bound in bounds { holds(bound, @survivors[p].rect) }
    invariant every i in 0..at { holds(bounds[@survivor_of[i]], detections[i].rect) }
    invariant every p, bound in bounds { @is_tight(p, bound, detections) }

    bounds[place] = bounds[place].around(detections[at].rect)
  }

  bounds
}

// Returns the smallest rectangle that holds both.
inline fn Rect.around(self, other: Rect) -> Rect {
  Rect {
    left: lesser(@left, other.left),
    top: lesser(@top, other.top),
    right: greater(@right, other.right),
    bottom: greater(@bottom, other.bottom),
  }
}

// The four edges are rounded side by side, in one vector.
inline fn Rect.rounded_within(self, bound: Rect) -> Rect {
  proved require holds(bound, self)
  claim is_rounded(result, self, bound)

  var edges = [@left, @top, @right, @bottom]
  lows = [bound.left, bound.top, bound.left, bound.top]
  highs = [bound.right, bound.bottom, bound.right, bound.bottom]
  for k in 0..4 { edges[k] = rounded_edge(edges[k], lows[k], highs[k]) }
  proof rounding_keeps_order(@left, @right, bound.left, bound.right)
  proof rounding_keeps_order(@top, @bottom, bound.top, bound.bottom)
  Rect { left: edges[0], top: edges[1], right: edges[2], bottom: edges[3] }
}

// Returns the nearest whole number from `low` to `high`, or the edge itself if there's none.
inline fn rounded_edge(edge: F32, low: F32, high: F32) -> F32 {
  proved require is_span(low, high), low <= edge <= high
  claim is_rounded_edge(result, edge, low, high)

  proof shares_a_gap(low, edge)
  (below, above) = (edge.floor(), edge.ceil())
  nearer = if edge - below < 0.5 { below } else { above }
  whole = if below < low { above } else if above > high { below } else { nearer }

  if whole > high { edge } else if whole == 0.0 { 0.0 } else { whole }  // -0 becomes 0.
}
