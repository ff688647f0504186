// Moves blended survivors' edges to whole pixels.

part of overlap

simd fn Thinned.round_edges(edit self) {
  claim @sources == old @sources and @survivor_of == old @survivor_of
  claim differ_only_in_edges(@survivors, old @survivors)
  claim every place, survivor in @survivors {
    is_rounding(survivor.rect, (old @survivors)[place].rect)
  }

  // A blend that's within its pile stays within the pile's pixels.
  claim every place, survivor in @survivors {
    every pile: List<Rect> {
      if is_within((old @survivors)[place].rect, pile) { is_within_pixels(survivor.rect, pile) }
    }
  } by {
    rounding_stays_in_pixels(survivor.rect, (old @survivors)[place].rect, pile)
  }

  for edit survivor in @survivors { survivor.rect = survivor.rect.rounded() }
}

spec fn is_rounding(rect: Rect, blend: Rect) -> Bool {
  has_whole_edges(rect)
    and is_beside(rect.left, blend.left)
    and is_beside(rect.top, blend.top)
    and is_beside(rect.right, blend.right)
    and is_beside(rect.bottom, blend.bottom)
}

spec fn has_whole_edges(rect: Rect) -> Bool {
  is_whole(rect.left) and is_whole(rect.top) and is_whole(rect.right) and is_whole(rect.bottom)
}

// -0 doesn't count.
spec fn is_whole(edge: F32) -> Bool { edge == edge.floor() and not identical(edge, -0.0) }

spec fn is_beside(whole: F32, edge: F32) -> Bool { whole == edge.floor() or whole == edge.ceil() }

// The four edges are rounded side by side, in one vector.
inline fn Rect.rounded(self) -> Rect {
  claim is_rounding(result, self)

  var edges = [@left, @top, @right, @bottom]
  for k in 0..4 { edges[k] = rounded_edge(edges[k]) }
  proof rounding_keeps_order(@left, @right)
  proof rounding_keeps_order(@top, @bottom)
  Rect { left: edges[0], top: edges[1], right: edges[2], bottom: edges[3] }
}

inline fn rounded_edge(edge: F32) -> F32 {
  proved require edge.is_finite()
  claim is_whole(result) and is_beside(result, edge)

  // It's the nearer, or the greater from halfway.
  tested claim -0.5 < F64(result) - F64(edge) <= 0.5

  (below, above) = (edge.floor(), edge.ceil())
  whole = if edge - below < 0.5 { below } else { above }
  if whole == 0.0 { 0.0 } else { whole }  // -0 becomes 0.
}
