// Lemmas for the claims about whole pixels.

part of overlap

proof fn rounding_stays_in_pixels(rect: Rect, blend: Rect, pile: [Rect]) {
  require is_rounding(rect, blend), is_within(blend, pile)
  claim is_within_pixels(rect, pile)

  prove every other in pile {
    (other.left > blend.left or other.left.floor() <= rect.left)
      and (other.top > blend.top or other.top.floor() <= rect.top)
      and (other.right < blend.right or other.right.ceil() >= rect.right)
      and (other.bottom < blend.bottom or other.bottom.ceil() >= rect.bottom)
  } by {
    if other.left <= blend.left { floor_and_ceil_keep_order(other.left, blend.left) }
    if other.top <= blend.top { floor_and_ceil_keep_order(other.top, blend.top) }
    if other.right >= blend.right { floor_and_ceil_keep_order(blend.right, other.right) }
    if other.bottom >= blend.bottom { floor_and_ceil_keep_order(blend.bottom, other.bottom) }
  }
}

// So a rounded rectangle is never inside out.
proof fn rounding_keeps_order(a: F32, b: F32) {
  require is_span(a, b)
  claim rounded_edge(a) <= rounded_edge(b)

  shares_a_gap(a, b)
  floor_and_ceil_keep_order(a, b)
  prove a - a.floor() <= b - a.floor()
}

// Unless a whole number is from `a` to `b`, they have the same two on either side.
proof fn shares_a_gap(a: F32, b: F32) {
  require is_span(a, b)
  claim if a <= b.floor() {
    a.ceil() <= b.floor()
  } else {
    a.floor() == b.floor() and a.ceil() == b.ceil()
  }

  prove a <= a.ceil() and a.ceil().floor() == a.ceil()

  if a > b.floor() {
    floor_and_ceil_keep_order(b.floor(), a)
    if a.ceil() <= b { floor_and_ceil_keep_order(a.ceil(), b) }
    floor_and_ceil_keep_order(b, a.ceil())
  }
}

proof fn floor_and_ceil_keep_order(a: F32, b: F32) {
  require is_span(a, b)
  claim a.floor() <= b.floor() and a.ceil() <= b.ceil()
}
