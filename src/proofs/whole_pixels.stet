// Lemmas for the claims about whole pixels.

part of overlap

// So a rounded rectangle is never inside out.
proof fn rounding_keeps_order(a: F32, b: F32, low: F32, high: F32) {
  require is_span(low, high), low <= a <= b <= high
  claim rounded_edge(a, low, high) <= rounded_edge(b, low, high)

  shares_a_gap(a, b)
  floor_and_ceil_keep_order(a, b)
  prove a - a.floor() <= b - a.floor()
}

// Unless a whole number is from `a` to `b`, they have the same two on either side.
proof fn shares_a_gap(a: F32, b: F32) {
  require is_span(a, b)
  claim if a <= b.floor() {
    a.ceil() <= b.floor()
  } else {
    a.floor() == b.floor() and a.ceil() == b.ceil()
  }

  prove a <= a.ceil() and a.ceil().floor() == a.ceil()

  if a > b.floor() {
    floor_and_ceil_keep_order(b.floor(), a)
    if a.ceil() <= b { floor_and_ceil_keep_order(a.ceil(), b) }
    floor_and_ceil_keep_order(b, a.ceil())
  }
}

proof fn floor_and_ceil_keep_order(a: F32, b: F32) {
  require is_span(a, b)
  claim a.floor() <= b.floor() and a.ceil() <= b.ceil()
}
