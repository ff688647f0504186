// Rectangles, and the overlap of one pair.

part of overlap

// The edges lie between pixels, so a rectangle from 0 to 10 is 10 wide, and only touches one that
// starts at 10. Any unit will do, such as fractions of the image's size.
pub data Rect { left: F32, top: F32, right: F32, bottom: F32 }
  where is_span(left, right) and is_span(top, bottom)

pub type BadRect = not_finite | inside_out

BadRect is Shown {
  fn text(self) -> Text {
    match self {
      :not_finite => "a rectangle has an edge that isn't a finite number"
      :inside_out => "a rectangle has a negative width or height"
    }
  }
}

internal inline fn is_span(low: F32, high: F32) -> Bool {
  low.is_finite() and high.is_finite() and low <= high
}

// The edges are within a billion of 0, and each side is either 0 or at least a millionth. The
// proofs about F32's rounding only cover such rectangles.
internal spec fn is_usual(rect: Rect) -> Bool {
  is_usual_side(rect.left, rect.right) and is_usual_side(rect.top, rect.bottom)
}

internal spec fn is_usual_side(low: F32, high: F32) -> Bool {
  -1e9 <= low <= high <= 1e9 and (low == high or high - low >= 1e-6)
}

// Makes a rectangle from edges that nothing has checked yet, such as a detector's raw output.
pub fn Rect.new(left: F32, top: F32, right: F32, bottom: F32) -> Rect fails BadRect {
  claim succeeds == (is_span(left, right) and is_span(top, bottom))
  claim if succeeds {
    identical((result.left, result.top, result.right, result.bottom), (left, top, right, bottom))
  }

  if not (left.is_finite() and top.is_finite() and right.is_finite() and bottom.is_finite()) {
    fail :not_finite
  }

  if left > right or top > bottom { fail :inside_out }
  Rect { left, top, right, bottom }
}

// Sizes are F64s, in which no rectangle's area can overflow or vanish. With whole-pixel corners up
// to 2^24 they're exact, since even the sum of two areas is under 2^53.
pub inline fn Rect.width(self) -> F64 { F64(@right) - F64(@left) }
pub inline fn Rect.height(self) -> F64 { F64(@bottom) - F64(@top) }
pub inline fn Rect.area(self) -> F64 { @width() * @height() }

// Returns the shared area divided by the combined area, from 0 to 1. A rectangle with no area
// overlaps nothing, not even itself.
pub inline fn Rect.overlap(self, other: Rect) -> F64 {
  width = F64(lesser(@right, other.right)) - F64(greater(@left, other.left))
  height = F64(lesser(@bottom, other.bottom)) - F64(greater(@top, other.top))
  shared = greater(width, 0.0) * greater(height, 0.0)
  if shared > 0.0 { shared / (@area() + other.area() - shared) } else { 0.0 }
}

// These take one instruction each, where `min` and `max` take several to allow for NaN.
internal inline fn lesser<T: Ordered + Copy>(a: T, b: T) -> T {
  if a < b { a } else { b }
}

internal inline fn greater<T: Ordered + Copy>(a: T, b: T) -> T {
  if a > b { a } else { b }
}
