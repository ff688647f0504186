// Measures rectangles' usual shape, which the grid and the Z order give their cells. That only
// affects a search's speed.

import ../overlap { Rect }

// Returns how many times as wide as they're tall the rectangles tend to be, as a power of two. A
// search multiplies distances down by this before it compares them with distances across, so that
// the unit of neither axis matters.
pub fn usual_shape(rects: [Rect]) -> F64 {
  require rects.size < 1 << 32

  // It's a geometric mean, which a few odd shapes hardly move.
  var doublings = 0, count = 0
  for rect in rects {
    if rect.area() == 0.0 { continue }
    doublings += rect.width().frexp().1 - rect.height().frexp().1
    count += 1
  }

  if count == 0 { 1.0 } else { F64(1).ldexp((doublings + count / 2).floor_div(count)) }
}
