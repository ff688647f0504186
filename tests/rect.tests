import overlap { Rect }
import ./helpers { refusal }

test "overlap is shared area over combined area" {
  square = Rect(0, 0, 10, 10)
  expect square.overlap(square) == 1.0
  expect square.overlap(Rect(0, 0, 10, 3)) == 0.3
  expect square.overlap(Rect(5, 5, 15, 15)) == 25.0 / 175.0
  expect square.overlap(Rect(10, 0, 20, 10)) == 0.0
  expect square.overlap(Rect(20, 20, 30, 30)) == 0.0
}

test "a rectangle with no area overlaps nothing" {
  line = Rect(5, 0, 5, 10)
  expect line.overlap(line) == 0.0
  expect line.overlap(Rect(0, 0, 10, 10)) == 0.0
}

test "the largest and smallest rectangles are measured too" {
  edge = each(F32.max_value(), F32.from_bits(1))
  expect Rect(-edge, -edge, edge, edge).overlap(Rect(0, 0, edge, edge)) == 0.25
}

test "bad edges are refused" {
  bad = each(F32.nan(), F32.infinity(), -F32.infinity())
  var edges: [F32; 4] = [0, 0, 1, 1]
  edges[each(0..4)] = bad
  expect Rect(edges[0], edges[1], edges[2], edges[3]) fails :not_finite
  expect Rect(2, 0, 1, 1) fails :inside_out
  expect Rect(0, 2, 1, 1) fails :inside_out
}

test "a refusal says what's wrong, and not finite comes before inside out" {
  expect Rect(5, 0, 1, F32.nan()) fails :not_finite
  expect refusal(() => { _ = Rect(5, 0, 1, F32.nan()) })
    == "a rectangle has an edge that isn't a finite number"
  expect refusal(() => { _ = Rect(5, 0, 1, 1) }) == "a rectangle has a negative width or height"
}

test "overlap is from 0 to 1, whichever rectangle comes first" (a: Rect, b: Rect) {
  expect 0.0 <= a.overlap(b) <= 1.0
  expect a.overlap(b) == b.overlap(a)
}

type Edge = Int where 0 <= it <= 8

fn between(xs: [Edge; 2], ys: [Edge; 2]) -> Rect {
  Rect(
    F32(min(xs[0], xs[1])),
    F32(min(ys[0], ys[1])),
    F32(max(xs[0], xs[1])),
    F32(max(ys[0], ys[1])),
  )
}

fn covers(rect: Rect, x: Int, y: Int) -> Bool {
  rect.left <= F32(x) < rect.right and rect.top <= F32(y) < rect.bottom
}

test "overlap agrees with counting pixels" (edges: [[Edge; 2]; 4]) {
  a = between(edges[0], edges[1])
  b = between(edges[2], edges[3])
  var both = 0, either = 0
  for x in 0..8 {
    for y in 0..8 {
      both += Int(covers(a, x, y) and covers(b, x, y))
      either += Int(covers(a, x, y) or covers(b, x, y))
    }
  }

  expect a.overlap(b) == if either == 0 { 0.0 } else { F64(both) / F64(either) }
}
