import random
import ../tests/helpers { lattice }

fn laid_out(rects: [Rect], bar: F64) -> Layout {
  Layout(rects.map(rect => Detection { rect, label: 0, confidence: 0 }), bar)
}

// Returns the positions in the spans for `rect`.
fn Layout.near(self, rect: Rect) -> List<Position> {
  var found = List<Position>()
  _ = @grid.each_span(@grid.window(rect), (first, end) => {
    for slot in first * lanes..min(Int(end) * lanes, @slots.size) { found.push(@positions[slot]) }
  })

  found
}

test "a search stays close by, however far away a stray is" {
  rects = [Rect(-1e9, -1e9, -1e9 + 64, -1e9 + 64)] + lattice(10)
  layout = laid_out(rects, each(0.1, 0.7))
  for at in 0..rects.size by 50 {
    (window, found) = (layout.grid.window(rects[at]), layout.near(rects[at]))
    var in_cells = 0, rounding = 0
    for row in window.top..=window.bottom {
      starts = layout.grid.starts[Int(row) * (Int(layout.grid.x.last) + 1)..]
      in_cells += starts[window.right + 1] - starts[window.left]
      rounding += 2 * (lanes - 1)  // Each end of a row's span goes out to a whole block.
    }

    expect found.has(u32(at)) and in_cells < rects.size / 10
    expect found.size <= in_cells + rounding and Set.of(found).size == found.size
  }
}

type Stretch { offset: F32, unit: F32 }

// Returns two edges that are a few units apart.
fn Stretch.edges(self, edit rng: random.Rng) -> (F32, F32) {
  low = rng.below(60)
  (@offset + F32(low) * @unit, @offset + F32(low + rng.between(1, 8)) * @unit)
}

test "a search misses nothing, even where centers round, overflow or vanish" {
  (x, y) = each(
    (Stretch { offset: 0, unit: 0.1 }, Stretch { offset: -7, unit: 3 }),
    (Stretch { offset: 16_000_000, unit: 1 }, Stretch { offset: -16_000_000, unit: 1 }),
    (Stretch { offset: -3.4e38, unit: 4e36 }, Stretch { offset: 0, unit: 1e-20 }),
    (Stretch { offset: 0, unit: 1e25 }, Stretch { offset: 0, unit: F32.from_bits(1) }),
  )

  var rng = random.new(each(1, 2))
  rects = List.filled_by(400, _ => {
    ((left, right), (top, bottom)) = (x.edges(edit rng), y.edges(edit rng))
    Rect(left, top, right, bottom)
  })

  bar = each(0.0, 0.125, 0.5, 0.75, 1.0)
  layout = laid_out(rects, bar)
  for rect in rects {
    found = layout.near(rect)
    for other in 0..rects.size {
      overlap = rect.overlap(rects[other])
      if overlap > 0.0 and overlap >= bar { expect found.has(u32(other)) }
    }
  }
}

// Spans go out to whole blocks, which usually hides a window that's a cell short. So this looks at
// the window itself, with a cell for each pixel.
test "a window reaches the center of a rectangle that's exactly at the bar" {
  start = each(0, 1 << 23, (1 << 24) - 16, -(1 << 24))
  rects = List.filled_by(36, i => {
    Rect(F32(start + i / 6), 0, F32(start + i / 6 + i % 6 + 1), 1)
  })

  for a in rects {
    for b in rects.filter(rect => a.overlap(rect) > 0.0) {
      grid = Grid { ..laid_out([a, b], a.overlap(b)).grid, x: cut(F32(start), 16, 16) }
      window = grid.window(a)
      expect window.left <= grid.x.cell(middle(b.left, b.right)) <= window.right
    }
  }
}

// Within these powers of two, nothing that the grid works out overflows or vanishes.
type Exponent = Int where -40 <= it <= 40

test "a rectangle gets the same slot whatever the unit of each axis is" (x: Exponent, y: Exponent) {
  (across, down) = (F32(2).powi(x), F32(2).powi(y))
  rescaled = lattice(10).map(rect => {
    Rect(rect.left * across, rect.top * down, rect.right * across, rect.bottom * down)
  })

  bar = each(0.0, 0.5, 0.9)
  expect laid_out(rescaled, bar).slots == laid_out(lattice(10), bar).slots
}
