import random

// Returns the positions in the spans for the rectangle at `at`.
fn Layout.near(self, at: Size) -> List<Position> {
  var found = List<Position>()
  _ = @grid.each_span(
    @columns.rect(@slots[at]),
    (start, end) => found.extend(@positions[start..end]),
  )
  found
}

fn squares() -> List<Rect> {
  List.filled_by(1600, i => {
    (x, y) = (F32(i * 7 % 40 * 10), F32(i * 7 / 40 % 40 * 10))
    Rect(x, y, x + 10, y + 10)
  })
}

test "a search stays close by, however far away a stray is" {
  rects = [Rect(-1e9, -1e9, -1e9 + 64, -1e9 + 64)] + squares()
  layout = Layout(rects, each(0.1, 0.7)) else panic("these are ordinary sizes")
  for at in 0..rects.size by 50 {
    expect layout.near(at).has(u32(at)) and layout.near(at).size < rects.size / 10
  }
}

type Stretch { offset: F32, unit: F32 }

// Returns two edges that are a few units apart.
fn Stretch.edges(self, edit rng: random.Rng) -> (F32, F32) {
  low = rng.below(60)
  (@offset + F32(low) * @unit, @offset + F32(low + rng.between(1, 8)) * @unit)
}

test "a search misses nothing, even where centers round, overflow or vanish" {
  (x, y) = each(
    (Stretch { offset: 0, unit: 0.1 }, Stretch { offset: -7, unit: 3 }),
    (Stretch { offset: 16_000_000, unit: 1 }, Stretch { offset: -16_000_000, unit: 1 }),
    (Stretch { offset: -3.4e38, unit: 4e36 }, Stretch { offset: 0, unit: 1e-20 }),
    (Stretch { offset: 0, unit: 1e25 }, Stretch { offset: 0, unit: F32.from_bits(1) }),
  )

  var rng = random.new(each(1, 2))
  rects = List.filled_by(400, _ => {
    ((left, right), (top, bottom)) = (x.edges(edit rng), y.edges(edit rng))
    Rect(left, top, right, bottom)
  })

  bar = each(0.0, 0.125, 0.5, 0.75, 1.0)
  layout = Layout(rects, bar) else panic("these areas fit in F32")
  for at, rect in rects {
    found = layout.near(at)
    for other in 0..rects.size {
      overlap = rect.overlap(rects[other])
      if overlap > 0.0 and overlap >= bar { expect found.has(u32(other)) }
    }
  }
}
