import random
import ../tests/helpers { around_origin, lattice }

fn near(stored: [Rect], rect: Rect, bar: F64) -> List<Position> {
  var tree = Tree(stored, bar), found = List<Position>()
  tree.each_near(rect, at => found.push(at))
  found.sorted()
}

expect near([], Rect(0, 0, 1, 1), 0.0) == []

test "each lane of each level is screened, and spare lanes never get through" {
  count = each(1, 16, 17, 35, 64, 65, 256, 257, 4097, 1 << 14)
  rects = List.filled_by(count, i => {
    (x, y) = (F32(i % 100 * 10), F32(i / 100 * 10))
    Rect(x, y, x + 10, y + 10)
  })

  var tree = Tree(rects, 0.5)
  for at, rect in rects {
    var found = List<Position>()
    tree.each_near(rect, other => found.push(other))
    expect found == [u32(at)]
  }

  expect near(rects, Rect(-5, -5, 2000, 2000), 0.0) == List.filled_by(count, i => u32(i))
}

test "pairs that are well short of the bar are dropped" {
  square = Rect(0, 0, 100, 100)
  others = [Rect(0, 0, 100, 49), Rect(0, 0, 100, 51), Rect(200, 200, 300, 300)]
  expect near(others, square, 0.5) == [1]
}

test "any pair that's exactly at the bar gets through" (a: Rect, b: Rect) {
  if a.overlap(b) > 0.0 { expect near([a], b, a.overlap(b)) == [0] }
}

test "a pair at the bar gets through even if its F32 sizes overflow or vanish" (seed: u32) {
  scales: List<F32> = [1e-43, 1e-30, 1e-22, 2e-19, 1.0, 1e7, 3e19, F32.max_value()]
  var rng = random.new(seed)
  for x_scale in scales {
    for y_scale in scales {
      a = around_origin(edit rng, x_scale, y_scale)
      b = around_origin(edit rng, x_scale, y_scale)
      if a.overlap(b) > 0.0 { expect near([a], b, a.overlap(b)) == [0] }
    }
  }
}

test "a search misses nothing among rectangles of very mixed sizes" (seed: u32) {
  var rng = random.new(seed)
  rects = List.filled_by(300, _ => {
    (x_scale, y_scale) = (F32(1 << rng.below(12)), F32(1 << rng.below(12)))
    around_origin(edit rng, x_scale, y_scale)
  })

  for rect in rects[..8] {
    bar = rect.overlap(rects[rng.below(rects.size)])
    found = Set.of(near(rects, rect, bar))
    for at, other in rects {
      if rect.overlap(other) > 0.0 and rect.overlap(other) >= bar { expect found.has(u32(at)) }
    }
  }
}

// The tree has over 100 tiles, and a search for a square should only reach those around it.
fn expect_short_searches(squares: [Rect], strays: [Rect], most_tiles: Int) {
  var tree = Tree(squares + strays, 0.5), reached = 0
  for square in squares[..100] {
    tree.each_near(square, _ => {})
    reached += tree.reached.size
  }

  expect reached < 100 * most_tiles
}

test "searches stay short with a stray at each end of F32's range" {
  strays = [Rect(-3e38, 0, -2e38, 10), Rect(2e38, 0, 3e38, 10)]
  expect_short_searches(lattice(10), strays[..each(0..=2)], most_tiles: 15)
}

// F32 holds any whole number up to 63 times each of these powers of two.
type Exponent = Int where -149 <= it <= 122

fn power_of_two(exponent: Exponent) -> F32 { F32(F64(2).powi(exponent)) }

test "searches stay short at any scale, whatever strays there are" (
  scale: Exponent,
  distance: Exponent,
  drawn: [Rect; 4],
) {
  // A drawn rectangle is seldom very far out, so two more are, on opposite sides.
  far = 63 * power_of_two(distance)
  strays = drawn[..] + [Rect(-far, -far, -far, -far), Rect(far, far, far, far)]

  // The Z order may leave a cell of up to 512 squares in no order. That's 32 leaves, and a few more
  // tiles lie above and beside them.
  expect_short_searches(lattice(power_of_two(scale)), strays[..each(0, 4, 6)], most_tiles: 45)
}

// F32 holds any whole number below 2^17 times each of these powers of two.
type UnitExponent = Int where -149 <= it <= 111

// A field is from 1 to 2^12 squares across, and has room for 2^12.
type FieldBits = Int where 0 <= it <= 12

// Scatters 2,000 squares of 8 units a side over a field, or over two that are far apart.
fn scattered(bits: FieldBits, fields: Int, x_unit: F32, y_unit: F32) -> List<Rect> {
  var rng = random.new(1)
  List.filled_by(2000, _ => {
    x = F32((rng.below(fields) << 16) + rng.below(8 << bits))
    y = F32(rng.below(8 << (12 - bits)))
    Rect(x * x_unit, y * y_unit, (x + 8) * x_unit, (y + 8) * y_unit)
  })
}

test "searches stay short whatever the unit of each axis is" (
  x: UnitExponent,
  y: UnitExponent,
  bits: FieldBits,
) {
  rects = scattered(bits, fields: each(1, 2), power_of_two(x), power_of_two(y))
  expect_short_searches(rects, [], most_tiles: 45)
}

test "a search finds just what it would have, less what has been removed" (seed: u32) {
  var rng = random.new(seed)
  rects = List.filled_by(each(10, 100, 600), _ => {
    (x, y, size) = (F32(rng.below(300)), F32(rng.below(300)), 1 << rng.below(9))
    Rect(x, y, x + F32(rng.between(0, size)), y + F32(rng.between(0, size)))
  })

  bar = each(0.0, 0.2)
  var whole = Tree(rects, bar), tree = copy whole, is_gone = List.filled(rects.size, false)
  for rect in rects.first_items(60) {
    var expected = List<Position>(), found = List<Position>()
    whole.each_near(rect, at => {
      if not is_gone[at] { expected.push(at) }
    })

    tree.remove_near(rect, at => {
      found.push(at)
      is_gone[at] = rng.chance(0.5)
      is_gone[at]
    })

    expect found.sorted() == expected.sorted()
  }
}

test "large rectangles that have been removed don't lengthen a search" (seed: u32) {
  var rng = random.new(seed)
  squares = lattice(10)
  large = List.filled_by(1000, _ => {
    (x, y, reach) = (F32(rng.below(400)), F32(rng.below(400)), F32(10 << rng.below(7)))
    Rect(x - reach, y - reach, x + reach, y + reach)
  })

  var tree = Tree(squares + large, 0.0), reached = 0
  tree.remove_near(Rect(0, 0, 400, 400), at => at >= squares.size)
  for square in squares[..100] {
    tree.each_near(square, _ => {})
    reached += tree.reached.size
  }

  expect reached < 100 * 15
}
