import random

fn near(stored: [Rect], rect: Rect, bar: F64) -> List<Size> {
  screen = Screen(bar)
  var tiles = Tiles(), ids = List<Size>()
  for id, each_rect in stored { tiles.add(screen.probe(each_rect), id) }
  tiles.each_near(screen.probe(rect), id => ids.push(id))
  ids
}

test "each lane of each tile is screened, and spare lanes never get through" {
  row = List.filled_by(35, i => Rect(F32(i * 10), 0, F32(i * 10 + 10), 10))
  for id, rect in row { expect near(row, rect, 0.5) == [id] }
  expect near(row, Rect(-5, -5, 400, 20), 0.0) == List.filled_by(35, i => i)
}

test "pairs that are well short of the bar are dropped" {
  square = Rect(0, 0, 100, 100)
  others = [Rect(0, 0, 100, 49), Rect(0, 0, 100, 51), Rect(200, 200, 300, 300)]
  expect near(others, square, 0.5) == [1]
}

test "any pair that's exactly at the bar gets through" (a: Rect, b: Rect) {
  if a.overlap(b) > 0.0 { expect near([a], b, a.overlap(b)) == [0] }
}

fn around_origin(edit rng: random.Rng, x_scale: F32, y_scale: F32) -> Rect {
  (left, right) = rng.float32_pair()
  (top, bottom) = rng.float32_pair()
  Rect(-left * x_scale, -top * y_scale, right * x_scale, bottom * y_scale)
}

test "a pair at the bar gets through even if its F32 sizes overflow or vanish" (seed: u32) {
  scales: List<F32> = [1e-43, 1e-30, 1e-22, 2e-19, 1.0, 1e7, 3e19, F32.max_value()]
  var rng = random.new(seed)
  for x_scale in scales {
    for y_scale in scales {
      a = around_origin(edit rng, x_scale, y_scale)
      b = around_origin(edit rng, x_scale, y_scale)
      if a.overlap(b) > 0.0 { expect near([a], b, a.overlap(b)) == [0] }
    }
  }
}
