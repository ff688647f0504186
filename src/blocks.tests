import random
import ../tests/helpers { around_origin }

fn holding(rects: [Rect]) -> Block? {
  // The spare lanes repeat the last, which has no area.
  padded = rects + [Rect { left: 0, top: 0, right: 0, bottom: 0 }]
  detections = padded.map(rect => Detection { rect, label: 0, confidence: 0 })
  block = Block.gather(detections, row_from(0, detections.size))
  if block.has_misfit() { none } else { block }
}

// Compares the first lane with each of the others.
fn Block.sharing(self, share: F32) -> Mask { lanes_where(k => @shares(k, @probe(0), share)) >> 1 }

// The low share must let a pair through at a bar of its own overlap, and the high one mustn't.
fn expect_within_margin(a: Rect, b: Rect) {
  block = holding([a, b]) else return
  if a.overlap(b) == 0.0 { return }
  shares = Shares(a.overlap(b))
  expect block.sharing(shares.low) == 1
  expect block.sharing(shares.high) == 0
  expect shares.low <= block.share(1, block.probe(0)) < shares.high
}

test "any pair that's exactly at the bar is left in doubt" (a: Rect, b: Rect) {
  expect_within_margin(a, b)
}

test "a pair at the bar is left in doubt at every scale and shape" (seed: u32) {
  scales: List<F32> = [1e-43, 1e-22, 1e-13, 1e-4, 1.0, 1e7, 1e15, 3e19, F32.max_value()]
  var rng = random.new(seed)
  for x_scale in scales {
    for y_scale in scales {
      a = around_origin(edit rng, x_scale, y_scale)
      expect_within_margin(a, around_origin(edit rng, x_scale, y_scale))
      expect_within_margin(a, around_origin(edit rng, y_scale, x_scale))
    }
  }
}

test "pairs that are clear of the bar are decided, and those with no area never pass" {
  square = Rect(0, 0, 100, 100)
  others = [Rect(0, 0, 100, 49), Rect(0, 0, 100, 51), Rect(300, 300, 400, 400), Rect(0, 5, 100, 5)]
  block = holding([square] + others) else panic("these are ordinary sizes")
  expect block.sharing(each(Shares(0.5).low, Shares(0.5).high)) == 0b10
  expect block.sharing(Shares(0.0).low) == 0b11
}

expect holding([Rect(0, 0, 1e-30, 1e-30)]) is none
expect holding([Rect(0, 0, 1e20, 1e20)]) is none
