// Makes the small inputs that tests share, here and in src/.

import overlap { Answer, Confidence, Detection, Label, Rect }
import random

pub fn found(rect: Rect, confidence: Confidence, label: Label = 1) -> Detection {
  Detection { rect, label, confidence }
}

pub fn marked(rect: Rect, label: Label = 1) -> Answer { Answer { rect, label } }

// A span is 10 high, so that overlaps are easy to work out from its two ends.
pub fn span(left: F32, right: F32, confidence: Confidence, label: Label = 0) -> Detection {
  found(Rect(left, 0, right, 10), confidence, label)
}

pub fn marked_span(left: F32, right: F32, label: Label = 0) -> Answer {
  marked(Rect(left, 0, right, 10), label)
}

pub type Few = Int where 0 <= it <= 5
pub type Tenths = Int where 1 <= it <= 10
pub type Percent = Int where 0 <= it <= 100

// With so few values, generated detections often overlap and tie.
pub data Small { x: Few, y: Few, width: Few, height: Few, is_cat: Bool, confidence: Few }

pub fn Small.detection(self, origin: Int, unit: Int) -> Detection {
  (left, top) = (origin + @x * unit, origin + @y * unit)
  rect = Rect(F32(left), F32(top), F32(left + @width * unit), F32(top + @height * unit))
  Detection { rect, label: u32(Int(@is_cat)), confidence: F32(@confidence) }
}

pub fn Small.answer(self) -> Answer {
  detection = @detection(0, 1)
  marked(detection.rect, detection.label)
}

// Packs whole-pixel rectangles of 1 to 6 pixels a side into a square that ends at `end` each way.
// Near 2^24, F32 holds their edges but not their centers.
pub fn packed(
  seed: Int,
  count: Size,
  side: Int,
  end: Int,
  confidences: Int = 1000,
) -> List<Detection> {
  var rng = random.new(seed)
  List.filled_by(count, _ => {
    (right, bottom) = (end - rng.below(side), end - rng.below(side))
    (left, top) = (right - rng.between(1, 6), bottom - rng.between(1, 6))
    rect = Rect(F32(left), F32(top), F32(right), F32(bottom))
    Detection { rect, label: 0, confidence: F32(rng.below(confidences)) }
  })
}

// Draws a rectangle that has the origin in it, and reaches up to its scale each way.
pub fn around_origin(edit rng: random.Rng, x_scale: F32, y_scale: F32) -> Rect {
  (left, right) = rng.float32_pair()
  (top, bottom) = rng.float32_pair()
  Rect(-left * x_scale, -top * y_scale, right * x_scale, bottom * y_scale)
}

// Makes 1,600 squares that only touch, in a shuffled order.
pub fn lattice(unit: F32) -> List<Rect> {
  var rects = List.filled_by(1600, i => {
    (x, y) = (F32(i % 40), F32(i / 40))
    Rect(x * unit, y * unit, (x + 1) * unit, (y + 1) * unit)
  })

  var rng = random.new(1)
  rng.shuffle(edit rects)
  rects
}

pub fn as_answers(detections: [Detection]) -> List<Answer> {
  detections.map(detection => marked(detection.rect, detection.label))
}

// Adds unused slots to a detector's output, whose edges were multiplied by 0. That leaves -0 where
// an edge was negative.
pub fn with_masked(detections: [Detection], count: Size) -> List<Detection> {
  detections + List.filled_by(count, i => {
    edge = F32(count / 2 - i) * 0
    Detection { rect: Rect(edge, edge, edge, edge), label: 0, confidence: 0 }
  })
}

// Returns what a user would read if the job is refused, or none if it isn't.
pub fn refusal<E: Shown>(job: fn() fails E) -> Text? {
  job() catch e { return "{e}" }
  none
}

pub fn is_close(average: F64?, expected: F64?) -> Bool {
  if average is some(a) and expected is some(b) {
    (a - b).abs() <= 1e-12
  } else {
    average == expected
  }
}
