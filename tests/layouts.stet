// Makes up layouts of one label that don't suit a grid, with random confidences.

import overlap { Detection, Rect }
import random { Rng }

fn drawn(edit rng: Rng, left: F64, top: F64, right: F64, bottom: F64) -> Detection {
  rect = Rect { left: F32(left), top: F32(top), right: F32(right), bottom: F32(bottom) }
  Detection { rect, label: 1, confidence: F32(rng.float()) }
}

// Has three-minute sound recordings, a day apart, with hours across and hertz down.
pub fn recordings(count: Size, days: Int = 8) -> List<Detection> {
  var rng = random.new(3)
  List.filled_by(count, _ => {
    start = F64(rng.below(days)) * 24 + rng.float() * 180 / 3600
    end = start + (0.1 + 0.2 * rng.float()) / 3600
    top = 20_000 + 70_000 * rng.float()
    bottom = top + 10_000 + 20_000 * rng.float()
    drawn(edit rng, start, top, end, bottom)
  })
}

// Scatters whole-pixel boxes of 10 by 10 over a square, and makes a share of them cover about all
// of it. If a large one survived it would remove the rest at once, so a small one comes first.
pub fn large_over_small(count: Size, share: F64, side: Int = 30_000) -> List<Detection> {
  var rng = random.new(4)
  var detections = List.filled_by(count, _ => {
    (room, size) = if rng.chance(share) { (side / 100, side - side / 100) } else { (side, 10) }
    (left, top) = (F64(rng.below(room)), F64(rng.below(room)))
    drawn(edit rng, left, top, left + F64(size), top + F64(size))
  })

  middle = F32(side / 2)
  rect = Rect { left: middle, top: middle, right: middle + 10, bottom: middle + 10 }
  detections[0] = Detection { rect, label: 1, confidence: 1 }
  detections
}

// Scatters small boxes over a few distant sites, under larger ones. The seed chooses how many of
// those there are, and how wide and how tall they can be.
pub fn mixed_sizes(count: Size, seed: Int) -> List<Detection> {
  var rng = random.new(seed)
  (sites, share) = (rng.between(1, 4), 0.02 + 0.5 * rng.float())
  (widest, tallest) = (10_000 / F64(1 << rng.below(4)), 10_000 / F64(1 << rng.below(4)))
  List.filled_by(count, _ => {
    (x, y) = (F64(rng.below(sites)) * 4e6 + rng.float() * 10_000, rng.float() * 10_000)
    if not rng.chance(share) { return drawn(edit rng, x, y, x + 4, y + 4) }
    (width, height) = (widest * rng.float(), tallest * rng.float())
    large = drawn(edit rng, x - width, y - height, x + width, y + height)

    // They're less confident, so that they don't remove all the small ones.
    Detection { ..large, confidence: large.confidence / 2 }
  })
}

// Has boxes with random corners in one photo.
pub fn random_corners(count: Size) -> List<Detection> {
  var rng = random.new(5)
  List.filled_by(count, _ => {
    (a, b, c, d) = (640 * rng.float(), 640 * rng.float(), 480 * rng.float(), 480 * rng.float())
    drawn(edit rng, min(a, b), min(c, d), max(a, b), max(c, d))
  })
}

// Changes the units. A power of two changes no overlap.
pub fn rescaled(detections: [Detection], across: F32, down: F32) -> List<Detection> {
  detections.map(detection => {
    Rect { left, top, right, bottom } = detection.rect
    rect = Rect {
      left: left * across,
      top: top * down,
      right: right * across,
      bottom: bottom * down,
    }

    Detection { ..detection, rect }
  })
}

// Swaps across and down.
pub fn turned(detections: [Detection]) -> List<Detection> {
  detections.map(detection => {
    Rect { left, top, right, bottom } = detection.rect
    Detection { ..detection, rect: Rect { left: top, top: left, right: bottom, bottom: right } }
  })
}
