// Makes up a detector's output, with whole-pixel corners.

import overlap { Detection, Rect }
import random

pub data Scene {
  objects: Size,
  detections_each: Size,
  labels: Int,
  // The image is a square with this many pixels on a side.
  side: Int,
  // Objects are from a quarter of this size to all of it, each way.
  object_size: Int,
}

// Scatters the objects, and draws several rectangles around each, a few with a wrong label. There
// are only 1,000 confidences, so that some tie.
pub fn Scene.detect(self, seed: Int) -> List<Detection> {
  var rng = random.new(seed), detections = List<Detection>()
  for _ in 0..@objects {
    (x, y, label) = (rng.below(@side), rng.below(@side), rng.below(@labels))
    width = rng.between(@object_size / 4, @object_size)
    height = rng.between(@object_size / 4, @object_size)
    for _ in 0..@detections_each {
      (left, right) = jitter(edit rng, x, width)
      (top, bottom) = jitter(edit rng, y, height)
      detections.push(Detection {
        rect: Rect { left, top, right, bottom },
        label: u32(if rng.chance(0.02) { rng.below(@labels) } else { label }),
        confidence: F32(rng.below(1000)) / 1000,
      })
    }
  }

  rng.shuffle(edit detections)
  detections
}

fn jitter(edit rng: random.Rng, start: Int, length: Int) -> (F32, F32) {
  slack = length / 6
  (F32(start + rng.between(-slack, slack)), F32(start + length + rng.between(-slack, slack)))
}
