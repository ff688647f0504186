// Makes up one image to order, with whole-pixel corners and confidences that tie. Use it when a
// test has to choose the counts and the sizes. For a lifelike photo, crowd or survey, use
// validation_set.stet.

import overlap { Answer, Detection, Rect }
import random

pub data Scene {
  objects: Size,
  detections_each: Size,
  labels: Int,
  // The image is a square with this many pixels on a side.
  side: Int,
  // Objects are from a quarter of this size to all of it, each way.
  object_size: Int,
}

pub fn Scene.answers(self, seed: Int) -> List<Answer> {
  var rng = random.stream(seed, 0)
  List.filled_by(@objects, _ => {
    (left, top) = (F32(rng.below(@side)), F32(rng.below(@side)))
    right = left + F32(rng.between(@object_size / 4, @object_size))
    bottom = top + F32(rng.between(@object_size / 4, @object_size))
    Answer { rect: Rect { left, top, right, bottom }, label: u32(rng.below(@labels)) }
  })
}

// Draws several rectangles around each of that seed's answers, a few with a wrong label. There are
// only 1,000 confidences, so that some tie.
pub fn Scene.detect(self, seed: Int) -> List<Detection> {
  var rng = random.stream(seed, 1), detections = List<Detection>()
  for answer in @answers(seed) {
    for _ in 0..@detections_each {
      (left, right) = jitter(edit rng, answer.rect.left, answer.rect.right)
      (top, bottom) = jitter(edit rng, answer.rect.top, answer.rect.bottom)
      detections.push(Detection {
        rect: Rect { left, top, right, bottom },
        label: if rng.chance(0.02) { u32(rng.below(@labels)) } else { answer.label },
        confidence: F32(rng.below(1000)) / 1000,
      })
    }
  }

  rng.shuffle(edit detections)
  detections
}

fn jitter(edit rng: random.Rng, low: F32, high: F32) -> (F32, F32) {
  slack = ((high - low) / 6).to_int() else panic("an object is no larger than its scene")
  (low + F32(rng.between(-slack, slack)), high + F32(rng.between(-slack, slack)))
}
