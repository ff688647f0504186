import random
import ../overlap { Rect }

// The tree would give the right answer if the sweep gave up, so no other test would notice.
test "the sweep thins crowded rectangles itself, even where their centers round" {
  var rng = random.new(1)

  // Near 2^24 a search reaches 17 pixels further, so a smaller square rightly goes to the tree.
  (end, side) = each((100, 20), (100, 60), (1 << 24, 150))
  detections = List.filled_by(1000, _ => {
    (right, bottom) = (end - rng.below(side), end - rng.below(side))
    (left, top) = (right - rng.between(1, 6), bottom - rng.between(1, 6))
    rect = Rect(F32(left), F32(top), F32(right), F32(bottom))
    Detection { rect, label: 0, confidence: F32(rng.below(100)) }
  })

  expect choose(detections, each(0.3, 0.5)) is not none
}

test "a keeper that's removed or less confident is noticed" {
  confidences: List<F32> = [0.9, 0.8, 0.8]
  copies = confidences.map(confidence => Detection { rect: Rect(0, 0, 1, 1), label: 0, confidence })
  expect has_sound_keepers(Choice { kept: [0, 1], removed: [2], keepers: [1] }, copies)
  expect not has_sound_keepers(Choice { kept: [0], removed: [1, 2], keepers: [0, 1] }, copies)
  expect not has_sound_keepers(Choice { kept: [1], removed: [2, 0], keepers: [1, 1] }, copies)
}
