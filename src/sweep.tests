import ../overlap { Rect }
import ../tests/helpers { packed }

// The tree would give the right answer if the sweep gave up, so no other test would notice.
test "the sweep thins crowded rectangles itself, even where their centers round" {
  // Near 2^24 a search reaches 17 pixels further, so a smaller square rightly goes to the tree.
  (end, side) = each((100, 20), (100, 60), (1 << 24, 150))
  detections = packed(1, 1000, side, end, confidences: 100)
  expect choose(detections, each(0.3, 0.5)) is not none
}

test "a keeper that's removed or less confident is noticed" {
  confidences: List<F32> = [0.9, 0.8, 0.8]
  copies = confidences.map(confidence => Detection { rect: Rect(0, 0, 1, 1), label: 0, confidence })
  expect has_sound_keepers(Choice { kept: [0, 1], removed: [2], keepers: [1] }, copies)
  expect not has_sound_keepers(Choice { kept: [0], removed: [1, 2], keepers: [0, 1] }, copies)
  expect not has_sound_keepers(Choice { kept: [1], removed: [2, 0], keepers: [1, 1] }, copies)
}
