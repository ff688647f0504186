import overlap { Confidence, Detection, NegativeConfidence, Overlap, Rect, blend, thin }
import ./helpers { span }
import ./plain
import ./scenes { Scene }
import ./validation_set

test "each edge moves to the mean of its pile, weighted by confidence" {
  blended = blend([
    Detection { rect: Rect(4, 108, 112, 216), label: 7, confidence: 0.25 },
    Detection { rect: Rect(0, 100, 100, 200), label: 7, confidence: 0.75 },
    Detection { rect: Rect(0.1, 100, 100, 200), label: 8, confidence: 0.3 },
  ])

  expect blended.survivors == [
    Detection { rect: Rect(1, 102, 103, 204), label: 7, confidence: 0.75 },
    Detection { rect: Rect(0.1, 100, 100, 200), label: 8, confidence: 0.3 },
  ]
}

test "a pile with no confidence at all keeps its survivor's edges" {
  expect blend([span(0, 10, 0), span(1, 11, 0)]).survivors == [span(0, 10, 0)]
}

test "a negative confidence is refused" {
  expect blend([span(0, 10, 1), span(0, 10, -0.0), span(0, 10, -1)]) fails NegativeConfidence {
    at: 2,
  }
}

test "a large image is refused for its first negative confidence" {
  at = each(0, 4095, 4096, 19_998)
  var detections = List.filled(20_000, span(0, 10, 1))
  (detections[at], detections[19_999]) = (span(0, 10, -1), span(0, 10, -2))
  expect blend(detections) fails NegativeConfidence { at }
}

test "photos and crowds blend as the plain version's do" {
  seed = each(0, 1)
  image = each(validation_set.photo(seed), validation_set.crowd_frame(seed, people: 110))
  expect blend(image.detections) == plain.blend(image.detections, 0.5, (a, b) => a.overlap(b))
}

fn expect_within_piles(detections: [Detection], limit: Overlap) {
  (blended, thinned) = (blend(detections, limit), thin(detections, limit))
  expect blended.sources == thinned.sources and blended.survivor_of == thinned.survivor_of

  var piles = List.filled(blended.survivors.size, List<Rect>())
  for at, place in blended.survivor_of { piles[place].push(detections[at].rect) }
  for place, pile in piles {
    rect = blended.survivors[place].rect
    expect is_among(rect.left, pile.map(r => r.left))
    expect is_among(rect.top, pile.map(r => r.top))
    expect is_among(rect.right, pile.map(r => r.right))
    expect is_among(rect.bottom, pile.map(r => r.bottom))
  }
}

fn is_among(edge: F32, edges: [F32]) -> Bool {
  edges.any(other => other <= edge) and edges.any(other => other >= edge)
}

test "a scene's blends stay within their piles" {
  scene = Scene { objects: 12, detections_each: 40, labels: 4, side: 640, object_size: 200 }
  expect_within_piles(scene.detect(2), each(0.0, 0.5, 1.0))
}

test "blends of any size and weight stay within their piles" (
  rects: List<(Rect, Confidence)>,
  limit: Overlap,
) {
  detections = rects.map(((rect, weight)) => Detection { rect, label: 0, confidence: weight.abs() })
  expect_within_piles(detections + detections, limit)
}
