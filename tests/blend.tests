import overlap { Confidence, Detection, NegativeConfidence, Overlap, Rect, blend, thin }
import ./helpers { found, refusal, span }
import ./plain
import ./scenes { Scene }
import ./validation_set

test "each edge moves to the mean of its pile, weighted by confidence" {
  blended = blend([
    Detection { rect: Rect(4, 108, 112, 216), label: 7, confidence: 0.25 },
    Detection { rect: Rect(0, 100, 100, 200), label: 7, confidence: 0.75 },
    Detection { rect: Rect(0.1, 100, 100, 200), label: 8, confidence: 0.3 },
  ])

  expect blended.survivors == [
    Detection { rect: Rect(1, 102, 103, 204), label: 7, confidence: 0.75 },
    Detection { rect: Rect(0.1, 100, 100, 200), label: 8, confidence: 0.3 },
  ]
}

test "a pile with no confidence at all keeps its survivor's edges" {
  expect blend([span(0, 10, 0), span(1, 11, 0)]).survivors == [span(0, 10, 0)]
}

test "blended survivors can overlap by more than the limit, until they're thinned again" {
  survivors = blend([span(0, 10, 0.75, 1), span(4, 14, 0.5, 1), span(3, 13, 0.25, 1)]).survivors
  expect survivors == [span(0.75, 10.75, 0.75, 1), span(4, 14, 0.5, 1)]
  expect survivors[0].rect.overlap(survivors[1].rect) == 27.0 / 53
  expect thin(survivors).survivors == [survivors[0]]
}

test "at a limit of 0, a large duplicate moves just the survivor that stands for it" {
  (first, third) = (found(Rect(0, 0, 10, 10), 0.75), found(Rect(500, 500, 510, 510), 0.125))
  detections = [first, found(Rect(0, 0, 1000, 1000), 0.25), third]
  thinned = thin(detections, 0.0)
  expect thinned.survivors == [first, third] and thinned.survivor_of == [0, 0, 1]
  expect blend(detections, 0.0).survivors == [found(Rect(0, 0, 257.5, 257.5), 0.75), third]
  expect blend(detections, 0.0, whole_pixels: true).survivors
    == [found(Rect(0, 0, 258, 258), 0.75), third]
}

test "a negative confidence is refused" {
  expect blend([span(0, 10, 1), span(0, 10, -0.0), span(0, 10, -1)]) fails NegativeConfidence {
    at: 2,
  }
}

test "the refusal says which detection is negative" {
  expect refusal(() => { _ = blend([span(0, 10, 1, 1), span(0, 10, -1, 1)]) })
    == "detection 1 has a negative confidence, so it can't be blended"
}

test "a large image is refused for its first negative confidence" {
  at = each(0, 4095, 4096, 19_998)
  var detections = List.filled(20_000, span(0, 10, 1))
  (detections[at], detections[19_999]) = (span(0, 10, -1), span(0, 10, -2))
  expect blend(detections) fails NegativeConfidence { at }
}

test "photos and crowds blend as the plain version's do" {
  seed = each(0, 1)
  image = each(validation_set.photo(seed), validation_set.crowd_frame(seed, people: 110))
  expect blend(image.detections) == plain.blend(image.detections, 0.5, (a, b) => a.overlap(b))
}

fn expect_within_piles(detections: [Detection], limit: Overlap) {
  (blended, thinned) = (blend(detections, limit), thin(detections, limit))
  expect blended.sources == thinned.sources and blended.survivor_of == thinned.survivor_of

  var piles = List.filled(blended.survivors.size, List<Rect>())
  for at, place in blended.survivor_of { piles[place].push(detections[at].rect) }
  for place, pile in piles {
    rect = blended.survivors[place].rect
    expect is_among(rect.left, pile.map(r => r.left))
    expect is_among(rect.top, pile.map(r => r.top))
    expect is_among(rect.right, pile.map(r => r.right))
    expect is_among(rect.bottom, pile.map(r => r.bottom))
  }
}

fn is_among(edge: F32, edges: [F32]) -> Bool {
  edges.any(other => other <= edge) and edges.any(other => other >= edge)
}

test "a scene's blends stay within their piles" {
  scene = Scene { objects: 12, detections_each: 40, labels: 4, side: 640, object_size: 200 }
  expect_within_piles(scene.detect(2), each(0.0, 0.5, 1.0))
}

test "blends of any size and weight stay within their piles" (
  rects: List<(Rect, Confidence)>,
  limit: Overlap,
) {
  detections = rects.map(((rect, weight)) => Detection { rect, label: 0, confidence: weight.abs() })
  expect_within_piles(detections + detections, limit)
}
