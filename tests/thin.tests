import overlap { Confidence, Detection, Label, Overlap, Rect, thin }
import ./helpers { Percent, Small, packed, span, with_masked }
import ./plain
import ./scenes { Scene }
import ./validation_set

test "the most confident of each pile survives, and the rest name it" {
  detections = [span(0, 10, 0.6), span(50, 60, 0.7), span(1, 11, 0.9), span(51, 60, 0.1)]
  thinned = thin(detections)
  expect thinned.survivors == [detections[2], detections[1]]
  expect thinned.sources == [2, 1]
  expect thinned.survivor_of == [0, 1, 0, 1]
}

expect thin([]).survivors == []

test "labels don't remove each other" {
  labels: List<Label> = [0xffff_ffff, 0, 0x8000_0000, 0xffff_ffff, 0]
  expect thin(labels.map(label => span(0, 10, 0.5, label))).survivor_of == [0, 1, 2, 0, 1]
}

test "a removed rectangle removes no others" {
  expect thin([span(0, 10, 0.9), span(3, 13, 0.8), span(6, 16, 0.7)]).sources == [0, 2]
}

test "a removed rectangle names the most confident survivor, and not the nearest" {
  expect thin([span(0, 10, 0.9), span(5, 15, 0.8), span(3, 13, 0.7)]).survivor_of == [0, 1, 0]
}

test "an overlap of exactly the limit is allowed, and a pixel more isn't" {
  for percent in 0..100 {
    limit = F64(percent) / 100
    edge = F32(percent * 100_000)
    whole = span(0, 10_000_000, 0.9)
    expect thin([whole, span(0, edge, 0.8)], limit).sources == [0, 1]
    expect thin([whole, span(0, edge + 1, 0.8)], limit).sources == [0]
  }

  expect thin([span(0, 10, 0.9), span(0, 10, 0.8)], 1.0).sources == [0, 1]
}

test "negative confidences rank in order, and -0 ties with 0" {
  expect thin([span(0, 10, -2), span(0, 10, -1), span(20, 30, 0.5)]).sources == [2, 1]
  expect thin([span(0, 10, -0.0), span(0, 10, 0.0)]).sources == [0]
}

test "crowded whole-pixel rectangles thin as the plain version's do" (
  smalls: List<Small>,
  percent: Percent,
) {
  limit = F64(percent) / 100
  for (origin, unit) in [(0, 1), ((1 << 24) - 10, 1), (-(1 << 24), 3_355_443)] {
    detections = smalls.map(small => small.detection(origin, unit))
    expect thin(detections, limit) == plain.thin(detections, limit, plain.pixel_overlap)
  }
}

test "whole scenes thin as the plain version's do" {
  scene = each(
    Scene { objects: 12, detections_each: 40, labels: 4, side: 640, object_size: 200 },
    Scene { objects: 200, detections_each: 3, labels: 1, side: 300, object_size: 24 },
  )

  limit = each(0.0, 0.3, 0.5, 0.75, 1.0)
  detections = scene.detect(1)
  expect thin(detections, limit) == plain.thin(detections, limit, plain.pixel_overlap)
}

test "rectangles of any size thin as if each pair were measured alone" (
  rects: List<(Rect, Confidence)>,
  limit: Overlap,
) {
  detections = rects.map(((rect, confidence)) => Detection { rect, label: 0, confidence })
  expect thin(detections, limit) == plain.thin(detections, limit, (a, b) => a.overlap(b))
}

test "photos thin as if each pair were measured alone" {
  expect_same_as_pairs(validation_set.photo(each(0..4)).detections, each(0.0, 0.5, 0.7))
}

fn expect_same_as_pairs(detections: [Detection], limit: Overlap) {
  expect thin(detections, limit) == plain.thin(detections, limit, (a, b) => a.overlap(b))
}

test "crowds thin as if each pair were measured alone" {
  expect_same_as_pairs(
    validation_set.crowd_frame(each(0, 1), people: 110).detections,
    each(0.0, 0.5, 0.7),
  )
}

test "rectangles that all have one center thin as if each pair were measured alone" {
  nested = List.filled_by(1600, i => {
    (x, y) = (F32(1.2).powi(i % 40), F32(1.2).powi(i / 40))
    Detection { rect: Rect(-x, -y, x, y), label: 3, confidence: F32(i * 37 % 101) }
  })

  expect_same_as_pairs(nested, 0.8)
}

test "crowded rectangles thin the same way in a large image" (
  smalls: List<Small>,
  percent: Percent,
) {
  // A pile that shares a label with the rest takes them into its grid.
  pile = List.filled(3001, span(0, 10, 3, label: each(0, 9)))
  expect_same_as_pairs(
    smalls.map(small => small.detection(0, 1)) + pile,
    F64(min(percent, 99)) / 100,
  )
}

test "a large label's pair at the limit is decided exactly" {
  pair = [span(0, 10_000_000, 0.9), span(0, each(6_999_999, 7_000_000, 7_000_001), 0.8)]
  expect_same_as_pairs(List.filled(3001, span(-9, -8, 0.85)) + pair, 0.7)
}

test "a label with many survivors thins as if each pair were measured alone" {
  scene = Scene { objects: 1100, detections_each: 1, labels: 1, side: 1000, object_size: 24 }
  expect_same_as_pairs(scene.detect(1), 0.3)
}

test "a rectangle with no area survives beside one that's too large for F32" {
  huge = Detection { rect: Rect(0, 0, 2, 1e30), label: 1, confidence: 0 }
  expect thin([span(0, 0, 0), huge], 0.0).sources == [0, 1]
}

test "a pair at the limit is decided exactly, however many others rank between them" {
  between = List.filled_by(each(0, 15, 40), i => span(F32(-9 - i), F32(-8 - i), 0.85))
  edge = each(6_999_999, 7_000_000, 7_000_001)
  expect_same_as_pairs(between + [span(0, 10_000_000, 0.9), span(0, F32(edge), 0.8)], 0.7)
}

test "a large image's labels are kept apart, whichever of their digits differ" {
  labels: List<Label> = [0x8000_0000, 0x10, 1, 0xffff_ffff, 0x100]
  detections = List.filled_by(5000, i => {
    left = F32(i * 7 % 31)
    span(left, left + 10, F32(i * 37 % 101), if i % 4 == 1 { labels[i / 4 % 5] } else { 0 })
  })

  expect_same_as_pairs(detections, 0.5)
}

test "small rectangles whose centers round thin as the plain version's do" {
  (count, side) = each((3100, 20), (1000, 60))
  detections = packed(1, count, side, end: each(1 << 24, 70 - (1 << 24)))
  limit = each(0.3, 0.5)
  expect thin(detections, limit) == plain.thin(detections, limit, (a, b) => a.overlap(b))
}

// Other large images cost too much for `thin`'s tested claims, which are then skipped.
test "thin's claims hold for an image that's split by label and swept in a grid" {
  set_max_claim_steps(20_000_000)
  cats = packed(2, 50, side: 10, end: 100).map(detection => Detection { ..detection, label: 1 })
  expect_same_as_pairs(packed(1, 3100, side: 10, end: 100) + cats, 0.3)
}

test "an image that's mostly masked out is thinned, though its edges mix 0 and -0" {
  found = packed(1, 40, side: 10, end: 100)
  expect_same_as_pairs(with_masked(found, 3000), 0.5)
}

test "a limit of -0 is a limit of 0, however large the image is" {
  detections = packed(1, each(100, 3100), side: 100, end: 100)
  expect thin(detections, -0.0) == plain.thin(detections, 0.0, plain.pixel_overlap)
}
