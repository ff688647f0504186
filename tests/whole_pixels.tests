// The rules of whole pixels, one group of tests for each.

import overlap {
  Confidence, Detection, NegativeConfidence, Overlap, Rect, Scores, Tally, Thinned, blend, judge,
}
import ./helpers { Small, found, marked }
import ./plain
import ./validation_set

fn edges(rect: Rect) -> [F32; 4] { [rect.left, rect.top, rect.right, rect.bottom] }

fn edge_bits(rect: Rect) -> List<u32> { edges(rect).map(edge => edge.bits()) }

fn expect_rects(detections: [Detection], expected: [Rect]) {
  rects = blend(detections, whole_pixels: true).survivors.map(survivor => survivor.rect)
  expect rects == expected
  expect rects.map(edge_bits) == expected.map(edge_bits)  // This tells -0 from 0.
}

// Blending leaves a lone rectangle as it is, so this tries the rounding alone.
fn expect_lone(rect: Rect, expected: Rect) {
  expect_rects([found(rect, 0.9)], [expected])
  expect blend([found(rect, 0.9)], whole_pixels: true).survivors == [found(expected, 0.9)]
  expect blend([found(rect, 0.9)]).survivors == [found(rect, 0.9)]
}

// Quarters of a pixel make many halves and slivers.
fn in_quarters(small: Small, origin: Int) -> Detection {
  detection = small.detection(4 * origin, 1)
  Rect { left, top, right, bottom } = detection.rect
  Detection { ..detection, rect: Rect(left / 4, top / 4, right / 4, bottom / 4) }
}

// Every edge goes to the nearer whole number, or to the greater from halfway.

test "each edge moves to the nearer whole number, but only if that's chosen" {
  detections = [
    found(Rect(100, 200, 300, 360), 0.9),
    found(Rect(108, 196, 310, 364), 0.8),
    found(Rect(400, 80, 500, 160), 0.7),
  ]

  expect blend(detections, whole_pixels: true) == Thinned {
    survivors: [found(Rect(104, 198, 305, 362), 0.9), found(Rect(400, 80, 500, 160), 0.7)],
    sources: [0, 2],
    survivor_of: [0, 0, 1],
  }

  expect blend(detections).survivors[0].rect.left.to_fixed(2) == "103.76"
}

test "the detections needn't have whole corners" {
  expect_rects(
    [found(Rect(9.25, 19.5, 40.25, 60.5), 0.75), found(Rect(11.25, 21.5, 42.25, 58.5), 0.25)],
    [Rect(10, 20, 41, 60)],
  )
}

test "an edge that's halfway takes the greater, on either side of 0" {
  at: F32 = each(0, -20)
  (first, second) = (Rect(at, at, at + 10, at + 10), Rect(at + 1, at + 1, at + 11, at + 11))
  expect blend([found(first, 0.5), found(second, 0.5)], whole_pixels: true)
    == Thinned { survivors: [found(second, 0.5)], sources: [0], survivor_of: [0, 0] }
}

test "an edge that's just short of halfway takes the lesser" {
  expect_lone(Rect(0.49999997, -0.50000006, 10, 10), Rect(0, -1, 10, 10))
}

test "an edge that's whole stays, however large" {
  (odd, wide) = (Rect(8388609, 0, 8388621, 10), Rect(-1e30, 20, 1e30, 30))
  expect_rects([found(odd, 0.9), found(wide, 0.8)], [odd, wide])

  widest = Rect(-F32.max_value(), -8388609, F32.max_value(), 16777215)
  expect_rects([found(widest, 1)], [widest])
}

test "a survivor that blending doesn't move is rounded too" {
  (rect, confidence) = (Rect(0.75, 1.5, 10.25, 11.25), each(0.0, 0.5))
  expect_rects([found(rect, F32(confidence))], [Rect(1, 2, 10, 11)])
  expect blend([found(rect, 1)], 1.0, whole_pixels: true).survivors
    == [found(Rect(1, 2, 10, 11), 1)]
}

test "a sliver gets whole edges too, even if it spans no whole number" {
  expect_lone(Rect(0.2, 0.2, 0.8, 0.8), Rect(0, 0, 1, 1))
  expect_lone(Rect(3.25, 0, 3.75, 10), Rect(3, 0, 4, 10))
  expect_lone(Rect(3.25, 0.75, 3.75, 10.25), Rect(3, 1, 4, 10))
}

test "a lone rectangle rounds the same way wherever it is" (small: Small, origin: i16) {
  here = blend([in_quarters(small, 0)], whole_pixels: true).survivors[0].rect
  shift = F32(origin)
  there = Rect(here.left + shift, here.top + shift, here.right + shift, here.bottom + shift)
  expect_rects([in_quarters(small, origin)], [there])
}

test "an edge is never -0" {
  expect_rects(
    [found(Rect(0, 0, 10, 10), 0.75), found(Rect(-1, -1, 9, 9), 0.25)],
    [Rect(0, 0, 10, 10)],
  )
  expect_lone(Rect(-0.0, -0.75, -0.0, 0.25), Rect(0, -1, 0, 0))
  expect_lone(Rect(-0.0, -0.25, -0.0, 0.25), Rect(0, 0, 0, 0))
  expect_lone(Rect(-10.5, -0.5, -0.25, 0.49999997), Rect(-10, 0, 0, 0))
}

// A blend may leave its pile, but not the pixels that its pile touches.

test "a lone rectangle takes the nearer whole numbers, even where they're outside it" {
  expect_lone(Rect(0.4, 0.4, 10.6, 10.6), Rect(0, 0, 11, 11))
  expect_lone(Rect(0.25, 0, 1.75, 10), Rect(0, 0, 2, 10))
}

test "a pile's blend takes the nearer whole number, even where that's outside the pile" {
  pile = [found(Rect(0.25, 0, 10.25, 10), 0.75), found(Rect(0.75, 0, 10.75, 10), 0.25)]
  expect_rects(pile, [Rect(0, 0, 10, 10)])
  expect blend(pile).survivors == [found(Rect(0.375, 0, 10.375, 10), 0.75)]
}

test "the rest of a pile has no say in which way an edge goes" {
  rect = Rect(0.25, -10.75, 10.75, -0.5)
  expect_rects([found(rect, 1)], [Rect(0, -11, 11, 0)])
  expect_rects([found(rect, 1), found(Rect(0, -10.75, 10.75, 0), 0)], [Rect(0, -11, 11, 0)])
}

test "a rectangle in a photo's corner stays in the photo" {
  expect_lone(Rect(629.75, 470.25, 639.75, 479.5), Rect(630, 470, 640, 480))
}

// Nothing changes but the edges, so a survivor stays one wherever they land.

test "rounding has no say in who survives" {
  expect_rects(
    [found(Rect(0, 0, 10, 10), 0.9), found(Rect(0, 0, 5.25, 10), 0.8)],
    [Rect(0, 0, 8, 10)],
  )
}

test "no confidence, a negative one and no detections are as without whole pixels" {
  (first, second) = (Rect(0, 0, 10, 10), Rect(1, 0, 11, 10))
  expect_rects([found(first, 0), found(second, 0)], [first])
  expect blend([found(first, 0), found(second, -1)], whole_pixels: true) fails NegativeConfidence {
    at: 1,
  }

  expect_rects([], [])
}

test "a survivor whose two edges land on one number stays, with no area" {
  expect_lone(Rect(3.25, 5, 3.25, 40), Rect(3, 5, 3, 40))
  expect_lone(Rect(0.75, -2.5, 10.25, -2.5), Rect(1, -2, 10, -2))
  expect_lone(Rect(3.5, 5, 3.75, 40), Rect(4, 5, 4, 40))
  expect_rects(
    [found(Rect(3.5, 0, 3.875, 10), 1), found(Rect(3.5, 0, 4, 10), 0.5)],
    [Rect(4, 0, 4, 10)],
  )
}

test "a survivor that's left with no area no longer finds its answer" {
  sliver = Rect(3.5, 5, 3.75, 40)
  var exact = Scores(), rounded = Scores()
  exact.add(blend([found(sliver, 0.9)]).survivors, [marked(sliver)])
  rounded.add(blend([found(sliver, 0.9)], whole_pixels: true).survivors, [marked(sliver)])
  expect exact.total == Tally { correct: 1 }
  expect rounded.total == Tally { spurious: 1, misses: 1 }
}

test "two survivors may land on the same pixels, and the second is then judged a duplicate" {
  detections = [found(Rect(0.5, 0, 1.5, 10), 0.9), found(Rect(1.25, 0, 2.25, 10), 0.8)]
  (survivors, rect) = (blend(detections, whole_pixels: true).survivors, Rect(1, 0, 2, 10))
  expect survivors == [found(rect, 0.9), found(rect, 0.8)]
  expect judge(survivors, [marked(rect)]).verdicts == [:correct(0), :duplicate(0)]
}

// All of those rules hold together, on drawn inputs.

// The owner's rules, checked on what `blend` returns, with no plain version between.
fn expect_whole_and_close(detections: [Detection], limit: Overlap) {
  (rounded, blended) = (blend(detections, limit, whole_pixels: true), blend(detections, limit))
  expect rounded.sources == blended.sources and rounded.survivor_of == blended.survivor_of
  var piles = List.filled(blended.survivors.size, List<Rect>())
  for at, place in blended.survivor_of { piles[place].push(detections[at].rect) }
  for place, pile in piles {
    (rect, exact) = (rounded.survivors[place].rect, blended.survivors[place].rect)
    for k, edge in edges(rect) {
      expect edge == edge.trunc() and (F64(edge) - F64(edges(exact)[k])).abs() <= 0.5
    }

    expect pile.any(other => other.left.floor() <= rect.left)
    expect pile.any(other => other.top.floor() <= rect.top)
    expect pile.any(other => other.right.ceil() >= rect.right)
    expect pile.any(other => other.bottom.ceil() >= rect.bottom)
  }
}

test "every edge is whole, moves at most half a pixel, and stays in its pile's pixels" (
  smalls: List<Small>,
  rects: List<(Rect, Confidence)>,
  limit: Overlap,
) {
  origin = each(0, -3, 4_000_000)
  expect_whole_and_close(smalls.map(small => in_quarters(small, origin)), limit)
  expect_whole_and_close(rects.map(((rect, weight)) => found(rect, weight.abs())), limit)
}

fn expect_as_plain(detections: [Detection], limit: Overlap) {
  rounded = blend(detections, limit, whole_pixels: true)
  expect rounded == plain.to_whole_pixels(plain.blend(detections, limit, Rect.overlap))
  for survivor in rounded.survivors { expect not edge_bits(survivor.rect).has(F32(-0.0).bits()) }
}

test "tiny rectangles round as the plain version's do" (smalls: List<Small>, limit: Overlap) {
  origin = each(0, -1, -3, 4_000_000)
  expect_as_plain(smalls.map(small => in_quarters(small, origin)), limit)
}

test "rectangles of any size and weight round as the plain version's do" (
  rects: List<(Rect, Confidence)>,
  limit: Overlap,
) {
  expect_as_plain(rects.map(((rect, weight)) => found(rect, weight.abs())), limit)
}

test "photos and crowds round as the plain version's do" {
  seed = each(0, 1)
  image = each(validation_set.photo(seed), validation_set.crowd_frame(seed, people: 110))
  expect_as_plain(image.detections, 0.5)
}
