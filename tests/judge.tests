import overlap { Answer, Bars, Detection, Rect, judge }
import random
import ./helpers { Small, Tenths, as_answers, marked_span, packed, span, with_masked }
import ./plain
import ./scenes { Scene }
import ./validation_set

test "each kind of mistake is told apart" {
  judgment = judge(
    [
      span(1, 10, 0.5),
      span(0, 9, 0.9),
      span(20, 30, 0.9, 1),
      span(47, 57, 0.9),
      span(47, 57, 0.9, 1),
      span(90, 99, 0.9),
    ],
    [marked_span(0, 10), marked_span(20, 30), marked_span(40, 50)],
  )

  expect judgment.verdicts
    == [:duplicate(0), :correct(0), :wrong_label(1), :poor_placement(2), :spurious, :spurious]
  expect judgment.found_by == [some(1), none, none]
}

expect judge([span(0, 10, 1)], []).verdicts == [:spurious]
expect judge([], [marked_span(0, 10)]).found_by == [none]

test "an overlap of exactly a bar meets it" {
  detections = [span(0, 50, 0.4), span(0, 49, 0.9), span(0, 10, 0.9), span(0, 9, 0.9)]
  expect judge(detections, [marked_span(0, 100)]).verdicts
    == [:correct(0), :poor_placement(0), :poor_placement(0), :spurious]
}

test "a free answer comes before a closer one that's taken, and ties go by position" {
  same = span(0, 10, 0.5)
  expect judge(
    [same, same, same, same],
    [marked_span(1, 11), marked_span(0, 10), marked_span(0, 10)],
  ).verdicts == [:correct(1), :correct(2), :correct(0), :duplicate(1)]
}

test "crowded rectangles are judged as the plain version's are" (
  found: List<Small>,
  marked: List<Small>,
  on: Tenths,
  near: Tenths,
) {
  bars = Bars { on: F64(on) / 10, near: F64(near) / 10 }
  detections = (found + marked).map(small => small.detection(0, 1))
  answers = marked.map(small => small.answer())
  expect judge(detections, answers, bars)
    == plain.judge(detections, answers, bars, plain.pixel_overlap)
}

test "a whole scene is judged as the plain version's is" {
  scene = Scene { objects: 300, detections_each: 2, labels: 3, side: 300, object_size: 30 }
  (detections, answers) = (scene.detect(3), scene.answers(3))
  bars = Bars { on: each(0.5, 0.75) }
  expect judge(detections, answers, bars)
    == plain.judge(detections, answers, bars, plain.pixel_overlap)
}

fn expect_same_as_pairs(detections: [Detection], answers: [Answer], bars: Bars) {
  expect judge(detections, answers, bars)
    == plain.judge(detections, answers, bars, (a, b) => a.overlap(b))
}

test "photos and crowds are judged as if each pair were measured alone" {
  seed = each(0, 1)
  image = each(validation_set.photo(seed), validation_set.crowd_frame(seed, people: 70))
  expect_same_as_pairs(
    image.detections.first_items(600),
    image.answers,
    each(Bars {}, Bars { on: 0.3, near: 0.6 }),
  )
}

test "a heap in which everything overlaps is judged as if each pair were measured alone" {
  count = each(40, 100)
  detections =
    List.filled_by(count, i => span(F32(i % 7), F32(40 + i % 11), F32(i % 5), u32(i % 2)))
  answers = List.filled_by(count - 9, i => marked_span(F32(i % 3), F32(40 + i % 13), u32(i % 3)))
  expect_same_as_pairs(detections, answers, Bars { on: 0.9 })
}

test "rectangles of any size are judged as if each pair were measured alone" (
  found: List<Detection>,
  marked: List<Answer>,
  bars: Bars,
) {
  copies = marked.map(answer => Detection { rect: answer.rect, label: answer.label, confidence: 0 })
  expect_same_as_pairs(found + copies, marked, bars)
}

test "answers whose overlaps are too close for F32 are told apart" {
  answers = [marked_span(0, 16_000_001), marked_span(0, 16_000_000), marked_span(0, 16_000_002)]
  detection = span(0, each(1_600_000, 1_600_001, 8_000_000, 8_000_001, 15_000_000), 1, each(0, 1))
  expect_same_as_pairs([detection, detection], answers, Bars {})
}

test "rectangles that touch or have no area meet no bar, however low it is" {
  answers = List.filled_by(each(9, 90), i => marked_span(F32(10 * i), F32(10 * i + i % 3 * 5)))
  detections = List.filled_by(200, i => span(F32(5 * i), F32(5 * i + i % 4 * 2), F32(i % 7)))
  expect_same_as_pairs(detections, answers, Bars { on: each(1e-300, 0.5), near: 1e-300 })
}

test "small rectangles whose centers round are judged as if each pair were measured alone" {
  end = each(1 << 24, 70 - (1 << 24))
  answers = as_answers(packed(2, 100, side: 20, end))
  expect_same_as_pairs(packed(1, 3000, side: 20, end), answers, Bars {
    on: each(0.3, 0.5),
    near: 0.5,
  })
}

// With this many answers, an image is judged in a grid.
fn bystanders() -> List<Answer> {
  List.filled_by(70, i => marked_span(F32(-9 - i), F32(-8 - i), 7))
}

test "a rectangle that's too wide for F32 is judged exactly, with few answers or many" {
  far = F32.max_value()
  (whole, half) = (Rect(-far, 0, far, 1e-20), Rect(0, 0, far, 1e-20))
  (found, marked) = each((whole, half), (half, whole))
  answers = [Answer { rect: marked, label: 0 }] + each([], bystanders())
  detection = Detection { rect: found, label: 0, confidence: 1 }
  expect judge([detection], answers, Bars { on: 0.4 }).verdicts == [:correct(0)]
}

// Adding a grade to a share rounds away the share's last bits, which could lift it over a low bar.
test "an overlap that's just short of a low bar doesn't meet it" {
  (answer, label) = (marked_span(0, 10_000_000), u32(each(0, 1)))
  answers = [answer] + each([], bystanders())
  for width in 10_000..10_020 {
    detection = span(0, F32(width), 1, label)
    bar = detection.rect.overlap(answer.rect).nextafter(1)
    expect judge([detection], answers, Bars { on: bar, near: bar }).verdicts == [:spurious]
    expect judge([detection], answers, Bars { near: bar }).verdicts == [:spurious]
  }
}

test "of two answers that F32 may put in the wrong order, the closer is named" {
  var rng = random.new(1)
  for _ in 0..500 {
    (long, short) = (F32(rng.between(9_000_000, 9_900_000)), F32(rng.between(6_000_000, 8_000_000)))
    detection = Detection { rect: Rect(0, 0, long, long + 1), label: 0, confidence: 1 }
    answers = [Rect(0, 0, long, short + 1), Rect(0, 0, short, long + 1)].map(rect => Answer {
      rect,
      label: 0,
    })

    expect_same_as_pairs([detection], answers, Bars {})
    expect_same_as_pairs([detection], answers.reversed(), Bars {})
  }
}

test "an image with no detections or no answers is judged, however many it has of the other" {
  detections = packed(1, 300, side: 100, end: 100)
  expect_same_as_pairs([], as_answers(detections), Bars {})
  expect_same_as_pairs(detections, [], Bars {})
}

// Scores are proved to count `judge`'s verdicts, so this covers them too.
test "drawn rectangles are judged in a grid as if each pair were measured alone" (
  found: List<Detection>,
  marked: List<Answer>,
  bars: Bars,
) {
  copies = marked.map(answer => Detection { rect: answer.rect, label: answer.label, confidence: 0 })
  crowd = packed(1, 130, side: 100, end: 100)
  expect_same_as_pairs(found + copies + crowd, marked + bystanders(), bars)
}

test "an image that's mostly masked out is judged, though its edges mix 0 and -0" {
  found = packed(1, 10, side: 10, end: 3)
  expect_same_as_pairs(with_masked(found, 1000), as_answers(found) + bystanders(), Bars {})
}
