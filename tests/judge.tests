import overlap { Bars, judge }
import ./helpers { Small, mark, span }
import ./plain
import ./scenes { Scene }

test "each kind of mistake is told apart" {
  judgment = judge(
    [
      span(1, 10, 0.5),
      span(0, 9, 0.9),
      span(20, 30, 0.9, 1),
      span(47, 57, 0.9),
      span(47, 57, 0.9, 1),
      span(90, 99, 0.9),
    ],
    [mark(0, 10), mark(20, 30), mark(40, 50)],
  )

  expect judgment.verdicts
    == [:duplicate(0), :correct(0), :wrong_label(1), :poor_placement(2), :spurious, :spurious]
  expect judgment.found_by == [some(1), none, none]
}

expect judge([span(0, 10, 1)], []).verdicts == [:spurious]
expect judge([], [mark(0, 10)]).found_by == [none]

test "an overlap of exactly a bar meets it" {
  detections = [span(0, 50, 0.4), span(0, 49, 0.9), span(0, 10, 0.9), span(0, 9, 0.9)]
  expect judge(detections, [mark(0, 100)]).verdicts
    == [:correct(0), :poor_placement(0), :poor_placement(0), :spurious]
}

test "a free answer comes before a closer one that's taken, and ties go by position" {
  same = span(0, 10, 0.5)
  expect judge([same, same, same, same], [mark(1, 11), mark(0, 10), mark(0, 10)]).verdicts
    == [:correct(1), :correct(2), :correct(0), :duplicate(1)]
}

type Tenths = Int where 1 <= it <= 10

test "crowded rectangles are judged as the plain version's are" (
  found: List<Small>,
  marked: List<Small>,
  on: Tenths,
  near: Tenths,
) {
  bars = Bars { on: F64(on) / 10, near: F64(near) / 10 }
  detections = (found + marked).map(small => small.detection(0, 1))
  answers = marked.map(small => small.answer())
  expect judge(detections, answers, bars)
    == plain.judge(detections, answers, bars, plain.pixel_overlap)
}

test "a whole scene is judged as the plain version's is" {
  scene = Scene { objects: 300, detections_each: 2, labels: 3, side: 300, object_size: 30 }
  (detections, answers) = (scene.detect(3), scene.answers(3))
  bars = Bars { on: each(0.5, 0.75) }
  expect judge(detections, answers, bars)
    == plain.judge(detections, answers, bars, plain.pixel_overlap)
}
