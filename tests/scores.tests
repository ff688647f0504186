import overlap { Answer, Bars, Detection, Label, Scores, Tally }
import ./helpers { Small, Tenths, marked_span, span }
import ./plain
import ./validation_set

test "images add up by label" {
  var scores = Scores()
  scores.add(
    [span(0, 10, 0.9, 5), span(1, 10, 0.8, 5), span(20, 30, 0.7, 2)],
    [marked_span(0, 10, 5), marked_span(20, 30, 5)],
  )
  scores.add(
    [span(7, 17, 0.9, 5), span(8, 18, 0.9, 5)],
    [marked_span(0, 10, 5), marked_span(50, 60, 9)],
  )
  scores.add([span(0, 10, 0.9, 5)], [])

  expect scores.labels() == [2, 5, 9]
  expect scores.tally(2) == Tally { wrong_labels: 1 }
  expect scores.tally(5)
    == Tally { correct: 1, duplicates: 1, poor_placements: 2, spurious: 1, misses: 2 }
  expect scores.tally(9) == Tally { misses: 1 }
  expect scores.tally(3) == Tally {}
  expect scores.total == Tally { ..scores.tally(5), wrong_labels: 1, misses: 3 }

  expect scores.tally(5).precision() == 0.2 and scores.tally(5).recall() == 1.0 / 3.0
  expect scores.tally(2).precision() == 0.0 and scores.tally(2).recall() is none
  expect scores.tally(9).precision() is none and scores.tally(9).recall() == 0.0
}

test "answers on one image don't count for another" {
  var scores = Scores()
  scores.add([], [marked_span(0, 10)])
  scores.add([span(0, 10, 0.9)], [])
  expect scores.total == Tally { spurious: 1, misses: 1 }
}

test "a higher bar turns a fair detection into a poor one" {
  var scores = Scores(Bars { on: 0.75 })
  scores.add([span(0, 7, 0.9)], [marked_span(0, 10)])
  expect scores.total == Tally { poor_placements: 1, misses: 1 }
}

test "every detection and every answer is counted once" (images: List<(List<Small>, List<Small>)>) {
  var scores = Scores(), detected = List<Label>(), marked = List<Label>()
  for (found, objects) in images {
    detections = (found + objects[..objects.size / 2]).map(small => small.detection(0, 1))
    answers = objects.map(small => small.answer())
    scores.add(detections, answers)
    detected.append(detections.map(detection => detection.label))
    marked.append(answers.map(answer => answer.label))
  }

  expect scores.total.detections() == detected.size and scores.total.answers() == marked.size
  expect Set.of(scores.labels()) == Set.of(detected + marked)
  for label in scores.labels() {
    expect scores.tally(label).detections() == detected.count(other => other == label)
    expect scores.tally(label).answers() == marked.count(other => other == label)
  }
}

test "large labels are counted as small ones are" {
  var scores = Scores()
  labels: List<Label> = [0xffff_ffff, 4096, 4095, 1]
  scores.add(
    labels.map(label => span(0, 10, 0.9, label)),
    labels.map(label => marked_span(0, 10, label)),
  )
  expect scores.labels() == labels.reversed()
  expect labels.all(label => scores.tally(label) == Tally { correct: 1 })
  expect scores.tally(each(0, 4094, 4097)) == Tally {}
}

test "a higher near bar turns a poor detection into a spurious one" {
  var scores = Scores(Bars { near: 0.3 })
  scores.add([span(0, 20, 0.9)], [marked_span(0, 100)])
  expect scores.total == Tally { spurious: 1, misses: 1 }
}

fn expect_plain_tallies(images: [(List<Detection>, List<Answer>)], bars: Bars) {
  var scores = Scores(bars), tallies = plain.Tallies {}
  for (detections, answers) in images {
    scores.add(detections, answers)
    tallies.add(detections, answers, plain.judge(detections, answers, bars, (a, b) => a.overlap(b)))
    expect tallies.matches(scores)
  }
}

test "each kind is counted as the plain version's verdicts are" (
  images: List<(List<Small>, List<Small>)>,
  on: Tenths,
  near: Tenths,
) {
  // Small and large labels are counted in different places.
  for cat in [u32(1), 4095, 4096] {
    labeled = images.map(((found, objects)) => {
      detections = (found + objects[..objects.size / 2]).map(small => small.detection(0, 1))
      answers = objects.map(small => small.answer())
      (
        detections.map(detection => Detection { ..detection, label: detection.label * cat }),
        answers.map(answer => Answer { ..answer, label: answer.label * cat }),
      )
    })

    expect_plain_tallies(labeled, Bars { on: F64(on) / 10, near: F64(near) / 10 })
  }
}

test "photos and crowds are scored as the plain version's verdicts are" {
  images = [validation_set.photo(0), validation_set.crowd_frame(1, people: 70)]
  expect_plain_tallies(
    images.map(image => (copy image.detections.first_items(600), copy image.answers)),
    each(Bars {}, Bars { on: 0.75, near: 0.3 }, Bars { on: 0.3, near: 0.6 }),
  )
}
