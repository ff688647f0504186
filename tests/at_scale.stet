// Checks optimized code on large inputs. The other tests run vector code a lane at a time, and on
// one core.

import overlap { Bars, Detection, OverlapTable, Rect, Scores }
import ./plain
import ./scenes { aerial, crowd }
import ./validation_set { Image }

fn ensure(is_true: Bool, what: Str) {
  if not is_true { panic("it's not true that {what}") }
}

fn compare_with_plain(detections: [Detection]) {
  for limit in [0.0, 0.3, 0.5, 0.7] {
    expected = plain.thin(detections, limit, plain.pixel_overlap)
    ensure(
      overlap.thin(detections, limit) == expected,
      "thinning at {limit} is as the plain version's",
    )
  }
}

fn check_crowd() {
  (detections, answers) = (crowd.detect(1), crowd.answers(1))
  compare_with_plain(detections)

  // These stretch the curve and the tree's bounds as far as exact pixels go.
  far = F32(1 << 24)
  strays = [
    Detection { rect: Rect(-far, -far, far, far), label: 0, confidence: 0.5 },
    Detection { rect: Rect(far - 9, far - 9, far, far), label: 1, confidence: 0.5 },
  ]

  compare_with_plain(detections + strays)

  expected = plain.judge(detections, answers, Bars {}, plain.pixel_overlap)
  ensure(overlap.judge(detections, answers) == expected, "the verdicts are the plain version's")

  rects = detections[..1003].map(detection => detection.rect)
  overlaps = OverlapTable(rects, rects)
  for r, row in rects {
    ensure(
      overlaps.row(r) == rects.map(column => plain.pixel_overlap(row, column)),
      "the table is exact",
    )
  }
}

// The plain version would take too long here, so this checks the rules instead.
fn check_aerial() {
  (detections, answers) = (aerial.detect(1), aerial.answers(1))
  thinned = overlap.thin(detections)
  for at, detection in detections {
    place = thinned.survivor_of[at]
    survivor = thinned.survivors[place]
    ensure(survivor.label == detection.label, "a survivor has its pile's label")
    ensure(survivor.confidence >= detection.confidence, "a survivor is its pile's most confident")
    is_duplicate = plain.pixel_overlap(survivor.rect, detection.rect) > 0.5
    ensure(is_duplicate or thinned.sources[place] == at, "only duplicates are removed")
  }

  for survivor in thinned.survivors[..1000] {
    rivals = thinned.survivors.count(other => {
      other.label == survivor.label and other.rect.overlap(survivor.rect) > 0.5
    })

    ensure(rivals == 1, "no duplicate survives")
  }

  var scores = Scores()
  scores.add(overlap.blend(detections).survivors, answers)
  ensure(scores.total.detections() == thinned.survivors.size, "each survivor is counted once")
  ensure(scores.total.answers() == answers.size, "each answer is counted once")
}

// Half of these have fractional corners, so the plain version measures with `Rect.overlap`.
fn check_image(image: Image) {
  Image { detections, answers } = image
  thinned = overlap.thin(detections, 0.7)
  ensure(thinned == plain.thin(detections, 0.7, Rect.overlap), "it thins as the plain version does")

  blended = overlap.blend(detections, 0.5)
  ensure(
    blended == plain.blend(detections, 0.5, Rect.overlap),
    "it blends as the plain version does",
  )

  for survivors in [thinned.survivors, blended.survivors] {
    expected = plain.judge(survivors, answers, Bars {}, Rect.overlap)
    ensure(overlap.judge(survivors, answers) == expected, "it judges as the plain version does")

    var scores = Scores(), tallies = plain.Tallies {}
    scores.add(survivors, answers)
    tallies.add(survivors, answers, expected)
    ensure(tallies.matches(scores), "it scores as the plain version does")
  }
}

fn check_validation_set() {
  for seed in 0..500 { check_image(validation_set.photo(seed)) }
  for seed in 0..2 {
    check_image(validation_set.crowd_frame(seed))
    check_image(validation_set.aerial_survey(seed, objects: 1500))
  }

  // This has enough of one label to be sorted in wide words.
  check_image(validation_set.crowd_frame(3, people: 1200))
}

fn main() {
  check_validation_set()
  check_crowd()
  check_aerial()
}
