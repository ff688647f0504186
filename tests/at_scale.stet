// Checks optimized code on large inputs. The other tests run vector code a lane at a time, and on
// one core.

import overlap { Bars, Detection, OverlapTable, Rect, Scores }
import ./checks { check_same_as_dropping, ensure, ranked_scores }
import ./layouts { large_over_small }
import ./plain
import ./plain_ranked
import ./scenes { Scene }
import ./validation_set { Image }

fn compare_with_plain(detections: [Detection]) {
  for limit in [0.0, 0.3, 0.5, 0.7] {
    expected = plain.thin(detections, limit, plain.pixel_overlap)
    ensure(
      overlap.thin(detections, limit) == expected,
      "thinning at {limit} is as the plain version's",
    )
  }
}

fn check_dense_scene() {
  scene = Scene { objects: 500, detections_each: 50, labels: 2, side: 1920, object_size: 80 }
  (detections, answers) = (scene.detect(1), scene.answers(1))
  compare_with_plain(detections)

  // These stretch the Z order and the tree's bounds as far as exact pixels go.
  far = F32(1 << 24)
  strays = [
    Detection { rect: Rect(-far, -far, far, far), label: 0, confidence: 0.5 },
    Detection { rect: Rect(far - 9, far - 9, far, far), label: 1, confidence: 0.5 },
  ]

  compare_with_plain(detections + strays)

  expected = plain.judge(detections, answers, Bars {}, plain.pixel_overlap)
  ensure(overlap.judge(detections, answers) == expected, "the verdicts are the plain version's")

  rects = detections[..1003].map(detection => detection.rect)
  overlaps = OverlapTable(rects, rects)
  for r, row in rects {
    ensure(
      overlaps.row(r) == rects.map(column => plain.pixel_overlap(row, column)),
      "the table is exact",
    )
  }
}

// The plain version would take too long here, so this checks the rules instead.
fn check_scene_of_a_million() {
  scene = Scene { objects: 25_000, detections_each: 40, labels: 4, side: 20_000, object_size: 60 }
  (detections, answers) = (scene.detect(1), scene.answers(1))
  thinned = overlap.thin(detections)
  for at, detection in detections {
    place = thinned.survivor_of[at]
    survivor = thinned.survivors[place]
    ensure(survivor.label == detection.label, "a survivor has its pile's label")
    ensure(survivor.confidence >= detection.confidence, "a survivor is its pile's most confident")
    is_duplicate = plain.pixel_overlap(survivor.rect, detection.rect) > 0.5
    ensure(is_duplicate or thinned.sources[place] == at, "only duplicates are removed")
  }

  for survivor in thinned.survivors[..1000] {
    rivals = thinned.survivors.count(other => {
      other.label == survivor.label and other.rect.overlap(survivor.rect) > 0.5
    })

    ensure(rivals == 1, "no duplicate survives")
  }

  var scores = Scores()
  scores.add(overlap.blend(detections).survivors, answers)
  ensure(scores.total.detections() == thinned.survivors.size, "each survivor is counted once")
  ensure(scores.total.answers() == answers.size, "each answer is counted once")
}

fn check_whole_pixels(detections: [Detection]) {
  expected = plain.to_whole_pixels(overlap.blend(detections))
  ensure(
    overlap.blend(detections, whole_pixels: true) == expected,
    "it rounds as the plain version does",
  )
}

// Half of these have fractional corners, so the plain version measures with `Rect.overlap`.
fn check_image(image: Image) {
  Image { detections, answers } = image
  thinned = overlap.thin(detections, 0.7)
  ensure(thinned == plain.thin(detections, 0.7, Rect.overlap), "it thins as the plain version does")

  blended = overlap.blend(detections, 0.5)
  ensure(
    blended == plain.blend(detections, 0.5, Rect.overlap),
    "it blends as the plain version does",
  )

  check_whole_pixels(detections)
  for survivors in [thinned.survivors, blended.survivors] {
    expected = plain.judge(survivors, answers, Bars {}, Rect.overlap)
    ensure(overlap.judge(survivors, answers) == expected, "it judges as the plain version does")

    var scores = Scores(), tallies = plain.Tallies {}
    scores.add(survivors, answers)
    tallies.add(survivors, answers, expected)
    ensure(tallies.matches(scores), "it scores as the plain version does")
  }
}

fn check_validation_set() {
  for seed in 0..500 { check_image(validation_set.photo(seed)) }
  for seed in 0..2 {
    check_image(validation_set.crowd_frame(seed))
    check_image(validation_set.aerial_survey(seed, objects: 1500))
  }

  // This has enough of one label to be sorted in wide words.
  check_image(validation_set.crowd_frame(3, people: 1200))
}

// The plain version would take too long to make these curves, so they're checked against tallies.
fn check_ranked(images: [Image]) {
  ranked = ranked_scores(images)
  for on in [0.5, 0.75, 0.95] {
    curve = ranked.at(on).curve()
    for point in [curve[0], curve[curve.size / 10], curve[curve.size - 1]] {
      check_same_as_dropping(ranked, images, Bars { on }, point.cutoff)
      tally = ranked.at(on).tally(point.cutoff)
      ensure(
        tally.precision() == point.precision and tally.recall() == point.recall,
        "a point has its tally's precision and recall",
      )
    }
  }

  var combined = ranked_scores(images[images.size / 3..].reversed())
  combined.combine(ranked_scores(images[..images.size / 3]))
  ensure(
    combined.mean_average_precision() == ranked.mean_average_precision()
      and combined.at(0.5).curve() == ranked.at(0.5).curve(),
    "order and combining change nothing",
  )
}

fn check_ranked_against_plain(images: [Image]) {
  ranked = ranked_scores(images)
  for label in ranked.labels() {
    cuts = plain_ranked.cuts(images, Bars { on: 0.75 }, label)
    ensure(
      ranked.at(0.75).curve(label) == plain_ranked.curve(cuts),
      "a curve is the plain version's",
    )

    answers = images.sum(image => image.answers.count(answer => answer.label == label))
    expected = plain_ranked.average_precision(cuts, answers) else -1.0
    average = ranked.at(0.75).average_precision(label) else -1.0
    ensure((average - expected).abs() <= 1e-12, "an average precision is the plain version's")
  }
}

fn main() {
  check_validation_set()
  check_dense_scene()
  check_scene_of_a_million()
  compare_with_plain(large_over_small(10_000, 0.1, side: 5000))
  check_whole_pixels(validation_set.aerial_survey(1).detections)
  check_ranked_against_plain(validation_set.thinned_photos(20))
  check_ranked(validation_set.thinned_photos(5000))
  check_ranked([validation_set.aerial_survey(0), validation_set.crowd_frame(1)])
}
