// The rules of ranked scores, on drawn images.

import overlap { Answer, Bar, Bars, Confidence, Detection, Label, RankedScores }
import random
import ./checks { check_same_as_dropping, ranked_scores }
import ./helpers { Small, Tenths, is_close }
import ./plain_ranked
import ./scenes { Scene }
import ./validation_set { Image }

type Drawn { found: List<Small>, objects: List<Small> }

// Half of the objects are detected exactly. The confidences go from -2 to 3, and a cat's 0 is -0.
fn Drawn.image(self) -> Image {
  detections = (@found + @objects[..@objects.size / 2]).map(small => {
    confidence = if small.is_cat { -F32(2 - small.confidence) } else { F32(small.confidence - 2) }
    Detection { ..small.detection(0, 1), confidence }
  })

  Image { detections, answers: @objects.map(small => small.answer()) }
}

const on_bars: List<Bar> = [0.2, 0.5, 1]

// The last of these is never drawn.
const labels: List<Label> = [0, 1, 2]

fn expect_same_as_dropping(images: [Image], near: Bar, cutoffs: [Confidence]) {
  ranked = ranked_scores(images, on_bars, near)
  for on in on_bars {
    for cutoff in cutoffs {
      check_same_as_dropping(ranked, images, Bars { on, near }, cutoff, labels)
    }
  }
}

test "a tally is what dropping the less confident detections would give" (
  drawn: List<Drawn>,
  near: Tenths,
) {
  expect_same_as_dropping(drawn.map(Drawn.image), F64(near) / 10, [-2, -0.0, 0.5, 2, 4])
}

test "so it is for rectangles, labels and confidences of any size" (image: Image, near: Bar) {
  copies = image.detections.map(found => Answer { rect: found.rect, label: found.label })
  expect_same_as_dropping(
    [Image { ..image, answers: image.answers + copies }],
    near,
    image.detections.first_items(4).map(detection => detection.confidence),
  )
}

test "so it is for photos and crowds" {
  images = [validation_set.photo(0), validation_set.crowd_frame(1, people: 70)]
  expect_same_as_dropping(
    images.map(image => Image { ..image, detections: image.detections.first_items(300) }),
    0.1,
    [0.01, 0.3, 0.6],
  )
}

test "the labels are those of the detections and the answers, in order" (images: List<Image>) {
  seen = images.flat_map(image => {
    image.detections.map(detection => detection.label) + image.answers.map(answer => answer.label)
  })

  expect ranked_scores(images, on_bars).labels() == Set.of(seen).keys().sorted()
}

fn expect_plain_averages(ranked: RankedScores, images: [Image]) {
  by_bar = on_bars.map(on => labels.map(label => {
    answers = images.sum(image => image.answers.count(answer => answer.label == label))
    plain_ranked.average_precision(plain_ranked.cuts(images, Bars { on }, label), answers)
  }))

  expect is_close(ranked.mean_average_precision(), plain_ranked.mean(by_bar.flat_map(row => row)))
  for i, on in on_bars {
    expect is_close(ranked.at(on).mean_average_precision(), plain_ranked.mean(by_bar[i]))
    for k, label in labels {
      expect is_close(ranked.at(on).average_precision(label), by_bar[i][k])
    }
  }

  for k, label in labels {
    expect is_close(
      ranked.mean_average_precision(label),
      plain_ranked.mean(by_bar.map(row => row[k])),
    )
  }
}

fn expect_plain_results(images: [Image]) {
  ranked = ranked_scores(images, on_bars)
  expect_plain_averages(ranked, images)
  for on in on_bars {
    for label in [none] + labels.map(label => some(label)) {
      cuts = plain_ranked.cuts(images, Bars { on }, label)
      expect ranked.at(on).curve(label) == plain_ranked.curve(cuts)
      expect ranked.at(on).best_cutoff(label) == plain_ranked.best_cutoff(cuts)
      for precision in [0.0, 0.1, 1.0 / 3, 0.5, 1.0] {
        expect ranked.at(on).cutoff_for_precision(precision, label)
          == plain_ranked.cutoff_for_precision(cuts, precision)
      }
    }
  }
}

test "the results are the plain version's" (drawn: List<Drawn>) {
  expect_plain_results(drawn.map(Drawn.image))
}

test "so they are for confidences of any size" (found: List<(Small, Confidence)>) {
  detections = found.map(((small, confidence)) => Detection { ..small.detection(0, 1), confidence })
  answers = found[..found.size / 2].map(((small, _)) => small.answer())
  expect_plain_results([Image { detections, answers }])
}

// A float is printed with all of its digits, but -0 is printed as 0, so cutoffs are shown as bits.
fn every_result(ranked: RankedScores) -> List<Text> {
  var results: List<Text> = ["{ranked.labels()} {[ranked.mean_average_precision()]}"]
  for label in ranked.labels() { results.push("{[ranked.mean_average_precision(label)]}") }
  for on in on_bars {
    at_bar = ranked.at(on)
    results.push("{[at_bar.mean_average_precision()]}")
    results.push("{ranked.labels().map(label => at_bar.average_precision(label))}")
    for label in [none] + ranked.labels().map(label => some(label)) {
      results.push("{at_bar.curve(label)} {at_bar.tally(0, label)}")
      results.push("{at_bar.curve(label).map(point => point.cutoff.bits())}")
      results.push("{[at_bar.best_cutoff(label), at_bar.cutoff_for_precision(0.3, label)]}")
    }
  }

  results
}

// Deals the images to four workers, some of whom may get none, and combines those in a random tree.
fn shuffled_and_combined(take images: List<Image>, seed: Int) -> RankedScores {
  var rng = random.new(seed), workers = List.filled(4, RankedScores(on_bars))
  rng.shuffle(edit images)
  for image in images { workers[rng.below(4)].add(image.detections, image.answers) }
  while workers.size > 1 {
    finished = workers.swap_remove(rng.below(workers.size))
    workers[rng.below(workers.size)].combine(finished)
  }

  workers[0]
}

test "no digit depends on how the images are ordered, split or combined" (
  drawn: List<Drawn>,
  seed: Int,
) {
  images = drawn.map(Drawn.image)
  expect every_result(shuffled_and_combined(images, seed))
    == every_result(ranked_scores(images, on_bars))
}

// A sum of two is the same in either order, so this has many more labels. Another scene's
// detections are mixed in, so that the average precisions aren't round numbers.
test "nor does a mean over many labels" {
  scene = Scene { objects: 8, detections_each: 3, labels: 20, side: 100, object_size: 40 }
  images = List.filled_by(10, seed => Image {
    detections: scene.detect(seed) + scene.detect(seed + 100),
    answers: scene.answers(seed),
  })

  expect every_result(shuffled_and_combined(images, each(0..5)))
    == every_result(ranked_scores(images, on_bars))
}
