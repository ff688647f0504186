// Makes up a detector's raw output for a whole validation set, with the answers marked on it.
// Images with an even seed have whole-pixel corners, and the others have fractional ones.
//
// Use it for a lifelike photo, crowd or survey. To choose an image's counts and sizes yourself, use
// scenes.stet.

import overlap { Answer, Detection, Label, Rect }
import random { Rng }

pub data Image { answers: List<Answer>, detections: List<Detection> }

// Has 1 to 60 objects with a few of 80 labels, and 300 to 8,400 detections. Dozens are around each
// object, and the rest are weak ones on the background.
pub fn photo(seed: Int) -> Image {
  var painter = Painter(seed, width: 640, height: 640, labels: 80)
  objects = painter.count(usual: 7, spread: 0.8, least: 1, most: 60)
  total = painter.count(usual: 1000, spread: 0.65, least: 300, most: 8400)
  labels = List.filled_by(painter.rng.between(1, 5), _ => painter.any_label())
  for _ in 0..objects {
    (width, height) = painter.sides(10, 400)
    label = labels[painter.rng.below(labels.size)]
    painter.add_object(width, height, label, painter.rng.between(24, 60))
  }

  while painter.image.detections.size < total { painter.add_background(10, 400) }
  painter.finish()
}

// Each has just its 125 most confident survivors. Photos that have fewer are passed over.
pub fn thinned_photos(count: Size) -> List<Image> {
  var photos = List<Image>(), seed = 0
  while photos.size < count {
    image = photo(seed)
    survivors = overlap.thin(image.detections).survivors
    if survivors.size >= 125 { photos.push(Image { ..image, detections: survivors[..125] }) }
    seed += 1
  }

  photos
}

// Has 50 detections around each person. Most people have the first of 2 labels.
pub fn crowd_frame(seed: Int, people: Size = 500) -> Image {
  var painter = Painter(seed, width: 1920, height: 1080, labels: 2)
  for _ in 0..people {
    width = painter.length(16, 80)
    height = width * painter.length(2, 3)
    painter.add_object(width, height, u32(Int(painter.rng.chance(0.3))), 50)
  }

  painter.finish()
}

// Has 40 detections around each small object. The lower of its 15 labels are the more common.
pub fn aerial_survey(seed: Int, objects: Size = 25_000) -> Image {
  var painter = Painter(seed, width: 20_000, height: 20_000, labels: 15)
  for _ in 0..objects {
    (width, height) = painter.sides(10, 60)
    painter.add_object(width, height, min(painter.any_label(), painter.any_label()), 40)
  }

  painter.finish()
}

type Painter { rng: Rng, width: F64, height: F64, labels: Int, is_whole: Bool, image: Image }

fn Painter.new(seed: Int, width: F64, height: F64, labels: Int) -> Painter {
  image = Image { answers: [], detections: [] }
  Painter {
    rng: random.stream(seed, labels),
    width,
    height,
    labels,
    is_whole: seed % 2 == 0,
    image,
  }
}

fn Painter.any_label(edit self) -> Label { u32(@rng.below(@labels)) }

fn Painter.count(edit self, usual: F64, spread: F64, least: Int, most: Int) -> Int {
  (usual * (@rng.normal() * spread).exp()).round().to_int_clamped(least, most)
}

// Each doubling is as likely as any other.
fn Painter.length(edit self, least: F64, most: F64) -> F64 {
  least * (most / least).pow(@rng.float())
}

fn Painter.sides(edit self, least: F64, most: F64) -> (F64, F64) {
  width = @length(least, most)
  (width, (width * @length(0.5, 2)).clamp(least, most))
}

fn Painter.edge(self, exact: F64, limit: F64) -> F32 {
  F32((if @is_whole { exact.round() } else { exact }).clamp(0, limit))
}

fn Painter.rect(self, left: F64, top: F64, right: F64, bottom: F64) -> Rect {
  Rect {
    left: @edge(min(left, right), @width),
    top: @edge(min(top, bottom), @height),
    right: @edge(max(left, right), @width),
    bottom: @edge(max(top, bottom), @height),
  }
}

fn Painter.anywhere(edit self, width: F64, height: F64) -> Rect {
  (left, top) = (@rng.float() * (@width - width), @rng.float() * (@height - height))
  @rect(left, top, left + width, top + height)
}

// A tenth of the detections are mislabeled, and the looser ones tend to be less confident.
fn Painter.add_object(edit self, width: F64, height: F64, label: Label, detections: Size) {
  rect = @anywhere(width, height)
  @image.answers.push(Answer { rect, label })
  for _ in 0..detections {
    looseness = @rng.float()
    error = 0.03 + 0.09 * looseness
    (left, right) = @rng.normal32_pair()
    (top, bottom) = @rng.normal32_pair()
    drawn = @rect(
      F64(rect.left) + F64(left) * error * width,
      F64(rect.top) + F64(top) * error * height,
      F64(rect.right) + F64(right) * error * width,
      F64(rect.bottom) + F64(bottom) * error * height,
    )

    other_label = u32((label + @rng.between(1, @labels - 1)) % @labels)
    confidence = F32((1 - 0.7 * looseness) * (0.3 + 0.7 * @rng.float()))
    is_mislabeled = @rng.chance(0.1)
    @image.detections.push(Detection {
      rect: drawn,
      label: if is_mislabeled { other_label } else { label },
      confidence,
    })
  }
}

fn Painter.add_background(edit self, least: F64, most: F64) {
  (width, height) = @sides(least, most)
  rect = @anywhere(width, height)
  label = @any_label()
  confidence = F32(@length(0.001, 0.1))
  @image.detections.push(Detection { rect, label, confidence })
}

fn Painter.finish(edit self) -> Image {
  @rng.shuffle(edit @image.detections)
  @image.detections.shrink_to_fit()
  replace(edit @image, Image { answers: [], detections: [] })
}
