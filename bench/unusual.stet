// Times inputs that are nothing like a validation set's, to show that none has been made slow.

import overlap { Answer, Detection, Rect, Scores }
import extra/timing
import ../tests/scenes { Scene }
import ../tests/validation_set { crowd_frame }

fn time(name: Str, detections: [Detection], answers: [Answer]) {
  images = timing.inputs([copy detections])
  report = timing.run(timing.Options { rounds: 5 }, (edit bench) => {
    bench.time("thin", images, image => overlap.thin(image))
    bench.time("thin at 0", images, image => overlap.thin(image, 0.0))
    bench.time("blend", images, image => overlap.blend(image))
    bench.time("score", images, image => {
      var scores = Scores()
      scores.add(image, answers)
      scores.total
    })
  })

  Console.print("{name}\n{report.text()}")
}

fn time_scene(name: Str, scene: Scene) { time(name, scene.detect(1), scene.answers(1)) }

// The first 200 rectangles are the answers too.
fn time_rects(name: Str, rects: [Rect]) {
  detections = List.filled_by(rects.size, at => {
    Detection { rect: rects[at], label: 0, confidence: F32(at * 7919 % 10_007) }
  })

  time(name, detections, rects[..200].map(rect => Answer { rect, label: 0 }))
}

fn main() {
  six = Scene { objects: 2, detections_each: 3, labels: 80, side: 1920, object_size: 80 }
  time_scene("Six detections", six)
  apart = Scene { objects: 100_000, detections_each: 1, labels: 1, side: 100_000, object_size: 80 }
  time_scene("3,000 that all survive", Scene { ..apart, objects: 3000 })
  time_scene("100,000 that all survive", apart)
  time_scene("100,000 with a label each", Scene { ..apart, labels: 1 << 32 })
  time_rects("50,000 copies", List.filled(50_000, Rect(0, 0, 10, 10)))
  time_rects("50,000 in two distant clumps", List.filled_by(50_000, i => {
    (x, y) = (F32(i % 2 * 1_000_000 + i % 223 * 8), F32(i % 2 * 1_000_000 + i / 223 * 8))
    Rect(x, y, x + 10, y + 10)
  }))

  rects = crowd_frame(0).detections.map(detection => detection.rect)
  time_rects("A crowd, and one too large for F32", rects + [Rect(0, 0, 1e30, 1e30)])
}
