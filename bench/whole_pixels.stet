// Times blending with whole pixels off and on.

import overlap { Detection }
import extra/timing
import ../tests/scenes { Scene }
import ../tests/validation_set { aerial_survey, crowd_frame, photo }

fn time(name: Str, take detections: List<List<Detection>>) {
  images = timing.inputs(detections)
  report = timing.run((edit bench) => {
    bench.time("off", images, image => overlap.blend(image))
    bench.time("on", images, image => overlap.blend(image, whole_pixels: true))
  })

  Console.print("{name}\n{report.comparison_text("off")}")
}

fn main() {
  time("A photo", List.filled_by(64, seed => photo(seed).detections))
  time("A crowd frame", List.filled_by(16, seed => crowd_frame(seed).detections))
  time("An aerial survey", [aerial_survey(1).detections])

  apart = Scene { objects: 100_000, detections_each: 1, labels: 1, side: 100_000, object_size: 80 }
  time("100,000 that all survive", [apart.detect(1)])
}
