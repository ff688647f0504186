// Times the package beside the plain versions, on one core.

import overlap { OverlapTable }
import extra/timing
import ../tests/plain
import ../tests/validation_set { Image, aerial_survey, crowd_frame, photo }

fn time_table() {
  // Several inputs keep the processor from learning one's branches.
  lists = timing.inputs(List.filled_by(16, seed => {
    photo(seed).detections[..300].map(detection => detection.rect)
  }))

  report = timing.run((edit bench) => {
    bench.time("plain", lists, rects => {
      var values = List<F64>()
      values.reserve(rects.size * rects.size)
      for row in rects {
        for column in rects { values.push(row.overlap(column)) }
      }

      values
    })

    bench.time("table", lists, rects => OverlapTable(rects, rects))
  })

  Console.print("A table of 300 by 300\n{report.comparison_text("plain")}")
}

fn time_images(name: Str, make: fn(Int) -> Image) {
  images = timing.inputs(List.filled_by(16, seed => make(seed).detections))
  report = timing.run((edit bench) => {
    bench.time("plain", images, image => plain.thin(image, 0.5, (a, b) => a.overlap(b)))
    bench.time("thin", images, image => overlap.thin(image))
  })

  Console.print("{name}\n{report.comparison_text("plain")}")
}

// The plain version is left out here, since it would take minutes.
fn time_large_image(name: Str, large: Image) {
  Image { detections, answers } = large
  images = timing.inputs([copy detections])
  report = timing.run(timing.Options { rounds: 5 }, (edit bench) => {
    bench.time("thin", images, image => overlap.thin(image))
    bench.time("blend", images, image => overlap.blend(image))
    bench.time("judge", images, image => overlap.judge(image, answers))
  })

  Console.print("{name}\n{report.text()}")
}

fn main() {
  time_table()
  time_images("A photo: about 1,000 detections", photo)
  time_images("A crowd: 25,000 detections of 500 objects", seed => crowd_frame(seed))
  time_large_image("An aerial survey: 1,000,000 detections of 25,000 objects", aerial_survey(0))
}
