// Times the package beside the plain versions, on one core.

import overlap { OverlapTable }
import extra/timing
import ../tests/plain
import ../tests/scenes { Scene, aerial, crowd, photo }

fn time_table() {
  // Several inputs keep the processor from learning one's branches.
  lists = timing.inputs(List.filled_by(16, seed => photo.detect(seed)[..300].map(d => d.rect)))
  report = timing.run((edit bench) => {
    bench.time("plain", lists, rects => {
      var values = List<F64>()
      values.reserve(rects.size * rects.size)
      for row in rects {
        for column in rects { values.push(row.overlap(column)) }
      }

      values
    })

    bench.time("table", lists, rects => OverlapTable(rects, rects))
  })

  Console.print("A table of 300 by 300\n{report.comparison_text("plain")}")
}

fn time_scene(name: Str, scene: Scene) {
  images = timing.inputs(List.filled_by(16, seed => scene.detect(seed)))
  report = timing.run((edit bench) => {
    bench.time("plain", images, image => plain.thin(image, 0.5, (a, b) => a.overlap(b)))
    bench.time("thin", images, image => overlap.thin(image))
  })

  Console.print("{name}\n{report.comparison_text("plain")}")
}

// The plain version is left out here, since it would take minutes.
fn time_large_scene(name: Str, scene: Scene) {
  images = timing.inputs([scene.detect(0)])
  answers = scene.answers(0)
  report = timing.run(timing.Options { rounds: 5 }, (edit bench) => {
    bench.time("thin", images, image => overlap.thin(image))
    bench.time("blend", images, image => overlap.blend(image))
    bench.time("judge", images, image => overlap.judge(image, answers))
  })

  Console.print("{name}\n{report.text()}")
}

fn main() {
  time_table()
  time_scene("A photo: 1,000 detections of 20 objects", photo)
  time_scene("A crowd: 25,000 detections of 500 objects", crowd)
  time_large_scene("An aerial survey: 1,000,000 detections of 25,000 objects", aerial)
}
