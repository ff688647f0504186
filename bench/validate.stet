// Runs a whole validation set through the package, as a caller would, and times each job. Results
// go to standard output, so that two builds can be compared, and times go to standard error.

import io
import overlap { OverlapTable, Scores }
import ../tests/validation_set { Image, aerial_survey, crowd_frame, photo }

const rounds = 8

type Run { thinned: Scores = Scores(), blended: Scores = Scores(), sum_of_overlaps: F64 = 0.0 }

type Times { thin: Duration = 0s, blend: Duration = 0s, score: Duration = 0s, table: Duration = 0s }

fn Times.total(self) -> Duration { @thin + @blend + @score + @table }

fn Times.add(edit self, other: Times) {
  @thin += other.thin
  @blend += other.blend
  @score += other.score
  @table += other.table
}

inline fn timed<T: Owned, E>(edit total: Duration, job: fn() -> T fails E) -> T fails E {
  start = Clock.monotonic()
  outcome = job()
  total += Clock.monotonic() - start
  outcome
}

fn Run.add(edit self, image: Image, edit times: Times) {
  thinned = timed(edit times.thin, () => overlap.thin(image.detections, 0.7))
  blended = timed(edit times.blend, () => overlap.blend(image.detections, 0.5))
  timed(edit times.score, () => {
    @thinned.add(thinned.survivors, image.answers)
    @blended.add(blended.survivors, image.answers)
  })

  overlaps = timed(edit times.table, () => {
    rows = thinned.survivors.first_items(300).map(survivor => survivor.rect)
    OverlapTable(rows, image.answers.first_items(500).map(answer => answer.rect))
  })

  @sum_of_overlaps += overlaps.row(0).sum()
}

fn print_scores(name: Str, scores: Scores) {
  for label in scores.labels() {
    tally = scores.tally(label)
    Console.print("{name} {label}: {tally.precision() else 0.0} {tally.recall() else 0.0} {tally}")
  }
}

fn ms(time: Duration) -> Text { (time.float_seconds() * 1000).to_fixed(1).pad_start(8) }

fn main() {
  parts = [
    ("photos", List.filled_by(5000, seed => photo(seed))),
    ("crowds", List.filled_by(100, seed => crowd_frame(seed))),
    ("aerial", List.filled_by(1, seed => aerial_survey(seed))),
  ]

  // Each image's best round counts, since other work on the machine comes and goes.
  var run = Run {}, best = parts.map(((_, images)) => List<Times?>.filled(images.size, none))
  for _ in 0..rounds {
    for part, (_, images) in parts {
      for at, image in images {
        var times = Times {}
        run.add(image, edit times)
        if times.total() <= (best[part][at] else times).total() { best[part][at] = times }
      }
    }
  }

  print_scores("thinned", run.thinned)
  print_scores("blended", run.blended)
  Console.print("{run.sum_of_overlaps}")

  io.print_error("ms, best of {rounds}    thin   blend   score   table   total")
  for part, (name, _) in parts {
    var t = Times {}
    for times in best[part] { t.add(times else Times {}) }
    io.print_error(
      "{name}       {ms(t.thin)}{ms(t.blend)}{ms(t.score)}{ms(t.table)}{ms(t.total())}"
    )
  }
}
