// Times ranked scores on 5,000 photos that have 125 survivors each, among 80 labels.

import overlap { RankedScores }
import ../tests/validation_set

fn report(job: Str, edit start: MonotonicTime) {
  Console.print("{job.pad_end(32)}{(Clock.monotonic() - start).ms()} ms")
  start = Clock.monotonic()
}

fn main() {
  photos = validation_set.thinned_photos(5000)
  var ranked = RankedScores(), start = Clock.monotonic()
  for image in photos { ranked.add(image.detections, image.answers) }
  report("add every photo", edit start)

  means = ranked.labels().filter_map(label => ranked.mean_average_precision(label))
  report("each label at each bar", edit start)

  points = ranked.at(0.5).curve()
  report("a curve of all labels", edit start)

  tally = ranked.at(0.5).tally(0)
  report("a tally of all labels", edit start)

  Console.print("{tally.detections()} detections, {points.size} points, {means.size} labels")
  Console.print("mean average precision {means.sum() / F64(means.size)}")
}
