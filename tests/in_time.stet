// Checks that layouts which don't suit a grid are thinned in good time, by optimized code.

import overlap { Detection, Overlap, Thinned }
import ./layouts { recordings, rescaled, turned }

fn ensure(is_true: Bool, what: Str) {
  if not is_true { panic("it's not true that {what}") }
}

// The best round counts, since other work on the machine comes and goes.
fn best_time(job: fn() -> Thinned) -> Duration {
  var best = 1h
  for _ in 0..3 {
    start = Clock.monotonic()
    _ = job()
    best = min(best, Clock.monotonic() - start)
  }

  best
}

fn check_units(detections: [Detection], in_other_units: [Detection], limit: Overlap) {
  (these, those) = (overlap.thin(detections, limit), overlap.thin(in_other_units, limit))
  ensure(
    these.sources == those.sources and these.survivor_of == those.survivor_of,
    "the units change nothing about who survives",
  )

  this = best_time(() => overlap.thin(detections, limit))
  that = best_time(() => overlap.thin(in_other_units, limit))
  Console.print("At {limit}, {detections.size} took {this}, and {that} in other units.")
  ensure(this < that * 3 and that < this * 3, "the units make little difference to the time")
}

fn main() {
  // One day's recording suits a grid, and eight go to the tree.
  for (count, days, limit) in [(200_000, 8, 0.5), (200_000, 1, 0.5), (1_000_000, 8, 0.7)] {
    in_hertz = recordings(count, days)
    in_megahertz = rescaled(in_hertz, 1, 1 / F32(1 << 20))
    check_units(in_hertz, in_megahertz, limit)
    check_units(turned(in_hertz), turned(in_megahertz), limit)
  }
}
