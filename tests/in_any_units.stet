// Checks that the unit of each axis makes little difference to thinning's time, in optimized code.

import overlap { Detection, Overlap }
import ./checks { ensure }
import ./layouts { recordings, rescaled, turned }
import ./stopwatch { Timed, timed }

fn check_units(detections: [Detection], in_other_units: [Detection], limit: Overlap) {
  Timed { thinned: these, time: this } = timed(() => overlap.thin(detections, limit))
  Timed { thinned: those, time: that } = timed(() => overlap.thin(in_other_units, limit))
  ensure(
    these.sources == those.sources and these.survivor_of == those.survivor_of,
    "the units change nothing about who survives",
  )

  Console.print("At {limit}, {detections.size} took {this}, and {that} in other units.")
  ensure(this < that * 3 and that < this * 3, "the units make little difference to the time")
}

fn main() {
  // One day's recording suits a grid, and eight go to the tree.
  for (count, days, limit) in [(200_000, 8, 0.5), (200_000, 1, 0.5), (1_000_000, 8, 0.7)] {
    in_hertz = recordings(count, days)
    in_megahertz = rescaled(in_hertz, 1, 1 / F32(1 << 20))
    check_units(in_hertz, in_megahertz, limit)
    check_units(turned(in_hertz), turned(in_megahertz), limit)
  }
}
