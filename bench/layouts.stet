// Times thinning on large layouts of one label that don't suit a grid.

import overlap { Detection, Overlap }
import ../tests/layouts { large_over_small, random_corners, recordings }

fn time(name: Str, detections: [Detection], limit: Overlap) {
  start = Clock.monotonic()
  survivors = overlap.thin(detections, limit).survivors.size
  seconds = (Clock.monotonic() - start).float_seconds().to_fixed(1)
  Console.print("{name}, {detections.size} at {limit}: {seconds} s, {survivors} survivors")
}

fn main() {
  for limit in [0.5, 0.7] { time("Recordings", recordings(1_000_000), limit) }
  for share in [0.01, 0.1] {
    time("{share} large", large_over_small(1_000_000, share), 0.0)
  }

  for count in [50_000, 200_000] {
    for limit in [0.5, 0.7, 0.9] { time("Random corners", random_corners(count), limit) }
  }
}
