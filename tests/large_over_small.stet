// Compares 200,000 large and small boxes with the plain version, at a limit of 0.

import overlap
import ./checks { ensure }
import ./layouts { large_over_small }
import ./plain

fn main() {
  detections = large_over_small(200_000, 0.1)
  ensure(
    overlap.thin(detections, 0.0) == plain.thin(detections, 0.0, plain.pixel_overlap),
    "large boxes over small ones are thinned as the plain version's are",
  )
}
