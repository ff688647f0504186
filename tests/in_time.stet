// Checks that large boxes over small ones are thinned in good time, by optimized code.

import overlap
import ./checks { ensure }
import ./layouts { large_over_small, mixed_sizes, recordings }
import ./stopwatch { timed }

fn check_large_over_small(count: Size, share: F64, allowed: Duration) {
  detections = large_over_small(count, share)
  thinning = timed(() => overlap.thin(detections, 0.0), to_beat: allowed).time
  blending = timed(() => overlap.blend(detections, 0.0), to_beat: allowed).time
  Console.print("With {share} of {count} large, thinning took {thinning} and blending {blending}.")
  ensure(max(thinning, blending) < allowed, "large boxes over small ones are thinned in time")
}

// Wherever the large boxes are, small survivors remove them early, and they should then cost
// nothing. The yardstick is the same number of boxes in a layout that also needs the tree.
fn check_mixed_sizes() {
  usual = recordings(100_000)
  for seed in 0..12 {
    yardstick = timed(() => overlap.thin(usual)).time
    allowed = yardstick * 4
    detections = mixed_sizes(usual.size, seed)
    for limit in [0.0, 1e-9] {
      time = timed(() => overlap.thin(detections, limit), to_beat: allowed).time
      Console.print("At {limit}, mixed sizes {seed} took {time}, against {yardstick}.")
      ensure(time < allowed, "boxes that have been removed don't slow the searches")
    }
  }
}

fn main() {
  check_mixed_sizes()
  check_large_over_small(200_000, 0.1, allowed: 1s)
  check_large_over_small(1_000_000, 0.01, allowed: 5s)
  check_large_over_small(1_000_000, 0.1, allowed: 5s)
}
