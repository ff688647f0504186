// Checks that layouts which don't suit a grid are thinned in good time, by optimized code.

import overlap { Detection, Overlap, Thinned }
import ./checks { ensure }
import ./layouts { large_over_small, mixed_sizes, recordings, rescaled, turned }

type Timed { thinned: Thinned, time: Duration }

// The best of three rounds counts, since other work on the machine comes and goes. A job that only
// has to beat a time stops at the first round that does.
fn timed<E>(job: fn() -> Thinned fails E, to_beat: Duration = 0s) -> Timed fails E {
  var best = one_round(job)
  for _ in 1..3 {
    if best.time < to_beat { break }
    best.time = min(best.time, one_round(job).time)
  }

  best
}

fn one_round<E>(job: fn() -> Thinned fails E) -> Timed fails E {
  start = Clock.monotonic()
  thinned = job()
  Timed { thinned, time: Clock.monotonic() - start }
}

fn check_units(detections: [Detection], in_other_units: [Detection], limit: Overlap) {
  Timed { thinned: these, time: this } = timed(() => overlap.thin(detections, limit))
  Timed { thinned: those, time: that } = timed(() => overlap.thin(in_other_units, limit))
  ensure(
    these.sources == those.sources and these.survivor_of == those.survivor_of,
    "the units change nothing about who survives",
  )

  Console.print("At {limit}, {detections.size} took {this}, and {that} in other units.")
  ensure(this < that * 3 and that < this * 3, "the units make little difference to the time")
}

fn check_large_over_small(count: Size, share: F64, allowed: Duration) {
  detections = large_over_small(count, share)
  thinning = timed(() => overlap.thin(detections, 0.0), to_beat: allowed).time
  blending = timed(() => overlap.blend(detections, 0.0), to_beat: allowed).time
  Console.print("With {share} of {count} large, thinning took {thinning} and blending {blending}.")
  ensure(max(thinning, blending) < allowed, "large boxes over small ones are thinned in time")
}

// Wherever the large boxes are, small survivors remove them early, and they should then cost
// nothing. The yardstick is the same number of boxes in a layout that also needs the tree.
fn check_mixed_sizes() {
  usual = recordings(100_000)
  for seed in 0..12 {
    yardstick = timed(() => overlap.thin(usual)).time
    allowed = yardstick * 4
    detections = mixed_sizes(usual.size, seed)
    for limit in [0.0, 1e-9] {
      time = timed(() => overlap.thin(detections, limit), to_beat: allowed).time
      Console.print("At {limit}, mixed sizes {seed} took {time}, against {yardstick}.")
      ensure(time < allowed, "boxes that have been removed don't slow the searches")
    }
  }
}

fn main() {
  check_mixed_sizes()
  check_large_over_small(200_000, 0.1, allowed: 1s)
  check_large_over_small(1_000_000, 0.01, allowed: 5s)
  check_large_over_small(1_000_000, 0.1, allowed: 5s)

  // One day's recording suits a grid, and eight go to the tree.
  for (count, days, limit) in [(200_000, 8, 0.5), (200_000, 1, 0.5), (1_000_000, 8, 0.7)] {
    in_hertz = recordings(count, days)
    in_megahertz = rescaled(in_hertz, 1, 1 / F32(1 << 20))
    check_units(in_hertz, in_megahertz, limit)
    check_units(turned(in_hertz), turned(in_megahertz), limit)
  }
}
