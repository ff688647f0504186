// Times thinning, for the scripts that check how long it takes.

import overlap { Thinned }

pub data Timed { thinned: Thinned, time: Duration }

// The best of three rounds counts, since other work on the machine comes and goes. A job that only
// has to beat a time stops at the first round that does.
pub fn timed<E>(job: fn() -> Thinned fails E, to_beat: Duration = 0s) -> Timed fails E {
  var best = one_round(job)
  for _ in 1..3 {
    if best.time < to_beat { break }
    best.time = min(best.time, one_round(job).time)
  }

  best
}

fn one_round<E>(job: fn() -> Thinned fails E) -> Timed fails E {
  start = Clock.monotonic()
  thinned = job()
  Timed { thinned, time: Clock.monotonic() - start }
}
