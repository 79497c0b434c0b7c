// What the timing checks share. Most of their times are the best of several tries, so that a busy
// machine doesn't matter.

pub type TooSlow { job: Text, took: Duration, limit: Duration }

pub TooSlow is Shown {
  fn text(self) -> Text { "{@job} took {@took}, and the limit is {@limit}" }
}

pub fn time<E>(work: fn() fails E) -> Duration fails E {
  start = Clock.monotonic()
  work()
  Clock.monotonic() - start
}

// For a job that has to be set up each time. `attempt` returns how long the part that matters took.
pub fn best_of<E>(tries: Int, attempt: fn() -> Duration fails E) -> Duration fails E {
  var best = attempt()
  for _ in 1..tries { best = min(best, attempt()) }
  best
}

pub fn best_time<E>(tries: Int, work: fn() fails E) -> Duration fails E {
  best_of(tries, () => time(work))
}

// Prints a job's time, and fails if it's over the limit.
pub fn check(job: Str, took: Duration, limit: Duration) fails TooSlow {
  Console.print("{job}: {took}")
  if took > limit { fail TooSlow { job, took, limit } }
}
