// When the search has to stop, even partway through a round.

pub data Deadline {
  at: MonotonicTime? = none,

  // A loop needn't look at the clock more often than once in this many multiplications.
  work_between_looks: Int = 1_000_000,
}

pub fn Deadline.after(limit: Duration) -> Deadline { Deadline { at: Clock.monotonic() + limit } }

pub fn Deadline.has_passed(self) -> Bool { @at is some(end) and Clock.monotonic() >= end }

// Whether a loop has to stop before this step, if each takes about `work` multiplications.
pub fn Deadline.stops(self, step: Int, work: Int) -> Bool {
  (step + 1) % max(@work_between_looks / work, 1) == 0 and @has_passed()
}
