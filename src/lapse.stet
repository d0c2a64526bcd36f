// An unbroken run of bad reports, from the first to the latest.
pub data Lapse { since: Moment, until: Moment }

// Adds a bad report to a run, or starts one. `at` may be earlier if the clock has been set back.
pub fn extended(lapse: Lapse?, at: Moment) -> Lapse {
  Lapse { since: min(lapse?.since else at, at), until: at }
}

pub fn length(lapse: Lapse?) -> Duration { lapse.map(run => run.until - run.since) else 0s }
