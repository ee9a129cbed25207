// Decides from a series of scans when the folder has been left alone for long enough.

import ./folder { Listing }

pub type Interval = Duration where it > 0s, "has to be longer than zero"

// A scan takes time, and may have looked at any one file at any point in that time.
pub data Scan { listing: Listing, started: MonotonicTime, ended: MonotonicTime }

pub type Debouncer {
  pub readonly quiet_interval: Interval,
  // The scan that began the wait. All those since have seen the same.
  pub readonly baseline: Scan? = none,
  // Every scan since the last restart.
  pub readonly history: ProofOnly<List<Scan>> = proof_only([]),
}
  claim if @baseline is some(baseline) {
    any at in 0..@history.size { @history[at] == baseline and is_unchanged_from(@history, at) }
  }

spec fn is_unchanged_from(history: [Scan], at: Int) -> Bool {
  0 <= at < history.size
    and every later in at..history.size { history[later].listing == history[at].listing }
}

pub fn Debouncer.new(quiet_interval: Interval) -> Debouncer { Debouncer { quiet_interval } }

// Returns whether the files may be read now. The time that the scans themselves took isn't counted
// as quiet, since a file could have changed during either of them.
pub fn Debouncer.observe(edit self, scan: Scan) -> Bool {
  claim @history == old @history + [scan] and @quiet_interval == old @quiet_interval

  // A whole quiet interval lies between an earlier scan and this one, and no scan saw a change.
  claim if result {
    any at in 0..@history.size - 1 {
      scan.started - @history[at].ended >= @quiet_interval and is_unchanged_from(@history, at)
    }
  }

  // The wait lasts no longer than that, and only a change starts it again.
  claim if old @baseline is some(baseline) and baseline.listing == scan.listing {
    @baseline == baseline and result == (scan.started - baseline.ended >= @quiet_interval)
  } else {
    @baseline == scan and not result
  }

  @history = proof_only(@history + [scan])
  if @baseline is some(baseline) and baseline.listing == scan.listing {
    return scan.started - baseline.ended >= @quiet_interval
  }

  @baseline = scan
  false
}

// Starts the wait again at the next scan, whatever that sees.
pub fn Debouncer.restart(edit self) {
  claim @baseline is none and @history.is_empty() and @quiet_interval == old @quiet_interval

  @baseline = none
  @history = proof_only([])
}
