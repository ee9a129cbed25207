// Polls the folder, and reads it each time that it has changed and gone quiet.

import tasks
import ./debounce { Debouncer, Interval, Scan }
import ./folder { ConfigFolder, Listing }
import ./reader { SizeLimit, accounts_for, bytes_asked_for, read_all }
import ./snapshot { Snapshot, Unreadable }

pub data Timing {
  // How long the files have to stay unchanged before they're read.
  quiet_interval: Interval = 1s,
  // How long to sleep between two scans.
  poll_interval: Interval = 200ms,
}

// How many readings in a row are thrown away for a change that no scan sees. On some mounts every
// read seems to meet one, and the server has to be told.
const max_discarded = 2

// All progress is kept here and not in a call, so a canceled call loses none of it.
pub type Poller {
  pub readonly folder: Path,
  pub readonly size_limit: SizeLimit,
  pub readonly poll_interval: Interval,
  pub readonly debouncer: Debouncer,
  last_scan_ended: MonotonicTime? = none,
  unconfirmed: Reading? = none,
  reported: Report? = none,
  streak: Streak? = none,
}
  // A relative path would lead somewhere else each time that the server changed directory. An
  // invalid one leads nowhere.
  where not folder.is_valid() or folder.display().starts_with("/"), "the path has to be absolute"
  claim if @unconfirmed is some(reading) { accounts_for(reading.snapshot, reading.listing) }
  claim if @unconfirmed is some(reading) { reading.snapshot.bytes_held() <= @size_limit }
  claim every method {
    @folder == old @folder
      and @size_limit == old @size_limit
      and @poll_interval == old @poll_interval
      and @debouncer.quiet_interval == old @debouncer.quiet_interval
  }

// A snapshot, and what the scan just before it saw. It stands only if the next scan sees the same.
data Reading { listing: Listing, snapshot: Snapshot }

// Enough about the last snapshot to tell whether another would be news.
data Report { listing: Listing, unreadable: List<Unreadable> }

// A run of readings that all seemed to meet a change, though every scan saw this listing.
data Streak { listing: Listing, discarded: Int }

pub fn Poller.new(folder: Path, timing: Timing, size_limit: SizeLimit) -> Poller {
  claim result.unconfirmed is none and result.reported is none and result.streak is none

  Poller {
    folder,
    size_limit,
    poll_interval: timing.poll_interval,
    debouncer: Debouncer.new(timing.quiet_interval),
  }
}

// Waits for a snapshot that differs from the last one. Fails only if the call is canceled.
pub fn Poller.next(edit self) -> Snapshot fails NoAnswer {
  claim never uses files except [ConfigFolder]
  claim never uses ConfigFolder except [Poller.poll]
  claim if succeeds {
    last Poller.poll returned some(snapshot) and result == snapshot
  }

  claim if succeeds { result.bytes_held() <= @size_limit }

  // No snapshot is dropped, whether by polling again or by failing.
  claim before Poller.poll(_) { Poller.poll never returned some(_) }
  claim if fails { Poller.poll never returned some(_) }

  // Only a poll changes the progress that has been made.
  claim before Poller.poll(poller) {
    if Poller.poll called { was_left_by_last_poll(poller) } else { identical(poller, old self) }
  }

  claim if Poller.poll never failed {
    if Poller.poll called { was_left_by_last_poll(self) } else { identical(self, old self) }
  }

  @wait_until_due()
  loop {
    if @poll() is some(snapshot) { return snapshot }
    if @unconfirmed is none { sleep(@poll_interval) }
  }
}

// An earlier call may have scanned just now. But a scan that's due begins at once, since a server
// may cancel every call at its first wait.
pub fn Poller.wait_until_due(self) fails NoAnswer {
  if @unconfirmed is none and @last_scan_ended is some(ended) {
    time_left = @poll_interval - (Clock.monotonic() - ended)
    if time_left > 0s { sleep(time_left) }
  }
}

fn sleep(time: Duration) fails NoAnswer {
  if tasks.sleep(time) is not :woke { fail NoAnswer {} }
}

spec fn was_left_by_last_poll(poller: Poller) -> Bool {
  last Poller.poll(left) returned _ and identical(left, poller)
}

// Scans the folder once. That either settles the last poll's reading, or may lead to a new one.
fn Poller.poll(edit self) -> Snapshot? fails NoAnswer {
  claim before ConfigFolder.scan(scanned) { scanned == old @folder }
  claim before ConfigFolder.read(read_from, _, _) { read_from == old @folder }

  // Even a reading that's thrown away takes in no more than the limit.
  claim bytes_asked_for(ConfigFolder.read.calls) <= @size_limit

  // The debouncer sees every scan, and files are read only when it has just found the folder quiet.
  claim if succeeds {
    ConfigFolder.scan.calls.size == 1 and Debouncer.observe.calls.size == 1
  }

  claim before Debouncer.observe(debouncer, observed) {
    identical(debouncer, old @debouncer)
      and last ConfigFolder.scan returned :ok(seen)
      and observed.listing == seen
  }

  // The scan's times are the clock's, from before it began and after it ended. So the time that it
  // took is never counted as quiet.
  claim before Debouncer.observe(_, observed) {
    Clock.monotonic.calls.size == 2
      and Clock.monotonic.calls[0].result == observed.started
      and Clock.monotonic.calls[1].result == observed.ended
  }

  claim before ConfigFolder.scan(_) { Clock.monotonic.calls.size == 1 }

  claim before ConfigFolder.read(_, _, _) { last Debouncer.observe returned true }
  claim before read_all(_, listing, size_limit, _) {
    last ConfigFolder.scan returned :ok(seen) and listing == seen and size_limit == old @size_limit
  }

  // The first two readings in a row that meet a change start the wait again, and no others do.
  claim if ConfigFolder.read returned :failed(:changed | :missing)
      and still_counted(old @streak) < 2 {
    @unconfirmed is none
      and @debouncer.history.is_empty()
      and @discarded() == still_counted(old @streak) + 1
  } else if read_all called {
    @unconfirmed is some(reading)
      and @discarded() == if reading.snapshot.met_change() { still_counted(old @streak) } else { 0 }
  } else {
    @discarded() == still_counted(old @streak)
  }

  // The count is for the listing that the latest scan saw.
  claim if @streak is some(streak) {
    not saw_other_than(streak.listing)
      and (ConfigFolder.scan returned :ok(_) or @streak == old @streak)
  }

  // A reading that's kept is held until the next scan, and is thrown away if that sees a change.
  claim if @unconfirmed is some(reading) {
    (old @unconfirmed == reading
        or (last read_all returned some(read) and read == reading.snapshot))
      and every ConfigFolder.scan returned answer {
        if answer is :ok(seen) { reading.listing == seen }
      }
  }

  claim if succeeds and result is some(snapshot) {
    old @unconfirmed is some(reading)
      and reading.snapshot == snapshot
      and last ConfigFolder.scan returned :ok(seen)
      and reading.listing == seen
      and accounts_for(snapshot, seen)
  }

  // A reading that the scan confirms is given out, unless the last one that was given out had the
  // same listing and the same failures. Only a change can lose it, and a cancel doesn't.
  claim if old @unconfirmed is some(reading) and not saw_other_than(reading.listing) {
    if fails {
      @unconfirmed == reading
    } else {
      @unconfirmed is none
        and (result is none) == is_last_report(old @reported, reading.listing, reading.snapshot)
    }
  }

  claim if succeeds and result is some(snapshot) {
    last ConfigFolder.scan returned :ok(seen) and is_last_report(@reported, seen, snapshot)
  } else {
    @reported == old @reported
  }

  // The server is never left behind. If the folder is quiet, then it has been read just now, or
  // else this is the state that was last reported, and any failure in that will be tried again.
  claim if succeeds {
    Debouncer.observe returned false
      or read_all called
      or (@reported is some(report)
        and not saw_other_than(report.listing)
        and (report.unreadable.is_empty() or @debouncer.history.is_empty()))
  }

  claim if last read_all returned some(snapshot) {
    @unconfirmed is some(reading) and reading.snapshot == snapshot
  }

  // Files that were given out in full, or were too large, aren't read again until they change.
  claim before read_all(_, listing, _, _) {
    not (old @reported is some(report)
      and report.listing == listing
      and report.unreadable.is_empty())
  }

  // Nothing else holds up the wait, and the debouncer keeps what it has seen.
  claim if read_all returned none or (succeeds and confirms_failure(old @unconfirmed)) {
    @debouncer.history.is_empty()
  } else if Debouncer.observe called {
    last Debouncer.observe(debouncer, _) returned _ and identical(debouncer, @debouncer)
  } else {
    identical(@debouncer, old @debouncer)
  }

  latest = scan(@folder)
  @last_scan_ended = latest.ended
  is_quiet = @debouncer.observe(latest)
  if @unconfirmed is some(reading) and reading.listing != latest.listing { @unconfirmed = none }
  if @streak is some(streak) and streak.listing != latest.listing { @streak = none }

  // Nobody receives the result of a canceled call, so it mustn't give out a snapshot.
  if tasks.is_canceled() { fail NoAnswer {} }

  if @unconfirmed.take() is some(reading) { return @report(reading) }

  if is_quiet and not @has_read_in_full(latest.listing) {
    may_discard = @discarded() < max_discarded
    match read_all(@folder, latest.listing, @size_limit, may_discard) {
      some(snapshot) => {
        if not snapshot.met_change() { @streak = none }
        @unconfirmed = Reading { listing: latest.listing, snapshot }
      }
      none => {
        @streak = Streak { listing: latest.listing, discarded: @discarded() + 1 }
        @debouncer.restart()
      }
    }
  }

  none
}

fn Poller.discarded(self) -> Int { @streak?.discarded else 0 }

// Any change that a scan sees starts the count again.
spec fn still_counted(streak: Streak?) -> Int {
  if streak is some(earlier) and not saw_other_than(earlier.listing) {
    earlier.discarded
  } else {
    0
  }
}

spec fn saw_other_than(listing: Listing) -> Bool {
  any ConfigFolder.scan returned :ok(seen) { seen != listing }
}

spec fn is_last_report(reported: Report?, listing: Listing, snapshot: Snapshot) -> Bool {
  reported is some(report)
    and report.listing == listing
    and report.unreadable == snapshot.unreadable
}

spec fn confirms_failure(unconfirmed: Reading?) -> Bool {
  unconfirmed is some(reading)
    and not saw_other_than(reading.listing)
    and not reading.snapshot.unreadable.is_empty()
}

// A failure such as too many open files can pass without any change to the folder. So the read is
// tried again after each quiet interval, but the same failure is only reported once.
fn Poller.report(edit self, take reading: Reading) -> Snapshot? {
  Reading { listing, snapshot } = take reading
  if not snapshot.unreadable.is_empty() { @debouncer.restart() }
  report = Report { listing, unreadable: snapshot.unreadable }
  if @reported == report { return none }
  @reported = report
  snapshot
}

fn Poller.has_read_in_full(self, listing: Listing) -> Bool {
  @reported is some(report) and report.listing == listing and report.unreadable.is_empty()
}

fn scan(folder: Path) -> Scan fails NoAnswer {
  started = Clock.monotonic()
  :ok(listing) = ConfigFolder.scan(folder) else fail NoAnswer {}
  Scan { listing, started, ended: Clock.monotonic() }
}
