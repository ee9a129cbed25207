// Polls the folder, and reads it each time that it has changed and gone quiet.

import tasks
import ./debounce { Debouncer, Interval, Scan }
import ./folder { ConfigFolder, Listing }
import ./reader { SizeLimit, accounts_for, bytes_asked_for, read_all }
import ./snapshot { Snapshot, Unreadable }

pub data Timing {
  // How long the files have to stay unchanged before they're read.
  quiet_interval: Interval = 1s,
  // How long to sleep between two scans.
  poll_interval: Interval = 200ms,
}

// How many readings in a row are thrown away for a change that no scan sees. On some mounts every
// read seems to meet one, and the server has to be told.
const max_discarded = 2

// All the progress toward the next snapshot, so that a canceled call loses none of it.
// `Watcher.next` polls a copy, and stores that back when it returns or is canceled. So only a call
// that's aborted forgets its scans.
pub type Poller {
  pub readonly folder: Path,
  pub readonly size_limit: SizeLimit,
  pub readonly poll_interval: Interval,
  pub readonly debouncer: Debouncer,
  last_scan_ended: MonotonicTime? = none,
  unconfirmed: Reading? = none,
  reported: Report? = none,
  streak: Streak? = none,
}
  // A relative path would lead somewhere else each time that the server changed directory. An
  // invalid one leads nowhere.
  where not folder.is_valid() or folder.display().starts_with("/"), "the path has to be absolute"
  claim if @unconfirmed is some(reading) { accounts_for(reading.snapshot, reading.listing) }
  claim if @unconfirmed is some(reading) { reading.snapshot.bytes_held() <= @size_limit }
  claim every method {
    @folder == old @folder
      and @size_limit == old @size_limit
      and @poll_interval == old @poll_interval
      and @debouncer.quiet_interval == old @debouncer.quiet_interval
  }

// A snapshot, and what the scan just before it saw. It stands only if the next scan sees the same.
data Reading { listing: Listing, snapshot: Snapshot }

// Enough about the last snapshot to tell whether another would be news.
data Report { listing: Listing, unreadable: List<Unreadable> }

// A run of readings that all seemed to meet a change, though every scan saw this listing.
data Streak { listing: Listing, discarded: Int }

pub fn Poller.new(folder: Path, timing: Timing, size_limit: SizeLimit) -> Poller {
  claim result.unconfirmed is none and result.reported is none and result.streak is none

  Poller {
    folder,
    size_limit,
    poll_interval: timing.poll_interval,
    debouncer: Debouncer.new(timing.quiet_interval),
  }
}

// Waits for a snapshot that differs from the last one. Fails only if the call is canceled.
pub fn Poller.next(edit self) -> Snapshot fails NoAnswer {
  claim never uses files except [ConfigFolder]
  claim never uses ConfigFolder except [Poller.poll]
  claim if succeeds {
    last Poller.poll returned some(snapshot) and result == snapshot
  }

  claim if succeeds { result.bytes_held() <= @size_limit }

  // No snapshot is dropped, whether by polling again or by failing.
  claim before Poller.poll(_) { Poller.poll never returned some(_) }
  claim if fails { Poller.poll never returned some(_) }

  // Only a poll changes the progress that has been made.
  claim before Poller.poll(poller) {
    if Poller.poll called { was_left_by_last_poll(poller) } else { identical(poller, old self) }
  }

  claim if Poller.poll never failed {
    if Poller.poll called { was_left_by_last_poll(self) } else { identical(self, old self) }
  }

  // The poller keeps its own pace, whoever calls it. This returns at once if the caller has waited.
  @wait_until_due()
  loop {
    if @poll() is some(snapshot) { return snapshot }
    if @unconfirmed is none { sleep(@poll_interval) }
  }
}

// An earlier call may have scanned just now. But a scan that's due begins at once, since a server
// may cancel every call at its first wait.
pub fn Poller.wait_until_due(self) fails NoAnswer {
  if @unconfirmed is none and @last_scan_ended is some(ended) {
    time_left = @poll_interval - (Clock.monotonic() - ended)
    if time_left > 0s { sleep(time_left) }
  }
}

fn sleep(time: Duration) fails NoAnswer {
  if tasks.sleep(time) is not :woke { fail NoAnswer {} }
}

spec fn was_left_by_last_poll(poller: Poller) -> Bool {
  last Poller.poll(left) returned _ and identical(left, poller)
}

// Looks at the folder once. Then it reports the last poll's reading if that still stands, or else
// starts a new one if that's due. The claims here say when each step is taken, and each step's own
// say what it does.
fn Poller.poll(edit self) -> Snapshot? fails NoAnswer {
  // Only the steps reach the folder or change the poller.
  claim never uses ConfigFolder.scan except [Poller.look]
  claim never uses Debouncer.observe except [Poller.look]
  claim never uses ConfigFolder.read except [Poller.start_reading]
  claim is_as_the_steps_left_it(self, old self)

  claim before Poller.look(poller) { Poller.look never called and identical(poller, old self) }

  // A reading that the look leaves standing is reported, unless the call fails. Nothing else is
  // given out.
  claim before Poller.report(poller, reading) {
    has_only_looked()
      and last Poller.look(left) returned _
      and left.unconfirmed == reading
      and identical(poller, Poller { ..left, unconfirmed: none })
  }

  claim if succeeds {
    last Poller.look(left) returned _
      and (left.unconfirmed is none or Poller.report called)
      and result == if last Poller.report returned news { news } else { none }
  } else {
    has_only_looked()
  }

  // Files are read only when the look has just found them quiet. Those that were given out in full,
  // or were too large, aren't read again until they change.
  claim before Poller.start_reading(poller, listing) {
    has_only_looked()
      and last Poller.look(left) returned sighting
      and sighting == Sighting { listing, is_quiet: true }
      and identical(poller, left)
      and left.reported != Report { listing, unreadable: [] }
  }

  // The server is never left behind. If the folder is quiet, then it has been read just now, or
  // else this is the state that was last reported, and any failure in that will be tried again.
  claim if succeeds {
    last Poller.look returned sighting
      and (not sighting.is_quiet
        or Poller.start_reading called
        or (@reported is some(report)
          and report.listing == sighting.listing
          and (report.unreadable.is_empty() or @debouncer.history.is_empty())))
  }

  Sighting { listing, is_quiet } = take @look()

  // Nobody receives the result of a canceled call, so it mustn't give out a snapshot.
  if tasks.is_canceled() { fail NoAnswer {} }

  if @unconfirmed.take() is some(reading) { return @report(reading) }
  if is_quiet and not @has_read_in_full(listing) { @start_reading(listing) }
  none
}

spec fn has_only_looked() -> Bool {
  Poller.report never called and Poller.start_reading never called
}

spec fn is_as_the_steps_left_it(poller: Poller, at_first: Poller) -> Bool {
  if Poller.start_reading called {
    last Poller.start_reading(left, _) returned _ and identical(left, poller)
  } else if Poller.report called {
    last Poller.report(left, _) returned _ and identical(left, poller)
  } else if Poller.look returned _ {
    last Poller.look(left) returned _ and identical(left, poller)
  } else {
    identical(at_first, poller)
  }
}

fn Poller.has_read_in_full(self, listing: Listing) -> Bool {
  @reported is some(report) and report.listing == listing and report.unreadable.is_empty()
}

// What one scan saw, and whether the folder has been like that for a whole quiet interval.
data Sighting { listing: Listing, is_quiet: Bool }

// Scans the folder, tells the debouncer, and forgets what a change has made out of date.
fn Poller.look(edit self) -> Sighting fails NoAnswer {
  claim before ConfigFolder.scan(scanned) { scanned == old @folder }

  // The debouncer sees every scan, keeps what it has seen, and alone says whether it's quiet.
  claim before Debouncer.observe(debouncer, observed) {
    identical(debouncer, old @debouncer)
      and last ConfigFolder.scan returned :ok(seen)
      and observed.listing == seen
  }

  claim if succeeds {
    ConfigFolder.scan.calls.size == 1
      and Debouncer.observe.calls.size == 1
      and last ConfigFolder.scan returned :ok(seen)
      and last Debouncer.observe(debouncer, _) returned is_quiet
      and identical(debouncer, @debouncer)
      and result == Sighting { listing: seen, is_quiet }
  } else {
    ConfigFolder.scan never returned :ok(_) and identical(self, old self)
  }

  // The scan's times are the clock's, from before it began and after it ended. So the time that it
  // took is never counted as quiet.
  claim before ConfigFolder.scan(_) { Clock.monotonic.calls.size == 1 }
  claim before Debouncer.observe(_, observed) {
    Clock.monotonic.calls.size == 2
      and Clock.monotonic.calls[0].result == observed.started
      and Clock.monotonic.calls[1].result == observed.ended
  }

  // A change loses the reading that's held and starts the count again, and nothing else does.
  claim if succeeds {
    keeps_reading = old @unconfirmed?.listing == result.listing
    keeps_count = old @streak?.listing == result.listing
    @unconfirmed == (if keeps_reading { old @unconfirmed } else { none })
      and @streak == (if keeps_count { old @streak } else { none })
      and @reported == old @reported
  }

  latest = scan(@folder)
  @last_scan_ended = latest.ended
  is_quiet = @debouncer.observe(latest)
  if @unconfirmed is some(reading) and reading.listing != latest.listing { @unconfirmed = none }
  if @streak is some(streak) and streak.listing != latest.listing { @streak = none }
  Sighting { listing: take latest.listing, is_quiet }
}

fn scan(folder: Path) -> Scan fails NoAnswer {
  started = Clock.monotonic()
  :ok(listing) = ConfigFolder.scan(folder) else fail NoAnswer {}
  Scan { listing, started, ended: Clock.monotonic() }
}

// Gives out a reading that a scan has confirmed, unless it's no news.
fn Poller.report(edit self, take reading: Reading) -> Snapshot? {
  spec confirmed = old reading
  spec latest = Report { listing: confirmed.listing, unreadable: confirmed.snapshot.unreadable }

  // It's given out unless the last one had the same listing and the same failures.
  claim result == if old @reported == latest { none } else { confirmed.snapshot }
  claim @reported == latest and @unconfirmed == old @unconfirmed and @streak == old @streak

  // A failure such as too many open files can pass without any change to the folder. So the read is
  // tried again after each quiet interval.
  claim if latest.unreadable.is_empty() {
    identical(@debouncer, old @debouncer)
  } else {
    @debouncer.history.is_empty()
  }

  Reading { listing, snapshot } = take reading
  if not snapshot.unreadable.is_empty() { @debouncer.restart() }
  report = Report { listing, unreadable: snapshot.unreadable }
  if @reported == report { return none }
  @reported = report
  snapshot
}

// Reads the listed files, and either holds them for the next scan to confirm, or throws them away.
fn Poller.start_reading(edit self, take listing: Listing) {
  proved require @unconfirmed is none and if @streak is some(streak) { streak.listing == listing }
  spec discarded = old @streak?.discarded else 0

  claim never uses ConfigFolder except [read_all]
  claim before ConfigFolder.read(read_from, _, _) { read_from == old @folder }
  claim read_all.calls.size == 1 and @reported == old @reported

  // Even a reading that's thrown away takes in no more than the limit.
  claim bytes_asked_for(ConfigFolder.read.calls) <= @size_limit

  // The first two readings in a row that meet a change start the wait again. Any other is held.
  claim before read_all(_, wanted, size_limit, may_discard) {
    wanted == old listing and size_limit == old @size_limit and may_discard == (discarded < 2)
  }

  claim if last read_all returned some(snapshot) {
    @unconfirmed == Reading { listing: old listing, snapshot }
      and identical(@debouncer, old @debouncer)
      and @streak == if snapshot.met_change() { old @streak } else { none }
  } else {
    @unconfirmed is none
      and @debouncer.history.is_empty()
      and @streak == Streak { listing: old listing, discarded: discarded + 1 }
  }

  in_a_row = @streak?.discarded else 0
  match read_all(@folder, listing, @size_limit, may_discard: in_a_row < max_discarded) {
    some(snapshot) => {
      if not snapshot.met_change() { @streak = none }
      @unconfirmed = Reading { listing, snapshot }
    }
    none => {
      @streak = Streak { listing, discarded: in_a_row + 1 }
      @debouncer.restart()
    }
  }
}
