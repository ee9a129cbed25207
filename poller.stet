// Polls the folder, and reads it each time that it has changed and gone quiet.

import system { FsError }
import tasks
import ./debounce { Debouncer, Interval, Scan }
import ./folder { ConfigFolder, Entry, FileState, Listing }
import ./snapshot { File, Snapshot, TooLarge, Unreadable }

pub data Timing {
  // How long the files have to stay unchanged before they're read.
  quiet_interval: Interval = 1s,
  // How long to sleep between two scans.
  poll_interval: Interval = 200ms,
}

// The most bytes that the config files may add up to.
pub type SizeLimit = Int where it > 0, "has to be more than zero"

// How many readings in a row are thrown away for a change that no scan sees. On some mounts every
// read seems to meet one, and the server has to be told.
const max_discarded = 2

// All progress is kept here and not in a call, so a canceled call loses none of it.
pub type Poller {
  pub readonly folder: Path,
  pub readonly size_limit: SizeLimit,
  pub readonly poll_interval: Interval,
  pub readonly debouncer: Debouncer,
  last_scan_ended: MonotonicTime? = none,
  unconfirmed: Reading? = none,
  reported: Report? = none,
  streak: Streak? = none,
}
  // A relative path would lead somewhere else each time that the server changed directory. An
  // invalid one leads nowhere.
  where not folder.is_valid() or folder.display().starts_with("/"), "the path has to be absolute"
  claim if @unconfirmed is some(reading) { accounts_for(reading.snapshot, reading.listing) }
  claim if @unconfirmed is some(reading) { reading.snapshot.bytes_held() <= @size_limit }
  claim every method {
    @folder == old @folder
      and @size_limit == old @size_limit
      and @poll_interval == old @poll_interval
      and @debouncer.quiet_interval == old @debouncer.quiet_interval
  }

// A snapshot, and what the scan just before it saw. It stands only if the next scan sees the same.
data Reading { listing: Listing, snapshot: Snapshot }

// Enough about the last snapshot to tell whether another would be news.
data Report { listing: Listing, unreadable: List<Unreadable> }

// A run of readings that all seemed to meet a change, though every scan saw this listing.
data Streak { listing: Listing, discarded: Int }

pub fn Poller.new(folder: Path, timing: Timing, size_limit: SizeLimit) -> Poller {
  claim result.unconfirmed is none and result.reported is none and result.streak is none

  Poller {
    folder,
    size_limit,
    poll_interval: timing.poll_interval,
    debouncer: Debouncer.new(timing.quiet_interval),
  }
}

// Waits for a snapshot that differs from the last one. Fails only if the call is canceled.
pub fn Poller.next(edit self) -> Snapshot fails NoAnswer {
  claim never uses files except [ConfigFolder]
  claim never uses ConfigFolder except [Poller.poll]
  claim if succeeds {
    last Poller.poll returned some(snapshot) and result == snapshot
  }

  claim if succeeds { result.bytes_held() <= @size_limit }

  // No snapshot is dropped, whether by polling again or by failing.
  claim before Poller.poll(_) { Poller.poll never returned some(_) }
  claim if fails { Poller.poll never returned some(_) }

  // Only a poll changes the progress that has been made.
  claim before Poller.poll(poller) {
    if Poller.poll called { was_left_by_last_poll(poller) } else { identical(poller, old self) }
  }

  claim if Poller.poll never failed {
    if Poller.poll called { was_left_by_last_poll(self) } else { identical(self, old self) }
  }

  @wait_until_due()
  loop {
    if @poll() is some(snapshot) { return snapshot }
    if @unconfirmed is none { sleep(@poll_interval) }
  }
}

// An earlier call may have scanned just now. But a scan that's due begins at once, since a server
// may cancel every call at its first wait.
pub fn Poller.wait_until_due(self) fails NoAnswer {
  if @unconfirmed is none and @last_scan_ended is some(ended) {
    time_left = @poll_interval - (Clock.monotonic() - ended)
    if time_left > 0s { sleep(time_left) }
  }
}

fn sleep(time: Duration) fails NoAnswer {
  if tasks.sleep(time) is not :woke { fail NoAnswer {} }
}

spec fn was_left_by_last_poll(poller: Poller) -> Bool {
  last Poller.poll(left) returned _ and identical(left, poller)
}

// Scans the folder once. That either settles the last poll's reading, or may lead to a new one.
fn Poller.poll(edit self) -> Snapshot? fails NoAnswer {
  claim before ConfigFolder.scan(scanned) { scanned == old @folder }
  claim before ConfigFolder.read(read_from, _, _) { read_from == old @folder }

  // Even a reading that's thrown away takes in no more than the limit.
  claim bytes_asked_for(ConfigFolder.read.calls) <= @size_limit

  // The debouncer sees every scan, and files are read only when it has just found the folder quiet.
  claim if succeeds {
    ConfigFolder.scan.calls.size == 1 and Debouncer.observe.calls.size == 1
  }

  claim before Debouncer.observe(debouncer, observed) {
    identical(debouncer, old @debouncer)
      and last ConfigFolder.scan returned :ok(seen)
      and observed.listing == seen
  }

  // The scan's times are the clock's, from before it began and after it ended. So the time that it
  // took is never counted as quiet.
  claim before Debouncer.observe(_, observed) {
    Clock.monotonic.calls.size == 2
      and Clock.monotonic.calls[0].result == observed.started
      and Clock.monotonic.calls[1].result == observed.ended
  }

  claim before ConfigFolder.scan(_) { Clock.monotonic.calls.size == 1 }

  claim before ConfigFolder.read(_, _, _) { last Debouncer.observe returned true }
  claim before read_all(_, listing, size_limit, _) {
    last ConfigFolder.scan returned :ok(seen) and listing == seen and size_limit == old @size_limit
  }

  // The first two readings in a row that meet a change start the wait again, and no others do.
  claim if ConfigFolder.read returned :failed(:changed | :missing)
      and still_counted(old @streak) < 2 {
    @unconfirmed is none
      and @debouncer.history.is_empty()
      and @discarded() == still_counted(old @streak) + 1
  } else if read_all called {
    @unconfirmed is some(reading)
      and @discarded() == if reading.snapshot.met_change() { still_counted(old @streak) } else { 0 }
  } else {
    @discarded() == still_counted(old @streak)
  }

  // The count is for the listing that the latest scan saw.
  claim if @streak is some(streak) {
    not saw_other_than(streak.listing)
      and (ConfigFolder.scan returned :ok(_) or @streak == old @streak)
  }

  // A reading that's kept is held until the next scan, and is thrown away if that sees a change.
  claim if @unconfirmed is some(reading) {
    (old @unconfirmed == reading
        or (last read_all returned some(read) and read == reading.snapshot))
      and every ConfigFolder.scan returned answer {
        if answer is :ok(seen) { reading.listing == seen }
      }
  }

  claim if succeeds and result is some(snapshot) {
    old @unconfirmed is some(reading)
      and reading.snapshot == snapshot
      and last ConfigFolder.scan returned :ok(seen)
      and reading.listing == seen
      and accounts_for(snapshot, seen)
  }

  // A reading that the scan confirms is given out, unless the last one that was given out had the
  // same listing and the same failures. Only a change can lose it, and a cancel doesn't.
  claim if old @unconfirmed is some(reading) and not saw_other_than(reading.listing) {
    if fails {
      @unconfirmed == reading
    } else {
      @unconfirmed is none
        and (result is none) == is_last_report(old @reported, reading.listing, reading.snapshot)
    }
  }

  claim if succeeds and result is some(snapshot) {
    last ConfigFolder.scan returned :ok(seen) and is_last_report(@reported, seen, snapshot)
  } else {
    @reported == old @reported
  }

  // The server is never left behind. If the folder is quiet, then it has been read just now, or
  // else this is the state that was last reported, and any failure in that will be tried again.
  claim if succeeds {
    Debouncer.observe returned false
      or read_all called
      or (@reported is some(report)
        and not saw_other_than(report.listing)
        and (report.unreadable.is_empty() or @debouncer.history.is_empty()))
  }

  claim if last read_all returned some(snapshot) {
    @unconfirmed is some(reading) and reading.snapshot == snapshot
  }

  // Files that were given out in full, or were too large, aren't read again until they change.
  claim before read_all(_, listing, _, _) {
    not (old @reported is some(report)
      and report.listing == listing
      and report.unreadable.is_empty())
  }

  // Nothing else holds up the wait, and the debouncer keeps what it has seen.
  claim if read_all returned none or (succeeds and confirms_failure(old @unconfirmed)) {
    @debouncer.history.is_empty()
  } else if Debouncer.observe called {
    last Debouncer.observe(debouncer, _) returned _ and identical(debouncer, @debouncer)
  } else {
    identical(@debouncer, old @debouncer)
  }

  latest = scan(@folder)
  @last_scan_ended = latest.ended
  is_quiet = @debouncer.observe(latest)
  if @unconfirmed is some(reading) and reading.listing != latest.listing { @unconfirmed = none }
  if @streak is some(streak) and streak.listing != latest.listing { @streak = none }

  // Nobody receives the result of a canceled call, so it mustn't give out a snapshot.
  if tasks.is_canceled() { fail NoAnswer {} }

  if @unconfirmed.take() is some(reading) { return @report(reading) }

  if is_quiet and not @has_read_in_full(latest.listing) {
    may_discard = @discarded() < max_discarded
    match read_all(@folder, latest.listing, @size_limit, may_discard) {
      some(snapshot) => {
        if not snapshot.met_change() { @streak = none }
        @unconfirmed = Reading { listing: latest.listing, snapshot }
      }
      none => {
        @streak = Streak { listing: latest.listing, discarded: @discarded() + 1 }
        @debouncer.restart()
      }
    }
  }

  none
}

fn Poller.discarded(self) -> Int { @streak?.discarded else 0 }

// Any change that a scan sees starts the count again.
spec fn still_counted(streak: Streak?) -> Int {
  if streak is some(earlier) and not saw_other_than(earlier.listing) {
    earlier.discarded
  } else {
    0
  }
}

spec fn saw_other_than(listing: Listing) -> Bool {
  any ConfigFolder.scan returned :ok(seen) { seen != listing }
}

spec fn is_last_report(reported: Report?, listing: Listing, snapshot: Snapshot) -> Bool {
  reported is some(report)
    and report.listing == listing
    and report.unreadable == snapshot.unreadable
}

spec fn confirms_failure(unconfirmed: Reading?) -> Bool {
  unconfirmed is some(reading)
    and not saw_other_than(reading.listing)
    and not reading.snapshot.unreadable.is_empty()
}

// A failure such as too many open files can pass without any change to the folder. So the read is
// tried again after each quiet interval, but the same failure is only reported once.
fn Poller.report(edit self, take reading: Reading) -> Snapshot? {
  Reading { listing, snapshot } = take reading
  if not snapshot.unreadable.is_empty() { @debouncer.restart() }
  report = Report { listing, unreadable: snapshot.unreadable }
  if @reported == report { return none }
  @reported = report
  snapshot
}

fn Poller.has_read_in_full(self, listing: Listing) -> Bool {
  @reported is some(report) and report.listing == listing and report.unreadable.is_empty()
}

fn scan(folder: Path) -> Scan fails NoAnswer {
  started = Clock.monotonic()
  :ok(listing) = ConfigFolder.scan(folder) else fail NoAnswer {}
  Scan { listing, started, ended: Clock.monotonic() }
}

// If a read shows that a file has changed since it was listed, this returns none if it may, and
// otherwise counts that file as unreadable.
fn read_all(folder: Path, listing: Listing, size_limit: SizeLimit, may_discard: Bool) -> Snapshot? {
  claim (result is none)
    == (may_discard and ConfigFolder.read returned :failed(:changed | :missing))
  claim if result is some(snapshot) { accounts_for(snapshot, listing) }
  claim bytes_asked_for(ConfigFolder.read.calls) <= size_limit
  claim if result is some(snapshot) { snapshot.bytes_held() <= size_limit }

  // A set is turned away unread if it's over the limit, and only then.
  claim if listing is :listed(listed) and total_size(listed) > size_limit {
    ConfigFolder.read never called
      and result is some(Snapshot { too_large: some(too_large), .. })
      and describes(too_large, listed, size_limit)
  } else {
    result?.too_large is none
  }

  // Each read asks for the very file that was listed under its name.
  claim before ConfigFolder.read(_, name, stamp) {
    listing is :listed(listed) and listed.has(Entry { name, state: :present(stamp) })
  }

  // A file's contents, or the reason why it has none, are what the folder gave for that name.
  claim if result is some(snapshot) {
    snapshot.files == files_read(ConfigFolder.read.calls)
      and every ConfigFolder.read(_, name, _) returned answer {
        if answer is :failed(reason) {
          snapshot.unreadable.has(Unreadable { file: name, reason: reported_as(reason) })
        }
      }
  }

  // A file that has no stamp is never accepted, since a change to it couldn't be seen.
  claim if result is some(snapshot) and snapshot.too_large is none and listing is :listed(listed) {
    every entry in listed {
      if entry.state is :unreadable(reason) {
        snapshot.unreadable.has(Unreadable { file: entry.name, reason })
      }
    }
  }

  // A file is called unreadable only if its lookup or its read failed, and for that reason.
  claim if result is some(snapshot) and listing is :listed(listed) {
    every failure in snapshot.unreadable {
      failure.file is some(name)
        and (listed.has(Entry { name, state: :unreadable(failure.reason) })
          or any ConfigFolder.read(_, asked, _) returned :failed(reason) {
            asked == name and failure.reason == reported_as(reason)
          })
    }
  }

  entries = match listing {
    :listed(entries) => entries
    :unreadable(reason) => return Snapshot { unreadable: [Unreadable { file: none, reason }] }
  }

  if check_size(entries, size_limit) is some(too_large) { return Snapshot { too_large } }

  var snapshot = Snapshot {}
  for at, Entry { name, state } in entries {
    invariant bytes_asked_for(ConfigFolder.read.calls) <= total_size(entries[..at])
    invariant snapshot.bytes_held() <= total_size(entries[..at])

    stamp = match state {
      :present(stamp) => stamp
      // Without a stamp, there would be no telling whether the file changed during the read.
      :unreadable(reason) => {
        snapshot.unreadable.push(Unreadable { file: name, reason })
        continue
      }
    }

    match ConfigFolder.read(folder, name, stamp) {
      :ok(contents) => snapshot.files.push(File { name, contents })
      :failed(:changed | :missing) => {
        if may_discard { return none }
        snapshot.unreadable.push(Unreadable { file: name, reason: :changed })
      }
      :failed(reason) => snapshot.unreadable.push(Unreadable { file: name, reason })
    }
  }

  snapshot
}

// A file that a scan lists, and that's missing only when it's read, seems to have changed.
spec fn reported_as(reason: FsError) -> FsError {
  if reason is :missing { :changed } else { reason }
}

fn check_size(entries: [Entry], limit: SizeLimit) -> TooLarge? {
  claim (result is none) == (total_size(entries) <= limit)
  claim if result is some(too_large) { describes(too_large, entries, limit) }

  total = entries.sum(entry => i128(entry.size()))
  if total <= limit { return none }
  largest =
    entries.max_by(entry => entry.size()) else panic("a set with no files is never too large")
  TooLarge { total, limit, largest: largest.name }
}

spec fn total_size(entries: [Entry]) -> Int { entries.sum(entry => entry.size()) }

spec fn describes(too_large: TooLarge, entries: [Entry], limit: Int) -> Bool {
  too_large.total == total_size(entries)
    and too_large.limit == limit
    and any at, largest in entries {
      largest.name == too_large.largest
        and every entry in entries { entry.size() <= largest.size() }
        and every earlier in entries[..at] { earlier.size() < largest.size() }
    }
}

spec fn bytes_asked_for(calls: [CallOf<ConfigFolder.read>]) -> Int {
  calls.sum(call => call.args.stamp.size)
}

spec fn files_read(calls: [CallOf<ConfigFolder.read>]) -> [File] {
  calls.flat_map(call => {
    if call.result is some(:ok(contents)) { [File { name: call.args.name, contents }] } else { [] }
  })
}

// No listed file is left out, unless the set is too large and they all are. If nothing is
// unreadable, the files are just those listed, in order.
spec fn accounts_for(snapshot: Snapshot, listing: Listing) -> Bool {
  if snapshot.too_large is not none {
    return snapshot.files.is_empty() and snapshot.unreadable.is_empty()
  }

  match listing {
    :unreadable(reason) => {
      snapshot.files.is_empty() and snapshot.unreadable == [Unreadable { file: none, reason }]
    }
    :listed(entries) => {
      snapshot.files.size + snapshot.unreadable.size == entries.size
        and every entry in entries { has_name(snapshot, entry.name) }
        and if snapshot.unreadable.is_empty() {
          snapshot.files.map(file => file.name) == entries.map(entry => entry.name)
        }
    }
  }
}

spec fn has_name(snapshot: Snapshot, name: Str) -> Bool {
  any file in snapshot.files { file.name == name }
    or any failure in snapshot.unreadable { failure.file == name }
}
