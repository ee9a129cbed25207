// Polls the folder, and reads it each time that it has changed and gone quiet.

import tasks
import ./debounce { Debouncer, Interval, Scan }
import ./folder { ConfigFolder, Entry, FileState, Listing }
import ./snapshot { File, Snapshot, Unreadable }

pub data Timing {
  // How long the files have to stay unchanged before they're read.
  quiet_interval: Interval = 1s,
  // How long to sleep between two scans.
  poll_interval: Interval = 200ms,
}

// All progress is kept here and not in a call, so a canceled call loses none of it.
pub type Poller {
  pub readonly folder: Path,
  poll_interval: Interval,
  debouncer: Debouncer,
  reported: Report? = none,
}

// Enough about the last snapshot to tell whether another would be news.
data Report { listing: Listing, unreadable: List<Unreadable> }

pub fn Poller.new(folder: Path, timing: Timing) -> Poller {
  Poller {
    folder,
    poll_interval: timing.poll_interval,
    debouncer: Debouncer.new(timing.quiet_interval),
  }
}

// Waits for a snapshot that differs from the last one. Fails only if the call is canceled.
pub fn Poller.next(edit self) -> Snapshot fails NoAnswer {
  claim never uses ConfigFolder except [Poller.poll]
  claim if succeeds {
    last Poller.poll returned some(snapshot) and result == snapshot
  }

  loop {
    if @poll() is some(snapshot) { return snapshot }
    if tasks.sleep(@poll_interval) is not :woke { fail NoAnswer {} }
  }
}

fn Poller.poll(edit self) -> Snapshot? fails NoAnswer {
  claim @folder == old @folder
  claim before ConfigFolder.scan(scanned) { scanned == old @folder }
  claim before ConfigFolder.read(read_from, _) { read_from == old @folder }

  // Files are read only when the latest scan has found the folder quiet.
  claim before ConfigFolder.read(_, _) { last Debouncer.observe returned true }
  claim before Debouncer.observe(_, observed) { last scan returned latest and observed == latest }

  // A snapshot is kept only if a scan followed the reads, and neither it nor they saw a change.
  claim if succeeds and result is not none {
    after ConfigFolder.read returned _ { ConfigFolder.scan called }
  }

  claim if succeeds and result is not none {
    every ConfigFolder.scan returned first {
      every ConfigFolder.scan returned second { first == second }
    }
  }

  claim if succeeds and result is not none {
    ConfigFolder.read never returned :failed(:changed | :missing)
  }

  // Otherwise the wait starts again.
  claim if read_if_unchanged returned none { @debouncer.history.is_empty() }

  latest = scan(@folder)
  if not @debouncer.observe(latest) or @has_read_in_full(latest.listing) { return none }

  snapshot = read_if_unchanged(@folder, latest.listing) else {
    @debouncer.restart()
    return none
  }

  // Nobody receives the result of a canceled call, so it mustn't be recorded as reported.
  if tasks.is_canceled() { fail NoAnswer {} }

  // A failure such as too many open files can pass without any change to the folder. So the read is
  // tried again after each quiet interval, but the same failure is only reported once.
  if not snapshot.unreadable.is_empty() { @debouncer.restart() }
  report = Report { listing: latest.listing, unreadable: snapshot.unreadable }
  if @reported == report { return none }
  @reported = report
  snapshot
}

fn Poller.has_read_in_full(self, listing: Listing) -> Bool {
  @reported is some(report) and report.listing == listing and report.unreadable.is_empty()
}

fn scan(folder: Path) -> Scan fails NoAnswer {
  started = Clock.monotonic()
  :ok(listing) = ConfigFolder.scan(folder) else fail NoAnswer {}
  Scan { listing, started, ended: Clock.monotonic() }
}

fn read_if_unchanged(folder: Path, listing: Listing) -> Snapshot? fails NoAnswer {
  snapshot = try read_all(folder, listing)
  if scan(folder).listing == listing { snapshot } else { none }
}

// Returns none if a read shows that a file has changed since it was listed.
fn read_all(folder: Path, listing: Listing) -> Snapshot? fails NoAnswer {
  entries = match listing {
    :listed(entries) => entries
    :unreadable(reason) => return Snapshot { unreadable: [Unreadable { file: none, reason }] }
  }

  var snapshot = Snapshot {}
  for Entry { name, state } in entries {
    // Without a stamp, there would be no telling whether the file changed during the read.
    if state is :unreadable(reason) {
      snapshot.unreadable.push(Unreadable { file: name, reason })
      continue
    }

    match ConfigFolder.read(folder, name) {
      :ok(contents) => snapshot.files.push(File { name, contents })
      :failed(:changed | :missing) => return none
      :failed(reason) => snapshot.unreadable.push(Unreadable { file: name, reason })
      :timed_out | :canceled | :malformed => fail NoAnswer {}
    }
  }

  snapshot
}
