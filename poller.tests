import file_details
import io
import sim
import system { FakeDisk, FsError }
import ./folder { FakeFolder, RealFolder }
import ./snapshot { TooLarge }

with ConfigFolder = FakeFolder {}, Fs, Disk, FileInfo, FileControl = FakeDisk.new()

// Starts on a folder of two files.
fn start(size_limit: SizeLimit = 1000) -> Poller {
  sim.set_max_delay(0s)
  ConfigFolder.save("a.conf", "a1")
  ConfigFolder.save("b.conf", "b1")
  Poller.new("/here/conf", Timing { quiet_interval: 1s, poll_interval: 100ms }, size_limit)
}

fn Snapshot.texts(self) -> List<Text> { @files.map(file => file.contents.utf8_lossy()) }

fn Snapshot.reasons(self) -> List<FsError> { @unreadable.map(failure => failure.reason) }

// Returns the next snapshot, and how long it took to come.
fn Poller.timed_next(edit self) -> (Snapshot, Duration) {
  started = Clock.monotonic()
  snapshot = @next()
  (snapshot, Clock.monotonic() - started)
}

fn Poller.is_silent_for(edit self, time: Duration) -> Bool {
  _ = tasks.limit_waits(time, () => @next()) catch NoAnswer {} { return true }
  false
}

test "the first snapshot comes after one quiet interval" {
  var poller = start()
  (snapshot, waited) = poller.timed_next()
  expect snapshot.texts() == ["a1", "b1"] and waited == 1s
}

test "a folder that hasn't changed isn't read again" {
  var poller = start()
  _ = poller.next()
  expect poller.is_silent_for(1m)
  expect ConfigFolder.reads.size == 2
}

test "the folder is scanned once in each poll interval" {
  var poller = start()
  expect poller.is_silent_for(950ms)
  expect ConfigFolder.scan.calls.size == 10
}

test "a server that cancels many calls doesn't make it scan more often" {
  var poller = start()
  for _ in 0..95 { expect poller.is_silent_for(10ms) }
  expect ConfigFolder.scan.calls.size == 10
}

type Millis = Int where 1 <= it <= 1500
type Step = await_for(Millis) | work_for(Millis) | save | toggle_read_error
type Steps = List<Step> where it.size <= 30

test "however the server calls, scans come a poll interval apart" (steps: Steps) {
  var poller = start()
  for step in steps {
    match step {
      :await_for(time) => {
        _ = poller.is_silent_for(1ms * time)

        // A scan that's due is never put off.
        expect ConfigFolder.scans.last() is some(last) and Clock.monotonic() - last <= 100ms
      }
      :work_for(time) => sim.sleep(1ms * time)
      :save => ConfigFolder.save("a.conf", "a2")
      :toggle_read_error => {
        ConfigFolder.read_error = if ConfigFolder.read_error is none { :too_many } else { none }
      }
    }
  }

  var too_soon = List<MonotonicTime>()
  for at, time in ConfigFolder.scans {
    if at > 0 and time - ConfigFolder.scans[at - 1] < 100ms { too_soon.push(time) }
  }

  // Only the scan that confirms a reading of the two files comes any sooner.
  expect too_soon == ConfigFolder.reads.chunks(2).map(reads => reads[0])
}

test "by default, it polls every 200ms and waits for a second of quiet" {
  expect Timing {} == Timing { quiet_interval: 1s, poll_interval: 200ms }
}

test "nothing is read until a burst of saves is over" {
  var poller = start()
  for n in 2..=9 {
    ConfigFolder.save("a.conf", "a{n}")
    expect poller.is_silent_for(950ms)
  }

  expect ConfigFolder.reads.is_empty()
  expect poller.next().texts() == ["a9", "b1"]
}

test "a save during the read starts the wait again" {
  var poller = start()

  // This is the file that's being read, one that's still to be read, or a new one. The read itself
  // sees the first two, so their wait begins with the next poll.
  (name, expected, time) =
    each(("a.conf", "new b1", 2100ms), ("b.conf", "a1 new", 2100ms), ("c.conf", "a1 b1 new", 2s))

  ConfigFolder.save_during_read = (name, "new")
  (snapshot, waited) = poller.timed_next()
  expect snapshot.texts().join(" ") == expected and waited == time
}

test "a change that only the read saw starts the wait again too" {
  var poller = start()
  ConfigFolder.read.answer_next(:failed(each(:changed, :missing)))
  (snapshot, waited) = poller.timed_next()
  expect snapshot.texts() == ["a1", "b1"] and waited == 2100ms
}

test "a save during the third read isn't reported, and starts the count again" {
  var poller = start()
  ConfigFolder.read_error = :changed
  expect poller.is_silent_for(3150ms)

  // The third reading is at 3.2s, and the next three are at 4.2s, 5.3s and 6.4s.
  ConfigFolder.save_during_read = ("a.conf", "a2")
  (snapshot, waited) = poller.timed_next()
  expect snapshot.reasons() == [:changed, :changed] and waited == 3250ms
}

// The link leads to the blue release during every scan, and to the green one just after one of
// them.
type RolledBack { link: Path, after_scan: Int, scans: Int = 0 }

RolledBack is ConfigFolder {
  forward read

  fn scan(edit self, folder: Path) -> ConfigFolder.scan {
    point(@link, "blue")
    answer = ConfigFolder.scan(folder)
    @scans += 1
    if @scans == @after_scan { point(@link, "green") }
    answer
  }
}

fn point(link: Path, release: Path) {
  {
    file_details.make_symlink(release, "next")
    io.rename("next", link)
  } catch e {
    panic("{e}")
  }
}

test "a release that's rolled back during the read isn't taken for the one in place" {
  sim.set_max_delay(0s)
  for release in ["blue", "green"] {
    Fs.write_file("{release}/a.conf", release)
    Fs.write_file("conf/{release}", release)
  }

  Fs.write_file("conf/b.conf", "b1")

  // The link is the folder, or one of its files. The second scan is the one that finds it quiet.
  (folder, link): (Path, Path) = each(("/here/current", "current"), ("/here/conf", "conf/a.conf"))
  var poller = Poller.new(folder, Timing { quiet_interval: 1s, poll_interval: 1s }, 1000)
  (snapshot, waited) = with ConfigFolder = RealFolder {} {
    with ConfigFolder = RolledBack { link, after_scan: 2 } { poller.timed_next() }
  }

  expect snapshot.texts()[0] == "blue" and waited == 3s
}

test "a failed read is reported once, and tried again until it works" {
  var poller = start()
  ConfigFolder.read_error = :too_many
  expect poller.next().reasons() == [:too_many, :too_many]
  expect poller.is_silent_for(5s)
  expect ConfigFolder.reads.size == 2 * 5

  ConfigFolder.read_error = none
  expect poller.next().texts() == ["a1", "b1"]
}

test "a different failure of the same files is reported too, and so is a return to the first" {
  var poller = start()
  for reason in [FsError.too_many, :denied, :too_many] {
    ConfigFolder.read_error = reason
    expect tasks.limit_waits(2s, () => poller.next()).reasons() == [reason, reason]
    expect poller.is_silent_for(5s)
  }
}

test "the same failure is reported again after an edit" {
  var poller = start()
  ConfigFolder.read_error = :denied
  _ = poller.next()
  ConfigFolder.save("a.conf", "a2")
  expect tasks.limit_waits(2s, () => poller.next()).reasons() == [:denied, :denied]
}

test "every file is in the snapshot as it is, whatever it holds" {
  var poller = start()
  text = each("", "\n", " a ", "# a", "b1")
  ConfigFolder.save("a.conf", text)
  expect poller.next().files.map(file => (copy file.name, file.contents.utf8_lossy()))
    == [("a.conf", text), ("b.conf", "b1")]
}

test "a set that's too large is reported when it's quiet, once for each change, and isn't read" {
  var poller = start(size_limit: 3)
  for _ in 0..2 {
    (snapshot, waited) = poller.timed_next()
    expect snapshot == Snapshot { too_large: TooLarge { total: 4, limit: 3, largest: "a.conf" } }
    expect waited >= 1s and poller.is_silent_for(1m)
    ConfigFolder.save("b.conf", "b2")
  }

  expect ConfigFolder.reads.is_empty()
}

test "a folder that goes missing is reported, and is read again when it's back" {
  var poller = start()
  _ = poller.next()
  ConfigFolder.exists = false
  expect poller.next().unreadable == [Unreadable { file: none, reason: :missing }]
  expect poller.is_silent_for(5s)

  ConfigFolder.exists = true
  expect poller.next().texts() == ["a1", "b1"]
}

test "calls that are each canceled early still add up to a quiet interval" {
  var poller = start()
  for _ in 0..33 { expect poller.is_silent_for(30ms) }
  sim.sleep(10ms)
  expect poller.timed_next().1 == 0s
}

// Each scan takes its time, so that a save or a cancel can land on either side of it.
type SlowFolder { delay: Duration }

SlowFolder is ConfigFolder {
  forward read

  fn scan(self, folder: Path) -> ConfigFolder.scan {
    _ = tasks.sleep(@delay)
    answer = ConfigFolder.scan(folder)
    _ = tasks.sleep(@delay)
    answer
  }
}

test "the time that the scans take isn't counted as quiet" {
  var poller = start()
  started = Clock.monotonic()

  // A scan takes 600ms, and they begin 700ms apart. The first ends at 600ms, so the first to begin
  // a full second after that is the fourth, which ends at 2700ms.
  _ = with ConfigFolder = SlowFolder { delay: 300ms } { poller.next() }
  expect ConfigFolder.reads.map(time => time - started) == [2700ms, 2700ms]
}

// Cancels the scan that follows the reads. That begins at 1400ms, and has its answer at 1500ms.
fn start_and_cancel_after_reading() -> Poller {
  var poller = start()
  with ConfigFolder = SlowFolder { delay: 100ms } {
    expect poller.is_silent_for(each(1450ms, 1550ms))
  }

  expect ConfigFolder.reads.size == 2
  poller
}

test "what a canceled call had read comes from the next call, with no second read" {
  var poller = start_and_cancel_after_reading()
  expect poller.next().texts() == ["a1", "b1"] and ConfigFolder.reads.size == 2
}

test "what a canceled call had read is thrown away if the files have changed since" {
  var poller = start_and_cancel_after_reading()
  ConfigFolder.save("a.conf", "a2")
  (snapshot, waited) = poller.timed_next()
  expect snapshot.texts() == ["a2", "b1"] and waited == 1s
}

type Tenths = Int where 0 <= it <= 25
data Save { pause: Tenths, is_first_file: Bool }
type Saves = List<Save> where it.size <= 8

// What the files held, from one save until the next.
data Period { texts: List<Text>, from: MonotonicTime }

fn edit_files(saves: Saves) -> List<Period> {
  var periods: List<Period> = [Period { texts: ["a1", "b1"], from: Clock.monotonic() }]
  for number, save in saves {
    sim.sleep(100ms * save.pause)
    ConfigFolder.save(if save.is_first_file { "a.conf" } else { "b.conf" }, "save {number}")
    texts = ConfigFolder.files.map((_, file) => copy file.text)
    periods.push(Period { texts, from: Clock.monotonic() })
  }

  periods
}

// Cancels each call that takes longer than `patience`, and calls again.
fn collect_snapshots(take poller: Poller, patience: Duration) -> List<(List<Text>, MonotonicTime)> {
  var snapshots = List<(List<Text>, MonotonicTime)>()
  end = Clock.monotonic() + 30s
  while Clock.monotonic() < end {
    snapshot = tasks.limit_waits(patience, () => poller.next()) catch NoAnswer {} { continue }
    snapshots.push((snapshot.texts(), Clock.monotonic()))
  }

  snapshots
}

test "whenever the saves come, each snapshot is a newer state that lasted a quiet interval" (
  saves: Saves,
) {
  poller = start()
  folder = SlowFolder { delay: each(0s, 70ms) }
  patience = each(730ms, 30s)
  (snapshots, periods) = tasks.all(
    () => with ConfigFolder = folder { collect_snapshots(poller, patience) },
    () => edit_files(saves),
  )

  var newest = -1
  for (texts, arrived) in snapshots {
    at = periods.find_where(period => period.texts == texts) else panic("{texts} is a mixture")
    expect at > newest and arrived - periods[at].from >= 1s
    if periods.get(at + 1) is some(following) {
      expect following.from - periods[at].from >= 1s

      // Only a save after the last look at the folder can have been missed.
      expect following.from >= arrived - folder.delay
    }

    newest = at
  }

  expect newest == periods.size - 1
}

type Answer = works | changed | missing | denied
type Event = nothing | save | file_comes_and_goes

// Something that happens in the folder, and then what the next few readings find in each file.
data Round { event: Event, a: Answer, b: Answer, readings: Readings }
type Readings = Int where 1 <= it <= 4
type Rounds = List<Round> where it.size <= 8

// Polls until the files have been read once, and returns the failures, if the server is told of
// that reading. It gives up if none has begun after a quiet interval and a few polls.
fn Poller.await_reading(edit self) -> List<Unreadable>? {
  reads = ConfigFolder.reads.size
  deadline = Clock.monotonic() + 1300ms
  while ConfigFolder.reads.size == reads and Clock.monotonic() < deadline {
    snapshot = tasks.limit_waits(130ms, () => @next()) catch NoAnswer {} { continue }
    return snapshot.unreadable
  }

  none
}

test "however the reads fail, the server hears by the third, and once" (rounds: Rounds) {
  var poller = start(), in_a_row = 0, heard: List<Unreadable>? = none
  for round in rounds {
    match round.event {
      :nothing => {}
      :save => {
        ConfigFolder.save("a.conf", "a2")
        (in_a_row, heard) = (0, none)
      }
      :file_comes_and_goes => {
        ConfigFolder.save("c.conf", "c1")
        expect poller.is_silent_for(250ms)
        _ = ConfigFolder.files.swap_remove("c.conf")
        in_a_row = 0
      }
    }

    ConfigFolder.file_errors = Map()
    var failures = List<Unreadable>()
    for (file, answer) in [("a.conf", round.a), ("b.conf", round.b)] {
      reason = FsError.from_name(answer.name) else continue
      ConfigFolder.file_errors[file] = reason

      // A file that's listed but can't be found seems to have changed.
      failures.push(Unreadable { file, reason: if reason is :missing { :changed } else { reason } })
    }

    for _ in 0..round.readings {
      in_a_row = if failures.any(failure => failure.reason is :changed) { in_a_row + 1 } else { 0 }
      has_all_files = heard is some([])
      if has_all_files or heard == failures or in_a_row is 1 | 2 {
        expect poller.await_reading() is none
      } else {
        expect poller.await_reading() == failures
        heard = failures
      }
    }
  }
}
