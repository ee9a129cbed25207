import sim
import ./folder { FakeFolder }

with ConfigFolder = FakeFolder {}

// Starts on a folder of two files.
fn start() -> Poller {
  sim.set_max_delay(0s)
  ConfigFolder.save("a.conf", "a1")
  ConfigFolder.save("b.conf", "b1")
  Poller.new("conf", Timing { quiet_interval: 1s, poll_interval: 100ms })
}

fn Snapshot.texts(self) -> List<Text> { @files.map(file => file.contents.utf8_lossy()) }

// Returns the next snapshot, and how long it took to come.
fn Poller.timed_next(edit self) -> (Snapshot, Duration) {
  started = Clock.monotonic()
  snapshot = @next()
  (snapshot, Clock.monotonic() - started)
}

fn Poller.is_silent_for(edit self, time: Duration) -> Bool {
  _ = tasks.limit_waits(time, () => @next()) catch NoAnswer {} { return true }
  false
}

test "the first snapshot comes after one quiet interval" {
  var poller = start()
  (snapshot, waited) = poller.timed_next()
  expect snapshot.texts() == ["a1", "b1"] and waited == 1s
}

test "a folder that hasn't changed isn't read again" {
  var poller = start()
  _ = poller.next()
  expect poller.is_silent_for(1m)
  expect ConfigFolder.reads.size == 2
}

test "nothing is read until a burst of saves is over" {
  var poller = start()
  for n in 2..=9 {
    ConfigFolder.save("a.conf", "a{n}")
    expect poller.is_silent_for(950ms)
  }

  expect ConfigFolder.reads.is_empty()
  expect poller.next().texts() == ["a9", "b1"]
}

test "a save during the read starts the wait again" {
  var poller = start()

  // This is the file that's being read, one that's still to be read, or a new one.
  (name, expected) = each(("a.conf", "new b1"), ("b.conf", "a1 new"), ("c.conf", "a1 b1 new"))
  ConfigFolder.save_during_read = (name, "new")
  (snapshot, waited) = poller.timed_next()
  expect snapshot.texts().join(" ") == expected and waited == 2100ms
}

test "a change that only the read saw starts the wait again too" {
  var poller = start()
  ConfigFolder.read.answer_next(:failed(each(:changed, :missing)))
  (snapshot, waited) = poller.timed_next()
  expect snapshot.texts() == ["a1", "b1"] and waited == 2100ms
}

test "a failed read is reported once, and tried again until it works" {
  var poller = start()
  ConfigFolder.read_error = :too_many
  expect poller.next().unreadable.map(failure => failure.reason) == [:too_many, :too_many]
  expect poller.is_silent_for(5s)
  expect ConfigFolder.reads.size == 2 * 5

  ConfigFolder.read_error = none
  expect poller.next().texts() == ["a1", "b1"]
}

test "a file that can't be looked up isn't read" {
  var poller = start()
  listing: Listing = :listed([Entry { name: "a.conf", state: :unreadable(:denied) }])
  expect read_all(poller.folder, listing)
    == Snapshot { unreadable: [Unreadable { file: "a.conf", reason: :denied }] }
  expect ConfigFolder.reads.is_empty()
}

test "a folder that goes missing is reported, and is read again when it's back" {
  var poller = start()
  _ = poller.next()
  ConfigFolder.exists = false
  expect poller.next().unreadable == [Unreadable { file: none, reason: :missing }]
  expect poller.is_silent_for(5s)

  ConfigFolder.exists = true
  expect poller.next().texts() == ["a1", "b1"]
}

test "calls that are each canceled early still add up to a quiet interval" {
  var poller = start()
  for _ in 0..33 { expect poller.is_silent_for(30ms) }
  sim.sleep(10ms)
  expect poller.timed_next().1 == 0s
}

test "a snapshot whose read was canceled comes from the next call" {
  var poller = start()
  ConfigFolder.read.answer_next(:canceled)
  expect poller.next() fails NoAnswer {}
  expect poller.next().texts() == ["a1", "b1"]
}
