import ./folder { Entry }

type State = a | b

// A scan that ran between two times, given in milliseconds.
fn scan(state: State, started: Int, ended: Int) -> Scan {
  origin = MonotonicTime.distant_past()
  Scan {
    listing: :listed([Entry { name: state.name, state: :unreadable(:missing) }]),
    started: origin + 1ms * started,
    ended: origin + 1ms * ended,
  }
}

fn answers(scans: [Scan]) -> List<Bool> {
  var debouncer = Debouncer.new(100ms)
  scans.map(next => debouncer.observe(next))
}

test "even the first files have to stay the same for a whole interval" {
  expect answers([scan(:a, 500, 500), scan(:a, 599, 599), scan(:a, 600, 600), scan(:a, 601, 601)])
    == [false, false, true, true]
}

test "a change starts the wait again, even if it's undone" {
  expect answers([
    scan(:a, 0, 0),
    scan(:b, 90, 90),
    scan(:a, 100, 100),
    scan(:a, 199, 199),
    scan(:a, 200, 200),
  ]) == [false, false, false, false, true]
}

test "slow scans don't count as quiet time" {
  expect answers([scan(:a, 0, 80), scan(:a, 100, 179), scan(:a, 179, 400), scan(:a, 400, 401)])
    == [false, false, false, true]
}

test "a restart forgets the time that had passed" {
  var debouncer = Debouncer.new(100ms)
  _ = debouncer.observe(scan(:a, 0, 0))
  debouncer.restart()
  expect not debouncer.observe(scan(:a, 100, 100))
  expect debouncer.observe(scan(:a, 200, 200))
}
