// Watchers on a disk in memory, which several files of tests share.

import system { FakeDisk }
import tasks
import ./declarations { router_rules }

with Fs, Disk, FileInfo, FileControl = FakeDisk.new()

pub const test_timing = Timing { quiet_interval: 1s, poll_interval: 100ms }

pub fn watch() -> Watcher { Watcher.new("conf", router_rules, test_timing) }

pub fn watch_up_to(size_limit: SizeLimit) -> Watcher {
  Watcher.with_size_limit("conf", router_rules, test_timing, size_limit)
}

pub fn too_large(total: Int, limit: Int, largest: Str) -> Text {
  "the files add up to {total} bytes, over the limit of {limit}, and the largest is {largest}"
}

pub fn save_route(pool: Str) {
  Fs.write_file("conf/routes.conf", "[route shop]\npool = {pool}\n")
}

pub fn save_pool(pool: Str) { Fs.write_file("conf/pools.conf", "[pool {pool}]\n") }

pub fn summary(config: Config) -> Text {
  "v{config.version}: {config.sections.map(section => section.name).join(" ")}"
}

pub fn summary_in_force(watcher: Watcher) -> Text? {
  watcher.current().map(config => summary(config))
}

// Describes the next update, or says "nothing" if none comes in time.
pub fn await_for(edit watcher: Watcher, time: Duration) -> Text {
  match tasks.limit_waits(time, () => watcher.next()) catch NoAnswer {} { return "nothing" } {
    :applied(config) => summary(config)
    :rejected(problems) => problems.map(problem => "{problem}").join("; ")
  }
}

// Expects one rejection, which leaves the config in force.
pub fn expect_problems(edit watcher: Watcher, problems: [Text]) {
  before = watcher.current()
  expect await_for(edit watcher, 1m) == problems.join("; ")
  expect watcher.current() == before
  expect await_for(edit watcher, 1m) == "nothing"
}

// Returns a watcher that has applied its first config.
pub fn watch_good_files() -> Watcher {
  save_pool("web")
  save_route("web")
  var watcher = watch()
  expect watcher.current() is none
  expect await_for(edit watcher, 1m) == "v1: web shop"
  watcher
}
