import io
import sim
import system { FakeDisk, FsError }
import tasks
import ./syntax { Place, Setting }

with Fs, Disk, FileInfo, FileControl = FakeDisk.new()

// What a config holds.

test "a config has every section and setting of the folder, each with its file and line" {
  Fs.write_file("conf/c.conf", "# Pools\n\n[pool web]\n")
  Fs.write_file("conf/b.conf", "")
  Fs.write_file("conf/a.conf", "[route shop]\n\npool = web\n[tier gold]")
  Fs.write_file("conf/a.conf.bak", "[route old]")
  var watcher = watch()
  :applied(config) = watcher.next() else panic("the files are valid")
  expect config.sections == [
    Section {
      kind: "route",
      name: "shop",
      place: Place { file: "a.conf", line: 1 },
      settings: [Setting { key: "pool", value: "web", place: Place { file: "a.conf", line: 3 } }],
    },
    Section { kind: "tier", name: "gold", place: Place { file: "a.conf", line: 4 } },
    Section { kind: "pool", name: "web", place: Place { file: "c.conf", line: 3 } },
  ]
}

test "one empty file is an empty config" {
  var watcher = watch_good_files()
  io.remove("conf/routes.conf")
  Fs.write_file("conf/pools.conf", "")
  expect watcher.next() == :applied(Config { version: 2, sections: [] })
}

// Edits, and the versions that they get.

test "a rename across two files is applied as one change" {
  var watcher = watch_good_files()
  save_route("api")
  expect await_for(edit watcher, 500ms) == "nothing"
  save_pool("api")
  expect await_for(edit watcher, 1m) == "v2: api shop"
  expect await_for(edit watcher, 1m) == "nothing"
}

test "a rename that stops halfway is rejected, and the last good config stays in force" {
  var watcher = watch_good_files()
  save_pool("api")
  expect await_for(edit watcher, 1m) == `routes.conf:2: pool "web" isn't defined`
  expect summary_in_force(watcher) == "v1: web shop"
  expect await_for(edit watcher, 1m) == "nothing"

  save_route("api")
  expect await_for(edit watcher, 1m) == "v2: api shop"
  expect summary_in_force(watcher) == "v2: api shop"
}

test "going back to the old files gives a new version" {
  var watcher = watch_good_files()
  io.remove("conf/pools.conf")
  expect await_for(edit watcher, 1m) == `routes.conf:2: pool "web" isn't defined`
  save_pool("web")
  expect await_for(edit watcher, 1m) == "v2: web shop"
}

test "a server that was busy gets the newest files, and not those in between" {
  var watcher = watch_good_files()
  for pool in ["second", "third"] {
    sim.sleep(10s)
    save_pool(pool)
    save_route(pool)
  }

  expect await_for(edit watcher, 1m) == "v2: third shop"
}

test "an editor's swap file doesn't hold up a change" {
  var watcher = watch_good_files()
  Fs.write_file("conf/tiers.conf", "[tier gold]")
  updates = [1, 2, 3, 4].map(n => {
    Fs.write_file("conf/.routes.conf.swp", "x".repeat(n))
    await_for(edit watcher, 400ms)
  })

  expect updates.filter(update => update != "nothing") == ["v2: web shop gold"]
}

test "whatever fails, only whole configs are applied, in order, and the last one arrives" {
  var watcher = watch_good_files()
  (during, _) = simulate(
    () => tasks.all(
      () => [1, 2, 3].map(_ => await_for(edit watcher, 2s)),
      () => for pool in ["second", "third"] {
        save_route(pool)
        sim.sleep(300ms)
        save_pool(pool)
        sim.sleep(1100ms)
      },
    )
  )
  updates = during + [1, 2, 3].map(_ => await_for(edit watcher, 2s))

  expect updates.filter(update => update.starts_with("v")) is ["v2: third shop"]
    | ["v2: second shop", "v3: third shop"]
  expect watcher.current()?.sections[0].name == "third"
}

// Folders and files that can't be read.

test "a watcher can start before its folder is ready" {
  var watcher = watch()
  expect await_for(edit watcher, 1m) == "the folder can't be read: no such file or folder"
  io.make_folders("conf")
  expect await_for(edit watcher, 1m) == "the folder has no .conf files"
  expect watcher.current() is none
  save_pool("web")
  expect await_for(edit watcher, 1m) == "v1: web"
}

test "only a relative path needs the working directory" {
  save_pool("web")
  Disk.real_path.answer_next(:failed(:missing))
  var watcher = Watcher.new("/here/conf", [], test_timing)
  expect watch() fails NoWorkingDirectory { reason: :missing }
  expect await_for(edit watcher, 1m) == "v1: web"
}

test "a path that no folder can have is an ordinary rejection" {
  var watcher = Watcher.new(each("\0", "/here/conf\0"), [], test_timing)
  expect await_for(edit watcher, 1m) == "the folder can't be read: {FsError.invalid}"
}

test "a file that can't be read keeps the others from being applied" {
  var watcher = watch_good_files()
  Fs.denied = ["conf/routes.conf"]
  expect await_for(edit watcher, 1m) == "routes.conf can't be read: access is denied"
  Fs.denied = []
  expect await_for(edit watcher, 1m) == "v2: web shop"
}

// The size limit.

test "a set of exactly the limit is applied, and one byte more is rejected" {
  save_pool("web")
  save_route("web")
  var watcher = watch_up_to(35)
  expect await_for(edit watcher, 1m) == "v1: web shop"

  Fs.write_file("conf/routes.conf", "[route shop]\npool = web\n\n")
  expect await_for(edit watcher, 1m) == too_large(36, 35, "routes.conf")
  expect summary_in_force(watcher) == "v1: web shop"
  expect await_for(edit watcher, 1m) == "nothing"

  save_route("web")
  expect await_for(edit watcher, 1m) == "v2: web shop"
}

test "a tie for the largest goes to the first name, and only config files count" {
  Fs.write_file("conf/a.conf", "[pool web]\n")
  Fs.write_file("conf/b.conf", "[pool api]\n")
  var watcher = watch_up_to(21)
  expect await_for(edit watcher, 1m) == too_large(22, 21, "a.conf")
  expect watcher.current() is none

  io.remove("conf/a.conf")
  for name in ["dump.sql", ".old.conf"] { Fs.write_file("conf/{name}", "x".repeat(1000)) }
  expect await_for(edit watcher, 1m) == "v1: api"
}
