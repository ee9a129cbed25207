import sim
import system { FakeDisk }

with Fs, Disk, FileInfo, FileControl = FakeDisk.new(), ConfigFolder = RealFolder {}

fn scan() -> Listing {
  :ok(listing) = ConfigFolder.scan("conf") else panic("nothing cancels the scan")
  listing
}

fn entries() -> List<Entry> {
  :listed(found) = scan() else panic("the folder exists")
  found
}

// A name that can't be looked up gets a stamp that no file has.
fn listed_stamp(name: Str) -> Stamp {
  if look_up("conf", name) is :present(stamp) { return stamp }
  time = FileTime.from_seconds(0)
  Stamp { size: 0, modified: time, changed: time, device: 0, inode: 0 }
}

fn read_listed(name: Str) -> ConfigFolder.read {
  ConfigFolder.read("conf", name, listed_stamp(name))
}

test "a scan lists just the config files, by name" {
  for name in ["b.conf", "a.conf", "a.conf~", ".a.conf.swp", ".#a.conf", "4913", "old/c.conf"] {
    Fs.write_file("conf/{name}", "")
  }

  expect entries().map(entry => entry.name) == ["a.conf", "b.conf"]
}

test "a read gives the file, and isn't taken for a change" {
  Fs.write_file("conf/a.conf", "one")
  before = scan()
  sim.sleep(1s)
  expect read_listed("a.conf") is :ok(contents) and contents == "one".bytes
  expect scan() == before
}

type Change =
  | grow
  | rewrite
  | rewrite_and_keep_time
  | replace
  | add
  | remove
  | rename
  | touch
  | chmod

test "every kind of change shows in the next scan, and in a read of the file that changed" {
  Fs.write_file("conf/a.conf", "one")
  before = scan()
  stamp = listed_stamp("a.conf")
  original = file_details.metadata("conf/a.conf", follow: true) else panic("it was just written")
  sim.sleep(1s)
  change = each(Change.all)
  match change {
    :grow => Fs.write_file("conf/a.conf", "one more")
    :rewrite => Fs.write_file("conf/a.conf", "two")
    :rewrite_and_keep_time => {
      Fs.write_file("conf/a.conf", "two")
      file_details.set_times("conf/a.conf", original.modified, original.accessed)
    }
    :replace => io.save("conf/a.conf", "two")
    :add => Fs.write_file("conf/b.conf", "")
    :remove => io.remove("conf/a.conf")
    :rename => io.rename("conf/a.conf", "conf/b.conf")
    :touch => file_details.set_times("conf/a.conf", FileTime.from_seconds(1), original.accessed)
    :chmod => file_details.chmod("conf/a.conf", 0o600)
  }

  expect scan() != before
  expect ConfigFolder.read("conf", "a.conf", stamp) == match change {
    :add => :ok(copy "one".bytes)
    :remove | :rename => :failed(:missing)
    else => :failed(:changed)
  }
}

test "a link that's swapped to a file of the same size and times is a change" {
  // These get the same times, which `write_file` wouldn't give them.
  Fs.files["conf/v1"] = copy "one".bytes
  Fs.files["conf/v2"] = copy "two".bytes
  file_details.make_symlink("v1", "conf/a.conf")
  [Entry { state: :present(before), .. }] = entries() else panic("the link leads to v1")
  io.remove("conf/a.conf")
  file_details.make_symlink("v2", "conf/a.conf")
  [Entry { state: :present(after), .. }] = entries() else panic("the link leads to v2")
  expect after != before and Stamp { ..after, inode: before.inode } == before
}

test "the folder itself may be a link, and swapping that is a change" {
  Fs.files["v1/a.conf"] = copy "one".bytes
  Fs.files["v2/a.conf"] = copy "two".bytes
  file_details.make_symlink("v1", "conf")
  before = scan()
  io.remove("conf")
  file_details.make_symlink("v2", "conf")
  expect scan() != before
  expect read_listed("a.conf") is :ok(contents) and contents == "two".bytes
}

test "a link is followed inside the folder, and nowhere else" {
  Fs.write_file("conf/v1/a", "inside")
  Fs.write_file("secret", "outside")
  file_details.make_symlink("v1/a", "conf/a.conf")
  file_details.make_symlink("../secret", "conf/b.conf")
  file_details.make_symlink("nowhere", "conf/c.conf")
  file_details.make_symlink("../conf/v1/a", "conf/d.conf")
  expect entries().map(entry => entry.state) is [
    :present(Stamp { size: 6, .. }),
    :unreadable(:denied),
    :unreadable(:missing),
    :unreadable(:denied),
  ]
  expect read_listed("a.conf") is :ok(contents) and contents == "inside".bytes
  expect read_listed("b.conf") is :failed(:denied)
  expect read_listed("../secret") is :failed(:invalid)
}

test "a folder or a pipe with a config file's name can't be read" {
  io.make_folders("conf/a.conf")
  file_details.make_pipe("conf/b.conf", 0x1a4)
  expect read_listed("a.conf") is :failed(:is_folder)
  expect read_listed("b.conf") is :failed(:not_file)
}

test "a missing folder isn't taken for an empty one" { expect scan() == :unreadable(:missing) }

test "a folder that can't be listed says why" {
  Fs.write_file("conf/a.conf", "one")
  reason = each(FsError.all.filter(reason => reason is not :canceled))
  Fs.list.answer_next(:failed(reason))
  expect scan() == :unreadable(reason)
}

test "a canceled scan isn't taken for a change" {
  Fs.write_file("conf/a.conf", "one")
  expect tasks.limit_waits(0s, () => RealFolder {}.scan("conf")) is :canceled
}

test "a cancel isn't taken for a file that can't be read" {
  Fs.write_file("conf/a.conf", "one")
  stamp = listed_stamp("a.conf")
  expect tasks.limit_waits(0s, () => RealFolder {}.read("conf", "a.conf", stamp)) is :ok(_)
  expect tasks.limit_waits(0s, () => look_up("conf", "a.conf")) is :present(_)
}

test "a file that shrinks or is removed as it's read shows as a change" {
  Fs.write_file("conf/a.conf", "one")
  Disk.read_at.answer_next(:ok(0))
  expect read_listed("a.conf") is :failed(:changed)
  io.remove("conf/a.conf")
  expect read_listed("a.conf") is :failed(:missing)
}

test "a file that has grown since the scan is read only as far as its listed size" {
  Fs.write_file("conf/a.conf", "one")
  stamp = listed_stamp("a.conf")
  Fs.write_file("conf/a.conf", "x".repeat(10_000))
  expect ConfigFolder.read("conf", "a.conf", stamp) is :failed(:changed)
  expect Disk.read_at.calls.map(call => call.result) == [:ok(3)]
}
