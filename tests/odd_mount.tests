// Tries a watcher on a mount where every read of one file seems to meet a change.

import file_details
import sim
import system { FakeDisk }
import unix { FileInfo, Metadata }
import ../hotconfig { await_for, save_pool, save_route, watch }

with Fs, Disk, FileInfo, FileControl = FakeDisk.new()

// A mount on which one file has another inode when it's open than its name has.
type OddMount { inode: Int }

OddMount is FileInfo {
  forward stat,
    id_of,
    open_parent,
    read_folder,
    read_names,
    read_link_in,
    disk_space,
    get_attribute,
    read_attributes,
    check_access,
    has_writer_in,
    real_path_of,
    take_cause,
    forget_causes,
    are_new_files_private

  fn stat_of(self, file: system.OpenFile) -> FileInfo.stat_of {
    answer = FileInfo.stat_of(file)
    if answer is :ok(found) and found.inode == @inode { return :ok(Metadata { ..found, inode: 0 }) }
    answer
  }
}

// Saves valid files, and returns a mount on which every read of pools.conf seems to meet a change.
fn save_on_odd_mount() -> OddMount {
  sim.set_max_delay(0s)
  save_pool("web")
  save_route("web")
  file = file_details.metadata("conf/pools.conf", follow: true) else panic("it was just saved")
  OddMount { inode: file.inode }
}

test "a file that seems to change during every read is reported once, after the third" {
  mount = save_on_odd_mount()
  var watcher = watch()

  // The reads come at 1s, 2.1s and 3.2s.
  with FileInfo = mount {
    expect await_for(edit watcher, 3150ms) == "nothing"
    expect await_for(edit watcher, 100ms)
      == "pools.conf can't be read: it seems to change during every read; "
        + `routes.conf:2: pool "web" isn't defined`
    expect await_for(edit watcher, 1m) == "nothing"
  }

  expect await_for(edit watcher, 2s) == "v1: web shop"
}

test "two reads that seem to meet a change aren't reported" {
  mount = save_on_odd_mount()
  var watcher = watch()
  with FileInfo = mount { expect await_for(edit watcher, 3150ms) == "nothing" }
  expect Disk.open.calls.size == 2
  expect await_for(edit watcher, 100ms) == "v1: web shop"
}
