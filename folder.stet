// The watcher's only way to the disk.

import file_details
import io
import system { FileTime, FsError }
import tasks
import unix { Metadata }

// Both operations only read, and only in the folder that they're given.
pub port ConfigFolder {
  // Looks up each config file, without opening it.
  scan(folder: Path) reads folder within forever -> Listing

  // Fails with `changed` unless the name still leads to the file with that stamp. This doesn't
  // wait, since a server that cancels the call at each wait would then never get to the end of a
  // large set.
  read(folder: Path, name: Str, stamp: Stamp) reads folder -> ok(List<u8>) | failed(FsError)
    claim if result is :ok(contents) { contents.size == stamp.size }
}

// What one scan saw. The files are sorted by name, so two listings are equal unless one changed.
pub type Listing = listed(List<Entry>) | unreadable(FsError)

pub data Entry { name: Text, state: FileState }

// How much this file adds to the size of the set.
pub fn Entry.size(self) -> FileSize {
  claim result == if @state is :present(stamp) { stamp.size } else { 0 }

  match @state {
    :present(stamp) => stamp.size
    :unreadable(_) => 0
  }
}

pub type FileSize = Int where it >= 0

pub type FileState = present(Stamp) | unreadable(FsError)

// `cp -p` and `rsync -t` can keep a file's size and `modified`, but they can't set `changed`. The
// device and inode show that a link now leads to another file.
pub data Stamp { size: FileSize, modified: FileTime, changed: FileTime, device: Int, inode: Int }

fn Stamp.of(file: Metadata) -> Stamp {
  Metadata { kind, size, modified, changed, device, inode, .. } = file

  // The system gives a subfolder a size too, but that has nothing to read.
  Stamp { size: if kind is :file { size } else { 0 }, modified, changed, device, inode }
}

// A relative path was given, but the working directory can't be found, as when it has been removed.
pub data NoWorkingDirectory { reason: FsError }

NoWorkingDirectory is Shown {
  fn text(self) -> Text { "the working directory can't be found: {@reason}" }
}

// The path itself isn't resolved, since it may not exist yet, or be a link that's swapped later.
pub fn make_absolute(path: Str) -> Text fails NoWorkingDirectory {
  claim never uses files except [io.real_path]
  claim before io.real_path(resolved) { resolved == working_directory }
  claim if path.starts_with("/") {
    succeeds and result == path
  } else if succeeds {
    last io.real_path returned directory and result == directory.trim_suffix("/") + "/" + path
  } else {
    io.real_path failed
  }

  if path.starts_with("/") { return path }
  directory = io.real_path(working_directory) catch e {
    fail NoWorkingDirectory { reason: e.reason }
  }

  "{directory.trim_suffix("/")}/{path}"
}

const working_directory: Path = "."

pub data RealFolder {}

pub RealFolder is ConfigFolder {
  fn scan(self, folder: Path) -> ConfigFolder.scan {
    claim never uses files except [io.list_names, look_up]
    claim before io.list_names(listed) { listed == folder }
    claim before look_up(looked_in, _) { looked_in == folder }

    // Every config file is listed, in the same order and with its own state, and nothing else is.
    claim if result is :ok(:listed(entries)) {
      last io.list_names returned names
        and entries.map(entry => entry.name)
          == names.filter(name => name.ends_with(".conf") and not name.starts_with("."))
        and every entry in entries {
          any look_up(_, name) returned state { name == entry.name and state == entry.state }
        }
    }

    // A folder that could be listed isn't called unreadable, and any other is for the system's
    // reason.
    claim if io.list_names returned _ { result is :ok(:listed(_)) }
    claim if result is :ok(:unreadable(reason)) {
      any io.list_names failed e { e.reason == reason }
    }

    names = io.list_names(folder) catch e {
      return if tasks.is_canceled() { :canceled } else { :ok(:unreadable(e.reason)) }
    }

    :ok(:listed(names
      .filter(name => is_config(name))
      .map(name => Entry { name, state: look_up(folder, name) })))
  }

  fn read(self, folder: Path, name: Str, stamp: Stamp) -> ConfigFolder.read {
    claim never uses files except [
      file_details.open_regular_file,
      file_details.metadata_of,
      io.File.read_exact,
    ]

    claim file_details.open_regular_file.calls.size == 1
    claim before file_details.open_regular_file(path) { path == path_of(folder, name) }

    // However the file has grown since the scan, no more is taken in than was listed.
    claim before io.File.read_exact(_, _, wanted) {
      wanted <= stamp.size and io.File.read_exact never called
    }

    // The contents are the whole file, as large as it was listed.
    claim if result is :ok(contents) {
      any io.File.read_exact(_, at, wanted) returned some(bytes) {
        at == 0 and wanted == stamp.size and bytes == contents
      }
    }

    // They're from the file that the scan saw, and it was still unchanged once they had been read.
    claim before file_details.metadata_of(_) { io.File.read_exact returned some(_) }
    claim if result is :ok(_) {
      last file_details.metadata_of returned file and is_stamp_of(stamp, file)
    }

    // A failure keeps its reason. One that was taken for a change would never be reported.
    claim if result is :failed(reason) {
      any file_details.open_regular_file failed e { e.reason == reason }
        or any io.File.read_exact failed e { e.reason == reason }
        or any file_details.metadata_of failed e { e.reason == reason }
        or (reason is :changed and io.File.read_exact returned none)
        or (reason is :changed
          and any file_details.metadata_of returned file { not is_stamp_of(stamp, file) })
    }

    :ok(read_unchanged("{folder}/{name}", stamp)) catch e { :failed(e.reason) }
  }
}

// Unlike io.read, this doesn't hang on a named pipe.
fn read_unchanged(path: Path, stamp: Stamp) -> List<u8> fails io.Error {
  file = file_details.open_regular_file(path)
  contents = file.read_exact(0, stamp.size) else fail file.error(:changed)

  // The next scan can't tell if a link led somewhere else just while this file was being opened.
  if Stamp.of(file_details.metadata_of(file)) != stamp { fail file.error(:changed) }
  contents
}

// This leaves out editors' swap, lock and backup files.
fn is_config(name: Str) -> Bool { name.ends_with(".conf") and not name.starts_with(".") }

// Follows a link, but a Path that's built from a name is denied if its link leaves the folder.
fn look_up(folder: Path, name: Str) -> FileState {
  claim never uses files except [file_details.metadata]
  claim before file_details.metadata(path, follow) { path == path_of(folder, name) and follow }

  // If two lookups give the same stamp, the system reported no difference in any of these.
  claim if result is :present(stamp) {
    last file_details.metadata returned some(file) and is_stamp_of(stamp, file)
  } else {
    file_details.metadata never returned some(_)
  }

  claim if result is :unreadable(reason) {
    any file_details.metadata failed e { e.reason == reason }
      or (reason is :missing and file_details.metadata returned none)
  }

  found = file_details.metadata("{folder}/{name}", follow: true) catch e {
    return :unreadable(e.reason)
  }

  some(file) = found else return :unreadable(:missing)
  :present(Stamp.of(file))
}

spec fn is_stamp_of(stamp: Stamp, file: Metadata) -> Bool {
  stamp.size == (if file.kind is :file { file.size } else { 0 })
    and stamp.modified == file.modified
    and stamp.changed == file.changed
    and stamp.device == file.device
    and stamp.inode == file.inode
}

// Only the claims call this, since they can't write out a Path themselves.
fn path_of(folder: Path, name: Str) -> Path { "{folder}/{name}" }
