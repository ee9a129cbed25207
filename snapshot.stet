// What one reading of the config folder found.

import system { FsError }

pub data Snapshot {
  files: List<File> = [],
  unreadable: List<Unreadable> = [],
  // If this is set, no file was read.
  too_large: TooLarge? = none,
}

pub data File { name: Text, contents: List<u8> }

// A config file that couldn't be read. If `file` is none, it's the folder itself. The reason
// `changed` means that the file seems to change during every read, though no scan sees it change.
pub data Unreadable { file: Text?, reason: FsError }

// The config files add up to `total` bytes, which is over the `limit`. Of the files that are
// largest, `largest` is the first by name. A few sparse files can add up to more than 64 bits hold.
pub data TooLarge { total: i128, limit: Int, largest: Text }

pub fn Snapshot.met_change(self) -> Bool {
  claim result == any failure in @unreadable { failure.reason is :changed }

  @unreadable.any(failure => failure.reason is :changed)
}

// This is false if the set is too large, or the folder is unreadable or has no config files.
pub fn Snapshot.tried_any_file(self) -> Bool {
  not @files.is_empty() or @unreadable.any(failure => failure.file is not none)
}

pub spec fn Snapshot.bytes_held(self) -> Int { @files.sum(file => file.contents.size) }
