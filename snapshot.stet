// What one reading of the config folder found.

import system { FsError }

pub data Snapshot { files: List<File> = [], unreadable: List<Unreadable> = [] }

pub data File { name: Text, contents: List<u8> }

// A config file that couldn't be read. If `file` is none, it's the folder itself.
pub data Unreadable { file: Text?, reason: FsError }

pub spec fn Snapshot.bytes_held(self) -> Int { @files.sum(file => file.contents.size) }
