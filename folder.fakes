// A folder in memory, which a test can change at an exact moment.

pub shared type FakeFolder {
  pub files: Map<Text, FakeFile> = Map(),
  pub exists: Bool = true,
  pub saves: Int = 0,
  // When each scan and each read began.
  pub scans: List<MonotonicTime> = [],
  pub reads: List<MonotonicTime> = [],
  // If this is set, every read fails with it.
  pub read_error: FsError? = none,
  // Every read of one of these files fails, though no scan shows anything wrong.
  pub file_errors: Map<Text, FsError> = Map(),
  // The file to save as the next read begins.
  pub save_during_read: (Text, Text)? = none,
}

// Every save gives the file a new stamp, even if its size stays the same.
pub data FakeFile { text: Text, save_number: Int }

pub fn FakeFolder.save(edit self, name: Str, text: Str) {
  @saves += 1
  @files[name] = FakeFile { text, save_number: @saves }
}

pub FakeFolder is ConfigFolder {
  fn scan(edit self, _folder: Path) -> ConfigFolder.scan {
    @scans.push(Clock.monotonic())
    if not @exists { return :ok(:unreadable(:missing)) }
    entries = @files.map((name, file) => Entry { name, state: :present(file.stamp()) })
    :ok(:listed(entries.sorted_by(entry => entry.name[..])))
  }

  fn read(edit self, _folder: Path, name: Str, stamp: Stamp) -> ConfigFolder.read {
    @reads.push(Clock.monotonic())
    if @save_during_read.take() is some((saved, text)) { @save(saved, text) }
    if @read_error is some(reason) { return :failed(reason) }
    if @file_errors.get(name) is some(reason) { return :failed(reason) }
    file = @files.get(name) else return :failed(:missing)
    if file.stamp() != stamp { return :failed(:changed) }
    :ok(copy file.text.bytes)
  }
}

fn FakeFile.stamp(self) -> Stamp {
  time = FileTime.from_seconds(@save_number)
  Stamp { size: @text.size, modified: time, changed: time, device: 1, inode: 1 }
}
