// Reads the files that a scan listed, unless they add up to more than the size limit.

import system { FsError }
import ./folder { ConfigFolder, Entry, Listing }
import ./snapshot { File, Snapshot, TooLarge, Unreadable }

// The most bytes that the config files may add up to.
pub type SizeLimit = Int where it > 0, "has to be more than zero"

// If a read shows that a file has changed since it was listed, this returns none if it may, and
// otherwise counts that file as unreadable.
pub fn read_all(
  folder: Path,
  listing: Listing,
  size_limit: SizeLimit,
  may_discard: Bool,
) -> Snapshot? {
  claim (result is none)
    == (may_discard and ConfigFolder.read returned :failed(:changed | :missing))
  claim if result is some(snapshot) { accounts_for(snapshot, listing) }
  claim bytes_asked_for(ConfigFolder.read.calls) <= size_limit
  claim if result is some(snapshot) { snapshot.bytes_held() <= size_limit }

  // A set is turned away unread if it's over the limit, and only then.
  claim if listing is :listed(listed) and total_size(listed) > size_limit {
    ConfigFolder.read never called
      and result is some(Snapshot { too_large: some(too_large), .. })
      and describes(too_large, listed, size_limit)
  } else {
    result?.too_large is none
  }

  // Each read asks for the very file that was listed under its name.
  claim before ConfigFolder.read(_, name, stamp) {
    listing is :listed(listed) and listed.has(Entry { name, state: :present(stamp) })
  }

  // A file's contents, or the reason why it has none, are what the folder gave for that name.
  claim if result is some(snapshot) {
    snapshot.files == files_read(ConfigFolder.read.calls)
      and every ConfigFolder.read(_, name, _) returned answer {
        if answer is :failed(reason) {
          snapshot.unreadable.has(Unreadable { file: name, reason: reported_as(reason) })
        }
      }
  }

  // A file that has no stamp is never accepted, since a change to it couldn't be seen.
  claim if result is some(snapshot) and snapshot.too_large is none and listing is :listed(listed) {
    every entry in listed {
      if entry.state is :unreadable(reason) {
        snapshot.unreadable.has(Unreadable { file: entry.name, reason })
      }
    }
  }

  // A file is called unreadable only if its lookup or its read failed, and for that reason.
  claim if result is some(snapshot) and listing is :listed(listed) {
    every failure in snapshot.unreadable {
      failure.file is some(name)
        and (listed.has(Entry { name, state: :unreadable(failure.reason) })
          or any ConfigFolder.read(_, asked, _) returned :failed(reason) {
            asked == name and failure.reason == reported_as(reason)
          })
    }
  }

  entries = match listing {
    :listed(entries) => entries
    :unreadable(reason) => return Snapshot { unreadable: [Unreadable { file: none, reason }] }
  }

  if check_size(entries, size_limit) is some(too_large) { return Snapshot { too_large } }

  var snapshot = Snapshot {}
  for at, Entry { name, state } in entries {
    invariant bytes_asked_for(ConfigFolder.read.calls) <= total_size(entries[..at])
    invariant snapshot.bytes_held() <= total_size(entries[..at])

    stamp = match state {
      :present(stamp) => stamp
      // Without a stamp, there would be no telling whether the file changed during the read.
      :unreadable(reason) => {
        snapshot.unreadable.push(Unreadable { file: name, reason })
        continue
      }
    }

    match ConfigFolder.read(folder, name, stamp) {
      :ok(contents) => snapshot.files.push(File { name, contents })
      :failed(:changed | :missing) => {
        if may_discard { return none }
        snapshot.unreadable.push(Unreadable { file: name, reason: :changed })
      }
      :failed(reason) => snapshot.unreadable.push(Unreadable { file: name, reason })
    }
  }

  snapshot
}

// A file that a scan lists, and that's missing only when it's read, seems to have changed.
spec fn reported_as(reason: FsError) -> FsError {
  if reason is :missing { :changed } else { reason }
}

fn check_size(entries: [Entry], limit: SizeLimit) -> TooLarge? {
  claim (result is none) == (total_size(entries) <= limit)
  claim if result is some(too_large) { describes(too_large, entries, limit) }

  total = entries.sum(entry => i128(entry.size()))
  if total <= limit { return none }
  largest =
    entries.max_by(entry => entry.size()) else panic("a set with no files is never too large")
  TooLarge { total, limit, largest: largest.name }
}

spec fn total_size(entries: [Entry]) -> Int { entries.sum(entry => entry.size()) }

spec fn describes(too_large: TooLarge, entries: [Entry], limit: Int) -> Bool {
  too_large.total == total_size(entries)
    and too_large.limit == limit
    and any at, largest in entries {
      largest.name == too_large.largest
        and every entry in entries { entry.size() <= largest.size() }
        and every earlier in entries[..at] { earlier.size() < largest.size() }
    }
}

pub spec fn bytes_asked_for(calls: [CallOf<ConfigFolder.read>]) -> Int {
  calls.sum(call => call.args.stamp.size)
}

spec fn files_read(calls: [CallOf<ConfigFolder.read>]) -> [File] {
  calls.flat_map(call => {
    if call.result is some(:ok(contents)) { [File { name: call.args.name, contents }] } else { [] }
  })
}

// No listed file is left out, unless the set is too large and they all are. If nothing is
// unreadable, the files are just those listed, in order.
pub spec fn accounts_for(snapshot: Snapshot, listing: Listing) -> Bool {
  if snapshot.too_large is not none {
    return snapshot.files.is_empty() and snapshot.unreadable.is_empty()
  }

  match listing {
    :unreadable(reason) => {
      snapshot.files.is_empty() and snapshot.unreadable == [Unreadable { file: none, reason }]
    }
    :listed(entries) => {
      snapshot.files.size + snapshot.unreadable.size == entries.size
        and every entry in entries { has_name(snapshot, entry.name) }
        and if snapshot.unreadable.is_empty() {
          snapshot.files.map(file => file.name) == entries.map(entry => entry.name)
        }
    }
  }
}

spec fn has_name(snapshot: Snapshot, name: Str) -> Bool {
  any file in snapshot.files { file.name == name }
    or any failure in snapshot.unreadable { failure.file == name }
}
