import system { FileTime }
import ./folder { FakeFolder, Stamp }

with ConfigFolder = FakeFolder {}

test "a file that can't be looked up isn't read" {
  ConfigFolder.save("a.conf", "a1")
  listing: Listing = :listed([Entry { name: "a.conf", state: :unreadable(:denied) }])
  expect read_all("conf", listing, 1000, may_discard: true)
    == Snapshot { unreadable: [Unreadable { file: "a.conf", reason: :denied }] }
  expect ConfigFolder.reads.is_empty()
}

test "the total is exact even if it doesn't fit in an Int, and no other fault is listed" {
  time = FileTime.from_seconds(0)
  stamp = Stamp { size: Int.max_value(), modified: time, changed: time, device: 1, inode: 1 }
  listing: Listing = :listed([
    Entry { name: "a.conf", state: :unreadable(:denied) },
    Entry { name: "b.conf", state: :present(stamp) },
    Entry { name: "c.conf", state: :present(stamp) },
  ])

  limit = each(1, Int.max_value())
  too_large = TooLarge { total: 18_446_744_073_709_551_614, limit, largest: "b.conf" }
  expect read_all("conf", listing, limit, may_discard: true) == Snapshot { too_large }
}
