# Reviews
Each review describes the commit that it names. The findings that still stand are among NOTES.md's known limits.

## 2027-01-07, at 88f87ae
I called a release build from Rust, on real folders, and ran the toy router. I tried:
- odd file names, line ends and invisible characters, and README.md's examples
- links that stay inside, leave, loop or dangle, and odd spellings of the folder's path
- about 45,000 saves and link swaps that raced the reads, with calls dropped at varied times
- a call moved between threads, 3,000 watchers at once, a fork, no free file descriptors, and leaks
- 15 shapes of file at the size limit, some with up to 1,000 rules or 5,000 words, and 100,000 files

I saw no panic or leak, no version out of order, no mix of two releases, and no file from outside the folder. The bugs are all small.

### Bugs
Unless it says otherwise, the watcher is from `new`, and a route's `pool` names a pool. Texts are written as in Rust.

1. **A blank character hides a broken reference.** The only file is `"[route shop]\npool\u{2800}= api\n"`. U+2800, the Braille blank, shows as a space, so the line reads `pool = api`.
   - Right: a rejection at line 2, as with U+3164 in its place. NOTES.md says that a kind or key can't have a character that doesn't show.
   - Seen: it's applied as version 1, with no pool `api`. So is `"[route\u{2800} shop]\npool = api\n"`. With declarations, both are rejected.
2. **README.md's example of a default is rejected.** Make the watcher with its `make_watcher`, on the two files under "The files".
   - Right: `[pool payments]` arrives with `server` and the default `balance`, as "Defaults" says.
   - Seen: `pools.conf:1: key "connections" of kind "pool" is missing`. The example is at fault, and this review corrects it in README.md.
3. **Repointing a link can get no answer.** `a.conf` is a link to `gone1`, which doesn't exist, and that has been reported. Point it at `gone2`, which doesn't either.
   - Right: another rejection. By rule 6, the server hears the result of an edit, even if that's only that a file can't be read.
   - Seen: nothing, so the operator isn't told that the repair failed. Nothing arrives either when the folder's own link goes from one missing release to another, from one empty release to another, or to a release whose files are hard links to the last one's. NOTES.md calls pointing it at another release a change.
4. **A problem can print as two lines.** `pools.conf` has `[pool web]`, and so does a file named `"x\napplied version 99.conf"`.
   - Right: one line, as NOTES.md says of each problem.
   - Seen: the router prints `rejected: x`, and then `applied version 99.conf:1: pool "web" is already defined at pools.conf:1`. Likewise, if a rule's target is the declared kind `"po\nol"`, its broken reference prints as `"a.conf:2: po\nol \"x\" isn't defined"`, with a real line end.
5. **Files in a subfolder restart the wait.** Make a subfolder `old.conf`, which is reported as unreadable. Then create a file in it.
   - Right: nothing. NOTES.md says that no file outside the set restarts the wait.
   - Seen: the same rejection again. With a new file every 0.5 s from the start, the server heard nothing for the 6 s that they kept coming.
6. **A form feed counts as a space.** The file is `"[pool\x0cweb]\n[route r]\n\x0cpool\x0c=\x0cweb\x0c\n"`.
   - Right: bad lines, since NOTES.md says that only ASCII spaces and tabs indent a line or separate its words.
   - Seen: it's applied, as if they were spaces. That does no harm, so the rule may be what's wrong.

### For the owner to decide
These follow the rules as written, but could hurt a user.
- **A file that's cut short goes live.** With the last 6 bytes of the sample's pools.conf gone, the router sent `/checkout` to `10.0.1.`. Defaults make that easier to miss: without its last line, routes.conf is valid, and checkout drops from 500/s to 10/s.
- **A comment after a value is part of it.** `server = a:80 # primary` is applied with the value `a:80 # primary`, even if it's declared as text.
- **Unicode's other line ends aren't line ends, or faults.** `"[route shop]\nprefix = /\u{2028}pool = api\n"` is applied with no `pool`, and so it is with U+0085 or a vertical tab. `"# Routes\u{85}[route shop]\u{85}pool = api\u{85}"` is applied as an empty config. Declarations don't help, unless what's lost is required.
- **A misnamed log that's still being written silences the watcher.** While a 500 MB `dump.conf` grew every 0.5 s, the server heard nothing, not even that the set is too large. One that's waiting for its first config would wait with no word of why.
- **The size limit bounds memory only loosely.** At 8 MiB, valid files of very short settings took 1.2 GB, where README.md gives 330 MB. Bad lines in a file with a 255-byte name took 5.3 GB, where it gives 1.3 GB. Bare headers that each lack ten required keys took 3.4 GB.
- **Rule 2 has a second exception.** `"[route x\nprefix = /x\npool = nope\n"` is rejected for its header alone, and the broken reference shows only once that's mended. NOTES.md says so further down, but rule 2 calls the size limit the one exception.
- **Two known limits are as NOTES.md says.** A second write through a memory mapping was never seen, and with no declarations `Pool = api` was applied.

## 2027-01-07, at 95f4c4d
The code is as the review above found it, so its open bugs stand. I called a release build from Rust, ran the toy router, and looked where that review didn't:
- file and folder permissions, a file under a lease, and injected system errors, such as EIO, ESTALE, no `openat2` and no new threads
- the server around the watcher: signals, small stacks, panics, threads that end, a memory limit, and long gaps between calls
- absolute links, chains of links, a folder inside another, and deploys by `sed`, `git`, `tar` and `cp`
- files that were joined, padded with zeros, saved as UTF-16, or had a header commented out
- intervals from 1 µs to the largest, extreme file times, a 4 GiB file, 900,000 duplicates, and up to 40,000 declared keys or kinds
- 4,500 sets built from a known answer, with generated declarations and defaults. All matched, and 1,380 of them were applied

No config was applied with a broken reference, a breach or a wrong default. I didn't try a real network or FUSE mount.

### Bugs
Unless it says otherwise, the watcher has no declarations, and a route's `pool` names a pool. Texts are written as in Rust.

1. **A passing shortage of threads loses the watcher and its config.** Get version 1, and don't call `next` for 0.5 s. Then call it while no thread can be started, as at a container's limit on tasks. I imitated that by having `clone` fail with EAGAIN, for that one call.
   - Right: version 1 stays in force, and a later call carries on, as it does after a shortage of file descriptors. The comment on `next` says that it fails only if it's canceled, and README.md names only running out of memory as a way to lose the watcher.
   - Seen: `next` fails with `Aborted`. Once threads can be started again, `next` and `current` still fail with `the handle was lost`. A new watcher works, but counts from version 1 again. A watcher's very first call fails in the same way.
2. **An invisible character before a header gets good lines blamed.** In the sample's routes.conf, put U+FEFF or U+00A0 before `[route checkout]`, on line 7, and run the router. The first is what `cat` leaves when it joins files that have byte order marks.
   - Right: one problem, at line 7, as when that header lacks its `]`. NOTES.md says that settings below a bad header aren't checked.
   - Seen: ``routes.conf:7: expected `key = value` ``, for a line that looks like a perfect header, and then `routes.conf:10: key "tier" is already set on line 5`, which is in another route. An operator who trusts that deletes a good line. Likewise `"[route a]\n\u{a0}[tier t]\npool = nope\n"` has a broken reference at line 3, though a tier's `pool` isn't one.
3. **A link that stays inside the folder is refused, depending on how the folder was named.** `/app/current` is a link to `r1`. That has the file `p.v1`, and `p.conf`, which is a link to `/app/current/p.v1`. From `/app/bin`, watch `../current`.
   - Right: it's applied, as it is if the same folder is named `/app/current`, or `current` from `/app`. NOTES.md says that a link is followed if it stays inside the folder.
   - Seen: `p.conf can't be read: access is denied`. So it is for `/app/bin/../current`, and for `.` from `/app/current`.

### For the owner to decide
These follow the rules as written, but could hurt a user.
- **Commenting out a header gives its settings to the section above.** In the sample's routes.conf, put `#` before `[route checkout]` and delete its `tier`. That's applied, and `/` then goes to the payments server too. Declarations catch it only if a key is unknown there or may not repeat.
- **A server that starts in a release link never sees the next release.** With `current` as its working directory, it watched `conf`. Pointing `current` at another release got no answer, until the old one was deleted and the folder was called missing. A watcher on the absolute path of `current/conf` got the new release.
- **After a gap between calls, files can be read with no quiet at all.** A scan saw `routes.conf` renamed away, as an editor does while it saves, and the call was dropped. The file came back, and 2 s later it was renamed away again. The next call applied the set without its routes in under 1 ms, though the quiet interval was 1 s. README.md says that a change counts only if it's seen, but rule 3 has no such exception.
- **A file under a write lease blocks the thread for 45 s.** File servers take such leases for their clients. While the holder didn't answer, `next` neither returned nor yielded, so a 0.4 s timeout around it didn't fire until the system broke the lease.
- **A value may hold control characters, or nothing that shows.** With the last 6 bytes of the sample's pools.conf turned to zeros, as a crash can leave them, the router sent `/checkout` to `"10.0.1.\0\0\0\0\0\0"`. A lone U+200B passes as text that isn't empty. Problems print such values raw, so an escape sequence reaches the operator's terminal, and `pool = web` followed by U+200B is reported as `pool "web" isn't defined`, to all appearances.
- **A waker that panics silences every watcher in the process.** The panic is the server's fault, and it's printed. But from then on no waiting call was woken, even on a new watcher.
- **Very large declarations are slow.** 100,000 sections took 0.7 s with 1,000 kinds, and 30 s with 40,000. A section of 900,000 settings took 25 s with 500 keys that are references and have defaults.
