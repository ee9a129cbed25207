# Reviews

## 2027-01-07, at 88f87ae
I called a release build from Rust, on real folders, and ran the toy router. I tried:
- odd file names, line ends and invisible characters, and README.md's examples
- links that stay inside, leave, loop or dangle, and odd spellings of the folder's path
- about 45,000 saves and link swaps that raced the reads, with calls dropped at varied times
- a call moved between threads, 3,000 watchers at once, a fork, no free file descriptors, and leaks
- 15 shapes of file at the size limit, some with up to 1,000 rules or 5,000 words, and 100,000 files

I saw no panic or leak, no version out of order, no mix of two releases, and no file from outside the folder. The bugs are all small.

### Bugs
Unless it says otherwise, the watcher is from `new`, and a route's `pool` names a pool. Texts are written as in Rust.

1. **A blank character hides a broken reference.** The only file is `"[route shop]\npool\u{2800}= api\n"`. U+2800, the Braille blank, shows as a space, so the line reads `pool = api`.
   - Right: a rejection at line 2, as with U+3164 in its place. NOTES.md says that a kind or key can't have a character that doesn't show.
   - Seen: it's applied as version 1, with no pool `api`. So is `"[route\u{2800} shop]\npool = api\n"`. With declarations, both are rejected.
2. **README.md's example of a default is rejected.** Make the watcher with its `make_watcher`, on the two files under "The files".
   - Right: `[pool payments]` arrives with `server` and the default `balance`, as "Defaults" says.
   - Seen: `pools.conf:1: key "connections" of kind "pool" is missing`. The example is at fault, and this review corrects it in README.md.
3. **Repointing a link can get no answer.** `a.conf` is a link to `gone1`, which doesn't exist, and that has been reported. Point it at `gone2`, which doesn't either.
   - Right: another rejection. By rule 6, the server hears the result of an edit, even if that's only that a file can't be read.
   - Seen: nothing, so the operator isn't told that the repair failed. Nothing arrives either when the folder's own link goes from one missing release to another, from one empty release to another, or to a release whose files are hard links to the last one's. NOTES.md calls pointing it at another release a change.
4. **A problem can print as two lines.** `pools.conf` has `[pool web]`, and so does a file named `"x\napplied version 99.conf"`.
   - Right: one line, as NOTES.md says of each problem.
   - Seen: the router prints `rejected: x`, and then `applied version 99.conf:1: pool "web" is already defined at pools.conf:1`. Likewise, if a rule's target is the declared kind `"po\nol"`, its broken reference prints as `"a.conf:2: po\nol \"x\" isn't defined"`, with a real line end.
5. **Files in a subfolder restart the wait.** Make a subfolder `old.conf`, which is reported as unreadable. Then create a file in it.
   - Right: nothing. NOTES.md says that no file outside the set restarts the wait.
   - Seen: the same rejection again. With a new file every 0.5 s from the start, the server heard nothing for the 6 s that they kept coming.
6. **A form feed counts as a space.** The file is `"[pool\x0cweb]\n[route r]\n\x0cpool\x0c=\x0cweb\x0c\n"`.
   - Right: bad lines, since NOTES.md says that only ASCII spaces and tabs indent a line or separate its words.
   - Seen: it's applied, as if they were spaces. That does no harm, so the rule may be what's wrong.

### For the owner to decide
These follow the rules as written, but could hurt a user.
- **A file that's cut short goes live.** With the last 6 bytes of the sample's pools.conf gone, the router sent `/checkout` to `10.0.1.`. Defaults make that easier to miss: without its last line, routes.conf is valid, and checkout drops from 500/s to 10/s.
- **A comment after a value is part of it.** `server = a:80 # primary` is applied with the value `a:80 # primary`, even if it's declared as text.
- **Unicode's other line ends aren't line ends, or faults.** `"[route shop]\nprefix = /\u{2028}pool = api\n"` is applied with no `pool`, and so it is with U+0085 or a vertical tab. `"# Routes\u{85}[route shop]\u{85}pool = api\u{85}"` is applied as an empty config. Declarations don't help, unless what's lost is required.
- **A misnamed log that's still being written silences the watcher.** While a 500 MB `dump.conf` grew every 0.5 s, the server heard nothing, not even that the set is too large. One that's waiting for its first config would wait with no word of why.
- **The size limit bounds memory only loosely.** At 8 MiB, valid files of very short settings took 1.2 GB, where README.md gives 330 MB. Bad lines in a file with a 255-byte name took 5.3 GB, where it gives 1.3 GB. Bare headers that each lack ten required keys took 3.4 GB.
- **Rule 2 has a second exception.** `"[route x\nprefix = /x\npool = nope\n"` is rejected for its header alone, and the broken reference shows only once that's mended. NOTES.md says so further down, but rule 2 calls the size limit the one exception.
- **Two known limits are as NOTES.md says.** A second write through a memory mapping was never seen, and with no declarations `Pool = api` was applied.
