# Notes

## Open questions
None.

## Rules that must always hold
1. My server never gets a config that refers to a name that isn't defined in that same config.
2. When my files are rejected, I'm told the file and line of every broken reference, and the last good config stays in force. The one exception to listing them is a set that's over the size limit.
3. My files aren't read until they've been left alone for a full quiet interval.
4. If I save while the files are being read, what was read is thrown away and the wait starts again.
5. Version numbers only go up, and my server never gets a config that's older than one it has seen.
6. Once I stop editing, my server hears of the result, once, even if that's only that a file can't be read.
7. The watcher reads only the config folder, and writes nothing.
8. However large my files are, or grow while they're being read, one reading never takes in more bytes than the limit, and no set over the limit is applied.
9. The watcher keeps to the folder that I named, wherever my server goes afterwards.
10. My server never gets a config that breaks its declarations.
11. Files that would be valid with no declarations, and that fit mine, are never turned away. Fitting includes defining each name that they get from a default.
12. Once my files have been read, a rejection lists every breach of my declarations and every broken reference, each once.
13. In every config that my server gets, each section has every key that has a default in its kind.
14. A default never replaces, or adds to, a value that I wrote.
15. No file with a zero byte is applied, and no written value reaches my server with a control character other than a tab.
16. A line whose first character that shows is `[` always ends the section above it.
17. Each problem prints as one line, with no control character in it.

## Other rules
- The set is the files directly in the folder whose names end in `.conf` and don't begin with a dot. No other file is read, counts toward the size, or restarts the wait.
- A file has sections such as `[pool web]`, with `key = value` lines. The server says which keys hold the names of other sections.
- A folder with no config files is rejected, since it's likely a deploy that's half done. To apply an empty config, leave one empty `.conf` file, which works unless a kind is required.
- A set is also rejected for a line that can't be parsed, a kind and name that are defined twice, or a `.conf` file that can't be read. A folder or a pipe with such a name counts as one of those. The problems come in order of file and line.
- A set is too large if the sizes of its config files add up to more than the limit, which has to be above zero. Once it has gone quiet, it's rejected unread, with one problem: the total, the limit and the largest file, the first by name in a tie. Like any rejection, that's reported once for each change.
- A link counts for the size of its file, even if that file is counted under another name too. A subfolder, a pipe or a file that can't be looked up counts for nothing.
- A name that's defined only in an unreadable file, or by a bad header, counts as undefined. Settings below a bad header aren't checked for references, since their section has no kind.
- Kinds, names and keys are single words, and case matters. A value is the rest of its line, trimmed, with no quoting. To refer to several sections, repeat the key.
- A kind or a key can't have a character that doesn't show, though a name or a value may. Those are the Braille blank (U+2800), and all that Unicode classes as a space, a separator, a control, a format character, ignorable, private or unassigned. Only ASCII spaces and tabs indent a line or separate its words.
- Files are UTF-8, and may have CR LF line ends and a byte order mark. A comment needn't be UTF-8, and a byte there that isn't counts as no character.
- A line is bad, even a comment, if it has a control character (U+0000 to U+001F, or U+007F to U+009F) other than a tab, or has U+2028 or U+2029. The reason says so if the line has no other fault, and a CR has a reason of its own. A CR or form feed at either end of a line is ignored.
- If a line's first character that shows is `[`, and anything but indentation comes before that, it's a bad header, and the reason mentions an invisible character. A byte order mark at the very start of a file is fine. A byte that isn't UTF-8 is taken to show, as it does in most editors.
- In a printed problem, place or refused declaration, LF shows as `\n` and CR as `\r`. Any other character that doesn't show, apart from a plain space, prints as its code in lowercase hex, as in `\u{200b}`, or `\u{9}` for a tab. A backslash prints as it is. The names and values that the server reads from a problem aren't escaped.
- Each watcher counts its versions from 1, so they don't outlive the process.
- Every change that settles on valid files gets a new version, even a `touch`, a `chmod` or a return to earlier contents. A rejected set uses up no version.
- A file that's added and removed again before the folder goes quiet restarts the wait, but isn't a change, so the server hears nothing.
- A server that's slow to call `next` gets the newest files, and skips those in between.
- A call of `next` may fail if no thread can be started. That leaves the watcher as if the call hadn't been made, so the config stays in force and a later call carries on. The sample router tries again every 0.5 s.
- A missing folder is a rejection, and the watcher carries on. A failed read is tried again after each quiet interval, and is reported again only if the files or the failures have changed.
- The first two readings in a row that seem to meet a change are thrown away. From the third on, each file that still seems to change is unreadable, and its reason says so. The count is for the whole set, and starts again at any change that a scan sees, or after a reading that meets none. A listed file that's missing when it's read counts as changing.
- A link is followed if it stays inside the folder, and is otherwise an unreadable file, even if it leaves by `..` and comes back. The folder itself may be a link, and pointing that at another release is a change.
- A relative path is joined to the working directory's path when the watcher is made, which fails if that directory can't be found. From then on it's like an absolute path: the server has to be allowed to search the directories above, and if one is renamed, the watcher keeps to the old name.

## Declarations
- A server may declare its kinds when it makes a watcher. A kind is required or optional, and lists its keys. A key is required or optional, may repeat or may not, and takes any text that isn't empty, one of a list of words, or a whole number between two 64-bit bounds, both included.
- Case matters in a word. A number is `0`, or ASCII digits with no leading zero after an optional `-`.
- Making the watcher fails if there are no kinds, a kind is declared twice, a key is declared twice in one kind, a list of words is empty, a lower bound is above its upper, a required key has a default, a default isn't a value that its key takes, or a reference rule names a kind or key that isn't declared. The reason names one culprit, even if there are several.
- Six breaches reject a set:
  1. A missing kind: the set has no section of a required kind. It has no file or line.
  2. An unknown kind, at the header. That section's settings aren't checked.
  3. A missing key, at the header, once for each required key that the section lacks.
  4. An unknown key, at each such setting. It's never also called repeated.
  5. A repeated key, at each setting after the first, with the first's line, unless the key may repeat.
  6. A bad value, at the setting, even a repeated one, with the value and what's allowed. The key still counts as present.
- Missing kinds come first, in the order declared, and the rest go by file and line. On one line, breaches follow any other problem, as numbered above, with missing keys in the order declared.
- A reference is checked even if its setting is repeated or has a bad value.
- A section with problems still defines its name, and counts for its kind. Sections that duplicate each other are each checked alone.
- A bad line, a bad header or an unreadable file supplies no key and no section, so required kinds are missing even if no file can be read. Settings below a bad header aren't checked.
- If the set is too large, or the folder is unreadable or has no config files, that's the only problem.
- Checking takes time roughly in proportion to the size of the files, even if one section has 200,000 settings.

## Defaults
- An optional key may have one default. A section of that kind that doesn't set the key gets one setting of it, whose value is exactly as given, even if no file could hold it, as with a space at its end.
- Defaults follow the section's written settings, in the order that their keys are declared. Each has the file and line of the section's header, and is marked as a default.
- A section that sets the key gets no default for it, even if the key may repeat. A bad value, even an empty one, is still a problem.
- Defaults add no sections, and count for nothing toward the size limit.
- A default is checked as a reference in each section that gets it, even one with other problems, and nowhere else. If it's broken, the set is rejected, and it's listed at the header, after any duplicate there, in the order declared. Two defaults of one section that name the same missing section are one problem.

## Known limits
- Files that were read aren't read again while their stamps are unchanged. So a write through a memory mapping can be missed until the next edit.
- A file has no end marker. If a writer stalls for a whole quiet interval, or dies, the part that it wrote is applied if its references resolve, even if it's empty.
- A watcher with no declarations checks only references, so it applies `Pool = api` or `pol = api` as it is.
- A declared kind, key or word that no file could hold, such as a key with a space in it, isn't refused. It never matches, so such a kind or key is always missing if it's required, and such a key always gets its default if it has one.
- Each bad value gives all of its key's words, so a rejection with many of them takes a lot of memory if the list is long.
- A `#` after a value is part of the value, and a value of nothing but U+200B counts as text that isn't empty.
- Commenting out a header gives its settings to the section above. Declarations catch that only if a key is unknown there, or may not repeat.
- A broken reference on a bad line, below a bad header or in an unreadable file is listed only once that's mended, despite rule 2.
- A font may draw nothing for a character that's taken to show, such as U+1D159. With no declarations, one in a kind or key can hide a broken reference.
- A change that comes and goes between two calls, or during a call that fails for want of a thread, doesn't restart the wait. So a file that's renamed away at two scans, a quiet interval apart, is taken as gone.
- Pointing a link from one missing target to another gets no answer. Nor does pointing the folder's link between two empty releases, or two whose files are hard links to each other.
- An absolute link inside a folder that's itself a link is refused if the folder's path has `..` or `.` in it, as in `../current`.
- If the working directory is a release link, a relative path keeps to that release. Give the link's absolute path instead.
- A `.conf` file that keeps growing, or a subfolder with such a name that keeps getting files, holds up every update, even the one that says what's wrong with it.
- A file that's under another process's write lease blocks the awaiting thread until the system breaks the lease, usually after 45 s.
- A waker that panics leaves every watcher in the process unwoken from then on.
- The size limit bounds memory only loosely. At 8 MiB, very short settings took 1.2 GB, and bad lines in a file with a 255-byte name took 5.3 GB.
- Very large declarations are slow. 100,000 sections took 30 s with 40,000 kinds, and 900,000 settings took 25 s with 500 references that have defaults.
