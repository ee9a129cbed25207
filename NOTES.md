# Notes

## Rules that must always hold
1. My server never gets a config that refers to a name that isn't defined in that same config, or that breaks its declarations.
2. When my files are rejected, the last good config stays in force. I'm told of every broken reference, with its file and line, and of every breach of my declarations, each once. There are two exceptions. A set that's over the size limit isn't read, so only its size is reported. And a broken reference or a breach on a bad line, below a bad header or in an unreadable file is listed only once that's mended.
3. Files that would be valid with no declarations, and that fit mine, are never turned away. Fitting includes defining each name that they get from a default.
4. My files aren't read until they've been left alone for a full quiet interval. If I save while they're being read, what was read is thrown away and the wait starts again.
5. Version numbers only go up, and my server never gets a config that's older than one it has seen.
6. Once I stop editing, my server hears of the result, once, even if that's only that a file can't be read.
7. The watcher reads only the folder that I named, wherever my server goes afterwards, and writes nothing.
8. However large my files are, or grow while they're being read, one reading never takes in more bytes than the limit, and no set over the limit is applied.
9. In every config that my server gets, each section has every key that has a default in its kind. A default never replaces, or adds to, a value that I wrote.
10. No file with a zero byte is applied, and no written value reaches my server with a control character other than a tab.
11. A line whose first character that shows is `[` always ends the section above it.
12. Each problem prints as one line, with no control character in it.

## Other rules
### The folder
- The folder's path can't be empty, and both intervals and the size limit have to be above zero.
- A relative path is joined to the working directory's path when the watcher is made, which fails with `NoWorkingDirectory` if that can't be found. From then on it's like an absolute path: the server has to be allowed to search the directories above, and if one is renamed, the watcher keeps to the old name.
- A file that isn't a config file is never read, counts for nothing toward the size, and doesn't restart the wait.
- A link is followed if it stays inside the folder, and is otherwise an unreadable file, even if it leaves by `..` and comes back. The folder itself may be a link, and pointing that at another release is a change. A link that's swapped and swapped back during a reading can't slip in another file.
- A missing folder is a rejection, and the watcher carries on. So is a folder with no config files, since it's likely a deploy that's half done. To apply an empty config, leave one empty `.conf` file, which works unless a kind is required.
- A set whose sizes add up to more than the limit is rejected once it has gone quiet, and once for each change. The problem gives the total, the limit and the largest file, the first by name in a tie. A link counts for the size of its file, even if that's counted under another name too. A subfolder, a pipe or a file that can't be looked up counts for nothing.

### Updates
- Every change that settles on valid files gets a new version, even a `touch`, a `chmod` or a return to earlier contents. A rejected set uses up no version, and each watcher counts its own from 1.
- A file that's added and removed again before the folder goes quiet restarts the wait, but isn't a change, so the server hears nothing.
- A server that's slow to call `next` gets the newest files, and skips those in between. Dropping calls causes no extra scans.
- A call that fails for want of a thread leaves the watcher as if it hadn't been made. The sample router tries again every 0.5 s.
- Files that were read aren't read again until their sizes, times or identities change. But a failed read is tried again after each quiet interval, and is reported again only if the files or the failures have changed.
- The first two readings in a row that seem to meet a change are thrown away. From the third on, each file that still seems to change is unreadable, and its reason says so. The count is for the whole set, and starts again at any change that a scan sees, or after a reading that meets none. A listed file that's missing when it's read counts as changing.

### Lines
- Kinds, names and keys are single words, and case matters. Only ASCII spaces and tabs indent a line or separate its words. A value is the rest of its line, trimmed, with no quoting. A setting is a reference just if a rule has its kind and key, and to refer to several sections you repeat the key.
- Files are UTF-8, and may have CR LF line ends, and a byte order mark at the very start. A comment needn't be UTF-8, and a byte there that isn't counts as no character.
- A character is invisible, or doesn't show, if it's the Braille blank (U+2800), or if Unicode classes it as a space, a separator, a control, a format character, ignorable, private or unassigned. A kind or a key can't have one, though a name or a value may.
- A line is bad, even a comment, if it has a control character (U+0000 to U+001F, or U+007F to U+009F) other than a tab, or has U+2028 or U+2029. The reason says so if the line has no other fault, and a CR has a reason of its own. A CR or form feed at either end of a line is ignored.
- If a line's first character that shows is `[`, and anything but indentation comes before that, it's a bad header, and the reason mentions an invisible character. A byte that isn't UTF-8 is taken to show, as it does in most editors.

### Problems
- A set is rejected for a bad line, a kind and name that are defined twice, or a `.conf` file that can't be read, such as a folder or a pipe with that name.
- If the set is too large, or the folder is unreadable or has no config files, that's the only problem.
- A bad line, a bad header or an unreadable file supplies no key and no section. So a name that's defined only there is undefined, and required kinds are missing even if no file can be read. Settings below a bad header aren't checked.
- A section with problems still defines its name, and counts for its kind. Sections that duplicate each other are each checked alone. A reference is checked even if its setting is repeated or has a bad value.
- Missing kinds come first, in the order declared. The other problems, like a config's sections, go by file name and then by line. On one line, breaches follow any other problem, as numbered below, with missing keys in the order declared.
- In a printed problem, place or refused declaration, LF shows as `\n` and CR as `\r`. Any other invisible character but a plain space prints as its code in lowercase hex, as in `\u{200b}`, or `\u{9}` for a tab. A backslash prints as it is.

### Declarations
- A key takes any text that isn't empty, one of a list of words, or a whole number between two 64-bit bounds, both included. Case matters in a word. A number is `0`, or ASCII digits with no leading zero after an optional `-`.
- Making the watcher fails with a `BadDeclaration` if there are no kinds, a kind is declared twice, a key is declared twice in one kind, a list of words is empty, a lower bound is above its upper, a required key has a default, a default isn't a value that its key takes, or a reference rule names a kind or key that isn't declared. The reason names one culprit, even if there are several.
- Six breaches reject a set:
  1. A missing kind: the set has no section of a required kind. It has no file or line.
  2. An unknown kind, at the header. That section's settings aren't checked.
  3. A missing key, at the header, once for each required key that the section lacks.
  4. An unknown key, at each such setting. It's never also called repeated.
  5. A repeated key, at each setting after the first, with the first's line, unless the key may repeat.
  6. A bad value, at the setting, even a repeated one, with the value and what's allowed. The key still counts as present.
- Checking takes time roughly in proportion to the size of the files, even if one section has 200,000 settings.

### Defaults
- An optional key may have one default. A section that doesn't set the key gets one setting of it, whose value is exactly as given, even if no file could hold it, as with a space at its end. A section that sets the key gets no default, even if the key may repeat or the value is empty or bad.
- Defaults follow the section's written settings, in the order that their keys are declared. Each has the file and line of the section's header, and is marked by `is_default`. They add no sections, and count for nothing toward the size limit.
- A default is checked as a reference in each section that gets it, even one with other problems, and nowhere else. If it's broken, it's listed at the header, after any duplicate there, in the order declared. Two defaults of one section that name the same missing section are one problem.

## Known limits
- A `#` after a value is part of the value, and a value of nothing but U+200B counts as text that isn't empty.
- Commenting out a header gives its settings to the section above. Declarations catch that only if a key is unknown there, or may not repeat.
- A font may draw nothing for a character that's taken to show, such as U+1D159. With no declarations, one in a kind or key can hide a broken reference.
- A declared kind, key or word that no file could hold, such as a key with a space in it, isn't refused. It never matches, so such a kind or key is always missing if it's required, and such a key always gets its default if it has one.
- Very large declarations are slow. 100,000 sections took 30 s with 40,000 kinds, and 900,000 settings took 25 s with 500 references that have defaults.
- A change that comes and goes between two calls, or during a call that fails for want of a thread, doesn't restart the wait. So a file that's renamed away at two scans, a quiet interval apart, is taken as gone.
- Pointing a link from one missing target to another gets no answer. Nor does pointing the folder's link between two empty releases, or two whose files are hard links to each other.
- An absolute link inside a folder that's itself a link is refused if the folder's path has `..` or `.` in it, as in `../current`.
- If the working directory is a release link, a relative path keeps to that release. Give the link's absolute path instead.
- A `.conf` file that keeps growing, or a subfolder with such a name that keeps getting files, holds up every update, even the one that says what's wrong with it.
- A file that's under another process's write lease blocks the awaiting thread until the system breaks the lease, usually after 45 s.
- A waker that panics leaves every watcher in the process unwoken from then on.
