# hotconfig

Reloads a Rust server's config from a folder of files that refer to each other by name. It polls the files' sizes and timestamps, waits until they've stopped changing, reads them all, and checks them as one set. The server gets either a config in which every reference resolves, and which fits the kinds and keys that it has declared, or a list of what's wrong while the last good config stays in force.

## Try it
hosts/rust is a toy router, which says where each path that you type would go.

    stet release --lib rust hotconfig.stet -o dist/rust
    cargo run --offline --manifest-path hosts/rust/Cargo.toml -- hosts/rust/conf

Type `/checkout`. Then rename `payments` to `billing` in hosts/rust/conf/routes.conf, and a few seconds later in pools.conf:

    applied version 1
    /checkout -> [10.0.1.1:443] at [500/s]
    rejected: routes.conf:9: pool "billing" isn't defined
    applied version 2

The router declares its kinds and keys, so a typo doesn't go live either. Change `pool` to `pol` on that line of routes.conf:

    rejected: routes.conf:7: key "pool" of kind "route" is missing
    rejected: routes.conf:9: key "pol" of kind "route" is unknown

A route's `tier` has the default `free`. Mend the typo, delete the line `tier = gold`, and type `/checkout` again:

    applied version 3
    /checkout -> [10.0.1.1:443] at [10/s]

## The files
The set is every `*.conf` file directly in the folder, apart from hidden ones. Each has `[kind name]` sections, `key = value` settings and whole-line `#` comments. A line that has a control character other than a tab is rejected, even a comment, so a file that a crash has padded with zeros doesn't go live.

    # routes.conf
    [route checkout]
    prefix = /checkout
    pool = payments

    # pools.conf
    [pool payments]
    server = 10.0.1.1:443

## In your server
Add `stet_hotconfig = { path = "dist/rust" }` to your dependencies. A `ReferenceRule` says which settings are references.

```rust
use stet_hotconfig::{stet, ReferenceRule, Timing, Update, Watcher};

async fn watch() -> Result<(), Box<dyn std::error::Error>> {
    // A route's `pool` names a `[pool …]` section.
    let rule = ReferenceRule { from_kind: "route".into(), key: "pool".into(), to_kind: "pool".into() };

    // By default it polls every 200 ms, and waits for 1 s of quiet.
    let mut watcher = Watcher::new("conf", &[rule], &Timing::default())?;
    loop {
        match watcher.next().await {
            Ok(Update::Applied(config)) => println!("version {}: {:?}", config.version, config.sections),
            Ok(Update::Rejected(problems)) => problems.iter().for_each(|problem| eprintln!("{problem}")),
            // No thread could be started. Pause, with your executor's timer if you have one.
            Err(error) if error.kind == stet::ErrorKind::Aborted && !error.handles_closed => {
                std::thread::sleep(std::time::Duration::from_millis(500))
            }
            Err(error) => return Err(error.into()),
        }
    }
}
```

- `next` runs on any executor, and polls only while it's awaited. It's safe to drop, as in a `select!`, since the next call carries on from there. `current` returns the config that's in force.
- `next` starts a thread for its timer. If it can't, as at a container's limit on tasks, the call fails with `Aborted`, and `handles_closed` is false. The config stays in force, so pause and call again, as above.
- A problem prints as one line, with an escape such as `\n` or `\u{200b}` for each character that doesn't show. Its fields hold the real names and values, so escape any that you log yourself.
- The files may add up to 8 MiB. A larger set is rejected without being read. For another limit, pass it in bytes to `Watcher::with_size_limit`, after the same arguments.
- Scanning, reading and checking block the thread that awaits. At 8 MiB, that took about 0.5 s and 330 MB for valid files, and 1.7 s and 1.3 GB for nothing but bad lines, so give a large config a thread of its own. Choose a limit whose files fit in memory, since running out ends the watcher, or the process.
- Choose a quiet interval that's longer than a tick of the disk's clock, which is 2 s on FAT. Two writes of the same size in one tick look like one.
- Have tools save by writing a new file and renaming it. A file that's left half written for a quiet interval is taken as it is, and a write through a memory mapping may not be seen.
- A relative path is taken from the working directory when the watcher is made, so your server may change directory afterwards. If that directory can't be found, `new` fails with `NoWorkingDirectory`.
- A watcher from `new` or `with_size_limit` checks only references. To reject a route with no `pool` at all, a misspelled key, or a value that should be a number, declare your kinds.
- NOTES.md ends with the known limits, such as that a `#` after a value is part of it.

## Declaring your kinds
List every kind of section that your server understands, with its keys, and make the watcher with `with_kinds`.

```rust
use stet_hotconfig::{Allowed, DeclaredKey, DeclaredKind, DEFAULT_SIZE_LIMIT};

fn make_watcher(rules: &[ReferenceRule]) -> Result<Watcher, Box<dyn std::error::Error>> {
    let key = |name: &str, allowed| DeclaredKey {
        name: name.into(),
        is_required: true,
        may_repeat: false,
        allowed,
        default: None,
    };
    let route = DeclaredKind {
        name: "route".into(),
        is_required: true, // The set needs at least one route.
        keys: vec![key("prefix", Allowed::Text), key("pool", Allowed::Text)],
    };
    let balance = Allowed::Words(vec!["round_robin".into(), "least_busy".into()]);
    let pool = DeclaredKind {
        name: "pool".into(),
        is_required: false,
        keys: vec![
            DeclaredKey { may_repeat: true, ..key("server", Allowed::Text) },
            // A pool that doesn't set `balance` gets `round_robin`.
            DeclaredKey { is_required: false, default: Some("round_robin".into()), ..key("balance", balance) },
            DeclaredKey { is_required: false, ..key("connections", Allowed::Number { lower: 1, upper: 10_000 }) },
        ],
    };
    Ok(Watcher::with_kinds("conf", rules, &Timing::default(), DEFAULT_SIZE_LIMIT, &[route, pool])?)
}
```

- `Text` is any value that isn't empty, and in `Words` case matters. A `Number` may be either bound, and has to be written plainly, so `+5`, `010` and `1_000` are bad values. Values still arrive as text, and a number always parses as an `i64`.
- A set that doesn't fit is rejected with a `Problem::Breach` for each fault, beside its other problems. That holds a `MissingKind`, `UnknownKind`, `MissingKey`, `UnknownKey`, `RepeatedKey` or `BadValue`. NOTES.md has the exact rules.
- `with_kinds` fails with a `BadDeclaration` that names the culprit if the declarations make no sense, as when a reference rule names a kind or key that they lack.
- Valid files cost about the same as with no declarations, but a rejection can cost more. 8 MiB of nothing but repeated keys with bad values took about 5 s and 3 GB. Each `BadValue` has its own copy of the key's words, so 200,000 of them took 7 s and 5.7 GB with a list of 250. If a list is that long, lower the size limit.

## Defaults
Give an optional key a `default`, as `balance` has above, and your server needs no fallback of its own. With that declaration, the `[pool payments]` above arrives with two settings:

| `key` | `value` | `place` | `is_default` |
|-|-|-|-|
| `server` | `10.0.1.1:443` | its own line | `false` |
| `balance` | `round_robin` | the header's line | `true` |

- A section that sets the key gets no default for it, even if the key may repeat. `balance =` is still a bad value.
- If the key is a reference, so is its default. In the toy router, a route with no `tier` needs a `[tier free]`, or the set is rejected with a broken reference at the route's header.
- `with_kinds` fails if a required key has a default, or a default isn't a value that its key takes.
- Defaults count for nothing toward the size limit, but each section has its own copies. 8 MiB of bare headers took about 0.5 s and 330 MB with no defaults, 1.1 s and 820 MB with one, and 4.4 s and 3.8 GB with ten. If a kind has many, lower the size limit.

## What's proved
The proofs take the system's answers as given: the folder's names, each file's metadata and bytes, and the clock. So they can't tell a finished file from one that was cut short. They don't cover a call that's aborted. Running out of memory can lose the watcher and its config, and surviving a shortage of threads is only tested.

A *scan* lists the config files with their sizes and times, and a *reading* reads them all. Scans happen only while `next` is awaited, and a change counts only if a scan or a reading sees it.

**What's applied**
- An applied config defines every name that it refers to, even by a default, in a section of the right kind, and none twice. A setting is a reference only if one of your rules has its kind and key, spelled exactly.
- It fits the declarations, if there are any. It has every required kind and key, no undeclared one, no repeat of a key that may not repeat, and only allowed values.
- Apart from defaults, it has just the sections and settings that are written in the files that were read, in order, each with its file and line. grammar.stet says what a line means, and shares no code with the parser.
- Those are all the config files that the scan listed, even empty ones, each read up to the size that the scan saw. If one can't be read, the set is rejected.
- Once it had been read, each file was still the very file that the scan saw, with the same size and times. So a link that's swapped and swapped back can't slip in another file.
- No file with a zero byte is applied. No written value has a control character other than a tab, or has U+2028 or U+2029. A default is whatever your server declared.
- A line whose first character that shows is `[` ends the section above it, even if it's a bad header. So no setting below it is given to that section. Which characters show is taken from Stet's Unicode tables, with U+2800 as one more that doesn't.
- Each section has every key that has a default in its kind, and a key that has its default has no other value. The defaults are just those of the keys that the section doesn't set. They follow its written settings in the order declared, with the values as given and the header's file and line, and only they are marked as defaults.
- If a set is within the size limit, a rejection lists every broken reference, duplicate section and bad line, with its file and line, every unreadable file, with its reason, and every breach of the declarations. It lists nothing else. If the folder is unreadable or has no config files, it says only that. A set with none of those faults is applied.
- That list takes nothing from an unreadable file, or from a section whose header is bad. So their broken references show only once they're mended, and until then their names count as undefined.
- A set is called too large if its listed sizes add up to more than the limit, and only then. It isn't read, and its rejection gives nothing but the total, the limit and the first of the largest files. No applied set is over the limit.
- A printed problem has no control character, and no U+2028 or U+2029, whatever it quotes. How each is spelled out is only tested.
- Each applied config's version is one more than the last, and `current` returns that config until the next is applied. A rejected set or a canceled call leaves it in force.
- Declarations are refused just when they have one of the mistakes that NOTES.md lists, and the mistake that's given is one that they have. A watcher's declarations never change.

**When files are read**
- A scan lists every config file, with the size, times, device and inode that the system gave for it. Anything but a regular file has size 0. If a file can't be looked up, the scan has only the reason, so pointing a broken link at another missing file isn't seen as a change.
- One reading asks the system for no more bytes than the limit, even if the files have grown since the scan.
- Files are read only after a run of scans that all saw the same, with a full quiet interval by the clock between the end of the first and the start of the last.
- What was read is used only if the next scan saw the same as the one before. Otherwise the wait starts again.
- If a file seems to change while it's being read, that reading is never applied. The first two times in a row, the wait starts again. From the third, the file counts as unreadable. The count starts again when a scan sees a change, or a reading meets none.
- When a scan finds the folder quiet, the files are read, unless they're too large or have already been reported as they are. A failed read is tried again after another wait.
- Once the next scan confirms what was read, the server gets it, unless its last update was for the same files with the same failures. That the scans keep coming is only tested.

**What it touches**
- The watcher lists only the folder that it was given, and looks up and opens only names in that folder. The compiler checks that it never writes.
- The folder's path never changes. A relative one is joined to the working directory as it was when the watcher was made.
- With valid arguments and declarations, making a watcher fails only if the path is relative and the working directory can't be found.

## What's checked at run time
- That a link doesn't lead out of the folder, on each lookup and read. Tests try links that do.
- That the folder's path isn't empty and has been made absolute, and that both intervals and the size limit are above zero.

## What's only tested
- That each kind of edit changes what the system reports about a file. An edit that changes none of it can't be seen.
- That `next` keeps polling at the poll interval until it has an update or is canceled, and that dropping it loses nothing and causes no extra scans.
- So, over many calls, that a newer version never has older contents, and that the last edit always arrives, once. Those are tried against a plain model, with saves and cancels at generated times, with simulated disk faults, and from Rust with a second thread editing real files.
- That a shortage of threads loses neither the watcher nor an update. That's tried from Rust, on watchers in many states and on the toy router, with an imitation of the limit.
- That a file which seems to change during every read is reported after the third, once. That's tried against a plain model, and on an imitation of such a mount, but not on a real one.
- The order and wording of a rejection's problems, and that none is repeated. With declarations, the whole list is compared with a plain model's, on generated files, declarations and defaults.
- That a very long section is checked in good time. That's tried from Rust, with 900,000 settings, and so is giving defaults to 550,000 sections.
- That a stray CR, a Braille blank (U+2800), or a character that Unicode classes as a space, a control or invisible, doesn't hide a broken reference.
- That a pipe with a config file's name doesn't hang the watcher, and that Rust gets the values that the library returned.
