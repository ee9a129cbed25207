# hotconfig

This library reloads a Rust server's config from a folder of files that refer to each other by name, such as routes and the pools that they use. It waits until the files have stopped changing, and then checks them as one set. Your server gets either a new config in which every reference resolves, or a list of what's wrong, while the last good config stays in force.

## Watching a folder
The config is every `*.conf` file directly in the folder, unless its name begins with a dot. A file has `[kind name]` sections, `key = value` settings and whole-line `#` comments. Save these two in a folder called `conf`:

    # routes.conf
    [route checkout]
    pool = payments

    # pools.conf
    [pool payments]
    server = 10.0.1.1:443

Build the crate with `stet release --lib rust hotconfig.stet -o dist/rust`, and add `stet_hotconfig = { path = "dist/rust" }` to your dependencies. Then run this program beside `conf`:

```rust
use stet_hotconfig::*;

fn main() -> Result<(), Box<dyn std::error::Error>> {
    // A route's `pool` names a `[pool …]` section.
    let rules =
        [ReferenceRule { from_kind: "route".into(), key: "pool".into(), to_kind: "pool".into() }];

    // By default it polls every 200 ms, and waits for 1 s of quiet.
    let mut watcher = Watcher::new("conf", &rules, &Timing::default())?;
    loop {
        // In async code, write `watcher.next().await`, on any executor.
        match stet::block_on(watcher.next()) {
            Ok(Update::Applied(config)) => {
                println!("version {} has {} sections", config.version, config.sections.len())
            }
            Ok(Update::Rejected(problems)) => problems.iter().for_each(|p| println!("{p}")),
            // No thread could be started for the timer. The watcher is unharmed, so try again.
            Err(error) if error.kind == stet::ErrorKind::Aborted && !error.handles_closed => {
                std::thread::sleep(std::time::Duration::from_millis(500))
            }
            Err(error) => return Err(error.into()),
        }
    }
}
```

While it runs, rename `payments` to `billing` in routes.conf, and a few seconds later in pools.conf. It prints:

    version 1 has 2 sections
    routes.conf:3: pool "billing" isn't defined
    version 2 has 2 sections

The watcher polls only while `next` is awaited. You can drop that call, as a `select!` does, and the next one carries on. `current` returns the config in force. hosts/rust is a larger example, a toy router that says where each path that you type would go:

    cargo run --offline --manifest-path hosts/rust/Cargo.toml -- hosts/rust/conf

## Catching typos and giving defaults
That watcher checks only references, so it would apply `pol = billing`. To reject unknown, missing or repeated keys and bad values, declare your kinds. Put this in place of the line that makes the watcher:

```rust
let key = |name: &str| DeclaredKey {
    name: name.into(),
    is_required: true,
    may_repeat: false,
    allowed: Allowed::Text,
    default: None,
};
let weight = DeclaredKey {
    is_required: false,
    allowed: Allowed::Number { lower: 1, upper: 100 },
    default: Some("10".into()),
    ..key("weight")
};
let kinds = [
    DeclaredKind { name: "route".into(), is_required: true, keys: vec![key("pool")] },
    DeclaredKind { name: "pool".into(), is_required: false, keys: vec![key("server"), weight] },
];
let mut watcher =
    Watcher::with_kinds("conf", &rules, &Timing::default(), DEFAULT_SIZE_LIMIT, &kinds)?;
```

Now a pool that doesn't set `weight` arrives with `weight = 10`. A key can also take one of a list of `Words`. Every value arrives as text, and a `Number` always parses as an `i64`. NOTES.md has the exact rules, and the known limits.

## Before you deploy
- **Save files by writing a new one and renaming it.** A file that stays half written for a quiet interval is taken as it is, even if it's empty, and a write through a memory mapping may be missed.
- **Make the quiet interval longer than a tick of the disk's clock,** which is 2 s on FAT. Two writes of the same size in one tick look like one.
- **Escape a problem's fields if you log them yourself.** Only its printed form spells out invisible characters.
- **Give a large config a thread of its own.** Scanning, reading and checking block the thread that awaits.
- **Choose a size limit that fits your memory,** since running out ends the watcher or the process. The files may add up to 8 MiB, unless you pass another limit in bytes to `with_size_limit` or `with_kinds`. They can take far more than that in memory:

| 8 MiB of | Peak memory |
|-|-|
| Ordinary valid files, which load in about 0.5 s | 330 MB |
| Very short settings | 1.2 GB |
| Bare headers that each get one default, or ten | 820 MB, or 3.8 GB |
| Bad lines, in a file with a short name, or a 255-byte one | 1.3 GB, or 5.3 GB |
| Repeated keys with bad values | 3 GB |

Each bad value also holds a copy of its key's words, so 200,000 of them took 5.7 GB with a list of 250. Such a set can take several seconds to check.

## What's proved
- Your server never gets a config that refers to a name that it doesn't define, or that defines one twice.
- Files are read only after the polls have seen no change for a full quiet interval. What was read is used only if the next poll sees none either.
- Each config's version is one more than the last. A rejection or a dropped call leaves the last config in force.
- A config has just what its files say, and the defaults that are due. It fits your declarations, and a default never replaces or adds to a written value.
- A rejection lists every broken reference and every other fault, and makes none up. Files with no fault are accepted. But a set that's too large isn't read, and a bad line or an unreadable file can hide other faults until it's mended.
- The watcher never reads more than the size limit in one go, or applies a set that's over it.
- A file with a zero byte is never applied, and no written value has a control character other than a tab.
- Each problem prints as one line, with no control character.
- The watcher lists and opens only names in its folder, and never writes. That a link doesn't lead out of the folder is checked at run time.

The proofs trust what the system says about the files and the time, so they can't tell a finished file from one that was cut short. They don't cover a call that's aborted for want of a thread or of memory.

## What's only tested
- Each kind of edit changes what the system says about a file, so the watcher sees it.
- The watcher keeps polling, so your last edit arrives once, and a newer version never has older contents. The tests include dropped calls, disk faults and edits from another thread.
- A shortage of threads loses neither the watcher nor an update, and a file that seems to change during every read is reported. Both are tried only on imitations.
- Problems have the right order, wording and escapes, and none is listed twice.
- An invisible character or a stray CR doesn't hide a broken reference.
- A pipe with a config file's name doesn't hang the watcher, and sets near the size limit are checked in good time.
- Rust gets the values that the library returned.
