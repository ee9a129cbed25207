# hotconfig

Reloads a Rust server's config from a folder of files that refer to each other by name. It polls the files' sizes and timestamps, waits until they've stopped changing, reads them all, and checks them as one set. The server gets either a config in which every reference resolves, or a list of what's wrong while the last good config stays in force.

## Try it
hosts/rust is a toy router, which says where each path that you type would go.

    stet release --lib rust hotconfig.stet -o dist/rust
    cargo run --offline --manifest-path hosts/rust/Cargo.toml -- hosts/rust/conf

Type `/checkout`. Then rename `payments` to `billing` in hosts/rust/conf/routes.conf, and a few seconds later in pools.conf:

    applied version 1
    /checkout -> [10.0.1.1:443] at [500/s]
    rejected: routes.conf:9: pool "billing" isn't defined
    applied version 2

## The files
The set is every `*.conf` file directly in the folder, apart from hidden ones. Each has `[kind name]` sections, `key = value` settings and whole-line `#` comments.

    # routes.conf
    [route checkout]
    prefix = /checkout
    pool = payments

    # pools.conf
    [pool payments]
    server = 10.0.1.1:443

## In your server
Add `stet_hotconfig = { path = "dist/rust" }` to your dependencies. A `ReferenceRule` says which settings are references.

```rust
use stet_hotconfig::{stet, ReferenceRule, Timing, Update, Watcher};

async fn watch() -> Result<(), stet::CallError> {
    // A route's `pool` names a `[pool …]` section.
    let rule = ReferenceRule { from_kind: "route".into(), key: "pool".into(), to_kind: "pool".into() };

    // By default it polls every 200 ms, and waits for 1 s of quiet.
    let mut watcher = Watcher::new("conf", &[rule], &Timing::default())?;
    loop {
        match watcher.next().await? {
            Update::Applied(config) => println!("version {}: {:?}", config.version, config.sections),
            Update::Rejected(problems) => problems.iter().for_each(|problem| eprintln!("{problem}")),
        }
    }
}
```

- `next` runs on any executor, and polls only while it's awaited. It's safe to drop, as in a `select!`, since the next call carries on from there. `current` returns the config that's in force.
- Scanning, reading and checking block the thread that awaits. That took about 2 s and 1.5 GB for a million sections (33 MB), so give a large config a thread of its own.
- Choose a quiet interval that's longer than a tick of the disk's clock, which is 2 s on FAT. Two writes of the same size in one tick look like one.
- Only references are checked. A route with no `pool` at all, or a value that should be a number, is for your server to handle.

## What's proved
- An applied config defines every name that it refers to, in a section of the right kind. A rejection lists every broken reference among the parsed settings, with its file and line, and calls nothing else one. Parsing the text, and so counting its lines, is only tested.
- Each applied config's version is one more than the last. A rejected set or a canceled call leaves the config in force as it was.
- Files are read only after a run of scans that all saw the same, and that spans a full quiet interval by the scans' recorded times.
- What was read is used only if no read reported a change, and the next scan saw the same as the one before. Otherwise the wait starts again.
- The watcher asks to scan and read only the folder that it was given, and the compiler checks that it never writes.

## What's only tested
- That a scan notices each kind of edit, and is timed correctly.
- That a newer version never has older contents, and that the last edit always arrives, once. Those are tried with saves and cancels at generated times, with simulated disk faults, and from Rust with a second thread editing real files.
- That duplicate sections, bad lines and a folder with no config files are rejected.
- That a read gives the right file's contents, and that a link can't lead out of the folder. Links are checked at run time, on each lookup and read.
