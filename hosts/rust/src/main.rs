//! A toy server. It reads request paths from standard input and says where each would go, while its
//! routes, pools and rate tiers are reloaded from a folder.
use std::sync::{mpsc, Arc, RwLock};
use std::{convert::Infallible, env, error::Error, io, process, thread, time::Duration};
use stet_hotconfig::{
    stet, Allowed, Config, DeclaredKey, DeclaredKind, ReferenceRule, Section, Timing, Update,
    Watcher, DEFAULT_SIZE_LIMIT,
};

fn main() -> Result<(), Box<dyn Error>> {
    let folder = env::args().nth(1).ok_or("usage: router FOLDER")?;
    let rules = ["pool", "tier"].map(|kind| ReferenceRule {
        from_kind: "route".into(),
        key: kind.into(),
        to_kind: kind.into(),
    });
    let mut watcher =
        Watcher::with_kinds(&folder, &rules, &Timing::default(), DEFAULT_SIZE_LIMIT, &kinds())?;

    // The thread comes first, so that a shortage can't hold up requests once there's a config.
    let reloader = loop {
        match start_reloader() {
            Ok(reloader) => break reloader,
            Err(error) => pause_after(&error),
        }
    };

    // There's nothing to serve until the first config has been applied.
    let first = stet::block_on(next_config(&mut watcher))?;
    announce(&first);
    let in_force = Arc::new(RwLock::new(first));
    reloader.send((watcher, Arc::clone(&in_force)))?;

    for path in io::stdin().lines() {
        println!("{}", route(&in_force.read().unwrap(), &path?));
    }
    Ok(())
}

/// All that the router understands. Files with anything else in them are rejected.
fn kinds() -> [DeclaredKind; 3] {
    let key = |name: &str| DeclaredKey {
        name: name.into(),
        is_required: true,
        may_repeat: false,
        allowed: Allowed::Text,
        default: None,
    };
    let route_keys = vec![
        DeclaredKey { may_repeat: true, ..key("prefix") },
        DeclaredKey { may_repeat: true, ..key("pool") },
        DeclaredKey { is_required: false, default: Some("free".into()), ..key("tier") },
    ];
    let pool_keys = vec![DeclaredKey { may_repeat: true, ..key("server") }];
    [
        DeclaredKind { name: "route".into(), is_required: true, keys: route_keys },
        DeclaredKind { name: "pool".into(), is_required: false, keys: pool_keys },
        DeclaredKind { name: "tier".into(), is_required: false, keys: vec![key("rate")] },
    ]
}

/// Starts a thread, which begins to reload once it's sent the watcher and the config in force.
fn start_reloader() -> io::Result<mpsc::Sender<(Watcher, Arc<RwLock<Config>>)>> {
    let (sender, receiver) = mpsc::channel::<(_, Arc<_>)>();
    thread::Builder::new().spawn(move || {
        let Ok((watcher, in_force)) = receiver.recv() else { return };
        let Err(error) = stet::block_on(reload(watcher, &in_force));
        eprintln!("the watcher stopped: {error}");
        process::exit(1);
    })?;
    Ok(sender)
}

/// A server with an executor would spawn this as a task.
async fn reload(
    mut watcher: Watcher,
    in_force: &RwLock<Config>,
) -> Result<Infallible, stet::CallError> {
    loop {
        let config = next_config(&mut watcher).await?;
        let mut current = in_force.write().unwrap();
        *current = config;
        announce(&current);
    }
}

/// Tells the operator about each rejected set on the way.
async fn next_config(watcher: &mut Watcher) -> Result<Config, stet::CallError> {
    loop {
        match watcher.next().await {
            Ok(Update::Applied(config)) => return Ok(config),
            Ok(Update::Rejected(problems)) => {
                problems.iter().for_each(|problem| println!("rejected: {problem}"))
            }
            Err(error) if error.kind == stet::ErrorKind::Aborted && !error.handles_closed => {
                pause_after(&error)
            }
            Err(error) => return Err(error),
        }
    }
}

/// Gives a shortage of threads time to pass. A server with an executor would use its timer.
fn pause_after(error: &dyn Error) {
    eprintln!("will try again: {error}");
    thread::sleep(Duration::from_millis(500));
}

fn announce(config: &Config) {
    println!("applied version {}", config.version);
}

fn route(config: &Config, path: &str) -> String {
    let best = sections(config, "route")
        .flat_map(|route| values(route, "prefix").map(move |prefix| (prefix, route)))
        .filter(|(prefix, _)| path.starts_with(prefix))
        .max_by_key(|(prefix, _)| prefix.len());
    let Some((_, route)) = best else { return format!("{path} -> no route") };

    // Lists one setting of the sections of a kind that the route refers to.
    let follow = |kind, key| {
        let targets = values(route, kind).map(|name| {
            sections(config, kind)
                .find(|section| section.name == name)
                .expect("an applied config defines every name that it refers to")
        });
        targets.flat_map(|target| values(target, key)).collect::<Vec<_>>().join(", ")
    };
    format!("{path} -> [{}] at [{}]", follow("pool", "server"), follow("tier", "rate"))
}

fn sections<'a>(config: &'a Config, kind: &'a str) -> impl Iterator<Item = &'a Section> {
    config.sections.iter().filter(move |section| section.kind == kind)
}

fn values<'a>(section: &'a Section, key: &'a str) -> impl Iterator<Item = &'a str> {
    let settings = section.settings.iter().filter(move |setting| setting.key == key);
    settings.map(|setting| setting.value.as_str())
}
