//! Runs the toy server on a copy of its sample folder, and edits that as an operator would.
mod common;

use common::Folder;
use std::io::{BufRead, BufReader, Write};
use std::process::{Child, Command, Stdio};
use std::{fs, path::Path, sync::mpsc, thread, time::Duration};

const POOLS: &str = include_str!("../conf/pools.conf");
const ROUTES: &str = include_str!("../conf/routes.conf");
const TIERS: &str = include_str!("../conf/tiers.conf");

fn sample(test: &str) -> Folder {
    let folder = Folder::new(test);
    folder.save("pools.conf", POOLS);
    folder.save("routes.conf", ROUTES);
    folder.save("tiers.conf", TIERS);
    folder
}

struct Router {
    process: Child,
    lines: mpsc::Receiver<String>,
}

impl Router {
    fn start(folder: &Folder) -> Router {
        Router::start_with(folder, [])
    }

    fn start_with<const N: usize>(folder: &Folder, variables: [(&str, &Path); N]) -> Router {
        let mut process = Command::new(env!("CARGO_BIN_EXE_router"))
            .arg(&folder.path)
            .current_dir(&folder.path)
            .envs(variables)
            .stdin(Stdio::piped())
            .stdout(Stdio::piped())
            .spawn()
            .unwrap();
        let output = BufReader::new(process.stdout.take().unwrap());
        let (sender, lines) = mpsc::channel();
        thread::spawn(move || output.lines().try_for_each(|line| sender.send(line.unwrap())));
        Router { process, lines }
    }

    fn next_line(&self) -> String {
        self.lines.recv_timeout(Duration::from_secs(60)).unwrap()
    }

    fn ask(&self, path: &str) -> String {
        writeln!(self.process.stdin.as_ref().unwrap(), "{path}").unwrap();
        self.next_line()
    }

    /// `wait` closes the router's input, which ends it.
    fn stop(mut self) {
        assert!(self.process.wait().unwrap().success());
    }
}

#[test]
fn requests_use_the_last_good_config() {
    let folder = sample("router");
    let router = Router::start(&folder);
    assert_eq!(router.next_line(), "applied version 1");
    assert_eq!(router.ask("/hats"), "/hats -> [10.0.0.1:80, 10.0.0.2:80] at [10/s]");
    assert_eq!(router.ask("hats"), "hats -> no route");

    folder.save("routes.conf", &ROUTES.replace("pool = payments", "pol = payments"));
    assert_eq!(
        router.next_line(),
        r#"rejected: routes.conf:7: key "pool" of kind "route" is missing"#
    );
    assert_eq!(
        router.next_line(),
        r#"rejected: routes.conf:9: key "pol" of kind "route" is unknown"#
    );

    folder.save("routes.conf", &ROUTES.replace("[route checkout]", "[rout checkout]"));
    assert_eq!(router.next_line(), r#"rejected: routes.conf:7: kind "rout" is unknown"#);

    folder.save("routes.conf", "");
    assert_eq!(
        router.next_line(),
        r#"rejected: kind "route" is required, but there's no section of it"#
    );

    folder.save("routes.conf", &ROUTES.replace("payments", "billing"));
    assert_eq!(router.next_line(), "rejected: routes.conf:9: pool \"billing\" isn't defined");
    assert_eq!(router.ask("/checkout"), "/checkout -> [10.0.1.1:443] at [500/s]");

    folder.save("pools.conf", &format!("{POOLS}[pool billing]\nserver = 10.0.2.1:443\n"));
    assert_eq!(router.next_line(), "applied version 2");
    assert_eq!(router.ask("/checkout"), "/checkout -> [10.0.2.1:443] at [500/s]");

    folder.save("routes.conf", &ROUTES.replace("tier = gold", ""));
    assert_eq!(router.next_line(), "applied version 3");
    assert_eq!(router.ask("/checkout"), "/checkout -> [10.0.1.1:443] at [10/s]");

    folder.save("tiers.conf", &TIERS.replace("free", "basic"));
    assert_eq!(router.next_line(), r#"rejected: routes.conf:5: tier "free" isn't defined"#);
    assert_eq!(router.next_line(), r#"rejected: routes.conf:7: tier "free" isn't defined"#);
    assert_eq!(router.ask("/checkout"), "/checkout -> [10.0.1.1:443] at [10/s]");
    router.stop();
}

#[test]
fn a_route_may_have_several_prefixes_and_pools() {
    let folder = sample("several");
    folder.save(
        "more.conf",
        "[route both]\nprefix = /a\nprefix = /checkout/b\npool = payments\npool = web\n",
    );
    let router = Router::start(&folder);
    assert_eq!(router.next_line(), "applied version 1");
    for path in ["/a1", "/checkout/b"] {
        let expected = format!("{path} -> [10.0.1.1:443, 10.0.0.1:80, 10.0.0.2:80] at [10/s]");
        assert_eq!(router.ask(path), expected);
    }
    assert_eq!(router.ask("/checkout/c"), "/checkout/c -> [10.0.1.1:443] at [500/s]");
    router.stop();
}

#[test]
fn a_file_that_ends_in_zeros_does_not_go_live() {
    let folder = sample("zeros");
    let router = Router::start(&folder);
    assert_eq!(router.next_line(), "applied version 1");

    folder.save("pools.conf", &format!("{}\0\0\0\0\0\0", &POOLS[..POOLS.len() - 6]));
    assert_eq!(
        router.next_line(),
        r#"rejected: pools.conf:5: key "server" of kind "pool" is missing"#
    );
    assert_eq!(
        router.next_line(),
        "rejected: pools.conf:6: the line has a control character or a Unicode line end"
    );
    assert_eq!(router.ask("/checkout"), "/checkout -> [10.0.1.1:443] at [500/s]");

    folder.save("pools.conf", POOLS);
    assert_eq!(router.next_line(), "applied version 2");
    router.stop();
}

#[test]
fn the_router_keeps_going_through_a_shortage_of_threads() {
    let folder = sample("shortage");
    let library = folder.path.join("shortage.so");
    let source = concat!(env!("CARGO_MANIFEST_DIR"), "/tests/shortage/mod.rs");
    let arguments = ["--edition=2021", "--crate-type=cdylib", source, "-o"];
    assert!(Command::new("rustc").args(arguments).arg(&library).status().unwrap().success());

    // The router needs two threads, and the shortage lasts until it has been refused one.
    for threads_left in ["0", "1"] {
        folder.save("threads-left", threads_left);
        let router = Router::start_with(&folder, [("LD_PRELOAD", &library)]);
        let was_refused = (0..6000).any(|_| {
            thread::sleep(Duration::from_millis(10));
            fs::remove_file(folder.path.join("refused")).is_ok()
        });
        assert!(was_refused);
        fs::remove_file(folder.path.join("threads-left")).unwrap();

        assert_eq!(router.next_line(), "applied version 1");
        assert_eq!(router.ask("/checkout"), "/checkout -> [10.0.1.1:443] at [500/s]");
        router.stop();
        _ = fs::remove_file(folder.path.join("refused"));
    }
}

#[test]
fn an_invisible_character_before_a_header_is_the_only_problem() {
    let folder = sample("invisible-header");
    let router = Router::start(&folder);
    assert_eq!(router.next_line(), "applied version 1");

    for invisible in ["\u{feff}", "\u{a0}", "\u{2800}", " \u{200b}"] {
        let header = "[route checkout]";
        folder.save("routes.conf", &ROUTES.replace(header, &format!("{invisible}{header}")));
        assert_eq!(
            router.next_line(),
            "rejected: routes.conf:7: the header has an invisible character before its `[`"
        );
        assert_eq!(router.ask("/checkout"), "/checkout -> [10.0.1.1:443] at [500/s]");
    }
    router.stop();
}
