//! Calls the library on real folders, with the real clock.
mod common;
mod watching;

use common::Folder;
use std::ffi::OsStr;
use std::os::unix::{ffi::OsStrExt, fs::symlink, fs::PermissionsExt};
use std::time::{Duration, Instant};
use std::{env, fs, process::Command, thread};
use stet_hotconfig::{
    stet, Allowed, BadDeclaration, Breach, Config, DeclaredKey, DeclaredKind, Place, Problem,
    Setting, Timing, Update, Watcher, WatcherWithKindsFailure, DEFAULT_SIZE_LIMIT,
};
use watching::{applied, next_within, rules, take_turn, timing, watch, PATIENCE, QUIET};

fn watch_up_to(folder: &Folder, size_limit: i64) -> Watcher {
    let path = folder.path.to_str().unwrap();
    Watcher::with_size_limit(path, &rules(), &timing(), size_limit).unwrap()
}

fn rejected(watcher: &mut Watcher) -> Vec<Problem> {
    match next_within(watcher, PATIENCE) {
        Some(Update::Rejected(problems)) => problems,
        other => panic!("expected a rejection, but got {other:?}"),
    }
}

fn is_refused<F>(made: Result<Watcher, stet::Error<F>>) -> bool {
    matches!(made, Err(stet::Error::Call(error)) if error.kind == stet::ErrorKind::InvalidArgument)
}

fn names(config: &Config) -> Vec<&str> {
    config.sections.iter().map(|section| section.name.as_str()).collect()
}

#[test]
fn a_half_done_rename_is_rejected_until_it_is_finished() {
    let folder = Folder::new("rename");
    folder.save("pools.conf", "[pool web]");
    folder.save("routes.conf", "[route shop]\npool = web");
    let mut watcher = watch(&folder);
    let started = Instant::now();
    let first = applied(&mut watcher);
    assert!(started.elapsed() >= QUIET);
    assert_eq!((first.version, names(&first)), (1, vec!["web", "shop"]));

    folder.save("pools.conf", "[pool api]");
    let [Problem::BrokenReference(broken)] = &rejected(&mut watcher)[..] else {
        panic!("expected one broken reference")
    };
    assert_eq!((&*broken.place.file, broken.place.line, &*broken.name), ("routes.conf", 2, "web"));
    assert_eq!(watcher.current().unwrap(), Some(first));

    folder.save("routes.conf", "[route shop]\npool = api");
    let second = applied(&mut watcher);
    assert_eq!((second.version, names(&second)), (2, vec!["api", "shop"]));
    assert_eq!(next_within(&mut watcher, QUIET * 4), None);
}

#[test]
fn files_are_taken_in_the_order_of_their_names_bytes() {
    let folder = Folder::new("order");
    for (file, pool) in
        [("a.conf", "a"), ("B.conf", "b"), ("10.conf", "ten"), ("9.conf", "nine"), ("c.CONF", "c")]
    {
        folder.save(file, &format!("[pool {pool}]\n"));
    }
    let config = applied(&mut watch(&folder));
    assert_eq!((config.version, names(&config)), (1, vec!["ten", "nine", "b", "a"]));
}

#[test]
fn no_update_is_lost_when_calls_are_dropped() {
    let folder = Folder::new("dropped");
    let mut watcher = watch(&folder);
    for version in 1..=20 {
        folder.save("pools.conf", &format!("[pool p{version}]"));
        let deadline = Instant::now() + PATIENCE;
        let time_per_call = Duration::from_millis(version as u64 % 5);
        let update = loop {
            assert!(Instant::now() < deadline, "version {version} never came");
            if let Some(update) = next_within(&mut watcher, time_per_call) {
                break update;
            }
        };
        let Update::Applied(config) = update else { panic!("{update:?}") };
        assert_eq!((config.version, names(&config)), (version, vec![&*format!("p{version}")]));
    }
}

#[test]
fn configs_are_whole_and_in_order_while_another_thread_edits() {
    const EDITS: u64 = 60;
    let folder = Folder::new("race");
    let mut watcher = watch(&folder);
    thread::scope(|scope| {
        // The pauses fall on both sides of the quiet interval.
        scope.spawn(|| {
            for edit in 1..=EDITS {
                folder.save("routes.conf", &format!("[route {edit}]\npool = {edit}"));
                thread::sleep(Duration::from_millis(edit * 7 % 45));
                folder.save("pools.conf", &format!("[pool {edit}]"));
                thread::sleep(Duration::from_millis(25 + edit % 20));
            }
        });

        let (mut version, mut newest_edit) = (0, 0);
        while newest_edit < EDITS {
            let Update::Applied(config) = next_within(&mut watcher, PATIENCE).unwrap() else {
                continue;
            };
            let [pool, route] = names(&config)[..] else { panic!("{config:?}") };
            let edit = pool.parse().unwrap();
            assert_eq!((config.version, route), (version + 1, pool));
            assert!(edit > newest_edit);
            (version, newest_edit) = (config.version, edit);
        }
    });
}

#[test]
fn an_edit_that_keeps_the_size_and_the_modified_time_is_noticed() {
    let folder = Folder::new("same-time");
    let file = folder.path.join("pools.conf");
    folder.save("pools.conf", "[pool one]");
    let modified = fs::metadata(&file).unwrap().modified().unwrap();
    let mut watcher = watch(&folder);
    applied(&mut watcher);

    fs::write(&file, "[pool two]").unwrap();
    fs::File::open(&file).unwrap().set_modified(modified).unwrap();
    assert_eq!(names(&applied(&mut watcher)), ["two"]);
}

#[test]
fn a_change_of_permissions_is_a_new_version_and_each_watcher_counts_its_own() {
    let folder = Folder::new("chmod");
    let chmod = |mode| {
        fs::set_permissions(folder.path.join("a.conf"), fs::Permissions::from_mode(mode)).unwrap()
    };
    folder.save("a.conf", "[pool web]\n");
    chmod(0o644);
    let mut watcher = watch(&folder);
    let first = applied(&mut watcher);
    assert_eq!((first.version, names(&first)), (1, vec!["web"]));

    chmod(0o600);
    assert_eq!(applied(&mut watcher), Config { version: 2, ..first.clone() });
    assert_eq!(applied(&mut watch(&folder)), first);
}

/// Kubernetes updates a mounted ConfigMap in this way.
#[test]
fn swapping_a_link_inside_the_folder_is_a_change() {
    let folder = Folder::new("swap");
    let mut watcher = watch(&folder);
    symlink("..data/pools.conf", folder.path.join("pools.conf")).unwrap();
    for release in ["one", "two"] {
        fs::create_dir(folder.path.join(release)).unwrap();
        folder.save(&format!("{release}/pools.conf"), &format!("[pool {release}]"));
        symlink(release, folder.path.join("..next")).unwrap();
        fs::rename(folder.path.join("..next"), folder.path.join("..data")).unwrap();
        assert_eq!(names(&applied(&mut watcher)), [release]);
    }
}

#[test]
fn a_link_out_of_the_folder_is_refused_and_a_pipe_does_not_hang() {
    let folder = Folder::new("odd-files");
    folder.save("../secret", "[pool secret]");
    symlink("../secret", folder.path.join("a.conf")).unwrap();
    symlink(folder.path.with_file_name("secret"), folder.path.join("b.conf")).unwrap();
    assert!(Command::new("mkfifo").arg(folder.path.join("c.conf")).status().unwrap().success());
    let messages: Vec<String> =
        rejected(&mut watch(&folder)).iter().map(Problem::to_string).collect();
    assert_eq!(
        messages,
        [
            "a.conf can't be read: access is denied",
            "b.conf can't be read: access is denied",
            "c.conf can't be read: it's a pipe, a socket or a device that can't be used here",
        ]
    );
}

#[test]
fn a_large_set_is_checked_in_full() {
    const FILES: usize = 500;
    const SECTIONS_PER_FILE: usize = 200;
    let folder = Folder::new("large");
    let mut pools = String::new();
    for file in 0..FILES {
        let mut routes = String::new();
        for n in 0..SECTIONS_PER_FILE {
            routes += &format!("[route r{file}-{n}]\npool = p{file}-{n}\n");
            pools += &format!("[pool p{file}-{n}]\n");
        }
        folder.save(&format!("routes-{file}.conf"), &routes);
    }

    let mut watcher = watch(&folder);
    assert_eq!(rejected(&mut watcher).len(), FILES * SECTIONS_PER_FILE);
    folder.save("pools.conf", &pools);
    assert_eq!(applied(&mut watcher).sections.len(), 2 * FILES * SECTIONS_PER_FILE);
}

#[test]
fn a_huge_file_is_an_ordinary_rejection() {
    let folder = Folder::new("huge");
    folder.save("pools.conf", "[pool web]\n");
    folder.save("routes.conf", "[route shop]\npool = web\n");
    let mut watcher = watch(&folder);
    let first = applied(&mut watcher);

    // The file is sparse, so it takes no room on the disk.
    let dump = folder.path.join("dump.conf");
    fs::File::create(&dump).unwrap().set_len(1 << 40).unwrap();
    let messages: Vec<String> = rejected(&mut watcher).iter().map(Problem::to_string).collect();
    assert_eq!(
        messages,
        ["the files add up to 1,099,511,627,811 bytes, over the limit of 8,388,608, \
          and the largest is dump.conf"]
    );
    assert_eq!(watcher.current().unwrap(), Some(first));

    fs::remove_file(dump).unwrap();
    assert_eq!(applied(&mut watcher).version, 2);
}

#[test]
fn a_subfolder_is_unreadable_and_adds_nothing_to_the_size() {
    let folder = Folder::new("subfolder");
    folder.save("pools.conf", "[pool web]\n");
    fs::create_dir(folder.path.join("old.conf")).unwrap();
    let [problem] = &rejected(&mut watch_up_to(&folder, 11))[..] else {
        panic!("expected one problem")
    };
    assert_eq!(problem.to_string(), "old.conf can't be read: it's a folder");
}

#[test]
fn a_link_to_another_config_file_counts_as_a_second_copy() {
    let folder = Folder::new("twice");
    folder.save("a.conf", "[pool web]\n");
    symlink("a.conf", folder.path.join("b.conf")).unwrap();
    for (size_limit, message) in [
        (21, "the files add up to 22 bytes, over the limit of 21, and the largest is a.conf"),
        (22, r#"b.conf:1: pool "web" is already defined at a.conf:1"#),
    ] {
        let [problem] = &rejected(&mut watch_up_to(&folder, size_limit))[..] else {
            panic!("expected one problem")
        };
        assert_eq!(problem.to_string(), message);
    }
}

#[test]
fn a_size_limit_of_zero_or_less_is_refused() {
    for limit in [0, -1, i64::MIN] {
        assert!(is_refused(Watcher::with_size_limit("conf", &[], &timing(), limit)));
    }
}

#[test]
fn bad_arguments_are_refused() {
    for (folder, timing) in [
        ("", Timing::default()),
        ("conf", Timing { quiet_interval: stet::Micros(0), ..Timing::default() }),
        ("conf", Timing { poll_interval: stet::Micros(-1), ..Timing::default() }),
    ] {
        assert!(is_refused(Watcher::new(folder, &[], &timing)));
    }
}

/// A busy server's `select!` may drop the call every time that it waits.
#[test]
fn a_large_set_arrives_even_if_every_call_is_dropped_at_its_first_wait() {
    let folder = Folder::new("large-dropped");
    folder.save("pools.conf", &format!("#{}\n[pool web]", "-".repeat(20 << 20)));
    for n in 0..5000 {
        folder.save(&format!("{n}.conf"), "");
    }

    let mut watcher = watch_up_to(&folder, 21 << 20);
    let deadline = Instant::now() + PATIENCE;
    let update = loop {
        assert!(Instant::now() < deadline, "the config never came");
        if let Some(update) = next_within(&mut watcher, Duration::ZERO) {
            break update;
        }
    };
    assert!(matches!(update, Update::Applied(config) if names(&config) == ["web"]));
}

/// Declares one kind, `tier`, which is required and needs a `rate`.
fn watch_tiers(
    folder: &Folder,
    allowed: &Allowed,
    may_repeat: bool,
) -> Result<Watcher, stet::Error<WatcherWithKindsFailure>> {
    let allowed = allowed.clone();
    let rate =
        DeclaredKey { name: "rate".into(), is_required: true, may_repeat, allowed, default: None };
    let tier = DeclaredKind { name: "tier".into(), is_required: true, keys: vec![rate] };
    Watcher::with_kinds(folder.path.to_str().unwrap(), &[], &timing(), DEFAULT_SIZE_LIMIT, &[tier])
}

#[test]
fn the_six_breaches_can_be_told_apart() {
    let folder = Folder::new("breaches");
    let allowed = Allowed::Number { lower: i64::MIN, upper: i64::MAX };
    let mut watcher = watch_tiers(&folder, &allowed, false).unwrap();
    folder.save("a.conf", &format!("[tier gold]\nrate = {}\n", i64::MIN));
    let first = applied(&mut watcher);
    assert_eq!(first.sections[0].settings[0].value.parse(), Ok(i64::MIN));

    let at = |line| Place { file: "a.conf".into(), line };
    folder.save("a.conf", "[teir gold]\n");
    let expected = [
        Breach::MissingKind { kind: "tier".into() },
        Breach::UnknownKind { place: at(1), kind: "teir".into() },
    ];
    assert_eq!(rejected(&mut watcher), expected.map(Problem::Breach));

    folder.save("a.conf", "[tier gold]\nrat = 1\n[tier free]\nrate = 1\nrate = -0\n");
    let expected = [
        Breach::MissingKey { place: at(1), kind: "tier".into(), key: "rate".into() },
        Breach::UnknownKey { place: at(2), kind: "tier".into(), key: "rat".into() },
        Breach::RepeatedKey { place: at(5), key: "rate".into(), first_line: 4 },
        Breach::BadValue { place: at(5), key: "rate".into(), value: "-0".into(), allowed },
    ];
    assert_eq!(rejected(&mut watcher), expected.map(Problem::Breach));
    assert_eq!(watcher.current().unwrap(), Some(first));
}

#[test]
fn a_bad_declaration_is_an_error_that_names_the_culprit() {
    let made = watch_tiers(&Folder::new("refused"), &Allowed::Number { lower: 5, upper: 4 }, false);
    let Err(stet::Error::Failed(error)) = made else { panic!("expected a failure") };
    assert_eq!(error.to_string(), r#"key "rate" of kind "tier" has a lower bound above its upper"#);
    let culprit = BadDeclaration::ReversedBounds { kind: "tier".into(), key: "rate".into() };
    assert_eq!(error, WatcherWithKindsFailure::BadDeclaration(culprit));
}

/// Each of the sets nearly fills the size limit.
#[test]
fn a_long_section_is_checked_in_full() {
    const SETTINGS: usize = 900_000;
    let folder = Folder::new("long-section");
    let watch = |may_repeat| watch_tiers(&folder, &Allowed::Text, may_repeat).unwrap();
    folder.save("a.conf", &format!("[tier gold]\n{}", "rate = 1\n".repeat(SETTINGS)));
    assert_eq!(applied(&mut watch(true)).sections[0].settings.len(), SETTINGS);

    // A search from the top for each repeat's first line would have to pass all the unknown keys.
    let unknown: String = (0..SETTINGS / 2).map(|n| format!("{n}=1\n")).collect();
    let repeated = "rate = 1\n".repeat(SETTINGS / 2);
    folder.save("a.conf", &format!("[tier gold]\n{unknown}{repeated}"));
    let mut watcher = watch(false);
    let started = Instant::now();
    assert_eq!(rejected(&mut watcher).len(), SETTINGS - 1);
    assert!(started.elapsed() < PATIENCE);
}

/// The files nearly fill the size limit, and their defaults would take them far over it.
#[test]
fn every_section_of_a_large_set_gets_its_default() {
    const ROUTES: usize = 550_000;
    let folder = Folder::new("defaults");
    let pool = DeclaredKey {
        name: "pool".into(),
        is_required: false,
        may_repeat: false,
        allowed: Allowed::Text,
        default: Some("web".into()),
    };
    let kinds = [
        DeclaredKind { name: "route".into(), is_required: true, keys: vec![pool] },
        DeclaredKind { name: "pool".into(), is_required: false, keys: vec![] },
    ];
    let path = folder.path.to_str().unwrap();
    let mut watcher =
        Watcher::with_kinds(path, &rules(), &timing(), DEFAULT_SIZE_LIMIT, &kinds).unwrap();
    folder.save("a.conf", &(1..=ROUTES).map(|n| format!("[route {n}]\n")).collect::<String>());
    assert_eq!(rejected(&mut watcher).len(), ROUTES);

    folder.save("b.conf", "[route shop]\npool = web\n[pool web]\n");
    let setting = |file: &str, line, is_default| {
        let place = Place { file: file.into(), line };
        Setting { key: "pool".into(), value: "web".into(), place, is_default }
    };
    let expected = (1..=ROUTES).map(|line| setting("a.conf", line, true));
    let found = applied(&mut watcher).sections.into_iter().flat_map(|section| section.settings);
    assert!(found.eq(expected.chain([setting("b.conf", 2, false)])));
}

#[test]
fn another_directorys_folder_of_the_same_name_is_not_read() {
    let _turn = take_turn();
    let (one, two) = (Folder::new("one"), Folder::new("two"));
    one.save("pools.conf", "[pool web]\n");
    two.save("pools.conf", "[pool stranger]\n");
    env::set_current_dir(one.path.join("..")).unwrap();
    let mut watcher = Watcher::new("conf", &rules(), &timing()).unwrap();
    env::set_current_dir(two.path.join("..")).unwrap();
    let first = applied(&mut watcher);
    assert_eq!((first.version, names(&first)), (1, vec!["web"]));

    two.save("pools.conf", "[pool intruder]\n");
    assert_eq!(next_within(&mut watcher, QUIET * 4), None);

    one.save("pools.conf", "[pool api]\n");
    let second = applied(&mut watcher);
    assert_eq!((second.version, names(&second)), (2, vec!["api"]));
}

#[test]
fn a_relative_folder_may_come_later_as_a_link_that_is_swapped() {
    let _turn = take_turn();
    let home = Folder::new("live");
    env::set_current_dir(&home.path).unwrap();
    let mut watcher = Watcher::new("live", &rules(), &timing()).unwrap();
    env::set_current_dir("..").unwrap();
    let [problem] = &rejected(&mut watcher)[..] else { panic!("expected one problem") };
    assert_eq!(problem.to_string(), "the folder can't be read: no such file or folder");

    for (version, release) in [(1, "blue"), (2, "green")] {
        fs::create_dir(home.path.join(release)).unwrap();
        home.save(&format!("{release}/pools.conf"), &format!("[pool {release}]\n"));
        symlink(release, home.path.join("next")).unwrap();
        fs::rename(home.path.join("next"), home.path.join("live")).unwrap();
        let config = applied(&mut watcher);
        assert_eq!((config.version, names(&config)), (version, vec![release]));
    }
}

#[test]
fn a_relative_path_keeps_its_meaning_however_it_is_spelled() {
    let _turn = take_turn();
    let folder = Folder::new("spellings");
    folder.save("pools.conf", "[pool web]\n");
    let not_utf8 = folder.path.join(OsStr::from_bytes(b"caf\xe9"));
    fs::create_dir_all(not_utf8.join("below")).unwrap();
    symlink(not_utf8.join("below"), folder.path.join("link")).unwrap();
    let parent = folder.path.parent().unwrap();

    for (directory, path) in [
        (&*folder.path, "."),
        (&*folder.path, "../conf"),
        (&*folder.path, "link/../.."),
        (&*not_utf8, ".."),
        (parent, "./conf/"),
        (parent, "conf/."),
        ("/".as_ref(), &folder.path.to_str().unwrap()[1..]),
    ] {
        env::set_current_dir(directory).unwrap();
        let mut watcher = Watcher::new(path, &rules(), &timing()).unwrap();
        env::set_current_dir(not_utf8.join("below")).unwrap();
        assert_eq!(names(&applied(&mut watcher)), ["web"], "{path} in {directory:?}");
    }
}

#[test]
fn a_relative_path_is_an_error_if_the_working_directory_is_gone() {
    let _turn = take_turn();
    let folder = Folder::new("gone");
    env::set_current_dir(&folder.path).unwrap();
    fs::remove_dir(&folder.path).unwrap();
    let Err(stet::Error::Failed(error)) = Watcher::new("conf", &rules(), &timing()) else {
        panic!("expected a failure")
    };
    assert_eq!(error.to_string(), "the working directory can't be found: no such file or folder");
    assert!(Watcher::new(folder.path.to_str().unwrap(), &rules(), &timing()).is_ok());
}
