//! Calls the library while no thread can be started. All of a process's calls share one thread for
//! their timers, so these tests have a process to themselves, and take turns.
mod common;
mod shortage;
mod watching;

use common::Folder;
use std::pin::pin;
use std::time::Duration;
use std::{env, thread};
use stet_hotconfig::{stet, Config, Timing, Update, Watcher};
use watching::{applied, next_within, poll_for, take_turn, watch, PATIENCE, QUIET};

/// The timers' thread ends once it has been idle for this long.
const PAUSE: Duration = Duration::from_millis(500);

fn without_threads<T>(work: impl FnOnce() -> T) -> T {
    let home = Folder::new("shortage");
    env::set_current_dir(&home.path).unwrap();
    home.save("threads-left", "0");
    let result = work();
    assert!(home.path.join("refused").exists(), "nothing asked for a thread");
    result
}

/// README.md tells a server to look for this error, and then to call again.
fn is_passing(error: &stet::CallError) -> bool {
    error.kind == stet::ErrorKind::Aborted && !error.handles_closed
}

fn call_without_threads(watcher: &mut Watcher) {
    thread::sleep(PAUSE);
    let ending = without_threads(|| poll_for(pin!(watcher.next()), PAUSE));
    assert!(matches!(&ending, Some(Err(error)) if is_passing(error)), "{ending:?}");
}

#[test]
fn the_config_stays_in_force_and_a_later_call_carries_on() {
    let _turn = take_turn();
    let folder = Folder::new("later-call");
    folder.save("a.conf", "[pool web]\n");
    let mut watcher = watch(&folder);
    let first = applied(&mut watcher);

    call_without_threads(&mut watcher);
    assert_eq!(watcher.current().unwrap(), Some(first));

    folder.save("a.conf", "[pool api]\n");
    let second = applied(&mut watcher);
    assert_eq!((second.version, &*second.sections[0].name), (2, "api"));
}

#[test]
fn a_watcher_outlives_a_shortage_at_its_first_call() {
    let _turn = take_turn();
    let folder = Folder::new("first-call");
    folder.save("a.conf", "[pool web]\n");
    let mut watcher = watch(&folder);

    call_without_threads(&mut watcher);
    assert_eq!(watcher.current().unwrap(), None);
    assert_eq!(applied(&mut watcher).version, 1);
}

#[test]
fn a_watcher_outlives_a_shortage_before_its_next_scan_is_due() {
    let _turn = take_turn();
    let folder = Folder::new("not-due");
    folder.save("a.conf", "[pool web]\n");
    let timing = Timing { quiet_interval: QUIET.into(), poll_interval: (PAUSE * 6).into() };
    let mut watcher = Watcher::new(folder.path.to_str().unwrap(), &[], &timing).unwrap();
    assert!(next_within(&mut watcher, Duration::ZERO).is_none());

    call_without_threads(&mut watcher);
    assert_eq!(applied(&mut watcher).version, 1);
}

#[derive(Clone, Copy, Debug)]
enum Step {
    SaveGood,
    SaveBad,
    DropCall,
    AwaitUpdate,
}

/// A watcher, and what it should say if no call had failed.
struct Case {
    steps: Vec<Step>,
    folder: Folder,
    watcher: Watcher,
    expected: Expected,
}

#[derive(Default)]
struct Expected {
    saves: u32,
    /// The last save, unless the server has heard of it. It has a pool's name, or is bad.
    unheard: Option<Option<String>>,
    in_force: Option<Config>,
}

impl Expected {
    fn save(&mut self, folder: &Folder, is_good: bool) {
        self.saves += 1;
        let name = "p".repeat(self.saves as usize);
        folder.save("a.conf", &if is_good { format!("[pool {name}]") } else { name.clone() });
        self.unheard = Some(is_good.then_some(name));
    }

    fn hear(&mut self, update: Update) {
        match (self.unheard.take(), update) {
            (Some(Some(name)), Update::Applied(config)) => {
                let version = self.in_force.as_ref().map_or(0, |last| last.version) + 1;
                assert_eq!((config.version, &config.sections[0].name), (version, &name));
                self.in_force = Some(config);
            }
            (Some(None), Update::Rejected(_)) => {}
            (unheard, update) => panic!("expected {unheard:?}, but got {update:?}"),
        }
    }
}

impl Case {
    fn new(name: &str, steps: Vec<Step>) -> Case {
        let folder = Folder::new(name);
        let mut expected = Expected::default();
        expected.save(&folder, true);
        let mut case = Case { steps, watcher: watch(&folder), folder, expected };
        for step in case.steps.clone() {
            match step {
                Step::SaveGood => case.expected.save(&case.folder, true),
                Step::SaveBad => case.expected.save(&case.folder, false),
                Step::DropCall => case.call_for(Duration::ZERO),
                Step::AwaitUpdate => case.catch_up(),
            }
        }
        case
    }

    fn call_for(&mut self, time: Duration) {
        if let Some(update) = next_within(&mut self.watcher, time) {
            self.expected.hear(update);
        }
    }

    fn catch_up(&mut self) {
        if self.expected.unheard.is_some() {
            self.call_for(PATIENCE);
        }
        assert_eq!(self.expected.unheard, None, "{:?}", self.steps);
    }
}

fn at_once<T: Send, R: Send>(
    items: impl IntoIterator<Item = T>,
    work: impl Fn(T) -> R + Sync,
) -> Vec<R> {
    thread::scope(|scope| {
        let threads: Vec<_> = items.into_iter().map(|item| scope.spawn(|| work(item))).collect();
        threads.into_iter().map(|thread| thread.join().unwrap()).collect()
    })
}

/// Each watcher has taken its own three steps. Their calls are all under way at once, and the
/// shortage meets each either at its first wait, or at a later one.
#[test]
fn a_shortage_at_any_point_loses_and_repeats_nothing() {
    const STEPS: [Step; 4] = [Step::SaveGood, Step::SaveBad, Step::DropCall, Step::AwaitUpdate];
    let _turn = take_turn();
    for is_midway in [false, true] {
        let steps = |n: usize| vec![STEPS[n / 16], STEPS[n / 4 % 4], STEPS[n % 4]];
        let mut cases = at_once(0..64, |n| Case::new(&format!("any-{n}"), steps(n)));

        let mut calls = Vec::new();
        for Case { watcher, expected, folder, .. } in &mut cases {
            let mut call = Box::pin(watcher.next());
            if is_midway {
                // Each save makes the call wait again.
                expected.save(folder, true);
                assert!(poll_for(call.as_mut(), Duration::ZERO).is_none());
                expected.save(folder, true);
            }
            calls.push((call, expected));
        }

        thread::sleep(PAUSE);
        without_threads(|| {
            for (mut call, expected) in calls {
                match poll_for(call.as_mut(), PATIENCE).expect("the call ends") {
                    Ok(update) => expected.hear(update),
                    Err(error) => assert!(is_passing(&error), "{error:?}"),
                }
            }
        });

        at_once(cases, |mut case| {
            assert_eq!(case.watcher.current().unwrap(), case.expected.in_force, "{:?}", case.steps);
            case.catch_up();
            case.call_for(QUIET * 2);
            case.expected.save(&case.folder, true);
            case.catch_up();
        });
    }
}
