//! Calls the library while no thread can be started. All of a process's calls share one thread for
//! their timers, so these tests have a process to themselves, and take turns.
mod common;
mod shortage;

use common::Folder;
use std::future::Future;
use std::pin::{pin, Pin};
use std::sync::{Mutex, MutexGuard, PoisonError};
use std::task::{Context, Poll, Waker};
use std::time::{Duration, Instant};
use std::{env, fs, thread};
use stet_hotconfig::{stet, Config, Timing, Update, Watcher};

const QUIET: Duration = Duration::from_millis(30);
const PATIENCE: Duration = Duration::from_secs(60);

/// The timers' thread ends once it has been idle for this long.
const PAUSE: Duration = Duration::from_millis(500);

fn take_turn() -> MutexGuard<'static, ()> {
    static TURN: Mutex<()> = Mutex::new(());
    TURN.lock().unwrap_or_else(PoisonError::into_inner)
}

fn without_threads<T>(work: impl FnOnce() -> T) -> T {
    let home = Folder::new("shortage");
    env::set_current_dir(&home.path).unwrap();
    home.save("no-threads", "");
    let result = work();
    assert_eq!(fs::metadata("no-threads").unwrap().len(), 1, "nothing asked for a thread");
    result
}

fn watch(folder: &Folder) -> Watcher {
    let timing =
        Timing { quiet_interval: QUIET.into(), poll_interval: stet::Micros::from_millis(3) };
    Watcher::new(folder.path.to_str().unwrap(), &[], &timing).unwrap()
}

fn poll_for<F: Future>(mut call: Pin<&mut F>, time: Duration) -> Option<F::Output> {
    let deadline = Instant::now() + time;
    loop {
        match call.as_mut().poll(&mut Context::from_waker(Waker::noop())) {
            Poll::Ready(result) => return Some(result),
            Poll::Pending if Instant::now() >= deadline => return None,
            Poll::Pending => thread::sleep(Duration::from_millis(1)),
        }
    }
}

fn applied(watcher: &mut Watcher) -> Config {
    match poll_for(pin!(watcher.next()), PATIENCE) {
        Some(Ok(Update::Applied(config))) => config,
        other => panic!("expected a config, but got {other:?}"),
    }
}

/// README.md tells a server to look for this error, and then to call again.
fn is_passing(error: &stet::CallError) -> bool {
    error.kind == stet::ErrorKind::Aborted && !error.handles_closed
}

fn call_without_threads(watcher: &mut Watcher) {
    thread::sleep(PAUSE);
    let ending = without_threads(|| poll_for(pin!(watcher.next()), PAUSE));
    assert!(matches!(&ending, Some(Err(error)) if is_passing(error)), "{ending:?}");
}

#[test]
fn the_config_stays_in_force_and_a_later_call_carries_on() {
    let _turn = take_turn();
    let folder = Folder::new("later-call");
    folder.save("a.conf", "[pool web]\n");
    let mut watcher = watch(&folder);
    let first = applied(&mut watcher);

    call_without_threads(&mut watcher);
    assert_eq!(watcher.current().unwrap(), Some(first));

    folder.save("a.conf", "[pool api]\n");
    let second = applied(&mut watcher);
    assert_eq!((second.version, &*second.sections[0].name), (2, "api"));
}

#[test]
fn a_watcher_outlives_a_shortage_at_its_first_call() {
    let _turn = take_turn();
    let folder = Folder::new("first-call");
    folder.save("a.conf", "[pool web]\n");
    let mut watcher = watch(&folder);

    call_without_threads(&mut watcher);
    assert_eq!(watcher.current().unwrap(), None);
    assert_eq!(applied(&mut watcher).version, 1);
}
