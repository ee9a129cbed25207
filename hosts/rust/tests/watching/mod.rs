//! Makes and awaits watchers, for the tests that call the library themselves.
use crate::common::Folder;
use std::future::Future;
use std::pin::{pin, Pin};
use std::sync::{Mutex, MutexGuard, PoisonError};
use std::task::{Context, Poll, Waker};
use std::thread;
use std::time::{Duration, Instant};
use stet_hotconfig::{stet, Config, ReferenceRule, Timing, Update, Watcher};

pub const QUIET: Duration = Duration::from_millis(30);
pub const PATIENCE: Duration = Duration::from_secs(60);

pub fn rules() -> [ReferenceRule; 1] {
    [ReferenceRule { from_kind: "route".into(), key: "pool".into(), to_kind: "pool".into() }]
}

pub fn timing() -> Timing {
    Timing { quiet_interval: QUIET.into(), poll_interval: stet::Micros::from_millis(3) }
}

pub fn watch(folder: &Folder) -> Watcher {
    Watcher::new(folder.path.to_str().unwrap(), &rules(), &timing()).unwrap()
}

pub fn poll_for<F: Future>(mut call: Pin<&mut F>, time: Duration) -> Option<F::Output> {
    let deadline = Instant::now() + time;
    loop {
        match call.as_mut().poll(&mut Context::from_waker(Waker::noop())) {
            Poll::Ready(result) => return Some(result),
            Poll::Pending if Instant::now() >= deadline => return None,
            Poll::Pending => thread::sleep(Duration::from_millis(1)),
        }
    }
}

/// Drops the call if it isn't done in time, as a `select!` with a timer would.
pub fn next_within(watcher: &mut Watcher, time: Duration) -> Option<Update> {
    poll_for(pin!(watcher.next()), time).map(Result::unwrap)
}

pub fn applied(watcher: &mut Watcher) -> Config {
    match next_within(watcher, PATIENCE) {
        Some(Update::Applied(config)) => config,
        other => panic!("expected a config, but got {other:?}"),
    }
}

/// A process has one working directory and one thread for timers, so a test that changes the first
/// or starves the second holds this while it runs.
pub fn take_turn() -> MutexGuard<'static, ()> {
    static TURN: Mutex<()> = Mutex::new(());
    TURN.lock().unwrap_or_else(PoisonError::into_inner)
}
