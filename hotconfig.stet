// Watches a folder of config files, and hands a server each set whose references all resolve, and
// which fits the server's declarations if it has any.

import system
import ./declarations { BadDeclaration, DeclaredKind, are_sound, check_declarations, is_mistake }
import ./defaults { as_written }
import ./file_set { are_sections_of, have_no_control_in_values, have_no_zero_byte }
import ./folder { ConfigFolder, NoWorkingDirectory, RealFolder, make_absolute }
import ./poller { Poller, Timing }
import ./problems { Problem }
import ./reader { SizeLimit }
import ./references { ReferenceRule, all_references_resolve }
import ./snapshot { Snapshot }
import ./syntax { Section }
import ./validation { Checked, fit_if_declared, have_their_defaults }

// The bytes that the files may add up to, unless the server gives another limit.
export const default_size_limit: SizeLimit = 8 << 20

// A set of files that was accepted. The sections are in order of file name, and then of line.
pub data Config { version: Int, sections: List<Section> }

// What came of one change to the folder.
pub type Update =
  // This config is now in force.
  | applied(Config)
  // The files have these problems, and the config that was in force still is.
  | rejected(List<Problem>)

// Watches one folder. It only polls while a call of `next` is being awaited.
pub unique type Watcher {
  poller: Poller,
  rules: List<ReferenceRule>,
  kinds: List<DeclaredKind>? = none,
  in_force: Config? = none,
}
  claim if @in_force is some(config) { all_references_resolve(config.sections, @rules) }
  claim if @in_force is some(config) { fit_if_declared(config.sections, @kinds) }
  claim if @in_force is some(config) { have_their_defaults(config.sections, @kinds) }
  claim if @kinds is some(kinds) { are_sound(kinds, @rules) }
  claim every method { @kinds == old @kinds }
  claim every method { @rules == old @rules and @version() >= (old self).version() }
  claim every method {
    @poller.folder == old @poller.folder
      and @poller.size_limit == old @poller.size_limit
      and @poller.poll_interval == old @poller.poll_interval
      and @poller.debouncer.quiet_interval == old @poller.debouncer.quiet_interval
  }

// The rules say which settings are references. Nothing is read until `next` is called, so the
// folder needn't exist yet. A relative path is taken from the working directory as it is now. The
// files may add up to 8 MiB.
export fn Watcher.new(folder: Str, rules: [ReferenceRule], timing: Timing) -> Watcher
    fails NoWorkingDirectory {
  require not folder.is_empty(), "the folder's path is empty"
  claim if succeeds {
    result.is_new(folder, rules, timing, 8_388_608) and result.kinds is none
  }

  claim fails == make_absolute failed

  Watcher.with_size_limit(folder, rules, timing, default_size_limit)
}

// Like `new`, but the files may add up to `size_limit` bytes.
export fn Watcher.with_size_limit(
  folder: Str,
  rules: [ReferenceRule],
  timing: Timing,
  size_limit: SizeLimit,
) -> Watcher fails NoWorkingDirectory {
  require not folder.is_empty(), "the folder's path is empty"
  claim if succeeds {
    result.is_new(folder, rules, timing, size_limit) and result.kinds is none
  }

  claim fails == make_absolute failed

  Watcher { poller: Poller.new(system.any_path(make_absolute(folder)), timing, size_limit), rules }
}

// Like `with_size_limit`, but it also rejects a set that doesn't fit `kinds`, and gives each
// section their defaults. The rules may name only the kinds and keys that are declared there.
export fn Watcher.with_kinds(
  folder: Str,
  rules: [ReferenceRule],
  timing: Timing,
  size_limit: SizeLimit,
  kinds: [DeclaredKind],
) -> Watcher fails BadDeclaration | NoWorkingDirectory {
  require not folder.is_empty(), "the folder's path is empty"
  claim if succeeds {
    result.is_new(folder, rules, timing, size_limit)
      and result.kinds is some(kept)
      and kept == kinds
  }

  claim fails == (not are_sound(kinds, rules) or make_absolute failed)
  claim if fails BadDeclaration(mistake) { is_mistake(mistake, kinds, rules) }

  check_declarations(kinds, rules)
  var watcher = Watcher.with_size_limit(folder, rules, timing, size_limit)
  watcher.kinds = copy kinds
  watcher
}

spec fn Watcher.is_new(
  self,
  folder: Str,
  rules: [ReferenceRule],
  timing: Timing,
  size_limit: Int,
) -> Bool {
  last make_absolute(folder) returned path
    and @poller.folder == system.any_path(path)
    and @rules == rules
    and @in_force is none
    and @poller.debouncer.quiet_interval == timing.quiet_interval
    and @poller.poll_interval == timing.poll_interval
    and @poller.size_limit == size_limit
}

// Waits until the files have changed and gone quiet, and then applies or rejects them. The first
// call doesn't wait for a change. It fails if it's canceled, and the next call then carries on
// where it stopped, so no update is lost. From Rust it's also aborted if it needs a thread and none
// can be started, which leaves the watcher as it was before the call.
export fn Watcher.next(edit self) waits -> Update fails NoAnswer {
  claim never uses files except [files.read]

  // Only a config that's applied comes into force, and it has the next version.
  claim if succeeds and result is :applied(config) {
    all_references_resolve(config.sections, @rules)
      and fit_if_declared(config.sections, @kinds)
      and have_their_defaults(config.sections, @kinds)
      and last Poller.next returned read
      and is_faithful_to(as_written(config.sections), read, @poller.size_limit)
      and config.version == (old self).version() + 1
      and @in_force == config
  } else {
    @in_force == old @in_force
  }

  // The update is the check's verdict on the files that this call read.
  claim if succeeds {
    last Poller.next returned read and is_verdict(result, validation.check(read, @rules, @kinds))
  }

  // The poller carries on from where it was, and whatever it gives out reaches the server.
  claim before Poller.next(poller) { Poller.next never called and identical(poller, old @poller) }
  claim fails == (Poller.wait_until_due failed or Poller.next failed)
  claim every Poller.next(poller) returned _ { identical(poller, @poller) }
  claim every Poller.next(poller) failed _ { identical(poller, @poller) }
  claim if Poller.next never called { identical(@poller, old @poller) }

  // `Poller.next` would do this wait itself, but only after the copy below. A call that's dropped
  // before a scan is due shouldn't pay for that copy.
  @poller.wait_until_due()

  // Rust aborts a wait if it can't start a thread, and that closes a handle that the call has
  // written to. So nothing may be written to `self` until the last wait is over.
  var draft = copy @poller
  snapshot = with ConfigFolder = RealFolder {} {
    draft.next() catch canceled {
      @poller = draft
      fail canceled
    }
  }

  @poller = draft
  @apply_if_valid(snapshot)
}

// Returns the last config that was applied, or none if there hasn't been one.
export fn Watcher.current(self) -> Config? {
  claim result == @in_force

  @in_force
}

spec fn Watcher.version(self) -> Int { @in_force?.version else 0 }

// The sections are all that the files say, and nothing else. The files were all read, are within
// the limit, and aren't damaged, as by a crash that pads one with zeros.
spec fn is_faithful_to(written: [Section], read: Snapshot, size_limit: Int) -> Bool {
  are_sections_of(written, read.files)
    and read.unreadable.is_empty()
    and read.too_large is none
    and read.bytes_held() <= size_limit
    and have_no_zero_byte(read.files)
    and have_no_control_in_values(written)
}

spec fn is_verdict(update: Update, checked: Checked) -> Bool {
  match update {
    :applied(config) => checked.problems.is_empty() and config.sections == checked.sections
    :rejected(problems) => not problems.is_empty() and problems == checked.problems
  }
}

fn Watcher.apply_if_valid(edit self, snapshot: Snapshot) -> Update {
  Checked { sections, problems } = take validation.check(snapshot, @rules, @kinds)
  if not problems.is_empty() { return :rejected(problems) }
  config = Config { version: (@in_force?.version else 0) + 1, sections }
  @in_force = config
  :applied(config)
}
