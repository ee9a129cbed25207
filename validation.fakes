// Checks files that a test writes out, for several modules' tests.

import ./declarations { router_rules }
import ./snapshot { File }

// Each file is a name and its contents. Those in `denied` are in the set too, but can't be read.
pub fn check_files(
  files: [(Str, [u8])],
  rules: [ReferenceRule] = router_rules,
  kinds: List<DeclaredKind>? = none,
  denied: [Str] = [],
) -> Checked {
  snapshot = Snapshot {
    files: files.map(((name, contents)) => File { name, contents }),
    unreadable: denied.map(name => Unreadable { file: name, reason: :denied }),
  }

  check(snapshot, rules, kinds)
}

// Like `check_files`, but returns the problems as they print.
pub fn messages(
  files: [(Str, [u8])],
  rules: [ReferenceRule] = router_rules,
  kinds: List<DeclaredKind>? = none,
  denied: [Str] = [],
) -> List<Text> {
  check_files(files, rules, kinds, denied).problems.map(problem => "{problem}")
}
