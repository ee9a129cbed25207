// Checks a set of config files as a whole.

import ./breaches { Breach, find_breaches, fit, is_breach }
import ./declarations { DeclaredKind, are_sound }
import ./defaults {
  add_defaults, are_filled_in, as_written, defaults_stand_alone, have_no_defaults,
  lack_no_defaulted_key,
}
import ./duplicates { Duplicate, find_duplicates, has_unique_names, is_duplicate }
import ./file_set {
  are_sections_of, have_no_control_in_values, have_no_zero_byte, is_bad, parse_all,
}
import ./problems { Problem }
import ./references {
  Reference, ReferenceRule, all_references_resolve, find_broken_references, is_broken,
  resolves_unless_broken,
}
import ./snapshot { Snapshot, TooLarge, Unreadable }
import ./syntax { BadLine, Section }

// The set may be applied only if it has no problems. The sections have their defaults.
pub data Checked { sections: List<Section>, problems: List<Problem> }

// Lists the problems by file and then by line, after any missing kinds. `kinds` is none if the
// server has no declarations.
pub fn check(
  snapshot: Snapshot,
  rules: [ReferenceRule],
  kinds: List<DeclaredKind>? = none,
) -> Checked {
  proved require if kinds is some(declared) { are_sound(declared, rules) }

  // A set is accepted just if it's valid and fits, so good files are never turned away. Its
  // defaults don't spoil the fit.
  claim result.problems.is_empty()
    == (is_valid(snapshot, result.sections, rules)
      and fit_if_declared(as_written(result.sections), kinds))
  claim if result.problems.is_empty() { fit_if_declared(result.sections, kinds) }

  // The sections are what the files say, and the defaults that are due.
  claim are_sections_of(as_written(result.sections), snapshot.files)
  claim have_their_defaults(result.sections, kinds)

  // No file with a zero byte is accepted. Even in a rejected set, whose problems quote its values,
  // none that was written has a control character.
  claim if result.problems.is_empty() { have_no_zero_byte(snapshot.files) }
  claim have_no_control_in_values(as_written(result.sections))

  // Every broken reference is reported, and nothing else is reported as one.
  claim every reference: Reference {
    result.problems.has(:broken_reference(reference))
      == is_broken(reference, result.sections, rules)
  }

  // Every other problem is reported too, and none is made up.
  claim every bad: BadLine {
    result.problems.has(:bad_line(bad)) == is_bad(bad, snapshot.files)
  }

  claim every again: Duplicate {
    result.problems.has(:duplicate(again)) == is_duplicate(again, result.sections)
  }

  claim every failure: Unreadable {
    result.problems.has(:unreadable(failure)) == snapshot.unreadable.has(failure)
  }

  claim every size: TooLarge {
    result.problems.has(:too_large(size)) == (snapshot.too_large == size)
  }

  claim result.problems.has(:no_files)
    == (snapshot.files.is_empty() and snapshot.unreadable.is_empty() and snapshot.too_large is none)

  // So is every breach, unless the set is too large or the folder shows no config files.
  claim every breach: Breach {
    result.problems.has(:breach(breach))
      == (kinds is some(declared)
        and has_config_file(snapshot)
        and is_breach(breach, as_written(result.sections), declared))
  }

  parsed = parse_all(snapshot.files)
  var sections = take parsed.sections

  // Only what's written can be a breach. But a default may be a reference, so the defaults go in
  // before those are checked.
  var breaches = List<Breach>()
  if kinds is some(declared) {
    if snapshot.tried_any_file() { breaches = find_breaches(sections, declared) }
    add_defaults(edit sections, declared)
  }

  var problems: List<Problem> = snapshot.unreadable.map(failure => :unreadable(failure))
  if snapshot.too_large is some(too_large) { problems.push(:too_large(too_large)) }
  if snapshot.files.is_empty() and problems.is_empty() { problems.push(:no_files) }
  problems.append(parsed.bad_lines.map(bad => :bad_line(bad)))
  problems.append(find_duplicates(sections).map(again => :duplicate(again)))
  problems.append(find_broken_references(sections, rules).map(broken => :broken_reference(broken)))
  for breach in take breaches { problems.push(:breach(breach)) }

  // The sort is stable, so on one line the breaches stay last, and in their own order.
  problems.sort_by(problem => problem.position())
  proof if problems.is_empty() { resolves_unless_broken(sections, rules) }
  Checked { sections, problems }
}

pub spec fn fit_if_declared(sections: [Section], kinds: List<DeclaredKind>?) -> Bool {
  if kinds is some(declared) { fit(sections, declared) }
}

pub spec fn have_their_defaults(sections: [Section], kinds: List<DeclaredKind>?) -> Bool {
  declared = kinds else return have_no_defaults(sections)
  are_filled_in(sections, declared)
    and lack_no_defaulted_key(sections, declared)
    and defaults_stand_alone(sections)
}

spec fn has_config_file(snapshot: Snapshot) -> Bool {
  snapshot.files.size > 0 or any failure in snapshot.unreadable { failure.file is not none }
}

spec fn is_valid(snapshot: Snapshot, sections: [Section], rules: [ReferenceRule]) -> Bool {
  not snapshot.files.is_empty()
    and snapshot.unreadable.is_empty()
    and snapshot.too_large is none
    and every bad: BadLine { not is_bad(bad, snapshot.files) }
    and has_unique_names(sections)
    and all_references_resolve(sections, rules)
}
