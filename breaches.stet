// Finds where a set's sections don't fit a server's declarations.

import ./declarations { Allowed, DeclaredKind, key_of, quoted }
import ./syntax { Place, Section }

// A way in which the files don't fit the declarations.
pub type Breach =
  // The set has no section of this required kind.
  | missing_kind(kind: Text)
  // The header at `place` has a kind that isn't declared. Its settings aren't checked.
  | unknown_kind(place: Place, kind: Text)
  // The section whose header is at `place` lacks this required key.
  | missing_key(place: Place, kind: Text, key: Text)
  // The setting at `place` has a key that its section's kind doesn't declare.
  | unknown_key(place: Place, kind: Text, key: Text)
  // The key may not repeat, and its section first set it on `first_line`.
  | repeated_key(place: Place, key: Text, first_line: Size)
  // The key doesn't take this value.
  | bad_value(place: Place, key: Text, value: Text, allowed: Allowed)

Breach is Shown {
  fn text(self) -> Text {
    match self {
      :missing_kind(kind) => "kind {quoted(kind)} is required, but there's no section of it"
      :unknown_kind(place, kind) => "{place}: kind {quoted(kind)} is unknown"
      :missing_key(place, kind, key) => "{place}: {key_of(kind, key)} is missing"
      :unknown_key(place, kind, key) => "{place}: {key_of(kind, key)} is unknown"
      :repeated_key(place, key, first_line) =>
        "{place}: key {quoted(key)} is already set on line {first_line}"
      :bad_value(place, key, value, allowed) =>
        "{place}: key {quoted(key)} can't be {quoted(value)}: expected {allowed}"
    }
  }
}

// Lists the missing kinds in the order declared, and then each section's breaches by line. Those on
// one line are in the order of Breach's cases.
pub fn find_breaches(sections: [Section], kinds: [DeclaredKind]) -> List<Breach> {
  present = Set.of(sections.map(section => copy section.kind))
  var breaches: List<Breach> = kinds
    .filter(kind => kind.is_required and not present.has(kind.name))
    .map(kind => :missing_kind(kind.name))

  for section in sections {
    if kinds.first_where(kind => kind.name == section.kind) is some(kind) {
      breaches.append(find_missing_keys(section, kind))
      breaches.append(check_settings(section, kind))
    } else {
      breaches.push(:unknown_kind(section.place, section.kind))
    }
  }

  breaches
}

fn find_missing_keys(section: Section, kind: DeclaredKind) -> List<Breach> {
  kind.keys
    .filter(key => key.is_required and not section.settings.any(setting => setting.key == key.name))
    .map(key => :missing_key(section.place, kind.name, key.name))
}

fn check_settings(section: Section, kind: DeclaredKind) -> List<Breach> {
  // Searching the earlier settings for each one would be too slow in a long section.
  var first_lines = Map<Text, Size>(), breaches = List<Breach>()
  for setting in section.settings {
    key = kind.keys.first_where(key => key.name == setting.key) else {
      breaches.push(:unknown_key(setting.place, kind.name, setting.key))
      continue
    }

    if first_lines.get(key.name) is some(first_line) {
      if not key.may_repeat {
        breaches.push(:repeated_key(setting.place, key.name, first_line))
      }
    } else {
      first_lines[key.name] = setting.place.line
    }

    if not key.allowed.accepts(setting.value) {
      breaches.push(:bad_value(setting.place, key.name, setting.value, key.allowed))
    }
  }

  breaches
}

// The file and line to sort by. A missing kind has neither, and goes before every file.
pub fn Breach.position(self) -> (Str, Int) {
  match self {
    :missing_kind(_) => ("", 0)
    :unknown_kind(place, _)
      | :missing_key(place, _, _)
      | :unknown_key(place, _, _)
      | :repeated_key(place, _, _)
      | :bad_value(place, _, _, _) => (place.file, place.line)
  }
}
