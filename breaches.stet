// Finds where a set's sections don't fit a server's declarations.

import ./declarations { Allowed, DeclaredKind, are_unambiguous, declares }
import ./printing { is_one_plain_line, key_of, quoted }
import ./syntax { Place, Section, Setting }

// A way in which the files don't fit the declarations.
pub type Breach =
  // The set has no section of this required kind.
  | missing_kind(kind: Text)
  // The header at `place` has a kind that isn't declared. Its settings aren't checked.
  | unknown_kind(place: Place, kind: Text)
  // The section whose header is at `place` lacks this required key.
  | missing_key(place: Place, kind: Text, key: Text)
  // The setting at `place` has a key that its section's kind doesn't declare.
  | unknown_key(place: Place, kind: Text, key: Text)
  // The key may not repeat, and its section first set it on `first_line`.
  | repeated_key(place: Place, key: Text, first_line: Size)
  // The key doesn't take this value.
  | bad_value(place: Place, key: Text, value: Text, allowed: Allowed)

Breach is Shown {
  fn text(self) -> Text {
    claim is_one_plain_line(result)

    match self {
      :missing_kind(kind) => "kind {quoted(kind)} is required, but there's no section of it"
      :unknown_kind(place, kind) => "{place}: kind {quoted(kind)} is unknown"
      :missing_key(place, kind, key) => "{place}: {key_of(kind, key)} is missing"
      :unknown_key(place, kind, key) => "{place}: {key_of(kind, key)} is unknown"
      :repeated_key(place, key, first_line) =>
        "{place}: key {quoted(key)} is already set on line {first_line}"
      :bad_value(place, key, value, allowed) =>
        "{place}: key {quoted(key)} can't be {quoted(value)}: expected {allowed}"
    }
  }
}

// Lists the missing kinds in the order declared, and then each section's breaches by line. Those on
// one line are in the order of Breach's cases.
pub fn find_breaches(sections: [Section], kinds: [DeclaredKind]) -> List<Breach> {
  proved require are_unambiguous(kinds)
  claim every breach: Breach { result.has(breach) == is_breach(breach, sections, kinds) }
  claim result.is_empty() == fit(sections, kinds)

  present = Set.of(sections.map(section => copy section.kind))
  var breaches: List<Breach> = kinds
    .filter(kind => kind.is_required and not present.has(kind.name))
    .map(kind => :missing_kind(kind.name))

  for at, section in sections {
    invariant every breach: Breach {
      breaches.has(breach)
        == (is_missing_kind(breach, sections, kinds)
          or any done in sections[..at] { is_in_section(breach, done, kinds) })
    }

    invariant breaches.is_empty()
      == (have_required_kinds(sections, kinds)
        and every done in sections[..at] { section_fits(done, kinds) })

    breaches.append(check_section(section, kinds))
  }

  breaches
}

// What a server relies on.
pub spec fn fit(sections: [Section], kinds: [DeclaredKind]) -> Bool {
  have_required_kinds(sections, kinds)
    and every section in sections { section_fits(section, kinds) }
}

spec fn have_required_kinds(sections: [Section], kinds: [DeclaredKind]) -> Bool {
  every kind in kinds {
    if kind.is_required {
      any section in sections { section.kind == kind.name }
    }
  }
}

spec fn section_fits(section: Section, kinds: [DeclaredKind]) -> Bool {
  any kind in kinds {
    kind.name == section.kind
      and every key in kind.keys {
        if key.is_required { sets(section.settings, key.name) }
      }
      and settings_fit(section.settings, kind)
  }
}

spec fn settings_fit(settings: [Setting], kind: DeclaredKind) -> Bool {
  every at, setting in settings {
    any key in kind.keys {
      key.name == setting.key
        and key.allowed.allows(setting.value)
        and (key.may_repeat or not sets(settings[..at], key.name))
    }
  }
}

// What the breach says is true of the sections.
pub spec fn is_breach(breach: Breach, sections: [Section], kinds: [DeclaredKind]) -> Bool {
  is_missing_kind(breach, sections, kinds)
    or any section in sections { is_in_section(breach, section, kinds) }
}

spec fn is_missing_kind(breach: Breach, sections: [Section], kinds: [DeclaredKind]) -> Bool {
  breach is :missing_kind(name)
    and any kind in kinds { kind.name == name and kind.is_required }
    and every section in sections { section.kind != name }
}

spec fn is_in_section(breach: Breach, section: Section, kinds: [DeclaredKind]) -> Bool {
  (breach == :unknown_kind(section.place, section.kind) and not declares(kinds, section.kind))
    or any kind in kinds {
      kind.name == section.kind
        and (is_missing_key(breach, section, kind)
          or is_in_settings(breach, section.settings, kind))
    }
}

spec fn is_missing_key(breach: Breach, section: Section, kind: DeclaredKind) -> Bool {
  any key in kind.keys {
    breach == :missing_key(section.place, kind.name, key.name)
      and key.is_required
      and not sets(section.settings, key.name)
  }
}

spec fn is_in_settings(breach: Breach, settings: [Setting], kind: DeclaredKind) -> Bool {
  any at, setting in settings {
    is_at_setting(breach, setting, line_of_first(settings[..at], setting.key), kind)
  }
}

// `first` is the line where the section first set the same key, if it did so above this setting.
spec fn is_at_setting(breach: Breach, setting: Setting, first: Size?, kind: DeclaredKind) -> Bool {
  match breach {
    :missing_kind(_) | :unknown_kind(_, _) | :missing_key(_, _, _) => false
    :unknown_key(place, kind_name, name) => place == setting.place
      and kind_name == kind.name
      and name == setting.key
      and not kind.declares(name)
    :repeated_key(place, name, first_line) => place == setting.place
      and name == setting.key
      and first == first_line
      and any key in kind.keys { key.name == name and not key.may_repeat }
    :bad_value(place, name, value, allowed) => place == setting.place
      and name == setting.key
      and value == setting.value
      and not allowed.allows(value)
      and any key in kind.keys { key.name == name and key.allowed == allowed }
  }
}

pub spec fn sets(settings: [Setting], key: Str) -> Bool {
  any setting in settings { setting.key == key }
}

spec fn line_of_first(settings: [Setting], key: Str) -> Size? {
  decreases settings.size
  claim (result is not none) == sets(settings, key)

  last = settings.last() else return none
  line_of_first(settings[..settings.size - 1], key)
    else if last.key == key { last.place.line } else { none }
}

fn check_section(section: Section, kinds: [DeclaredKind]) -> List<Breach> {
  proved require are_unambiguous(kinds)
  claim every breach: Breach { result.has(breach) == is_in_section(breach, section, kinds) }
  claim result.is_empty() == section_fits(section, kinds)

  kind = kinds.first_where(kind => kind.name == section.kind)
    else return [:unknown_kind(section.place, section.kind)]
  find_missing_keys(section, kind) + check_settings(section.settings, kind)
}

fn find_missing_keys(section: Section, kind: DeclaredKind) -> List<Breach> {
  claim every breach: Breach { result.has(breach) == is_missing_key(breach, section, kind) }
  claim result.is_empty() == every key in kind.keys {
    if key.is_required { sets(section.settings, key.name) }
  }

  kind.keys
    .filter(key => key.is_required and not section.settings.any(setting => setting.key == key.name))
    .map(key => :missing_key(section.place, kind.name, key.name))
}

fn check_settings(settings: [Setting], kind: DeclaredKind) -> List<Breach> {
  proved require kind.keys.all_distinct(key => key.name)
  claim every breach: Breach { result.has(breach) == is_in_settings(breach, settings, kind) }
  claim result.is_empty() == settings_fit(settings, kind)

  // Searching the earlier settings for each one would be too slow in a long section.
  var first_lines = Map<Text, Size>(), breaches = List<Breach>()
  for at, setting in settings {
    invariant every name: Text {
      if kind.declares(name) { first_lines.get(name) == line_of_first(settings[..at], name) }
    }

    invariant every breach: Breach {
      breaches.has(breach) == is_in_settings(breach, settings[..at], kind)
    }

    invariant breaches.is_empty() == settings_fit(settings[..at], kind)

    key = kind.keys.first_where(key => key.name == setting.key) else {
      breaches.push(:unknown_key(setting.place, kind.name, setting.key))
      continue
    }

    if first_lines.get(key.name) is some(first_line) {
      if not key.may_repeat {
        breaches.push(:repeated_key(setting.place, key.name, first_line))
      }
    } else {
      first_lines[key.name] = setting.place.line
    }

    if not key.allowed.accepts(setting.value) {
      breaches.push(:bad_value(setting.place, key.name, setting.value, key.allowed))
    }
  }

  breaches
}

// The file and line to sort by. A missing kind has neither, and goes before every file.
pub fn Breach.position(self) -> (Str, Int) {
  match self {
    :missing_kind(_) => ("", 0)
    :unknown_kind(place, _)
      | :missing_key(place, _, _)
      | :unknown_key(place, _, _)
      | :repeated_key(place, _, _)
      | :bad_value(place, _, _, _) => (place.file, place.line)
  }
}
