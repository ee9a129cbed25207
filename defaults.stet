// Gives sections the defaults of the keys that they don't set.

import ./breaches { fit, sets }
import ./declarations { DeclaredKind, are_unambiguous }
import ./syntax { Place, Section, Setting }

// Each section's defaults go after its written settings, in the order declared.
pub fn add_defaults(edit sections: [Section], kinds: [DeclaredKind]) {
  proved require are_unambiguous(kinds) and every kind in kinds { kind.has_sound_defaults() }
  proved require have_no_defaults(sections)
  claim as_written(sections) == old sections
  claim are_filled_in(sections, kinds)
  claim lack_no_defaulted_key(sections, kinds)
  claim defaults_stand_alone(sections)
  claim if fit(old sections, kinds) { fit(sections, kinds) }

  for edit section in sections {
    kind = kinds.first_where(kind => kind.name == section.kind) else continue
    section.settings.append(find_defaults(section, kind))
  }
}

fn find_defaults(section: Section, kind: DeclaredKind) -> List<Setting> {
  claim result == defaults_of(kind, section.settings, section.place)

  kind.keys.filter_map(key => {
    value = try key.default
    if section.settings.any(setting => setting.key == key.name) { return none }
    Setting { key: key.name, value, place: section.place, is_default: true }
  })
}

// What a server relies on: it needs no fallback of its own for a key that has a default.
pub spec fn lack_no_defaulted_key(sections: [Section], kinds: [DeclaredKind]) -> Bool {
  every section in sections {
    every kind in kinds {
      every key in kind.keys {
        if kind.name == section.kind and key.default is not none {
          sets(section.settings, key.name)
        }
      }
    }
  }
}

// What an operator relies on: a key that has its default has no other value.
pub spec fn defaults_stand_alone(sections: [Section]) -> Bool {
  every section in sections {
    every at, setting in section.settings {
      every other_at, other in section.settings {
        if setting.is_default and other.key == setting.key { other_at == at }
      }
    }
  }
}

// The sections with their defaults taken out again.
pub spec fn as_written(sections: [Section]) -> [Section] {
  sections.map(section => Section { ..section, settings: written_settings(section) })
}

spec fn written_settings(section: Section) -> [Setting] {
  section.settings.filter(setting => not setting.is_default)
}

pub spec fn have_no_defaults(sections: [Section]) -> Bool {
  every section in sections {
    every setting in section.settings { not setting.is_default }
  }
}

// Each section has its written settings, and then just the defaults that it's due.
pub spec fn are_filled_in(sections: [Section], kinds: [DeclaredKind]) -> Bool {
  every section in sections { is_filled_in(section, kinds) }
}

spec fn is_filled_in(section: Section, kinds: [DeclaredKind]) -> Bool {
  written = written_settings(section)
  kind =
    kinds.first_where(kind => kind.name == section.kind) else return section.settings == written
  section.settings == written + defaults_of(kind, written, section.place)
}

spec fn defaults_of(kind: DeclaredKind, written: [Setting], header: Place) -> [Setting] {
  kind.keys
    .filter(key => key.default is not none and not sets(written, key.name))
    .map(key => Setting {
      key: key.name,
      value: key.default else "",
      place: header,
      is_default: true,
    })
}
