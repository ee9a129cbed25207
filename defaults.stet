// Gives sections the defaults of the keys that they don't set.

import ./declarations { DeclaredKind }
import ./syntax { Section, Setting }

// Each section's defaults go after its written settings, in the order declared.
pub fn add_defaults(edit sections: [Section], kinds: [DeclaredKind]) {
  for edit section in sections {
    kind = kinds.first_where(kind => kind.name == section.kind) else continue
    section.settings.append(find_defaults(section, kind))
  }
}

fn find_defaults(section: Section, kind: DeclaredKind) -> List<Setting> {
  kind.keys.filter_map(key => {
    value = try key.default
    if section.settings.any(setting => setting.key == key.name) { return none }
    Setting { key: key.name, value, place: section.place, is_default: true }
  })
}
