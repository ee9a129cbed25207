// Finds the settings that name a section which isn't in the set.

import ./syntax { Place, Section }

// Says that in a section of `from_kind`, the value of `key` names a section of `to_kind`.
pub data ReferenceRule { from_kind: Text, key: Text, to_kind: Text }

// The setting at `place` names the section `[kind name]`.
pub data Reference { place: Place, kind: Text, name: Text }

pub fn find_broken_references(sections: [Section], rules: [ReferenceRule]) -> List<Reference> {
  claim every reference: Reference {
    result.has(reference) == is_broken(reference, sections, rules)
  }

  defined = Set.of(sections.map(section => (copy section.kind, copy section.name)))

  // A rule that's given twice would otherwise report each of its references twice.
  distinct_rules = Set.of(rules).keys()
  var references = List<Reference>()
  for index, section in sections {
    invariant every reference: Reference {
      references.has(reference)
        == any earlier in sections[..index] { makes(earlier, reference, rules) }
    }

    references.append(references_in(section, distinct_rules))
  }

  references.filter(reference => not defined.has((reference.kind, reference.name)))
}

fn references_in(section: Section, rules: [ReferenceRule]) -> List<Reference> {
  claim every reference: Reference { result.has(reference) == makes(section, reference, rules) }

  var references = List<Reference>()
  for setting in section.settings {
    for rule in rules {
      if rule.from_kind != section.kind or rule.key != setting.key { continue }
      reference = Reference { place: setting.place, kind: rule.to_kind, name: setting.value }

      // A section's defaults all have one place, so two of them can make the same reference.
      if setting.is_default {
        references.push_unique(reference)
      } else {
        references.push(reference)
      }
    }
  }

  references
}

// What a server relies on: whatever name it follows, it finds a section of the right kind.
pub spec fn all_references_resolve(sections: [Section], rules: [ReferenceRule]) -> Bool {
  every section in sections {
    every setting in section.settings {
      every rule in rules {
        if rule.from_kind == section.kind and rule.key == setting.key {
          defines(sections, rule.to_kind, setting.value)
        }
      }
    }
  }
}

pub spec fn is_broken(reference: Reference, sections: [Section], rules: [ReferenceRule]) -> Bool {
  not defines(sections, reference.kind, reference.name)
    and any section in sections { makes(section, reference, rules) }
}

pub spec fn defines(sections: [Section], kind: Str, name: Str) -> Bool {
  any section in sections { section.kind == kind and section.name == name }
}

spec fn makes(section: Section, reference: Reference, rules: [ReferenceRule]) -> Bool {
  any setting in section.settings {
    setting.place == reference.place and setting.value == reference.name and any rule in rules {
      rule.from_kind == section.kind and rule.key == setting.key and rule.to_kind == reference.kind
    }
  }
}

pub proof fn resolves_unless_broken(sections: [Section], rules: [ReferenceRule]) {
  require every reference: Reference { not is_broken(reference, sections, rules) }
  claim all_references_resolve(sections, rules)

  prove every section in sections {
    every setting in section.settings {
      every rule in rules {
        if rule.from_kind == section.kind and rule.key == setting.key {
          defines(sections, rule.to_kind, setting.value)
        }
      }
    }
  } by {
    spec reference = Reference { place: setting.place, kind: rule.to_kind, name: setting.value }
    prove not is_broken(reference, sections, rules)
    prove if rule.from_kind == section.kind and rule.key == setting.key {
      makes(section, reference, rules)
    }
  }
}
