// Finds the sections that have the same kind and name as an earlier one.

import ./references { defines }
import ./syntax { Place, Section }

// The section at `place` has the same kind and name as the one at `first`.
pub data Duplicate { place: Place, kind: Text, name: Text, first: Place }

// A name with two definitions is ambiguous, as when a section is halfway through a move to another
// file.
pub fn find_duplicates(sections: [Section]) -> List<Duplicate> {
  claim every again: Duplicate { result.has(again) == is_duplicate(again, sections) }
  claim result.is_empty() == has_unique_names(sections)

  var first_places = Map<(Text, Text), Place>(), duplicates = List<Duplicate>()
  for index, Section { kind, name, place, .. } in sections {
    invariant every key: (Text, Text) {
      first_places.get(key) == first_place(sections[..index], key.0, key.1)
    }

    invariant every again: Duplicate {
      duplicates.has(again) == is_duplicate(again, sections[..index])
    }

    invariant duplicates.is_empty() == has_unique_names(sections[..index])

    if first_places.get((kind, name)) is some(first) {
      duplicates.push(Duplicate { place, kind, name, first })
    } else {
      first_places[(kind, name)] = place
    }
  }

  duplicates
}

pub spec fn has_unique_names(sections: [Section]) -> Bool {
  every at, section in sections { not defines(sections[..at], section.kind, section.name) }
}

pub spec fn is_duplicate(again: Duplicate, sections: [Section]) -> Bool {
  any at, section in sections {
    section.place == again.place
      and section.kind == again.kind
      and section.name == again.name
      and first_place(sections[..at], again.kind, again.name) == again.first
  }
}

spec fn first_place(sections: [Section], kind: Str, name: Str) -> Place? {
  decreases sections.size
  claim (result is not none) == defines(sections, kind, name)

  last = sections.last() else return none
  first_place(sections[..sections.size - 1], kind, name)
    else if last.kind == kind and last.name == name { last.place } else { none }
}
