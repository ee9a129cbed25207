// Compares `check` with a plain model, on generated files, declarations and defaults.

import ../declarations { Allowed, DeclaredKey, DeclaredKind }
import ../duplicates { Duplicate }
import ../problems { Problem }
import ../references { Reference, ReferenceRule }
import ../snapshot { File, Snapshot, Unreadable }
import ../syntax { BadLine, Place, Section, Setting }
import ../validation { Checked, check }

// A kind, a key, a name and a value are each one of these, so that they often meet.
type Word = a | b | c
type Value = empty | word(Word) | one | two | zero_one
type Line = header(Word, Word) | setting(Word, Value) | bad_header | garbled
type DrawnFile = readable(List<Line>) | unreadable
type Takes = text | a_or_b | zero_to_one

type DrawnKey {
  name: Word,
  is_required: Bool,
  may_repeat: Bool,
  takes: Takes,
  default: Value?,
  refers_to: Word?,
}

type DrawnKind { name: Word, is_required: Bool, keys: List<DrawnKey> }

fn Value.written(self) -> Str {
  match self {
    :empty => ""
    :word(word) => word.name
    :one => "1"
    :two => "2"
    :zero_one => "01"
  }
}

fn Line.written(self) -> Text {
  match self {
    :header(kind, name) => "[{kind.name} {name.name}]"
    :setting(key, value) => "{key.name} = {value.written()}"
    :bad_header => "[oops"
    :garbled => "oops"
  }
}

fn Takes.allowed(self) -> Allowed {
  match self {
    :text => :text
    :a_or_b => :words(["a", "b"])
    :zero_to_one => :number(0, 1)
  }
}

fn Takes.has(self, value: Value) -> Bool {
  match self {
    :text => value is not :empty
    :a_or_b => value is :word(:a | :b)
    :zero_to_one => value is :one
  }
}

fn file_name(index: Int) -> Text { "{index.zero_pad(4)}.conf" }

fn first_header(files: [DrawnFile], kind: Word, is_name: fn(Str) -> Bool) -> Place? {
  for index, file in files {
    :readable(lines) = file else continue
    for at, line in lines {
      if line is :header(its_kind, name) and its_kind == kind and is_name(name.name) {
        return Place { file: file_name(index), line: at + 1 }
      }
    }
  }

  none
}

fn starts_section(line: Line) -> Bool { line is :header(_, _) | :bad_header }
fn sets(line: Line, key: Word) -> Bool { line is :setting(its_key, _) and its_key == key }

fn body_below(lines: [Line], header: Int) -> [Line] {
  below = lines[header + 1..]
  below[..below.find_where(starts_section) else below.size]
}

// Works out from NOTES.md what's wrong with one line, with no parsing and no sorting.
fn judge_line(
  files: [DrawnFile],
  kinds: [DrawnKind],
  lines: [Line],
  place: Place,
) -> List<Problem> {
  at = place.line - 1
  var problems = List<Problem>()
  match lines[at] {
    :garbled => problems.push(:bad_line(BadLine { place, fault: :bad_setting }))
    :bad_header => problems.push(:bad_line(BadLine { place, fault: :bad_header }))
    :header(kind, name) => {
      if first_header(files, kind, other => other == name.name) is some(first) and first != place {
        problems.push(:duplicate(Duplicate { place, kind: kind.name, name: name.name, first }))
      }

      declared = kinds.first_where(other => other.name == kind)
        else return problems + [:breach(:unknown_kind(place, kind.name))]
      body = body_below(lines, at)
      for key in declared.keys {
        if key.default is some(value)
            and key.refers_to is some(to)
            and not body.any(line => sets(line, key.name))
            and first_header(files, to, other => other == value.written()) is none {
          broken = Reference { place, kind: to.name, name: value.written() }
          problems.push_unique(:broken_reference(broken))
        }
      }

      for key in declared.keys {
        if key.is_required and not body.any(line => sets(line, key.name)) {
          problems.push(:breach(:missing_key(place, kind.name, key.name.name)))
        }
      }
    }
    :setting(key, value) => {
      top = lines[..at].find_last_where(starts_section)
        else return [:bad_line(BadLine { place, fault: :outside_section })]
      :header(kind, _) = lines[top] else return []
      its_kind = kinds.first_where(other => other.name == kind) else return []
      declared = its_kind.keys.first_where(other => other.name == key)
        else return [:breach(:unknown_key(place, kind.name, key.name))]
      written = value.written()
      if declared.refers_to is some(to)
          and first_header(files, to, name => name == written) is none {
        problems.push(:broken_reference(Reference { place, kind: to.name, name: written }))
      }

      if not declared.may_repeat and lines[top..at].find_where(line => sets(line, key)) is some(n) {
        problems.push(:breach(:repeated_key(place, key.name, top + n + 1)))
      }

      if not declared.takes.has(value) {
        problems.push(:breach(:bad_value(place, key.name, written, declared.takes.allowed())))
      }
    }
  }

  problems
}

fn judge(files: [DrawnFile], kinds: [DrawnKind]) -> List<Problem> {
  if files.is_empty() { return [:no_files] }
  var problems: List<Problem> = kinds
    .filter(kind => kind.is_required and first_header(files, kind.name, _ => true) is none)
    .map(kind => :breach(:missing_kind(kind.name.name)))

  for index, file in files {
    match file {
      :unreadable =>
        problems.push(:unreadable(Unreadable { file: file_name(index), reason: :denied }))
      :readable(lines) => for line in 1..=lines.size {
        problems.append(judge_line(files, kinds, lines, Place { file: file_name(index), line }))
      }
    }
  }

  problems
}

// Works out from NOTES.md the settings of the section whose header is at `header`.
fn expected_settings(lines: [Line], header: Place, keys: [DrawnKey]) -> List<Setting> {
  body = body_below(lines, header.line - 1)
  var settings = List<Setting>()
  for offset, line in body {
    :setting(key, value) = line else continue
    place = Place { file: header.file, line: header.line + 1 + offset }
    settings.push(Setting { key: key.name, value: value.written(), place })
  }

  for key in keys {
    if key.default is some(value) and not body.any(line => sets(line, key.name)) {
      settings.push(Setting {
        key: key.name.name,
        value: value.written(),
        place: header,
        is_default: true,
      })
    }
  }

  settings
}

fn expected_sections(files: [DrawnFile], kinds: [DrawnKind]) -> List<Section> {
  var sections = List<Section>()
  for index, file in files {
    :readable(lines) = file else continue
    for at, line in lines {
      :header(kind, name) = line else continue
      place = Place { file: file_name(index), line: at + 1 }
      keys = kinds.filter(other => other.name == kind).flat_map(declared => copy declared.keys)
      settings = expected_settings(lines, place, keys)
      sections.push(Section { kind: kind.name, name: name.name, place, settings })
    }
  }

  sections
}

// Leaves out what making a watcher would refuse.
fn without_mistakes(drawn: [DrawnKind]) -> List<DrawnKind> {
  var kinds = Map.of(drawn, kind => (kind.name, copy kind)).values()
  for edit kind in kinds {
    kind.keys = Map.of(kind.keys, key => (key.name, copy key)).values()
    for edit key in kind.keys {
      if not drawn.any(other => other.name == key.refers_to) { key.refers_to = none }
      if key.default is some(value) and (key.is_required or not key.takes.has(value)) {
        key.default = none
      }
    }
  }

  kinds
}

fn check_drawn(files: [DrawnFile], kinds: [DrawnKind]) -> Checked {
  var snapshot = Snapshot {}
  for index, file in files {
    name = file_name(index)
    match file {
      :unreadable => snapshot.unreadable.push(Unreadable { file: name, reason: :denied })
      :readable(lines) => {
        contents = lines.map(line => line.written()).join("\n").into_bytes()
        snapshot.files.push(File { name, contents })
      }
    }
  }

  var declared = List<DeclaredKind>(), rules = List<ReferenceRule>()
  for kind in kinds {
    var keys = List<DeclaredKey>()
    for DrawnKey { name, is_required, may_repeat, takes, default, refers_to } in kind.keys {
      keys.push(DeclaredKey {
        name: name.name,
        is_required,
        may_repeat,
        allowed: takes.allowed(),
        default: default.map(value => copy value.written()),
      })

      if refers_to is some(to) {
        rules.push(ReferenceRule { from_kind: kind.name.name, key: name.name, to_kind: to.name })
      }
    }

    declared.push(DeclaredKind { name: kind.name.name, is_required: kind.is_required, keys })
  }

  declarations.check_declarations(declared, rules)
  check(snapshot, rules, declared)
}

test "with any declarations, the problems and their order agree with a plain model" (
  files: List<DrawnFile>,
  first_kind: DrawnKind,
  other_kinds: List<DrawnKind>,
) {
  kinds = without_mistakes([first_kind] + other_kinds)
  expect check_drawn(files, kinds).problems == judge(files, kinds)
}

// The test above seldom draws a section with two defaults, so here every key has one.
test "with any defaults, the sections and the problems agree with a plain model" (
  lines: List<Line>,
  drawn_keys: List<(Word, Word, Bool, Word?)>,
) {
  keys = drawn_keys.map(((name, value, may_repeat, refers_to)) => DrawnKey {
    name,
    is_required: false,
    may_repeat,
    takes: :text,
    default: :word(value),
    refers_to,
  })

  kinds =
    without_mistakes([Word.a, Word.b].map(name => DrawnKind { name, is_required: false, keys }))
  files = [DrawnFile.readable(lines)]
  checked = check_drawn(files, kinds)
  expect checked.sections == expected_sections(files, kinds)
  expect checked.problems == judge(files, kinds)
}
