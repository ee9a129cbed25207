// Parses all the files of a set, and says what that rules out of the result.

import ./defaults { have_no_defaults }
import ./grammar
import ./snapshot { File }
import ./syntax { BadLine, Parsed, Place, Section }

pub fn parse_all(files: [File]) -> Parsed {
  claim are_sections_of(result.sections, files) and have_no_defaults(result.sections)
  claim every bad: BadLine { result.bad_lines.has(bad) == is_bad(bad, files) }

  // A file with a zero byte has a bad line, and no value has a control character.
  claim if result.bad_lines.is_empty() { have_no_zero_byte(files) }
  claim have_no_control_in_values(result.sections)

  var sections = List<Section>(), bad_lines = List<BadLine>()
  for index, file in files {
    invariant every bad: BadLine { bad_lines.has(bad) == is_bad(bad, files[..index]) }

    parsed = syntax.parse(file.name, file.contents)
    sections.append(parsed.sections)
    bad_lines.append(parsed.bad_lines)
  }

  proof if bad_lines.is_empty() { no_zero_byte_unless_bad(files) }
  proof written_values_have_no_control(sections, files)
  Parsed { sections, bad_lines }
}

// These are just the sections that are written in the files, in order of file and then of line.
pub spec fn are_sections_of(sections: [Section], files: [File]) -> Bool {
  decreases files.size

  file = files.last() else return sections.is_empty()
  lines = grammar.lines_of(file.contents)
  start = sections.size - grammar.header_lines(lines, lines.size).size
  start >= 0
    and are_sections_of(sections[..start], files[..files.size - 1])
    and grammar.has_sections_of(sections[start..], file.name, lines, lines.size)
}

pub spec fn is_bad(bad: BadLine, files: [File]) -> Bool {
  any file in files {
    file.name == bad.place.file
      and grammar.fault_at(grammar.lines_of(file.contents), bad.place.line) == bad.fault
  }
}

pub spec fn have_no_zero_byte(files: [File]) -> Bool {
  every file in files { not file.contents.has(0) }
}

pub spec fn have_no_control_in_values(sections: [Section]) -> Bool {
  every section in sections {
    every setting in section.settings { not grammar.has_control(setting.value.bytes) }
  }
}

proof fn no_zero_byte_unless_bad(files: [File]) {
  require every bad: BadLine { not is_bad(bad, files) }
  claim have_no_zero_byte(files)

  prove every file in files { not file.contents.has(0) } by {
    if file.contents.has(0) {
      spec line = grammar.line_with_zero(file.contents)
      spec fault = grammar.fault_at(grammar.lines_of(file.contents), line) else :control_character
      prove is_bad(BadLine { place: Place { file: file.name, line }, fault }, files)
    }
  }
}

proof fn written_values_have_no_control(sections: [Section], files: [File]) {
  require are_sections_of(sections, files)
  decreases files.size
  claim have_no_control_in_values(sections)

  if files.last() is some(file) {
    spec lines = grammar.lines_of(file.contents)
    spec start = sections.size - grammar.header_lines(lines, lines.size).size
    written_values_have_no_control(sections[..start], files[..files.size - 1])
    prove every line in lines {
      if grammar.meaning(line) is :setting(_, value) { not grammar.has_control(value) }
    }

    prove have_no_control_in_values(sections[start..])
  }
}
