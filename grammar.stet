// What a config file says. Only claims use this, and it shares no code with the parser.

import unicode
import ./syntax { BadLine, LineFault, Section }

// A header holds its kind and name, and a setting holds its key and value.
pub spec type Meaning =
  | blank
  | header(List<u8>, List<u8>)
  | setting(List<u8>, List<u8>)
  | bad(LineFault)

// A control character is the fault only of a line that has no other.
pub spec fn meaning(line: [u8]) -> Meaning {
  if form(line) is not :bad(_) and has_control(line.trim()) {
    :bad(:control_character)
  } else {
    form(line)
  }
}

// What the line would mean if control characters were allowed.
pub spec fn form(line: [u8]) -> Meaning {
  opaque
  text = line.trim()
  if looks_like_header(line) and text[0] != '[' { return :bad(:hidden_before_header) }
  if text.has('\r') { return :bad(:stray_carriage_return) }
  if text.size == 0 or text[0] == '#' { return :blank }
  if text.utf8() is none { return :bad(:not_utf8) }
  if text[0] == '[' {
    if text.size < 2 or text[text.size - 1] != ']' { return :bad(:bad_header) }
    inner = text[1..text.size - 1]
    words = inner.word_list()
    if inner.has('[') or inner.has(']') or words.size != 2 { return :bad(:bad_header) }
    if not is_visible(words[0]) { return :bad(:hidden_character) }
    return :header(words[0], words[1])
  }

  equals = text.find_or_end('=')
  keys = text[..equals].word_list()
  if equals == text.size or keys.size != 1 { return :bad(:bad_setting) }
  if not is_visible(keys[0]) { return :bad(:hidden_character) }
  :setting(keys[0], text[equals + 1..].trim())
}

// No real text is longer than `max_items`, but one in a proof could be.
spec fn is_visible(word: [u8]) -> Bool {
  word.utf8() is some(text)
    and text.size <= Size.max_items()
    and text.chars.all(char => is_drawn(char))
}

// The line's first character that shows is `[`.
pub spec fn looks_like_header(line: [u8]) -> Bool {
  text = line.trim()
  bracket = text.find_or_end('[')
  bracket < text.size
    and text[..bracket].utf8() is some(before)
    and before.size <= Size.max_items()
    and before.chars.all(char => not is_drawn(char))
}

// Unicode calls a plain space and U+2800 printable, but each is only a gap.
spec fn is_drawn(char: Char) -> Bool {
  unicode.is_printable(char)
    and not unicode.is_default_ignorable(char)
    and char is not ' ' | '\u{2800}'
}

// Looks for the UTF-8 of a control character other than a tab, or of U+2028 or U+2029.
pub spec fn has_control(text: [u8]) -> Bool {
  any at, byte in text {
    (byte < 0x20 and byte != '\t')
      or byte == 0x7f
      or (byte == 0xc2 and at + 1 < text.size and 0x80 <= text[at + 1] <= 0x9f)
      or (byte == 0xe2
        and at + 2 < text.size
        and text[at + 1] == 0x80
        and 0xa8 <= text[at + 2] <= 0xa9)
  }
}

pub spec fn lines_of(contents: [u8]) -> [List<u8>] {
  (if contents.starts_with([0xef, 0xbb, 0xbf]) { contents[3..] } else { contents }).parts('\n')
}

// Lines count from 1.
pub spec fn meaning_at(lines: [List<u8>], number: Int) -> Meaning {
  if 1 <= number <= lines.size { meaning(lines[number - 1]) } else { :blank }
}

// The last line up to this one that looks like a header, even a bad one. It's 0 if none does.
pub spec fn header_above(lines: [List<u8>], number: Int) -> Int {
  decreases number
  claim 0 <= result <= max(number, 0)

  if not 1 <= number <= lines.size { return 0 }
  if looks_like_header(lines[number - 1]) { number } else { header_above(lines, number - 1) }
}

// The section is the one whose header is on its line. It has just the settings below that header,
// as far as line `until`.
pub spec fn is_section_of(section: Section, file: Str, lines: [List<u8>], until: Int) -> Bool {
  section.place.file == file
    and meaning_at(lines, section.place.line) == :header(section.kind.bytes, section.name.bytes)
    and section.settings.map(setting => Int(setting.place.line))
      == setting_lines(lines, section.place.line, until)
    and every setting in section.settings {
      setting.place.file == file
        and not setting.is_default
        and meaning_at(lines, setting.place.line)
          == :setting(setting.key.bytes, setting.value.bytes)
    }
}

spec fn setting_lines(lines: [List<u8>], header: Int, until: Int) -> [Int] {
  decreases until

  if until <= max(header, 0) { return [] }
  earlier = setting_lines(lines, header, until - 1)
  if meaning_at(lines, until) is :setting(_, _) and header_above(lines, until) == header {
    earlier + [until]
  } else {
    earlier
  }
}

pub spec fn header_lines(lines: [List<u8>], until: Int) -> [Int] {
  range_list(1, until + 1).filter(number => meaning_at(lines, number) is :header(_, _))
}

pub spec fn fault_at(lines: [List<u8>], number: Int) -> LineFault? {
  if not 1 <= number <= lines.size { return none }
  if form(lines[number - 1]) is :setting(_, _) and header_above(lines, number) == 0 {
    return :outside_section
  }

  if meaning_at(lines, number) is :bad(fault) { fault } else { none }
}

// Up to line `until`, there's one section for each header, in order.
pub spec fn has_sections_of(sections: [Section], file: Str, lines: [List<u8>], until: Int) -> Bool {
  sections.map(section => Int(section.place.line)) == header_lines(lines, until)
    and every section in sections { is_section_of(section, file, lines, until) }
}

// Up to line `until`, each line that has a fault is listed once, in order.
pub spec fn has_faults_of(bad_lines: [BadLine], file: Str, lines: [List<u8>], until: Int) -> Bool {
  every at in 1..bad_lines.size { bad_lines[at - 1].place.line < bad_lines[at].place.line }
    and every bad: BadLine {
      bad_lines.has(bad)
        == (bad.place.file == file
          and bad.place.line <= until
          and fault_at(lines, bad.place.line) == bad.fault)
    }
}

// The first line that has a zero byte. Whatever else that line has, it has a fault.
pub spec fn line_with_zero(contents: [u8]) -> Int {
  require contents.has(0)
  claim fault_at(lines_of(contents), result) is not none

  lines = lines_of(contents)
  zero_is_in_a_part(if contents.starts_with([0xef, 0xbb, 0xbf]) { contents[3..] } else { contents })
  at = lines.find_where(line => line.has(0)) else 0
  prove lines[at].trim().has(0)
  at + 1
}

proof fn zero_is_in_a_part(text: [u8]) {
  require text.has(0)
  decreases text.size
  claim any part in text.parts('\n') { part.has(0) }

  spec end = text.find_or_end('\n')
  if not text[..end].has(0) { zero_is_in_a_part(text[end + 1..]) }
}
