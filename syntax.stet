// Reads one config file, which is made of sections and their settings:
//
//     # A comment takes a whole line.
//     [route checkout]
//     pool = web

import ./characters { is_invisible }
import ./grammar
import ./printing { escaped }

// Where something was written. Lines count from 1.
pub data Place { file: Text, line: Size }

Place is Shown {
  fn text(self) -> Text { "{escaped(@file)}:{@line}" }
}

// A `key = value` line, or the default of a key that its section doesn't set. A default has the
// place of the section's header.
pub data Setting { key: Text, value: Text, place: Place, is_default: Bool = false }

// A `[kind name]` line and the settings below it, in the order written, followed by any defaults.
// A key may be repeated.
pub data Section { kind: Text, name: Text, place: Place, settings: List<Setting> = [] }

// What's wrong with a line that can't be understood. The two `hidden` cases are about a character
// that's invisible.
pub type LineFault =
  | not_utf8
  | bad_header
  | bad_setting
  | outside_section
  | hidden_character
  | stray_carriage_return
  | control_character
  | hidden_before_header

LineFault is Shown {
  fn text(self) -> Text {
    match self {
      :not_utf8 => "the line isn't UTF-8"
      :bad_header => "expected `[kind name]`"
      :bad_setting => "expected `key = value`"
      :outside_section => "the setting comes before any `[kind name]`"
      :hidden_character => "the kind or key has an invisible character, such as a no-break space"
      :stray_carriage_return => "the line has a CR in it, but lines have to end with LF or CR LF"
      :control_character => "the line has a control character or a Unicode line end"
      :hidden_before_header => "the header has an invisible character before its `[`"
    }
  }
}

pub data BadLine { place: Place, fault: LineFault }

pub data Parsed { sections: List<Section> = [], bad_lines: List<BadLine> = [] }

// Carries on past a bad line, so that one rejection can list all that's wrong.
pub fn parse(file: Str, contents: [u8]) -> Parsed {
  spec lines = grammar.lines_of(contents)

  // The result has all that the file says and nothing else, each part with its file and line.
  claim grammar.has_sections_of(result.sections, file, lines, lines.size)
  claim grammar.has_faults_of(result.bad_lines, file, lines, lines.size)

  var parsed = Parsed {}, scope = Scope.top_of_file
  for index, line in (contents.strip_prefix(byte_order_mark) else contents).split('\n').list() {
    invariant grammar.has_sections_of(parsed.sections, file, lines, index)
    invariant grammar.has_faults_of(parsed.bad_lines, file, lines, index)
    invariant (scope is :top_of_file) == (grammar.header_above(lines, index) == 0)
    invariant (scope is :section)
      == (grammar.meaning_at(lines, grammar.header_above(lines, index)) is :header(_, _))
    invariant if scope is :section {
      parsed.sections.last() is some(open) and open.place.line == grammar.header_above(lines, index)
    }

    place = Place { file, line: index + 1 }
    is_header = looks_like_header(line)
    match parse_line(line, is_header, scope) {
      :blank => {}
      :header(kind, name) => {
        parsed.sections.push(Section { kind, name, place })
        scope = :section
      }
      :setting(key, value) => if scope is :section {
        edit section = parsed.sections.last() else panic("a section's header has been read")
        section.settings.push(Setting { key, value, place })
      }
      :bad(fault) => {
        parsed.bad_lines.push(BadLine { place, fault })
        if is_header { scope = :bad_section }
      }
    }
  }

  parsed
}

const byte_order_mark = "\u{feff}"

// What the next setting belongs to. Those below a bad header mustn't join the section above it.
type Scope = top_of_file | section | bad_section

type Line = blank | header(Str, Str) | setting(Str, Str) | bad(LineFault)

// Every fault is decided here. If a line has several, the first that's tested for is its reason.
fn parse_line(bytes: [u8], is_header: Bool, scope: Scope) -> Line {
  proved require is_header == grammar.looks_like_header(bytes)
  claim if grammar.form(bytes) is :setting(_, _) and scope is :top_of_file {
    result is :bad(:outside_section)
  } else {
    grammar.meaning(bytes) == match result {
      :blank => :blank
      :header(kind, name) => :header(kind.bytes, name.bytes)
      :setting(key, value) => :setting(key.bytes, value.bytes)
      :bad(fault) => :bad(fault)
    }
  }

  trimmed = bytes.trim()
  if is_header and not trimmed.starts_with("[") { return :bad(:hidden_before_header) }

  // An editor may show what follows a CR as a line of its own, even after a comment.
  if trimmed.has('\r') { return :bad(:stray_carriage_return) }

  var line = Line.blank
  if not trimmed.is_empty() and not trimmed.starts_with("#") {
    text = trimmed.utf8() else return :bad(:not_utf8)
    if is_header {
      (kind, name) = split_header(text) else return :bad(:bad_header)
      if has_invisible_character(kind) { return :bad(:hidden_character) }
      line = :header(kind, name)
    } else {
      (key, value) = split_setting(text) else return :bad(:bad_setting)
      if has_invisible_character(key) { return :bad(:hidden_character) }
      if scope is :top_of_file { return :bad(:outside_section) }
      line = :setting(key, value)
    }
  }

  if has_control_character(trimmed) { return :bad(:control_character) }
  line
}

// Whether the line's first character that shows is `[`. The rest of it needn't be UTF-8.
fn looks_like_header(line: [u8]) -> Bool {
  claim result == grammar.looks_like_header(line)

  (before, after) = line.trim().cut('[')
  after is not none and before.utf8() is some(text) and text.chars.all(is_invisible)
}

// Returns the kind and the name.
fn split_header(line: Str) -> (Str, Str)? {
  inner = try (try line.strip_prefix("[")).strip_suffix("]")
  if inner.has('[') or inner.has(']') { return none }
  [kind, name] = inner.words().list() else return none
  (kind, name)
}

// Returns the key and the value.
fn split_setting(line: Str) -> (Str, Str)? {
  (before, after) = line.cut('=')
  [key] = before.words().list() else return none
  (key, (try after).trim())
}

// Such a kind or key looks right but matches no rule, so its references wouldn't be checked. A name
// may have one, since a mismatch there is reported as a broken reference.
fn has_invisible_character(word: Str) -> Bool { word.chars.any(is_invisible) }

// A crash can leave zeros in a file, and an editor may show a Unicode line end as a new line. This
// takes bytes, since a comment needn't be UTF-8.
fn has_control_character(line: [u8]) -> Bool {
  claim result == grammar.has_control(line)

  for at in 0..line.size {
    (char, _) = line.decode_char(at) else continue
    if char == '\t' { continue }
    if char is '\u{0}'..='\u{1f}' | '\u{7f}'..='\u{9f}' | '\u{2028}' | '\u{2029}' { return true }
  }

  false
}
