// Which characters a line may have, and where.

import unicode
import ./syntax { Place, Setting, faults, parse }
import ./tests/character_model { all_characters, is_blank, shows }
import ./validation { check_files, messages }

const control_reason = "the line has a control character or a Unicode line end"

// A few of the characters that don't show.
table Invisible   | char: Char {
  space           | ' '
  tab             | '\t'
  carriage_return | '\r'
  form_feed       | '\u{c}'
  zero            | '\u{0}'
  no_break_space  | '\u{a0}'
  line_separator  | '\u{2028}'
  byte_order_mark | '\u{feff}'
}

// The lines that are bad, and how many settings the section above the line keeps.
fn outcome_below_section(line: [u8]) -> (List<Int>, Int) {
  parsed = parse("a.conf", concat(["[a b]\n", line, "\nkey = 1"]))
  (parsed.bad_lines.map(bad => Int(bad.place.line)), parsed.sections[0].settings.size)
}

// In a kind or a key.

test "a kind or a key can't have a character that doesn't show" {
  expect faults("[a\u{200b} b]\n[c d]\n\u{a0}key = 1\nkey\u{0} = 2")
    == [(1, :hidden_character), (3, :hidden_character), (4, :hidden_character)]
}

test "a kind or a key takes just the characters that show" {
  for char in all_characters() {
    if char is '\n' | '=' | '[' | ']' { continue }
    expect faults("[a{char}b c]\nd{char}e = f").size == if shows(char) { 0 } else { 2 }
  }
}

test "a kind or a key may be in any script, and other text may have invisible characters" {
  parsed = parse("a.conf", "# \u{a0}\n[größe a\u{200c}b]\n\t名前\t= 1\u{a0}000")
  expect parsed.bad_lines == []
  expect parsed.sections[0].name == "a\u{200c}b"
  place = Place { file: "a.conf", line: 3 }
  expect parsed.sections[0].settings == [Setting { key: "名前", value: "1\u{a0}000", place }]
}

test "a kind or a key can't have a Braille blank, but a name or a value may" {
  reason = "the kind or key has an invisible character, such as a no-break space"
  expect messages([("a.conf", "[route shop]\npool\u{2800}= api\n")]) == ["a.conf:2: {reason}"]
  expect messages([("a.conf", "[route\u{2800} shop]\npool = api\n")]) == ["a.conf:1: {reason}"]
  expect messages([("a.conf", "[pool a\u{2800}]\n[route shop]\npool = a\u{2800}\n")]) == []
}

// Before a header.

test "a bracket ends the section above it just if the character before it doesn't show" {
  for char in all_characters() {
    if char is '\n' | '#' | '[' { continue }
    is_indentation = char is ' ' | '\t' | '\r' | '\u{c}'
    expect outcome_below_section("{char}[c d]")
      == (if is_indentation { [] } else { [2] }, if shows(char) { 1 } else { 0 })
  }
}

test "whatever follows a bracket that's the first to show, it ends the section above" (
  before: List<Invisible>,
  after: List<u8>,
) {
  prefix = before.map(invisible => "{invisible.char}").join("")
  (bad_lines, kept) = outcome_below_section(concat([prefix, "[", after.replace("\n", "")]))
  expect kept == 0
  expect bad_lines == [2] or (bad_lines == [] and prefix.trim().is_empty())
}

test "an invisible character before a header is the reason, whatever else is wrong" {
  line = each("\u{feff}\u{feff}[a b]", " \u{feff}[a b]", "\u{0}[a", "\u{a0}\r[a b]")
  expect faults(line) == [(1, :hidden_before_header)]
  expect faults(concat([line, [0xff]])) == [(1, :hidden_before_header)]
}

test "a byte that isn't UTF-8 shows, so a bracket after it begins no header" {
  expect outcome_below_section(concat([[0xe9], "[0] = 1"])) == ([2], 1)
}

test "the settings below a header that follows an invisible character aren't blamed" {
  expect messages([("a.conf", "[route a]\n\u{a0}[tier t]\npool = nope\n")])
    == ["a.conf:2: the header has an invisible character before its `[`"]
}

// Control characters and line ends.

test "a CR may only be at either end of a line" {
  expect faults("# a\rb\n[a b]\r\r\n\rc = d\ne = f\rg = h")
    == [(1, :stray_carriage_return), (4, :stray_carriage_return)]
}

test "inside any line, just the control characters and Unicode's line ends are bad" {
  (before, after) = each(("# a", "b"), ("[c d", "e]"), ("key = f", "g"))
  for code in 0..=0x3000 {
    char = Char.of(u32(code)) else panic("surrogates come later")
    if char is '\n' | ' ' | '\t' | '[' | ']' { continue }
    is_control = unicode.category(char).label is "Cc" | "Zl" | "Zp"
    expect faults("[a b]\n{before}{char}{after}").map(fault => fault.0)
      == if is_control { [2] } else { [] }
  }
}

test "a value can't have a control character or a Unicode line end" {
  char = each("\u{85}", "\u{b}", "\u{c}", "\u{1b}", "\u{7f}", "\u{2028}", "\u{2029}")
  expect messages([("a.conf", "[route shop]\nprefix = /{char}pool = api\n")])
    == ["a.conf:2: {control_reason}"]
}

test "a comment can't have a control character or a Unicode line end" {
  expect messages([("a.conf", "# Routes\u{2028}[route shop]\u{2028}pool = api\n")])
    == ["a.conf:1: {control_reason}"]
  expect messages([("a.conf", "[pool web]\n# The sec{"\u{0}".repeat(40)}")])
    == ["a.conf:2: {control_reason}"]
}

test "a comment that isn't UTF-8 is bad only if it has a control character" {
  expect faults(concat(["# wait", [0x85], "\n# caf", [0xe9], "\u{85}\n# ", [0xe2, 0]]))
    == [(2, :control_character), (3, :control_character)]
}

test "a control character is the reason only if the line has no other fault" {
  expect faults("a = \u{0}\n[b\u{0}]\n\u{0}\u{0}\n[c\u{c}d]\ne = \u{0}") == [
    (1, :outside_section),
    (2, :bad_header),
    (3, :bad_setting),
    (4, :control_character),
    (5, :control_character),
  ]
}

test "a file with a zero byte anywhere has a bad line" (start: List<u8>, end: List<u8>) {
  context = each("", "#", "[a b]\nkey = ")
  expect faults(concat([context, start, [0], end])) != []
}

test "a vertical tab isn't trimmed from a line, but a form feed is" {
  expect messages([("a.conf", "[pool web]\nserver = a\u{b}\n\u{b}\nserver = b\u{c}\n")])
    == ["a.conf:2: {control_reason}", "a.conf:3: expected `key = value`"]
}

test "a form feed at a line's end, a Latin-1 comment and other invisible characters are fine" {
  value = "a\tb\u{a0}c\u{200d}d\u{2800}"
  contents = concat(["\u{feff}[pool web]\r\n\u{c}\r\n# caf", [0xe9], "\r\nnote = {value}\r\n"])
  checked = check_files([("a.conf", contents)])
  expect checked.problems == []
  expect checked.sections.flat_map(section => copy section.settings)
    == [Setting { key: "note", value, place: Place { file: "a.conf", line: 4 } }]
}

// None of them hides a broken reference.

test "text that's read differently from how it looks doesn't hide a broken reference" {
  text = each(
    // A web page indents with no-break spaces, and some keyboards type one by accident.
    "[route shop]\n\u{a0}\u{a0}pool = api",
    "[route shop]\npool\u{a0}= api",
    "[route\u{200b} shop]\npool = api",
    // Two files that were joined, of which the second had a byte order mark.
    "[route shop]\n\u{feff}pool = api",
    // Many editors show a CR as the end of a line.
    "# Routes\r[route shop]\rpool = api\r",
  )

  expect messages([("a.conf", text)]) != []
}

test "no blank or invisible character, wherever it's put, hides a broken reference" {
  text = "# Routes\n[route shop]\npool = api\n"
  for char in all_characters().filter(is_blank) {
    for at in 0..=text.size {
      changed = "{text[..at]}{char}{text[at..]}"
      expect messages([("a.conf", changed)]) != []
    }
  }
}

test "no mixture of line ends hides a broken reference" {
  lines = ["# Routes", "[route shop]", "prefix = /", "pool = api"]
  text = lines.map(line => "{line}{each("\n", "\r\n", "\r", "\n\r")}").join("")
  expect messages([("a.conf", text)]) != []
}
