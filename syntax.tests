import unicode
import ./tests/character_model { all_characters, shows }

fn at(line: Size) -> Place { Place { file: "a.conf", line } }

fn faults(contents: [u8]) -> List<(Int, LineFault)> {
  parse("a.conf", contents).bad_lines.map(bad => (Int(bad.place.line), bad.fault))
}

test "sections and settings keep their order and their lines" {
  parsed = parse("a.conf", "# pools\n[pool web]\nserver = a:80\n\n  server=b:80 \n[ tier  gold ]")
  expect parsed.bad_lines == []
  expect parsed.sections == [
    Section {
      kind: "pool",
      name: "web",
      place: at(2),
      settings: [
        Setting { key: "server", value: "a:80", place: at(3) },
        Setting { key: "server", value: "b:80", place: at(5) },
      ],
    },
    Section { kind: "tier", name: "gold", place: at(6) },
  ]
}

test "a value is all the rest of its line" {
  value = each("", "a = b", "/page#top", "two  words", "[x y]", "café")
  expect parse("a.conf", "[a b]\nkey = {value}\n").sections[0].settings[0].value == value
}

test "a file from a Windows editor reads the same" {
  expect parse("a.conf", "\u{feff}[a b]\r\nc = d\r\n") == parse("a.conf", "[a b]\nc = d\n")
}

test "an empty file has nothing in it" { expect parse("a.conf", "") == Parsed {} }

test "a header is two words in brackets" {
  header = each("[", "[]", "[pool]", "[pool web", "[a b c]", "[a b] # why", "[[a b]]", "[a b]]")
  expect faults(header) == [(1, :bad_header)]
}

test "a setting is one word, an equals sign and a value" {
  expect faults("[a b]\n{each("pool", "pool web", "= web", "my pool = web")}")
    == [(2, :bad_setting)]
}

test "a kind or a key can't have a character that doesn't show" {
  expect faults("[a\u{200b} b]\n[c d]\n\u{a0}key = 1\nkey\u{0} = 2")
    == [(1, :hidden_character), (3, :hidden_character), (4, :hidden_character)]
}

test "a kind or a key takes just the characters that show" {
  for char in all_characters() {
    if char is '\n' | '=' | '[' | ']' { continue }
    expect faults("[a{char}b c]\nd{char}e = f").size == if shows(char) { 0 } else { 2 }
  }
}

test "a kind or a key may be in any script, and other text may have invisible characters" {
  parsed = parse("a.conf", "# \u{a0}\n[größe a\u{200c}b]\n\t名前\t= 1\u{a0}000")
  expect parsed.bad_lines == []
  expect parsed.sections[0].name == "a\u{200c}b"
  expect parsed.sections[0].settings == [Setting { key: "名前", value: "1\u{a0}000", place: at(3) }]
}

test "a CR may only be at either end of a line" {
  expect faults("# a\rb\n[a b]\r\r\n\rc = d\ne = f\rg = h")
    == [(1, :stray_carriage_return), (4, :stray_carriage_return)]
}

test "inside any line, just the control characters and Unicode's line ends are bad" {
  (before, after) = each(("# a", "b"), ("[c d", "e]"), ("key = f", "g"))
  for code in 0..=0x3000 {
    char = Char.of(u32(code)) else panic("surrogates come later")
    if char is '\n' | ' ' | '\t' | '[' | ']' { continue }
    is_control = unicode.category(char).label is "Cc" | "Zl" | "Zp"
    expect faults("[a b]\n{before}{char}{after}").map(fault => fault.0)
      == if is_control { [2] } else { [] }
  }
}

test "a control character is the reason only if the line has no other fault" {
  expect faults("a = \u{0}\n[b\u{0}]\n\u{0}\u{0}\n[c\u{c}d]\ne = \u{0}") == [
    (1, :outside_section),
    (2, :bad_header),
    (3, :bad_setting),
    (4, :control_character),
    (5, :control_character),
  ]
}

test "a comment that isn't UTF-8 is bad only if it has a control character" {
  expect faults(concat(["# wait", [0x85], "\n# caf", [0xe9], "\u{85}\n# ", [0xe2, 0]]))
    == [(2, :control_character), (3, :control_character)]
}

test "a file with a zero byte anywhere has a bad line" (start: List<u8>, end: List<u8>) {
  context = each("", "#", "[a b]\nkey = ")
  expect faults(concat([context, start, [0], end])) != []
}

test "every bad line is reported" {
  contents = concat(["early = 1\n[a b]\noops\nkey = ", [0xff], "\n# ", [0xff], "\n[c\n"])
  expect faults(contents)
    == [(1, :outside_section), (3, :bad_setting), (4, :not_utf8), (6, :bad_header)]
}

test "settings below a bad header don't join the section above it" {
  header = each("[c".bytes, concat(["[c ", [0xff], "]"])[..])
  parsed = parse("a.conf", concat(["[a b]\n", header, "\nlost = 1\n[d e]\nkept = 2"]))
  expect parsed.sections.map(section => section.settings.size) == [0, 1]
  expect parsed.bad_lines.map(bad => bad.place) == [at(2)]
}

// The lines that are bad, and how many settings the section above the line keeps.
fn outcome_below_section(line: [u8]) -> (List<Int>, Int) {
  parsed = parse("a.conf", concat(["[a b]\n", line, "\nkey = 1"]))
  (parsed.bad_lines.map(bad => Int(bad.place.line)), parsed.sections[0].settings.size)
}

test "a bracket ends the section above it just if the character before it doesn't show" {
  for char in all_characters() {
    if char is '\n' | '#' | '[' { continue }
    is_indentation = char is ' ' | '\t' | '\r' | '\u{c}'
    expect outcome_below_section("{char}[c d]")
      == (if is_indentation { [] } else { [2] }, if shows(char) { 1 } else { 0 })
  }
}

test "an invisible character before a header is the reason, whatever else is wrong" {
  line = each("\u{feff}\u{feff}[a b]", " \u{feff}[a b]", "\u{0}[a", "\u{a0}\r[a b]")
  expect faults(line) == [(1, :hidden_before_header)]
  expect faults(concat([line, [0xff]])) == [(1, :hidden_before_header)]
}

test "a byte that isn't UTF-8 shows, so a bracket after it begins no header" {
  expect outcome_below_section(concat([[0xe9], "[0] = 1"])) == ([2], 1)
}

const unseen: List<Text> = [" ", "\t", "\r", "\u{c}", "\u{0}", "\u{a0}", "\u{2028}", "\u{feff}"]

type Unseen = Int where 0 <= it < 8

test "whatever follows a bracket that's the first to show, it ends the section above" (
  before: List<Unseen>,
  after: List<u8>,
) {
  prefix = before.map(index => copy unseen[index]).join("")
  (bad_lines, kept) = outcome_below_section(concat([prefix, "[", after.replace("\n", "")]))
  expect kept == 0
  expect bad_lines == [2] or (bad_lines == [] and prefix.trim().is_empty())
}

type Word = pool | web | gold
type Written = comment | setting(Word, Word)

test "what's written reads back" (written: List<(Word, Word, List<Written>)>) {
  var lines = List<Text>(), expected = List<Section>()
  for (kind, name, body) in written {
    lines.push("[{kind.name} {name.name}]")
    var section = Section { kind: kind.name, name: name.name, place: at(lines.size) }
    for line in body {
      match line {
        :comment => lines.push("# [not a] = section")
        :setting(key, value) => {
          lines.push("{key.name} = {value.name}")
          section.settings.push(Setting { key: key.name, value: value.name, place: at(lines.size) })
        }
      }
    }

    expected.push(section)
  }

  expect parse("a.conf", lines.join("\n")) == Parsed { sections: expected }
}
