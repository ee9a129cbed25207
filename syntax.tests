fn at(line: Size) -> Place { Place { file: "a.conf", line } }

test "sections and settings keep their order and their lines" {
  parsed = parse("a.conf", "# pools\n[pool web]\nserver = a:80\n\n  server=b:80 \n[ tier  gold ]")
  expect parsed.bad_lines == []
  expect parsed.sections == [
    Section {
      kind: "pool",
      name: "web",
      place: at(2),
      settings: [
        Setting { key: "server", value: "a:80", place: at(3) },
        Setting { key: "server", value: "b:80", place: at(5) },
      ],
    },
    Section { kind: "tier", name: "gold", place: at(6) },
  ]
}

test "a value is all the rest of its line" {
  value = each("", "a = b", "/page#top", "two  words", "[x y]", "café")
  expect parse("a.conf", "[a b]\nkey = {value}\n").sections[0].settings[0].value == value
}

test "a file from a Windows editor reads the same" {
  expect parse("a.conf", "\u{feff}[a b]\r\nc = d\r\n") == parse("a.conf", "[a b]\nc = d\n")
}

test "an empty file has nothing in it" { expect parse("a.conf", "") == Parsed {} }

test "a header is two words in brackets" {
  header = each("[", "[]", "[pool]", "[pool web", "[a b c]", "[a b] # why", "[[a b]]", "[a b]]")
  expect faults(header) == [(1, :bad_header)]
}

test "a setting is one word, an equals sign and a value" {
  expect faults("[a b]\n{each("pool", "pool web", "= web", "my pool = web")}")
    == [(2, :bad_setting)]
}

test "every bad line is reported" {
  contents = concat(["early = 1\n[a b]\noops\nkey = ", [0xff], "\n# ", [0xff], "\n[c\n"])
  expect faults(contents)
    == [(1, :outside_section), (3, :bad_setting), (4, :not_utf8), (6, :bad_header)]
}

test "settings below a bad header don't join the section above it" {
  header = each("[c".bytes, concat(["[c ", [0xff], "]"])[..])
  parsed = parse("a.conf", concat(["[a b]\n", header, "\nlost = 1\n[d e]\nkept = 2"]))
  expect parsed.sections.map(section => section.settings.size) == [0, 1]
  expect parsed.bad_lines.map(bad => bad.place) == [at(2)]
}

type Word = pool | web | gold
type Written = comment | setting(Word, Word)

test "what's written reads back" (written: List<(Word, Word, List<Written>)>) {
  var lines = List<Text>(), expected = List<Section>()
  for (kind, name, body) in written {
    lines.push("[{kind.name} {name.name}]")
    var section = Section { kind: kind.name, name: name.name, place: at(lines.size) }
    for line in body {
      match line {
        :comment => lines.push("# [not a] = section")
        :setting(key, value) => {
          lines.push("{key.name} = {value.name}")
          section.settings.push(Setting { key: key.name, value: value.name, place: at(lines.size) })
        }
      }
    }

    expected.push(section)
  }

  expect parse("a.conf", lines.join("\n")) == Parsed { sections: expected }
}
