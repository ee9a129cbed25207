import ./declarations { reference_rule, router_rules }
import ./tests/character_model { all_characters, is_blank }
import ./syntax { Place, Setting }

test "every problem is listed, by file and line" {
  files: List<(Str, [u8])> = [
    ("pools.conf", "[pool web]\nfallback = spare\noops\n[pool web]"),
    ("routes.conf", "[route shop]\npool = api\ntier = gold\n[route blog]\npool = api\n[pool web]"),
  ]

  expect messages(files, router_rules + [reference_rule("pool", "fallback", "pool")]) == [
    `pools.conf:2: pool "spare" isn't defined`,
    "pools.conf:3: expected `key = value`",
    `pools.conf:4: pool "web" is already defined at pools.conf:1`,
    `routes.conf:2: pool "api" isn't defined`,
    `routes.conf:3: tier "gold" isn't defined`,
    `routes.conf:5: pool "api" isn't defined`,
    `routes.conf:6: pool "web" is already defined at pools.conf:1`,
  ]
}

test "problems are in order of file and then of line number, whatever their kind" {
  first = "[pool web]\n[route shop]{"\n".repeat(7)}pool = api\n[pool web]\noops"
  expect messages([("a.conf", first), ("c.conf", "oops\n[pool web]")], denied: ["b.conf"]) == [
    `a.conf:9: pool "api" isn't defined`,
    `a.conf:10: pool "web" is already defined at a.conf:1`,
    "a.conf:11: expected `key = value`",
    "b.conf can't be read: access is denied",
    "c.conf:1: expected `key = value`",
    `c.conf:2: pool "web" is already defined at a.conf:1`,
  ]
}

test "a section doesn't carry on into the next file" {
  expect messages([("a.conf", "[route shop]"), ("b.conf", "path = /")])
    == ["b.conf:1: the setting comes before any `[kind name]`"]
}

test "a set needs a file, though that may be empty" {
  expect messages([]) == ["the folder has no .conf files"]
  expect messages([("a.conf", "")]) == []
}

test "a file that can't be read rejects the set, and the others are still checked" {
  expect messages([("a.conf", "[route shop]\npool = web")], denied: ["b.conf"])
    == [`a.conf:2: pool "web" isn't defined`, "b.conf can't be read: access is denied"]
}

test "a folder that can't be read isn't called empty" {
  failure = Unreadable { file: none, reason: :missing }
  expect check(Snapshot { unreadable: [failure] }, router_rules).problems == [:unreadable(failure)]
}

test "text that's read differently from how it looks doesn't hide a broken reference" {
  text = each(
    // A web page indents with no-break spaces, and some keyboards type one by accident.
    "[route shop]\n\u{a0}\u{a0}pool = api",
    "[route shop]\npool\u{a0}= api",
    "[route\u{200b} shop]\npool = api",
    // Two files that were joined, of which the second had a byte order mark.
    "[route shop]\n\u{feff}pool = api",
    // Many editors show a CR as the end of a line.
    "# Routes\r[route shop]\rpool = api\r",
  )

  expect messages([("a.conf", text)]) != []
}

test "a kind or a key can't have a Braille blank, but a name or a value may" {
  reason = "the kind or key has an invisible character, such as a no-break space"
  expect messages([("a.conf", "[route shop]\npool\u{2800}= api\n")]) == ["a.conf:2: {reason}"]
  expect messages([("a.conf", "[route\u{2800} shop]\npool = api\n")]) == ["a.conf:1: {reason}"]
  expect messages([("a.conf", "[pool a\u{2800}]\n[route shop]\npool = a\u{2800}\n")]) == []
}

test "the settings below a header that follows an invisible character aren't blamed" {
  expect messages([("a.conf", "[route a]\n\u{a0}[tier t]\npool = nope\n")])
    == ["a.conf:2: the header has an invisible character before its `[`"]
}

test "no blank or invisible character, wherever it's put, hides a broken reference" {
  text = "# Routes\n[route shop]\npool = api\n"
  for char in all_characters().filter(is_blank) {
    for at in 0..=text.size {
      changed = "{text[..at]}{char}{text[at..]}"
      expect messages([("a.conf", changed)]) != []
    }
  }
}

test "no mixture of line ends hides a broken reference" {
  lines = ["# Routes", "[route shop]", "prefix = /", "pool = api"]
  text = lines.map(line => "{line}{each("\n", "\r\n", "\r", "\n\r")}").join("")
  expect messages([("a.conf", text)]) != []
}

const control_reason = "the line has a control character or a Unicode line end"

test "a value can't have a control character or a Unicode line end" {
  char = each("\u{85}", "\u{b}", "\u{c}", "\u{1b}", "\u{7f}", "\u{2028}", "\u{2029}")
  expect messages([("a.conf", "[route shop]\nprefix = /{char}pool = api\n")])
    == ["a.conf:2: {control_reason}"]
}

test "a comment can't have a control character or a Unicode line end" {
  expect messages([("a.conf", "# Routes\u{2028}[route shop]\u{2028}pool = api\n")])
    == ["a.conf:1: {control_reason}"]
  expect messages([("a.conf", "[pool web]\n# The sec{"\u{0}".repeat(40)}")])
    == ["a.conf:2: {control_reason}"]
}

test "a vertical tab isn't trimmed from a line, but a form feed is" {
  expect messages([("a.conf", "[pool web]\nserver = a\u{b}\n\u{b}\nserver = b\u{c}\n")])
    == ["a.conf:2: {control_reason}", "a.conf:3: expected `key = value`"]
}

test "a form feed at a line's end, a Latin-1 comment and other invisible characters are fine" {
  value = "a\tb\u{a0}c\u{200d}d\u{2800}"
  contents = concat(["\u{feff}[pool web]\r\n\u{c}\r\n# caf", [0xe9], "\r\nnote = {value}\r\n"])
  checked = check_files([("a.conf", contents)])
  expect checked.problems == []
  expect checked.sections.flat_map(section => copy section.settings)
    == [Setting { key: "note", value, place: Place { file: "a.conf", line: 4 } }]
}
