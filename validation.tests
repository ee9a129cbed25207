import ./declarations { DeclaredKey, optional_key, reference_rule, router_rules }
import ./tests/character_model { all_characters, is_blank, shows }
import ./syntax { Place, Setting }

test "a reference may lead to any file of the set" {
  checked = check_files([
    ("pools.conf", "[pool web]"),
    ("routes.conf", "[route shop]\npool = web\ntier = gold"),
    ("tiers.conf", "[tier gold]"),
  ])
  expect checked.problems == []
  expect checked.sections.map(section => section.name) == ["web", "shop", "gold"]
}

test "every problem is listed, by file and line" {
  files: List<(Str, [u8])> = [
    ("pools.conf", "[pool web]\nfallback = spare\noops\n[pool web]"),
    ("routes.conf", "[route shop]\npool = api\ntier = gold\n[route blog]\npool = api\n[pool web]"),
  ]

  expect messages(files, router_rules + [reference_rule("pool", "fallback", "pool")]) == [
    `pools.conf:2: pool "spare" isn't defined`,
    "pools.conf:3: expected `key = value`",
    `pools.conf:4: pool "web" is already defined at pools.conf:1`,
    `routes.conf:2: pool "api" isn't defined`,
    `routes.conf:3: tier "gold" isn't defined`,
    `routes.conf:5: pool "api" isn't defined`,
    `routes.conf:6: pool "web" is already defined at pools.conf:1`,
  ]
}

test "problems are in order of file and then of line number, whatever their kind" {
  first = "[pool web]\n[route shop]{"\n".repeat(7)}pool = api\n[pool web]\noops"
  expect messages([("a.conf", first), ("c.conf", "oops\n[pool web]")], denied: ["b.conf"]) == [
    `a.conf:9: pool "api" isn't defined`,
    `a.conf:10: pool "web" is already defined at a.conf:1`,
    "a.conf:11: expected `key = value`",
    "b.conf can't be read: access is denied",
    "c.conf:1: expected `key = value`",
    `c.conf:2: pool "web" is already defined at a.conf:1`,
  ]
}

test "a name has to match exactly, in a section of the right kind" {
  name = each("gold", "Web", "", "web web", "web # the main one")
  expect messages([("a.conf", "[pool web]\n[tier gold]\n[route shop]\npool = {name}")])
    == ["a.conf:4: pool \"{name}\" isn't defined"]
}

test "each value of a repeated key is checked" {
  expect messages([("a.conf", "[pool web]\n[route shop]\npool = web\npool = api\npool = web")])
    == [`a.conf:4: pool "api" isn't defined`]
}

test "a rule that's given twice doesn't repeat a problem" {
  expect messages([("a.conf", "[route shop]\npool = web")], router_rules + router_rules).size == 1
}

test "a key that two rules name has to resolve under both" {
  rules = [reference_rule("route", "pool", "tier"), reference_rule("route", "pool", "pool")]
  (sections, expected): (Str, List<Text>) = each(
    ("", [`a.conf:2: tier "web" isn't defined`, `a.conf:2: pool "web" isn't defined`]),
    ("[pool web]\n", [`a.conf:2: tier "web" isn't defined`]),
    ("[pool web]\n[tier web]\n", []),
  )

  expect messages([("a.conf", "[route shop]\npool = web\n{sections}")], rules) == expected
}

test "a key is a reference only in the kind of section that its rule names" {
  expect messages([("a.conf", "[tier gold]\npool = nowhere")]) == []
}

test "sections of different kinds may share a name, and references may form a cycle" {
  text = "[tier a]\n[pool a]\nfallback = b\n[pool b]\nfallback = a"
  expect messages([("a.conf", text)], [reference_rule("pool", "fallback", "pool")]) == []
}

test "a section doesn't carry on into the next file" {
  expect messages([("a.conf", "[route shop]"), ("b.conf", "path = /")])
    == ["b.conf:1: the setting comes before any `[kind name]`"]
}

test "a set needs a file, though that may be empty" {
  expect messages([]) == ["the folder has no .conf files"]
  expect messages([("a.conf", "")]) == []
}

test "a file that can't be read rejects the set, and the others are still checked" {
  expect messages([("a.conf", "[route shop]\npool = web")], denied: ["b.conf"])
    == [`a.conf:2: pool "web" isn't defined`, "b.conf can't be read: access is denied"]
}

test "a folder that can't be read isn't called empty" {
  failure = Unreadable { file: none, reason: :missing }
  expect check(Snapshot { unreadable: [failure] }, router_rules).problems == [:unreadable(failure)]
}

test "text that's read differently from how it looks doesn't hide a broken reference" {
  text = each(
    // A web page indents with no-break spaces, and some keyboards type one by accident.
    "[route shop]\n\u{a0}\u{a0}pool = api",
    "[route shop]\npool\u{a0}= api",
    "[route\u{200b} shop]\npool = api",
    // Two files that were joined, of which the second had a byte order mark.
    "[route shop]\n\u{feff}pool = api",
    // Many editors show a CR as the end of a line.
    "# Routes\r[route shop]\rpool = api\r",
  )

  expect messages([("a.conf", text)]) != []
}

test "a kind or a key can't have a Braille blank, but a name or a value may" {
  reason = "the kind or key has an invisible character, such as a no-break space"
  expect messages([("a.conf", "[route shop]\npool\u{2800}= api\n")]) == ["a.conf:2: {reason}"]
  expect messages([("a.conf", "[route\u{2800} shop]\npool = api\n")]) == ["a.conf:1: {reason}"]
  expect messages([("a.conf", "[pool a\u{2800}]\n[route shop]\npool = a\u{2800}\n")]) == []
}

test "the settings below a header that follows an invisible character aren't blamed" {
  expect messages([("a.conf", "[route a]\n\u{a0}[tier t]\npool = nope\n")])
    == ["a.conf:2: the header has an invisible character before its `[`"]
}

test "no blank or invisible character, wherever it's put, hides a broken reference" {
  text = "# Routes\n[route shop]\npool = api\n"
  for char in all_characters().filter(is_blank) {
    for at in 0..=text.size {
      changed = "{text[..at]}{char}{text[at..]}"
      expect messages([("a.conf", changed)]) != []
    }
  }
}

test "no mixture of line ends hides a broken reference" {
  lines = ["# Routes", "[route shop]", "prefix = /", "pool = api"]
  text = lines.map(line => "{line}{each("\n", "\r\n", "\r", "\n\r")}").join("")
  expect messages([("a.conf", text)]) != []
}

const control_reason = "the line has a control character or a Unicode line end"

test "a value can't have a control character or a Unicode line end" {
  char = each("\u{85}", "\u{b}", "\u{c}", "\u{1b}", "\u{7f}", "\u{2028}", "\u{2029}")
  expect messages([("a.conf", "[route shop]\nprefix = /{char}pool = api\n")])
    == ["a.conf:2: {control_reason}"]
}

test "a comment can't have a control character or a Unicode line end" {
  expect messages([("a.conf", "# Routes\u{2028}[route shop]\u{2028}pool = api\n")])
    == ["a.conf:1: {control_reason}"]
  expect messages([("a.conf", "[pool web]\n# The sec{"\u{0}".repeat(40)}")])
    == ["a.conf:2: {control_reason}"]
}

test "a vertical tab isn't trimmed from a line, but a form feed is" {
  expect messages([("a.conf", "[pool web]\nserver = a\u{b}\n\u{b}\nserver = b\u{c}\n")])
    == ["a.conf:2: {control_reason}", "a.conf:3: expected `key = value`"]
}

test "a form feed at a line's end, a Latin-1 comment and other invisible characters are fine" {
  value = "a\tb\u{a0}c\u{200d}d\u{2800}"
  contents = concat(["\u{feff}[pool web]\r\n\u{c}\r\n# caf", [0xe9], "\r\nnote = {value}\r\n"])
  checked = check_files([("a.conf", contents)])
  expect checked.problems == []
  expect checked.sections.flat_map(section => copy section.settings)
    == [Setting { key: "note", value, place: Place { file: "a.conf", line: 4 } }]
}

test "a line end in a file's name prints as an escape, but the name is kept as it is" {
  files: List<(Str, [u8])> = [("pools.conf", "[pool web]\n"), ("x\ny.conf", "[pool web]\n")]
  expect messages(files) == [`x\ny.conf:1: pool "web" is already defined at pools.conf:1`]
  expect check_files(files).problems is [:duplicate(again)] and again.place.file == "x\ny.conf"
}

test "a CR in the kind that a rule refers to prints as an escape" {
  rule = reference_rule("route", "pool", "po\rol")
  expect messages([("a.conf", "[route r]\npool = x\n")], [rule])
    == [`a.conf:2: po\rol "x" isn't defined`]
}

test "an invisible character prints as its code, and a space or an accent as it is" {
  (name, printed) = each(("web\u{200b}", `web\u{200b}`), ("café au lait", "café au lait"))
  expect messages([("a.conf", "[pool web]\n[route r]\npool = {name}\n")])
    == ["a.conf:3: pool \"{printed}\" isn't defined"]
}

// Each kind of problem that quotes anything, with `word` wherever it can go.
fn problems_about(word: Str) -> List<Problem> {
  place = Place { file: word, line: 1 }
  [
    :broken_reference(Reference { place, kind: word, name: word }),
    :duplicate(Duplicate { place, kind: word, name: word, first: place }),
    :bad_line(BadLine { place, fault: :bad_header }),
    :unreadable(Unreadable { file: word, reason: :denied }),
    :unreadable(Unreadable { file: word, reason: :changed }),
    :too_large(TooLarge { total: 2, limit: 1, largest: word }),
    :breach(:missing_kind(word)),
    :breach(:unknown_kind(place, word)),
    :breach(:missing_key(place, word, word)),
    :breach(:unknown_key(place, word, word)),
    :breach(:repeated_key(place, word, 1)),
    :breach(:bad_value(place, word, word, :words([word]))),
  ]
}

// A server may print a breach or a place by itself, and prints a refused declaration too.
fn messages_about(word: Str) -> List<Text> {
  problems = problems_about(word)
  problems.map(problem => "{problem}")
    + problems.filter_map(problem => if problem is :breach(breach) { "{breach}" } else { none })
    + ["{Place { file: word, line: 1 }}", "{declarations.BadDeclaration.key_twice(word, word)}"]
}

test "wherever a character is quoted, it prints as itself just if it shows or is a space" {
  for chars in all_characters().chunks(64) {
    word = chars.map(char => "{char}").join("")
    printed = chars.map(char => match char {
      '\n' => `\n`
      '\r' => `\r`
      _ if char == ' ' or shows(char) => "{char}"
      else => "\\u\{{Int(char).to_radix(16, 1)}\}"
    })

    expect messages_about(word)
      == messages_about("@").map(message => message.replace("@", printed.join("")))
  }
}

test "any problem prints as nothing but spaces and characters that show" (problem: Problem) {
  expect "{problem}".chars.all(char => char == ' ' or shows(char))
}

// Declares routes whose keys all name tiers, and have these defaults.
fn messages_with_defaults(text: Str, defaults: [(Str, Str)]) -> List<Text> {
  keys = defaults.map(((key, value)) => DeclaredKey { ..optional_key(key), default: value })
  rules = keys.map(key => reference_rule("route", key.name, "tier"))
  kinds: List<DeclaredKind> = [
    DeclaredKind { name: "route", is_required: true, keys },
    DeclaredKind { name: "tier", is_required: false, keys: [] },
  ]

  messages([("a.conf", text)], rules, kinds)
}

test "defaults that name the same missing section are one problem in each section" {
  defaults = [("day", "gold"), ("night", "free"), ("weekend", "gold")]
  expect messages_with_defaults("[route shop]\nnight = gold\n[route blog]", defaults) == [
    `a.conf:1: tier "gold" isn't defined`,
    `a.conf:2: tier "gold" isn't defined`,
    `a.conf:3: tier "gold" isn't defined`,
    `a.conf:3: tier "free" isn't defined`,
  ]
}

test "a default isn't trimmed to find its section, and its problem prints as one line" {
  expect messages_with_defaults("[route shop]\n[tier free]", [("tier", "free\r\n")])
    == [`a.conf:1: tier "free\r\n" isn't defined`]
}
