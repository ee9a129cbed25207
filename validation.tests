import unicode
import ./snapshot { File }

const route_rules: List<ReferenceRule> = [
  ReferenceRule { from_kind: "route", key: "pool", to_kind: "pool" },
  ReferenceRule { from_kind: "route", key: "tier", to_kind: "tier" },
  ReferenceRule { from_kind: "pool", key: "fallback", to_kind: "pool" },
]

fn check_texts(texts: [(Str, Str)]) -> Checked {
  files = texts.map(((name, text)) => File { name, contents: copy text.bytes })
  check(Snapshot { files }, route_rules)
}

fn messages(texts: [(Str, Str)]) -> List<Text> {
  check_texts(texts).problems.map(problem => "{problem}")
}

test "a reference may lead to any file of the set" {
  checked = check_texts([
    ("pools.conf", "[pool web]"),
    ("routes.conf", "[route shop]\npool = web\ntier = gold"),
    ("tiers.conf", "[tier gold]"),
  ])
  expect checked.problems == []
  expect checked.sections.map(section => section.name) == ["web", "shop", "gold"]
}

test "every problem is listed, by file and line" {
  expect messages([
    ("pools.conf", "[pool web]\nfallback = spare\noops\n[pool web]"),
    ("routes.conf", "[route shop]\npool = api\ntier = gold\n[route blog]\npool = api\n[pool web]"),
  ])
    == [
      `pools.conf:2: pool "spare" isn't defined`,
      "pools.conf:3: expected `key = value`",
      `pools.conf:4: pool "web" is already defined at pools.conf:1`,
      `routes.conf:2: pool "api" isn't defined`,
      `routes.conf:3: tier "gold" isn't defined`,
      `routes.conf:5: pool "api" isn't defined`,
      `routes.conf:6: pool "web" is already defined at pools.conf:1`,
    ]
}

test "problems are in order of file and then of line number, whatever their kind" {
  first = "[pool web]\n[route shop]{"\n".repeat(7)}pool = api\n[pool web]\noops"
  snapshot = Snapshot {
    files: [
      File { name: "a.conf", contents: copy first.bytes },
      File { name: "c.conf", contents: copy "oops\n[pool web]".bytes },
    ],
    unreadable: [Unreadable { file: "b.conf", reason: :denied }],
  }

  expect check(snapshot, route_rules).problems.map(problem => "{problem}") == [
    `a.conf:9: pool "api" isn't defined`,
    `a.conf:10: pool "web" is already defined at a.conf:1`,
    "a.conf:11: expected `key = value`",
    "b.conf can't be read: access is denied",
    "c.conf:1: expected `key = value`",
    `c.conf:2: pool "web" is already defined at a.conf:1`,
  ]
}

test "a name has to match exactly, in a section of the right kind" {
  name = each("gold", "Web", "", "web web", "web # the main one")
  expect messages([("a.conf", "[pool web]\n[tier gold]\n[route shop]\npool = {name}")])
    == ["a.conf:4: pool \"{name}\" isn't defined"]
}

test "each value of a repeated key is checked" {
  expect messages([("a.conf", "[pool web]\n[route shop]\npool = web\npool = api\npool = web")])
    == [`a.conf:4: pool "api" isn't defined`]
}

test "a rule that's given twice doesn't repeat a problem" {
  file = File { name: "a.conf", contents: copy "[route shop]\npool = web".bytes }
  expect check(Snapshot { files: [file] }, route_rules + route_rules).problems.size == 1
}

test "a key is a reference only in the kind of section that its rule names" {
  expect messages([("a.conf", "[tier gold]\npool = nowhere")]) == []
}

test "sections of different kinds may share a name, and references may form a cycle" {
  expect messages([("a.conf", "[tier a]\n[pool a]\nfallback = b\n[pool b]\nfallback = a")]) == []
}

test "a section doesn't carry on into the next file" {
  expect messages([("a.conf", "[route shop]"), ("b.conf", "path = /")])
    == ["b.conf:1: the setting comes before any `[kind name]`"]
}

test "a set needs a file, though that may be empty" {
  expect messages([]) == ["the folder has no .conf files"]
  expect messages([("a.conf", "")]) == []
}

test "a file that can't be read rejects the set, and the others are still checked" {
  snapshot = Snapshot {
    files: [File { name: "a.conf", contents: copy "[route shop]\npool = web".bytes }],
    unreadable: [Unreadable { file: "b.conf", reason: :denied }],
  }

  expect check(snapshot, route_rules).problems.map(problem => "{problem}")
    == [`a.conf:2: pool "web" isn't defined`, "b.conf can't be read: access is denied"]
}

test "a folder that can't be read isn't called empty" {
  failure = Unreadable { file: none, reason: :missing }
  expect check(Snapshot { unreadable: [failure] }, route_rules).problems == [:unreadable(failure)]
}

test "text that's read differently from how it looks doesn't hide a broken reference" {
  text = each(
    // A web page indents with no-break spaces, and some keyboards type one by accident.
    "[route shop]\n\u{a0}\u{a0}pool = api",
    "[route shop]\npool\u{a0}= api",
    "[route\u{200b} shop]\npool = api",
    // Two files that were joined, of which the second had a byte order mark.
    "[route shop]\n\u{feff}pool = api",
    // Many editors show a CR as the end of a line.
    "# Routes\r[route shop]\rpool = api\r",
  )

  expect messages([("a.conf", text)]) != []
}

test "no blank or invisible character, wherever it's put, hides a broken reference" {
  text = "# Routes\n[route shop]\npool = api\n"
  for code in 0..=0x10ffff {
    char = Char.of(u32(code)) else continue
    is_blank = unicode.category(char).label is "Cc" | "Cf" | "Zs" | "Zl" | "Zp"
    if not is_blank and not unicode.is_default_ignorable(char) { continue }
    for at in 0..=text.size {
      changed = "{text[..at]}{char}{text[at..]}"
      expect messages([("a.conf", changed)]) != []
    }
  }
}

test "no mixture of line ends hides a broken reference" {
  lines = ["# Routes", "[route shop]", "prefix = /", "pool = api"]
  text = lines.map(line => "{line}{each("\n", "\r\n", "\r", "\n\r")}").join("")
  expect messages([("a.conf", text)]) != []
}
