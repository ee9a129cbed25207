import ./declarations { DeclaredKey, DeclaredKind, optional_key, reference_rule, router_rules }
import ./validation { check_files, messages }

// Declares routes whose keys all name tiers, and have these defaults.
fn messages_with_defaults(text: Str, defaults: [(Str, Str)]) -> List<Text> {
  keys = defaults.map(((key, value)) => DeclaredKey { ..optional_key(key), default: value })
  rules = keys.map(key => reference_rule("route", key.name, "tier"))
  kinds: List<DeclaredKind> = [
    DeclaredKind { name: "route", is_required: true, keys },
    DeclaredKind { name: "tier", is_required: false, keys: [] },
  ]

  messages([("a.conf", text)], rules, kinds)
}

// References that are written.

test "a reference may lead to any file of the set" {
  checked = check_files([
    ("pools.conf", "[pool web]"),
    ("routes.conf", "[route shop]\npool = web\ntier = gold"),
    ("tiers.conf", "[tier gold]"),
  ])
  expect checked.problems == []
  expect checked.sections.map(section => section.name) == ["web", "shop", "gold"]
}

test "a name has to match exactly, in a section of the right kind" {
  name = each("gold", "Web", "", "web web", "web # the main one")
  expect messages([("a.conf", "[pool web]\n[tier gold]\n[route shop]\npool = {name}")])
    == ["a.conf:4: pool \"{name}\" isn't defined"]
}

test "each value of a repeated key is checked" {
  expect messages([("a.conf", "[pool web]\n[route shop]\npool = web\npool = api\npool = web")])
    == [`a.conf:4: pool "api" isn't defined`]
}

test "a key is a reference only in the kind of section that its rule names" {
  expect messages([("a.conf", "[tier gold]\npool = nowhere")]) == []
}

test "sections of different kinds may share a name, and references may form a cycle" {
  text = "[tier a]\n[pool a]\nfallback = b\n[pool b]\nfallback = a"
  expect messages([("a.conf", text)], [reference_rule("pool", "fallback", "pool")]) == []
}

test "a rule that's given twice doesn't repeat a problem" {
  expect messages([("a.conf", "[route shop]\npool = web")], router_rules + router_rules).size == 1
}

test "a key that two rules name has to resolve under both" {
  rules = [reference_rule("route", "pool", "tier"), reference_rule("route", "pool", "pool")]
  (sections, expected): (Str, List<Text>) = each(
    ("", [`a.conf:2: tier "web" isn't defined`, `a.conf:2: pool "web" isn't defined`]),
    ("[pool web]\n", [`a.conf:2: tier "web" isn't defined`]),
    ("[pool web]\n[tier web]\n", []),
  )

  expect messages([("a.conf", "[route shop]\npool = web\n{sections}")], rules) == expected
}

// Defaults that are references.

test "defaults that name the same missing section are one problem in each section" {
  defaults = [("day", "gold"), ("night", "free"), ("weekend", "gold")]
  expect messages_with_defaults("[route shop]\nnight = gold\n[route blog]", defaults) == [
    `a.conf:1: tier "gold" isn't defined`,
    `a.conf:2: tier "gold" isn't defined`,
    `a.conf:3: tier "gold" isn't defined`,
    `a.conf:3: tier "free" isn't defined`,
  ]
}

test "a default isn't trimmed to find its section, and its problem prints as one line" {
  expect messages_with_defaults("[route shop]\n[tier free]", [("tier", "free\r\n")])
    == [`a.conf:1: tier "free\r\n" isn't defined`]
}
