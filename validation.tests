import ./declarations { reference_rule, router_rules }

test "every problem is listed, by file and line" {
  files: List<(Str, [u8])> = [
    ("pools.conf", "[pool web]\nfallback = spare\noops\n[pool web]"),
    ("routes.conf", "[route shop]\npool = api\ntier = gold\n[route blog]\npool = api\n[pool web]"),
  ]

  expect messages(files, router_rules + [reference_rule("pool", "fallback", "pool")]) == [
    `pools.conf:2: pool "spare" isn't defined`,
    "pools.conf:3: expected `key = value`",
    `pools.conf:4: pool "web" is already defined at pools.conf:1`,
    `routes.conf:2: pool "api" isn't defined`,
    `routes.conf:3: tier "gold" isn't defined`,
    `routes.conf:5: pool "api" isn't defined`,
    `routes.conf:6: pool "web" is already defined at pools.conf:1`,
  ]
}

test "problems are in order of file and then of line number, whatever their kind" {
  first = "[pool web]\n[route shop]{"\n".repeat(7)}pool = api\n[pool web]\noops"
  expect messages([("a.conf", first), ("c.conf", "oops\n[pool web]")], denied: ["b.conf"]) == [
    `a.conf:9: pool "api" isn't defined`,
    `a.conf:10: pool "web" is already defined at a.conf:1`,
    "a.conf:11: expected `key = value`",
    "b.conf can't be read: access is denied",
    "c.conf:1: expected `key = value`",
    `c.conf:2: pool "web" is already defined at a.conf:1`,
  ]
}

test "a section doesn't carry on into the next file" {
  expect messages([("a.conf", "[route shop]"), ("b.conf", "path = /")])
    == ["b.conf:1: the setting comes before any `[kind name]`"]
}

test "a set needs a file, though that may be empty" {
  expect messages([]) == ["the folder has no .conf files"]
  expect messages([("a.conf", "")]) == []
}

test "a file that can't be read rejects the set, and the others are still checked" {
  expect messages([("a.conf", "[route shop]\npool = web")], denied: ["b.conf"])
    == [`a.conf:2: pool "web" isn't defined`, "b.conf can't be read: access is denied"]
}

test "a folder that can't be read isn't called empty" {
  failure = Unreadable { file: none, reason: :missing }
  expect check(Snapshot { unreadable: [failure] }, router_rules).problems == [:unreadable(failure)]
}
