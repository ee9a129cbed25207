// Tries watchers that have declarations, with and without defaults.

import io
import system { FakeDisk }
import tasks
import ../declarations {
  DeclaredKind, kinds_with_defaults, reference_rule, required_key, router_kinds, router_rules,
}
import ../hotconfig {
  Watcher, await_for, default_size_limit, expect_problems, summary, test_timing, too_large,
}
import ../reader { SizeLimit }
import ../references { ReferenceRule }

with Fs, Disk, FileInfo, FileControl = FakeDisk.new()

// Declarations, files that fit them, and the names of those files' sections.
data Sample { kinds: List<DeclaredKind>, files: List<(Text, Text)>, names: Text }

const routes_file = "[route shop]\nprefix = /shop\npool = web\n"
const one_server = "[pool web]\nserver = a:80\n"

// Its files add up to 78 bytes.
const plain = Sample {
  kinds: router_kinds(),
  files: [("pools.conf", one_server + "server = b:80\n"), ("routes.conf", routes_file)],
  names: "web shop",
}

// Its files add up to 109 bytes, and its config has three defaults.
const with_defaults = Sample {
  kinds: kinds_with_defaults(),
  files: [
    ("pools.conf", one_server),
    ("routes.conf", routes_file),
    ("tiers.conf", "[tier free]\nrate = 10\n[tier gold]\nrate = 500\n"),
  ],
  names: "web shop free gold",
}

const route_is_missing = `kind "route" is required, but there's no section of it`

const web_with_defaults: List<Text> = [
  "server = a:80 at pools.conf:2",
  "default balance = round_robin at pools.conf:1",
  "default retry_on = 503 at pools.conf:1",
]

const shop_as_written: List<Text> = [
  "prefix = /shop at routes.conf:2",
  "pool = web at routes.conf:3",
]

fn make_watcher(
  kinds: [DeclaredKind],
  rules: [ReferenceRule] = router_rules,
  size_limit: SizeLimit = default_size_limit,
) -> Watcher {
  Watcher.with_kinds("conf", rules, test_timing, size_limit, kinds)
}

// Saves the sample's files, and returns a watcher that has applied them.
fn watch_sample(sample: Sample, size_limit: SizeLimit = default_size_limit) -> Watcher {
  for (name, text) in sample.files { Fs.write_file("conf/{name}", text) }
  var watcher = make_watcher(sample.kinds, router_rules, size_limit)
  :applied(config) = tasks.limit_waits(1m, () => watcher.next()) else panic("the files are valid")
  expect summary(config) == "v1: {sample.names}"
  expect watcher.current() == config
  watcher
}

fn expect_rates(lower: Int, upper: Int, good: [Str], bad: [Str]) {
  var watcher = watch_sample(Sample { ..plain, kinds: router_kinds(rate: :number(lower, upper)) })
  for index, rate in good {
    Fs.write_file("conf/tiers.conf", "[tier gold]\nrate = {rate}\n")
    expect await_for(edit watcher, 1m) == "v{index + 2}: web shop gold"
    expect watcher.current()?.sections[2].settings[0].value == rate
  }

  for rate in bad {
    Fs.write_file("conf/tiers.conf", "[tier gold]\nrate = {rate}\n")
    expect_problems(edit watcher, [
      "tiers.conf:2: key \"rate\" can't be \"{rate}\": "
        + "expected a whole number from {lower} to {upper}, written plainly",
    ])
  }
}

// Describes the settings of one section of the config in force.
fn Watcher.settings_of(self, name: Str) -> List<Text> {
  config = @current() else panic("a config has been applied")
  section = config.sections.first_where(section => section.name == name) else panic("it's defined")
  section.settings.map(setting => {
    origin = if setting.is_default { "default " } else { "" }
    "{origin}{setting.key} = {setting.value} at {setting.place}"
  })
}

// Making a watcher.

test "bad declarations are refused when the watcher is made" {
  kinds = router_kinds()
  fallback = reference_rule("pool", "fallback", "pool")
  expect make_watcher([]) fails :no_kinds
  expect make_watcher(router_kinds(rate: :number(5, 4))) fails :reversed_bounds("tier", "rate")
  expect make_watcher(kinds + [kinds[1]]) fails :kind_twice("pool")
  expect make_watcher(router_kinds(balance: :words([]))) fails :no_words("pool", "balance")
  expect make_watcher(kinds, router_rules + [fallback]) fails :undeclared_key("pool", "fallback")
  _ = watch_sample(Sample { ..plain, kinds: router_kinds(rate: :number(5, 5)) })
}

test "a bad default is refused when the watcher is made" {
  var kinds = kinds_with_defaults()
  kinds[1].keys[2].default = "600"
  expect make_watcher(kinds) fails :bad_default("pool", "retry_on")
  kinds[0].keys[0].default = "/"
  expect make_watcher(kinds) fails :required_with_default("route", "prefix")
}

// Breaches, and how they go with other problems.

test "a misspelled key is rejected, but only if there are declarations" {
  var watcher = watch_sample(plain)
  Fs.write_file("conf/routes.conf", routes_file.replace("pool =", "pol ="))
  expect_problems(edit watcher, [
    `routes.conf:1: key "pool" of kind "route" is missing`,
    `routes.conf:3: key "pol" of kind "route" is unknown`,
  ])

  var undeclared = Watcher.new("conf", router_rules, test_timing)
  expect await_for(edit undeclared, 1m) == "v1: web shop"

  Fs.write_file("conf/routes.conf", routes_file)
  expect await_for(edit watcher, 1m) == "v2: web shop"
}

test "a misspelled kind or an emptied file lacks a kind, but a folder with no files doesn't" {
  var watcher = watch_sample(plain)
  Fs.write_file("conf/routes.conf", "[rout shop]\npool = nowhere\n")
  expect_problems(edit watcher, [route_is_missing, `routes.conf:1: kind "rout" is unknown`])

  Fs.write_file("conf/routes.conf", "")
  expect_problems(edit watcher, [route_is_missing])

  io.remove("conf/routes.conf")
  io.remove("conf/pools.conf")
  expect_problems(edit watcher, ["the folder has no .conf files"])
}

test "a number has to be plain, and within its bounds" {
  bad = ["0", "10001", "010", "+5", "5.0", "1_000", "10/s", "18446744073709551617"]
  expect_rates(1, 10_000, ["1", "10000"], bad)
}

test "a number has to be plain, and fit in 64 bits, with the widest bounds" {
  bad = ["-0", "-", "9223372036854775808"]
  expect_rates(Int.min_value(), Int.max_value(), ["0", "-9223372036854775808"], bad)
}

test "a reference is checked even if it's repeated and has a bad value" {
  var watcher = watch_sample(plain)
  Fs.write_file("conf/routes.conf", routes_file + "pool =\npool = web\n")
  expect_problems(edit watcher, [
    `routes.conf:4: pool "" isn't defined`,
    `routes.conf:4: key "pool" is already set on line 3`,
    `routes.conf:4: key "pool" can't be "": expected any text that isn't empty`,
    `routes.conf:5: key "pool" is already set on line 3`,
  ])
}

test "a bad line supplies no key, and a section with problems still defines its name" {
  var watcher = watch_sample(plain)
  Fs.write_file("conf/pools.conf", "[pool web]\nserver a:80\nbalance = Least_busy\n")
  expect_problems(edit watcher, [
    `pools.conf:1: key "server" of kind "pool" is missing`,
    "pools.conf:2: expected `key = value`",
    `pools.conf:3: key "balance" can't be "Least_busy": expected "round_robin" or "least_busy"`,
  ])
}

test "the settings below a bad header supply no key, and aren't checked" {
  pool = DeclaredKind { name: "pool", is_required: false, keys: [required_key("server")] }
  Fs.write_file("conf/a.conf", "[pool a]\n\u{a0}[pool b]\nserver = b:80\nsrever = c:80\n")
  var watcher = make_watcher([pool], rules: [])
  expect_problems(edit watcher, [
    `a.conf:1: key "server" of kind "pool" is missing`,
    "a.conf:2: the header has an invisible character before its `[`",
  ])
}

test "a duplicate section is checked alone" {
  var watcher = watch_sample(plain)
  Fs.write_file("conf/shop2.conf", "[route shop]\n")
  expect_problems(edit watcher, [
    `shop2.conf:1: route "shop" is already defined at routes.conf:1`,
    `shop2.conf:1: key "prefix" of kind "route" is missing`,
    `shop2.conf:1: key "pool" of kind "route" is missing`,
  ])
}

test "a set that's too large has no other problem, but an unreadable file supplies no kind" {
  var watcher = watch_sample(plain, size_limit: 78)
  Fs.write_file("conf/routes.conf", routes_file.replace("pool =", "pooll ="))
  expect_problems(edit watcher, [too_large(79, 78, "routes.conf")])

  io.remove("conf/routes.conf")
  io.make_folders("conf/routes.conf")
  expect_problems(edit watcher, [route_is_missing, "routes.conf can't be read: it's a folder"])

  io.remove("conf/pools.conf")
  expect_problems(edit watcher, [route_is_missing, "routes.conf can't be read: it's a folder"])
}

test "a folder that can't be read has no other problem" {
  var watcher = make_watcher(router_kinds(), rules: [])
  expect_problems(edit watcher, ["the folder can't be read: no such file or folder"])
}

// Defaults.

test "a config has its defaults, which count for nothing toward the size limit" {
  watcher = watch_sample(with_defaults, each(default_size_limit, 109))
  expect watcher.settings_of("web") == web_with_defaults
  expect watcher.settings_of("shop") == shop_as_written + ["default tier = free at routes.conf:1"]
  expect watcher.settings_of("free") == ["rate = 10 at tiers.conf:2"]
  expect watcher.settings_of("gold") == ["rate = 500 at tiers.conf:4"]
}

test "each section gets just the defaults that it lacks, at its own header" {
  var watcher = watch_sample(with_defaults)
  Fs.write_file("conf/pools.conf", one_server + "[pool api]\nbalance = least_busy\nserver = b:80\n")
  expect await_for(edit watcher, 1m) == "v2: web api shop free gold"
  expect watcher.settings_of("web") == web_with_defaults
  expect watcher.settings_of("api") == [
    "balance = least_busy at pools.conf:4",
    "server = b:80 at pools.conf:5",
    "default retry_on = 503 at pools.conf:3",
  ]
}

test "a written value stands in for the default, even an equal one, until it's removed" {
  var watcher = watch_sample(with_defaults)
  for index, (line, expected) in [
    ("tier = gold\n", "tier = gold at routes.conf:4"),
    ("tier = free\n", "tier = free at routes.conf:4"),
    ("", "default tier = free at routes.conf:1"),
  ] {
    Fs.write_file("conf/routes.conf", routes_file + line)
    expect await_for(edit watcher, 1m) == "v{index + 2}: web shop free gold"
    expect watcher.settings_of("shop") == shop_as_written + [expected]
  }
}

test "a default isn't added to the values of a key that may repeat" {
  var watcher = watch_sample(with_defaults)
  Fs.write_file("conf/pools.conf", one_server + "retry_on = 502\nretry_on = 504\n")
  expect await_for(edit watcher, 1m) == "v2: web shop free gold"
  expect watcher.settings_of("web") == [
    "server = a:80 at pools.conf:2",
    "retry_on = 502 at pools.conf:3",
    "retry_on = 504 at pools.conf:4",
    "default balance = round_robin at pools.conf:1",
  ]
}

test "a default doesn't cover for an empty value or a misspelled key" {
  var watcher = watch_sample(with_defaults)
  Fs.write_file("conf/pools.conf", one_server + "balance =\n")
  expect_problems(edit watcher, [
    `pools.conf:3: key "balance" can't be "": expected "round_robin" or "least_busy"`,
  ])

  Fs.write_file("conf/pools.conf", one_server + "balanse = least_busy\n")
  expect_problems(edit watcher, [`pools.conf:3: key "balanse" of kind "pool" is unknown`])
  expect watcher.settings_of("web") == web_with_defaults
}

test "a default that names nothing is a broken reference, but only where it's used" {
  var watcher = watch_sample(with_defaults)
  Fs.write_file("conf/tiers.conf", "[tier gold]\nrate = 500\n")
  expect_problems(edit watcher, [`routes.conf:1: tier "free" isn't defined`])

  Fs.write_file("conf/routes.conf", routes_file + "tier = gold\n")
  expect await_for(edit watcher, 1m) == "v2: web shop gold"
}
