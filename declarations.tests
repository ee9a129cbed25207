fn verdict(kinds: [DeclaredKind], rules: [ReferenceRule] = router_rules) -> Text {
  check_declarations(kinds, rules) catch e { return "{e}" }
  "accepted"
}

fn verdict_with_rule(from_kind: Str, key: Str, to_kind: Str) -> Text {
  verdict(router_kinds(), router_rules + [reference_rule(from_kind, key, to_kind)])
}

test "there has to be a kind, though it needs no keys" {
  expect verdict([], []) == "no kinds are declared"
  expect verdict([DeclaredKind { name: "flag", is_required: true, keys: [] }], []) == "accepted"
}

test "a kind can't be declared twice" {
  again = DeclaredKind { name: "pool", is_required: false, keys: [] }
  expect verdict(router_kinds() + [again]) == `kind "pool" is declared twice`
}

test "a key can't be declared twice in one kind, but two kinds may share it" {
  var kinds = router_kinds()
  kinds[2].keys.push(optional_key("prefix"))
  expect verdict(kinds) == "accepted"
  kinds[0].keys.push(optional_key("prefix"))
  expect verdict(kinds) == `key "prefix" of kind "route" is declared twice`
}

test "a list of words can't be empty" {
  expect verdict(router_kinds(balance: :words([])))
    == `key "balance" of kind "pool" has an empty list of words`
}

test "bounds may be equal, but not reversed" {
  expect verdict(router_kinds(rate: :number(5, 5))) == "accepted"
  expect verdict(router_kinds(rate: :number(5, 4)))
    == `key "rate" of kind "tier" has a lower bound above its upper`
}

test "a reference rule can name only what's declared" {
  expect verdict_with_rule("pool", "server", "tier") == "accepted"
  expect verdict_with_rule("pool", "fallback", "pool")
    == `a reference rule names key "fallback" of kind "pool", which isn't declared`
  expect verdict_with_rule("pool", "tier", "tier")
    == `a reference rule names key "tier" of kind "pool", which isn't declared`
  for (from_kind, to_kind) in [("host", "pool"), ("route", "host")] {
    expect verdict_with_rule(from_kind, "pool", to_kind)
      == `a reference rule names kind "host", which isn't declared`
  }
}

fn verdict_with_default(name: Str, value: Str) -> Text {
  var kinds = kinds_with_defaults()
  for edit kind in kinds {
    for edit key in kind.keys {
      if key.name == name { key.default = value }
    }
  }

  verdict(kinds)
}

test "a required key can't have a default" {
  expect verdict_with_default("prefix", each("/", ""))
    == `key "prefix" of kind "route" is required, so it can't have a default`
}

test "a default has to be a value that its key takes" {
  expect verdict_with_default("retry_on", "599") == "accepted"
  (kind, key, value) = each(
    ("pool", "balance", "Round_robin"),
    ("pool", "retry_on", "600"),
    ("pool", "retry_on", "0503"),
    ("route", "tier", ""),
  )

  expect verdict_with_default(key, value)
    == "key \"{key}\" of kind \"{kind}\" has a default that isn't a value it takes"
}

const any_number = Allowed.number(Int.min_value(), Int.max_value())

test "text is anything but nothing" {
  expect Allowed.text.accepts(each("x", "0", "two words", "\u{a0}"))
  expect not Allowed.text.accepts("")
}

test "a word has to match exactly" {
  allowed = Allowed.words(["on", "off"])
  expect allowed.accepts("on") and allowed.accepts("off")
  expect not allowed.accepts(each("On", "o", "onn", "on off", ""))
}

test "a number may be either bound, but not beyond them" (lower: i32, upper: i32) {
  allowed = Allowed.number(lower, upper)
  for bound in [Int(lower), Int(upper)] { expect allowed.accepts("{bound}") == (lower <= upper) }
  for beyond in [Int(lower) - 1, Int(upper) + 1] { expect not allowed.accepts("{beyond}") }
}

test "the widest bounds take every 64-bit number, and no other" {
  for value in ["-9223372036854775808", "9223372036854775807"] { expect any_number.accepts(value) }
  for value in ["-9223372036854775809", "9223372036854775808", "1".repeat(1000)[..]] {
    expect not any_number.accepts(value)
  }
}

test "of all short texts, the numbers are just those that print back the same" {
  pieces = ["", "-", "+", "0", "1", "9", " ", "_", ".", "e", "/", ":", "٣"]
  for a in pieces {
    for b in pieces {
      for c in pieces {
        for d in pieces {
          value = "{a}{b}{c}{d}"
          expect any_number.accepts(value) == (value.to_int() is some(n) and "{n}" == value)
        }
      }
    }
  }
}
