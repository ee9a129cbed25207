import ./declarations { required_key, router_kinds }

fn messages(text: Str, kinds: [DeclaredKind] = router_kinds()) -> List<Text> {
  find_breaches(syntax.parse("a.conf", text).sections, kinds).map(breach => "{breach}")
}

const route = "[route shop]\nprefix = /\npool = web\n"

test "optional kinds and keys may be there or not, and some keys may repeat" {
  rest = each("", "tier = gold", "[pool web]\nserver = a\nbalance = least_busy\nserver = a")
  expect messages(route + rest) == []
}

test "missing kinds come first, in the order declared" {
  kinds = router_kinds().map(kind => DeclaredKind { ..kind, is_required: true })
  expect messages("[Route shop]", kinds) == [
    `kind "route" is required, but there's no section of it`,
    `kind "pool" is required, but there's no section of it`,
    `kind "tier" is required, but there's no section of it`,
    `a.conf:1: kind "Route" is unknown`,
  ]
}

test "the settings of an unknown kind aren't checked" {
  expect messages(route + "[host a]\nrate =\nrate =") == [`a.conf:4: kind "host" is unknown`]
}

test "each missing key is reported, in the order declared, and the section still counts" {
  expect messages("[route blog]") == [
    `a.conf:1: key "prefix" of kind "route" is missing`,
    `a.conf:1: key "pool" of kind "route" is missing`,
  ]
}

test "a key of another kind is unknown each time, and isn't called repeated" {
  expect messages(route + "rate = 1\nrate =") == [
    `a.conf:4: key "rate" of kind "route" is unknown`,
    `a.conf:5: key "rate" of kind "route" is unknown`,
  ]
}

test "a repeat gives the first line in its own section" {
  expect messages(route + route + "pool = a\npool = b") == [
    `a.conf:7: key "pool" is already set on line 6`,
    `a.conf:8: key "pool" is already set on line 6`,
  ]
}

test "a key with a bad value is present, and a repeated one's value is checked" {
  expected = "expected a whole number from 1 to 10000, written plainly"
  expect messages(route + "[tier gold]\nrate = 0\nrate = fast") == [
    "a.conf:5: key \"rate\" can't be \"0\": {expected}",
    `a.conf:6: key "rate" is already set on line 5`,
    "a.conf:6: key \"rate\" can't be \"fast\": {expected}",
  ]
}

test "a breach prints as one line, even if the declarations have line ends in them" {
  kinds = [
    DeclaredKind { name: "a\nb", is_required: true, keys: [] },
    DeclaredKind {
      name: "c",
      is_required: true,
      keys: [required_key("d\r\n"), required_key("e", :words(["on\n"]))],
    },
  ]

  expect messages("[c x]\ne = on", kinds) == [
    `kind "a\nb" is required, but there's no section of it`,
    `a.conf:1: key "d\r\n" of kind "c" is missing`,
    `a.conf:2: key "e" can't be "on": expected "on\n"`,
  ]
}
