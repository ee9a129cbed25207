import ./declarations { kinds_with_defaults }
import ./syntax { Place }

fn filled_in(text: Str, kinds: [DeclaredKind] = kinds_with_defaults()) -> List<Section> {
  var sections = syntax.parse("a.conf", text).sections
  add_defaults(edit sections, kinds)
  sections
}

fn values(text: Str) -> List<Text> {
  filled_in(text).map(section => section.settings.map(setting => copy setting.value).join(", "))
}

test "a default follows the written settings, is marked, and has the header's place" {
  at = [2, 3].map(line => Place { file: "a.conf", line })
  expect filled_in("\n[route shop]\npool = web")[0].settings == [
    Setting { key: "pool", value: "web", place: at[1], is_default: false },
    Setting { key: "tier", value: "free", place: at[0], is_default: true },
  ]
}

test "each section gets its own kind's defaults, in the order declared" {
  expect values("[pool a]\n[tier b]\n[host c]\n[route d]\n[pool e]\nbalance = least_busy")
    == ["round_robin, 503", "", "", "free", "least_busy, 503"]
}

test "a key that's set gets no default, even if it may repeat or its value is bad" {
  value = each("502", "503", "soon", "")
  expect values("[pool web]\nretry_on = {value}") == ["{value}, round_robin"]
}

test "a default is exactly as given, even if no file could hold it" {
  var kinds = kinds_with_defaults()
  value = each(" free ", "a\nb", "\t")
  kinds[0].keys[2].default = value
  expect filled_in("[route shop]", kinds)[0].settings.map(setting => copy setting.value) == [value]
}
