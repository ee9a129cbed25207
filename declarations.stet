// The kinds of section that a server understands, and their keys.

import ./printing { is_one_plain_line, key_of, quoted }
import ./references { ReferenceRule }

// If a kind is required, the set has to have at least one section of it.
pub data DeclaredKind { name: Text, is_required: Bool, keys: List<DeclaredKey> }

// If a key is required, every section of its kind has to set it. An optional key may have a
// default, which is its value in each section that doesn't set it.
pub data DeclaredKey {
  name: Text,
  is_required: Bool,
  may_repeat: Bool,
  allowed: Allowed,
  default: Text? = none,
}

// The values that a key takes.
pub type Allowed =
  // Any text that isn't empty.
  | text
  // One of these words. Case matters.
  | words(List<Text>)
  // A whole number between the bounds, both included. It's written as `0`, or as ASCII digits with
  // no leading zero after an optional `-`.
  | number(lower: Int, upper: Int)

Allowed is Shown {
  fn text(self) -> Text {
    claim is_one_plain_line(result)

    match self {
      :text => "any text that isn't empty"
      :words(words) => words.map(word => quoted(word)).join(" or ")
      :number(lower, upper) => "a whole number from {lower} to {upper}, written plainly"
    }
  }
}

pub fn Allowed.accepts(self, value: Str) -> Bool {
  claim result == @allows(value)

  match self {
    :text => not value.is_empty()
    :words(words) => words.any(word => word == value)
    :number(lower, upper) => parse_plain_number(value) is some(number) and lower <= number <= upper
  }
}

pub spec fn Allowed.allows(self, value: Str) -> Bool {
  match self {
    :text => value.size > 0
    :words(words) => any word in words { word == value }
    :number(lower, upper) => plain_number(value.bytes) is some(number) and lower <= number <= upper
  }
}

// The number that's written, however large it is.
spec fn plain_number(written: [u8]) -> Int? {
  if written == ['0'] { return 0 }
  is_negative = written.size > 0 and written[0] == '-'
  digits = if is_negative { written[1..] } else { written }
  if digits.size == 0 or digits[0] == '0' { return none }
  if not every digit in digits { '0' <= digit <= '9' } { return none }
  if is_negative { -value_of_digits(digits, 10) } else { value_of_digits(digits, 10) }
}

// `to_int` alone would also take `+5`, `010` and `-0`.
fn parse_plain_number(value: Str) -> Int? {
  first_digit = try value.trim_prefix("-").get(0)
  if value == "0" or first_digit is '1'..='9' { value.to_int() } else { none }
}

// Why a server's declarations were refused.
pub type BadDeclaration =
  | no_kinds
  | kind_twice(kind: Text)
  | key_twice(kind: Text, key: Text)
  | no_words(kind: Text, key: Text)
  | reversed_bounds(kind: Text, key: Text)
  // A reference rule names this kind.
  | undeclared_kind(kind: Text)
  // A reference rule names this key.
  | undeclared_key(kind: Text, key: Text)
  | required_with_default(kind: Text, key: Text)
  // The default isn't a value that the key takes.
  | bad_default(kind: Text, key: Text)

BadDeclaration is Shown {
  fn text(self) -> Text {
    match self {
      :no_kinds => "no kinds are declared"
      :kind_twice(kind) => "kind {quoted(kind)} is declared twice"
      :key_twice(kind, key) => "{key_of(kind, key)} is declared twice"
      :no_words(kind, key) => "{key_of(kind, key)} has an empty list of words"
      :reversed_bounds(kind, key) => "{key_of(kind, key)} has a lower bound above its upper"
      :undeclared_kind(kind) => "a reference rule names kind {quoted(kind)}, which isn't declared"
      :undeclared_key(kind, key) =>
        "a reference rule names {key_of(kind, key)}, which isn't declared"
      :required_with_default(kind, key) =>
        "{key_of(kind, key)} is required, so it can't have a default"
      :bad_default(kind, key) => "{key_of(kind, key)} has a default that isn't a value it takes"
    }
  }
}

// Fails with the first mistake, taking the kinds in order and then the rules.
pub fn check_declarations(kinds: [DeclaredKind], rules: [ReferenceRule]) fails BadDeclaration {
  claim succeeds == are_sound(kinds, rules)
  claim if fails mistake { is_mistake(mistake, kinds, rules) }

  if kinds.is_empty() { fail :no_kinds }
  for at, kind in kinds {
    if kinds[..at].any(earlier => earlier.name == kind.name) { fail :kind_twice(kind.name) }
    check_keys(kind)
  }

  for ReferenceRule { from_kind, key, to_kind } in rules {
    from = kinds.first_where(kind => kind.name == from_kind) else fail :undeclared_kind(from_kind)
    if not from.keys.any(declared => declared.name == key) { fail :undeclared_key(from_kind, key) }
    if not kinds.any(kind => kind.name == to_kind) { fail :undeclared_kind(to_kind) }
  }
}

fn check_keys(kind: DeclaredKind) fails BadDeclaration {
  claim succeeds == kind.is_sound()
  claim if fails mistake { is_mistake_in(mistake, kind) }

  for at, key in kind.keys {
    if kind.keys[..at].any(earlier => earlier.name == key.name) {
      fail :key_twice(kind.name, key.name)
    }

    match key.allowed {
      :text => {}
      :words(words) => if words.is_empty() { fail :no_words(kind.name, key.name) }
      :number(lower, upper) => if lower > upper { fail :reversed_bounds(kind.name, key.name) }
    }

    if key.default is some(value) {
      if key.is_required { fail :required_with_default(kind.name, key.name) }
      if not key.allowed.accepts(value) { fail :bad_default(kind.name, key.name) }
    }
  }
}

pub spec fn are_sound(kinds: [DeclaredKind], rules: [ReferenceRule]) -> Bool {
  kinds.size > 0
    and are_unambiguous(kinds)
    and every kind in kinds { kind.is_sound() }
    and every rule in rules {
      declares_key(kinds, rule.from_kind, rule.key) and declares(kinds, rule.to_kind)
    }
}

pub spec fn are_unambiguous(kinds: [DeclaredKind]) -> Bool {
  kinds.all_distinct(kind => kind.name)
    and every kind in kinds { kind.keys.all_distinct(key => key.name) }
}

spec fn DeclaredKind.is_sound(self) -> Bool {
  @keys.all_distinct(key => key.name)
    and every key in @keys {
      match key.allowed {
        :text => true
        :words(words) => words.size > 0
        :number(lower, upper) => lower <= upper
      }
    }
    and @has_sound_defaults()
}

pub spec fn DeclaredKind.has_sound_defaults(self) -> Bool {
  every key in @keys {
    if key.default is some(value) { not key.is_required and key.allowed.allows(value) }
  }
}

pub spec fn declares(kinds: [DeclaredKind], name: Str) -> Bool {
  any kind in kinds { kind.name == name }
}

spec fn declares_key(kinds: [DeclaredKind], kind_name: Str, key_name: Str) -> Bool {
  any kind in kinds { kind.name == kind_name and kind.declares(key_name) }
}

pub spec fn DeclaredKind.declares(self, name: Str) -> Bool {
  any key in @keys { key.name == name }
}

// What the refusal says is true of the kind or key that it names.
pub spec fn is_mistake(
  mistake: BadDeclaration,
  kinds: [DeclaredKind],
  rules: [ReferenceRule],
) -> Bool {
  match mistake {
    :no_kinds => kinds.size == 0
    :kind_twice(name) => any at, kind in kinds { kind.name == name and declares(kinds[..at], name) }
    :key_twice(_, _)
      | :no_words(_, _)
      | :reversed_bounds(_, _)
      | :required_with_default(_, _)
      | :bad_default(_, _) => any kind in kinds { is_mistake_in(mistake, kind) }
    :undeclared_kind(name) => not declares(kinds, name)
      and any rule in rules { rule.from_kind == name or rule.to_kind == name }
    :undeclared_key(kind, key) => not declares_key(kinds, kind, key)
      and any rule in rules { rule.from_kind == kind and rule.key == key }
  }
}

spec fn is_mistake_in(mistake: BadDeclaration, kind: DeclaredKind) -> Bool {
  any at, key in kind.keys {
    (mistake == :key_twice(kind.name, key.name)
        and any earlier in kind.keys[..at] { earlier.name == key.name })
      or (mistake == :no_words(kind.name, key.name) and key.allowed is :words([]))
      or (mistake == :reversed_bounds(kind.name, key.name)
        and key.allowed is :number(lower, upper)
        and lower > upper)
      or (mistake == :required_with_default(kind.name, key.name)
        and key.is_required
        and key.default is not none)
      or (mistake == :bad_default(kind.name, key.name)
        and key.default is some(value)
        and not key.allowed.allows(value))
  }
}
