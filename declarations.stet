// The kinds of section that a server understands, and their keys.

import ./validation { ReferenceRule }

// If a kind is required, the set has to have at least one section of it.
pub data DeclaredKind { name: Text, is_required: Bool, keys: List<DeclaredKey> }

// If a key is required, every section of its kind has to set it.
pub data DeclaredKey { name: Text, is_required: Bool, may_repeat: Bool, allowed: Allowed }

// The values that a key takes.
pub type Allowed =
  // Any text that isn't empty.
  | text
  // One of these words. Case matters.
  | words(List<Text>)
  // A whole number between the bounds, both included. It's written as `0`, or as ASCII digits with
  // no leading zero after an optional `-`.
  | number(lower: Int, upper: Int)

Allowed is Shown {
  fn text(self) -> Text {
    match self {
      :text => "any text that isn't empty"
      :words(words) => words.map(word => quoted(word)).join(" or ")
      :number(lower, upper) => "a whole number from {lower} to {upper}, written plainly"
    }
  }
}

pub fn Allowed.accepts(self, value: Str) -> Bool {
  match self {
    :text => not value.is_empty()
    :words(words) => words.any(word => word == value)
    :number(lower, upper) => parse_plain_number(value) is some(number) and lower <= number <= upper
  }
}

// `to_int` alone would also take `+5`, `010` and `-0`.
fn parse_plain_number(value: Str) -> Int? {
  first_digit = try value.trim_prefix("-").get(0)
  if value == "0" or first_digit is '1'..='9' { value.to_int() } else { none }
}

// Why a server's declarations were refused.
pub type BadDeclaration =
  | no_kinds
  | kind_twice(kind: Text)
  | key_twice(kind: Text, key: Text)
  | no_words(kind: Text, key: Text)
  | reversed_bounds(kind: Text, key: Text)
  // A reference rule names this kind.
  | undeclared_kind(kind: Text)
  // A reference rule names this key.
  | undeclared_key(kind: Text, key: Text)

BadDeclaration is Shown {
  fn text(self) -> Text {
    match self {
      :no_kinds => "no kinds are declared"
      :kind_twice(kind) => "kind {quoted(kind)} is declared twice"
      :key_twice(kind, key) => "{key_of(kind, key)} is declared twice"
      :no_words(kind, key) => "{key_of(kind, key)} has an empty list of words"
      :reversed_bounds(kind, key) => "{key_of(kind, key)} has a lower bound above its upper"
      :undeclared_kind(kind) => "a reference rule names kind {quoted(kind)}, which isn't declared"
      :undeclared_key(kind, key) =>
        "a reference rule names {key_of(kind, key)}, which isn't declared"
    }
  }
}

// Fails with the first mistake, taking the kinds in order and then the rules.
pub fn check_declarations(kinds: [DeclaredKind], rules: [ReferenceRule]) fails BadDeclaration {
  if kinds.is_empty() { fail :no_kinds }
  for at, kind in kinds {
    if kinds[..at].any(earlier => earlier.name == kind.name) { fail :kind_twice(kind.name) }
    check_keys(kind)
  }

  for ReferenceRule { from_kind, key, to_kind } in rules {
    from = kinds.first_where(kind => kind.name == from_kind) else fail :undeclared_kind(from_kind)
    if not from.keys.any(declared => declared.name == key) { fail :undeclared_key(from_kind, key) }
    if not kinds.any(kind => kind.name == to_kind) { fail :undeclared_kind(to_kind) }
  }
}

fn check_keys(kind: DeclaredKind) fails BadDeclaration {
  for at, key in kind.keys {
    if kind.keys[..at].any(earlier => earlier.name == key.name) {
      fail :key_twice(kind.name, key.name)
    }

    match key.allowed {
      :text => {}
      :words(words) => if words.is_empty() { fail :no_words(kind.name, key.name) }
      :number(lower, upper) => if lower > upper { fail :reversed_bounds(kind.name, key.name) }
    }
  }
}

pub fn key_of(kind: Str, key: Str) -> Text { "key {quoted(key)} of kind {quoted(kind)}" }

// What a server declares may have a line end in it, and a message has to stay on one line.
pub fn quoted(word: Str) -> Text { "\"{word.replace("\n", `\n`).replace("\r", `\r`)}\"" }
