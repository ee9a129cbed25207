// A plain model of which characters show, worked out from NOTES.md.

import unicode

pub fn all_characters() -> List<Char> {
  var characters = List<Char>()
  for code in 0..=0x10ffff {
    if Char.of(u32(code)) is some(char) { characters.push(char) }
  }

  characters
}

// This includes a plain space.
pub fn is_blank(char: Char) -> Bool {
  unicode.category(char).label is "Cc" | "Cf" | "Zs" | "Zl" | "Zp"
    or unicode.is_default_ignorable(char)
    or char == '\u{2800}'
}

// There's no telling how a private or unassigned character is drawn, so it counts as not showing.
pub fn shows(char: Char) -> Bool {
  not is_blank(char) and unicode.category(char).label is not "Co" | "Cn"
}
