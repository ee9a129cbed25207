// The characters that someone who reads a file or a log can't see.

import unicode

// Unicode classes this as a symbol, but it looks just like a space.
const braille_blank = '\u{2800}'

// A plain space doesn't count, since it is what it looks like.
pub fn is_invisible(char: Char) -> Bool {
  not unicode.is_printable(char) or unicode.is_default_ignorable(char) or char == braille_blank
}
