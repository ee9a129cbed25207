// The characters that someone who reads a file or a log can't see.

import unicode

// Unicode classes this as a symbol, but it looks just like a space.
const braille_blank = '\u{2800}'

// Whether the character leaves no mark. That's true of a plain space too.
pub fn is_invisible(char: Char) -> Bool {
  claim if is_control_or_line_end(char) { result }

  char == ' '
    or char == braille_blank
    or not unicode.is_printable(char)
    or unicode.is_default_ignorable(char)
}

pub spec fn is_control_or_line_end(char: Char) -> Bool {
  char is '\u{0}'..='\u{1f}' | '\u{7f}'..='\u{9f}' | '\u{2028}' | '\u{2029}'
}
