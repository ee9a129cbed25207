// The characters that someone who reads a file or a log can't see.

import unicode

// Unicode classes this as a symbol, but it looks just like a space.
const braille_blank = '\u{2800}'

// Whether the character leaves no mark. That's true of a plain space too.
pub fn is_invisible(char: Char) -> Bool {
  claim if is_control_or_line_end(char) { result }

  char == ' '
    or char == braille_blank
    or not unicode.is_printable(char)
    or unicode.is_default_ignorable(char)
}

// Spells out each invisible character but a plain space, so that the text prints as one line and
// hides nothing. A backslash is left alone, so escaping twice changes nothing more.
pub fn escaped(text: Str) -> Text {
  claim every char in result.chars { not is_control_or_line_end(char) }

  // A rejection can have millions of problems, and most are plain ASCII.
  if text.bytes.all(byte => ' ' <= byte <= '~') { return text }

  var printed = ""
  for char in text.chars {
    if char != ' ' and is_invisible(char) {
      printed.add(escape(char))
    } else {
      printed.push_char(char)
    }
  }

  printed
}

fn escape(char: Char) -> Text {
  claim every written in result.chars { not is_control_or_line_end(written) }

  match char {
    '\n' => `\n`
    '\r' => `\r`
    else => "\\u\{{Int(char).hex(1)}\}"
  }
}

pub spec fn is_control_or_line_end(char: Char) -> Bool {
  char is '\u{0}'..='\u{1f}' | '\u{7f}'..='\u{9f}' | '\u{2028}' | '\u{2029}'
}
