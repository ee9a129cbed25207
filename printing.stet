// How a message spells the names and values that it quotes. Each message escapes such a part once,
// as it puts it in, since a server may print a place or a breach by itself.

import ./characters { is_control_or_line_end, is_invisible }

// The text can't add a line to a log, or steer a terminal.
pub spec fn is_one_plain_line(text: Str) -> Bool {
  every char in text.chars { not is_control_or_line_end(char) }
}

pub fn key_of(kind: Str, key: Str) -> Text { "key {quoted(key)} of kind {quoted(kind)}" }

pub fn quoted(word: Str) -> Text { "\"{escaped(word)}\"" }

// Spells out each invisible character but a plain space, so that the text prints as one line and
// hides nothing. A backslash is left alone.
pub fn escaped(text: Str) -> Text {
  claim is_one_plain_line(result)

  // A rejection can have millions of problems, and most are plain ASCII.
  if text.bytes.all(byte => ' ' <= byte <= '~') { return text }

  var printed = ""
  for char in text.chars {
    if char != ' ' and is_invisible(char) {
      printed.add(escape(char))
    } else {
      printed.push_char(char)
    }
  }

  printed
}

fn escape(char: Char) -> Text {
  claim is_one_plain_line(result)

  match char {
    '\n' => `\n`
    '\r' => `\r`
    else => "\\u\{{Int(char).hex(1)}\}"
  }
}
