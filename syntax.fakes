// The bad lines of a file, for the tests of the parser and of characters.

pub fn faults(contents: [u8]) -> List<(Int, LineFault)> {
  parse("a.conf", contents).bad_lines.map(bad => (Int(bad.place.line), bad.fault))
}
