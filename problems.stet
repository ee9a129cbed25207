// What can be wrong with a set of files, how each problem prints, and where it goes in a list.

import ./breaches { Breach }
import ./duplicates { Duplicate }
import ./printing { escaped, is_one_plain_line, quoted }
import ./references { Reference }
import ./snapshot { TooLarge, Unreadable }
import ./syntax { BadLine }

// A reason why a set of files was rejected.
pub type Problem =
  | broken_reference(Reference)
  | duplicate(Duplicate)
  | bad_line(BadLine)
  | unreadable(Unreadable)
  | no_files
  | too_large(TooLarge)
  | breach(Breach)

Problem is Shown {
  fn text(self) -> Text {
    // Whatever a name or a value holds, it can't add a line to the log or steer a terminal.
    claim is_one_plain_line(result)

    match self {
      :broken_reference(Reference { place, kind, name }) =>
        "{place}: {escaped(kind)} {quoted(name)} isn't defined"
      :duplicate(Duplicate { place, kind, name, first }) =>
        "{place}: {escaped(kind)} {quoted(name)} is already defined at {first}"
      :bad_line(bad) => "{bad.place}: {bad.fault}"
      :unreadable(Unreadable { file: some(file), reason: :changed }) =>
        "{escaped(file)} can't be read: it seems to change during every read"
      :unreadable(failure) =>
        "{escaped(failure.file else "the folder")} can't be read: {failure.reason}"
      :no_files => "the folder has no .conf files"
      :too_large(TooLarge { total, limit, largest }) =>
        "the files add up to {total.text().with_commas()} bytes, "
          + "over the limit of {limit.with_commas()}, and the largest is {escaped(largest)}"
      :breach(breach) => "{breach}"
    }
  }
}

// The file and line to sort by. A problem with the whole set goes before every file.
pub fn Problem.position(self) -> (Str, Int) {
  match self {
    :broken_reference(Reference { place, .. })
      | :duplicate(Duplicate { place, .. })
      | :bad_line(BadLine { place, .. }) => (place.file, place.line)
    :unreadable(failure) => (failure.file else "", 0)
    :no_files | :too_large(_) => ("", 0)
    :breach(breach) => breach.position()
  }
}
