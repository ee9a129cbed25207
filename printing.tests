import ./declarations { BadDeclaration, reference_rule }
import ./duplicates { Duplicate }
import ./problems { Problem }
import ./references { Reference }
import ./snapshot { TooLarge, Unreadable }
import ./syntax { BadLine, Place }
import ./tests/character_model { all_characters, shows }
import ./validation { check_files, messages }

// Each kind of problem that quotes anything, with `word` wherever it can go.
fn problems_about(word: Str) -> List<Problem> {
  place = Place { file: word, line: 1 }
  [
    :broken_reference(Reference { place, kind: word, name: word }),
    :duplicate(Duplicate { place, kind: word, name: word, first: place }),
    :bad_line(BadLine { place, fault: :bad_header }),
    :unreadable(Unreadable { file: word, reason: :denied }),
    :unreadable(Unreadable { file: word, reason: :changed }),
    :too_large(TooLarge { total: 2, limit: 1, largest: word }),
    :breach(:missing_kind(word)),
    :breach(:unknown_kind(place, word)),
    :breach(:missing_key(place, word, word)),
    :breach(:unknown_key(place, word, word)),
    :breach(:repeated_key(place, word, 1)),
    :breach(:bad_value(place, word, word, :words([word]))),
  ]
}

// A server may print a breach or a place by itself, and prints a refused declaration too.
fn messages_about(word: Str) -> List<Text> {
  problems = problems_about(word)
  problems.map(problem => "{problem}")
    + problems.filter_map(problem => if problem is :breach(breach) { "{breach}" } else { none })
    + ["{Place { file: word, line: 1 }}", "{BadDeclaration.key_twice(word, word)}"]
}

test "a line end in a file's name prints as an escape, but the name is kept as it is" {
  files: List<(Str, [u8])> = [("pools.conf", "[pool web]\n"), ("x\ny.conf", "[pool web]\n")]
  expect messages(files) == [`x\ny.conf:1: pool "web" is already defined at pools.conf:1`]
  expect check_files(files).problems is [:duplicate(again)] and again.place.file == "x\ny.conf"
}

test "a CR in the kind that a rule refers to prints as an escape" {
  rule = reference_rule("route", "pool", "po\rol")
  expect messages([("a.conf", "[route r]\npool = x\n")], [rule])
    == [`a.conf:2: po\rol "x" isn't defined`]
}

test "an invisible character prints as its code, and a space or an accent as it is" {
  (name, printed) = each(("web\u{200b}", `web\u{200b}`), ("café au lait", "café au lait"))
  expect messages([("a.conf", "[pool web]\n[route r]\npool = {name}\n")])
    == ["a.conf:3: pool \"{printed}\" isn't defined"]
}

test "wherever a character is quoted, it prints as itself just if it shows or is a space" {
  for chars in all_characters().chunks(64) {
    word = chars.map(char => "{char}").join("")
    printed = chars.map(char => match char {
      '\n' => `\n`
      '\r' => `\r`
      _ if char == ' ' or shows(char) => "{char}"
      else => "\\u\{{Int(char).to_radix(16, 1)}\}"
    })

    expect messages_about(word)
      == messages_about("@").map(message => message.replace("@", printed.join("")))
  }
}

test "any problem prints as nothing but spaces and characters that show" (problem: Problem) {
  expect "{problem}".chars.all(char => char == ' ' or shows(char))
}
