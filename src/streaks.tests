pub fn line_for(streak: Streak, platform: Str, test_name: Str) -> Line {
  Line { place: "", streak, platform: Pattern(platform), test_name: Pattern(test_name) }
}

test "a pattern matches the whole name, and a star matches any run" {
  expect Pattern("net/*").matches(each("net/", "net/dns lookup", "net/a/b", "net/\n"))
  expect not Pattern("net/*").matches(each("net", "a/net/b", "Net/a"))
  expect not Pattern("i").matches(each("io", "fi", ""))
  expect not Pattern("ab*ba").matches("aba")
}

test "nothing but a star is special" {
  name = each("a?", "[a]", `a\`, `\a`, `\?`, "é?", "a.", "\{a,b}")
  expect Pattern(name).matches(name) and not Pattern(name).matches(each("a", "ab", "?", "éé"))
  expect Pattern(`\*`).matches(`\a`) and not Pattern(`\*`).matches("*")
}

table Symbol | spelling: Str {
  star       | "*"
  letter     | "a"
  accented   | "é"
  question   | "?"
  backslash  | `\`
}

type Word = List<Symbol> where it.size <= 6

fn spelled(word: [Symbol]) -> Text { word.map(symbol => symbol.spelling).join("") }

fn plainly_matches(pattern: [Symbol], name: [Symbol]) -> Bool {
  first = pattern.first() else return name.is_empty()
  if first is not :star {
    return name.first() == first and plainly_matches(pattern[1..], name[1..])
  }

  plainly_matches(pattern[1..], name) or (name.size > 0 and plainly_matches(pattern, name[1..]))
}

test "a pattern matches what a plain model says" (pattern: Word, other: Word, filler: Word) {
  // A drawn name seldom matches, so one is also made from the pattern.
  filled = pattern.flat_map(symbol => if symbol is :star { copy filler } else { [symbol] })
  for name in [copy other, copy filled, filled + other] {
    expect Pattern(spelled(pattern)).matches(spelled(name)) == plainly_matches(pattern, name)
  }
}

test "the last line that matches both the platform and the test wins" {
  lines = [line_for(9, "*", "net/dns"), line_for(6, "*", "net/*"), line_for(1, "linux", "net/dns")]
  streaks = Streaks { usual: 3, lines: copy lines[..] }
  expect streaks.for_test("linux", "net/dns") == 1
  expect streaks.for_test("windows", "net/dns") == 6
  expect streaks.for_test("linux", "net/http") == 6
  expect streaks.for_test("linux", "io") == 3
}
