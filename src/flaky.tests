fn line_at(number: Int, streak: Streak, platform: Str, test_name: Str) -> Line {
  place = "f: line {number}"
  Line { place, streak, platform: Pattern(platform), test_name: Pattern(test_name) }
}

test "blank lines, comments and white space at both ends are ignored" {
  text = "\u{feff}# lasting, platform, test\r\n6 * net/*\r\n \t\n  # 1 * *\n  3\tlinux \t io\u{a0} "
  expect parse(text, "f") == [line_at(2, 6, "*", "net/*"), line_at(5, 3, "linux", "io")]
  expect parse(each("", "\n", "#"), "f") == []
}

test "the test is the rest of the line" {
  name = each("dns  lookup", "a\tb", "io # flaky", "#1", "é")
  expect parse("07 linux {name}\n", "f") == [line_at(1, 7, "linux", name)]
}

test "a line needs all three fields" {
  line = each("6", "6 io", "6 io \t", "* io", "6,*,io", "6\u{a0}*\u{a0}io", "\u{0}\u{0}")
  expect parse("1 * *\n\n{line}\nworse", "f") fails BadLine {
    place: "f: line 3",
    problem: :incomplete,
  }
}

test "the number is a whole one that --lasting could have" {
  number = each("0", "00", "-1", "+1", "1.5", "1e3", "6x", "six", "*", "9223372036854775808")
  expect parse("{number} * io", "f") fails BadLine { place: "f: line 1", problem: :bad_number }
  expect parse("9223372036854775807 * io", "f") == [line_at(1, Int.max_value(), "*", "io")]
}

test "only a comment may be in another encoding" {
  latin: List<u8> = [0xe9]
  expect parse(concat(["# caf", latin]), "f") == []
  expect parse(concat(["\n6 * caf", latin]), "f") fails BadLine {
    place: "f: line 2",
    problem: :not_utf8,
  }
}

test "any bytes are either understood or refused" (contents: List<u8>, text: Text) {
  for given in [copy contents, concat([text]), concat(["1 {text}"]), concat(["1 * ", contents])] {
    _ = parse(given, "f") catch BadLine(bad) {
      expect bad.place.starts_with("f: line ")
      continue
    }
  }
}
