import json
import ./support/samples { DrawnRecord }

fn record_at(branch: Str, changes: ChangeCount) -> Record {
  Record { branch, changes, platforms: Map() }
}

test "builds are ordered by branch, then by source changes, and only then by name" {
  var collector = Collector.new()
  collector.add("a", record_at("stable", 1))
  collector.add("d", record_at("main", 10))
  collector.add("b", record_at("main", 10))
  collector.add("c", record_at("main", 9))
  expect collector.finish().builds.map(build => build.name) == ["c", "b", "d", "a"]
}

test "a restored build takes the place of its old record" {
  var collector = Collector.new()
  collector.add_gone("a", record_at("main", 1))
  collector.add_gone("b", record_at("main", 2))
  collector.add("a", record_at("main", 1))
  expect collector.finish().gone.map(build => build.name) == ["b"]
}

test "a test has the same id in every build, and a skipped one has no result" {
  var collector = Collector.new()
  for name, tests in Map.of_pairs([
    ("a", `"x":"pass","y":"skip"`),
    ("b", `"y":"pass","x":"fail"`),
  ]) {
    collector.add(
      name,
      record.parse(`{"branch":"m","changes":1,"platforms":{"p":{` + tests + "}}}"),
    )
  }

  history = collector.finish()
  expect history.test_names == ["x", "y"]
  expect history.builds[0].runs == [Run { platform: "p", passed: [0], failed: [], skipped: [1] }]
  expect history.builds[1].runs == [Run { platform: "p", passed: [1], failed: [0], skipped: [] }]
}

// The characters on both sides of the digits, and numbers that no integer type holds.
table Piece | spelling: Str {
  dash      | "-"
  slash     | "/"
  colon     | ":"
  letter    | "n"
  accented  | "é"
  zero      | "0"
  one       | "1"
  nine      | "9"
  huge      | "9999999999999999999999999999999999999999"
}

type Pieces = List<Piece> where it.size <= 8

// A plain model, which pads each number with zeros to a width that any drawn one fits.
fn padded(name: Str) -> Text {
  var text = "", digits = ""
  for char in "{name} ".chars {
    if char.is_digit() {
      digits.push_char(char)
    } else {
      if not digits.is_empty() { text.add(digits.pad_start(700, '0')) }
      digits.clear()
      text.push_char(char)
    }
  }

  text
}

test "builds of the same source go by the numbers in their names, and then by their text" (
  start: Pieces,
  endings: [Pieces; 4],
) {
  names = endings.map(ending => (start + ending).map(piece => piece.spelling).join(""))
  var collector = Collector.new()
  for name in names { collector.add(name, record_at("main", 1)) }
  expect collector.finish().builds.map(build => build.name)
    == names.map(name => (padded(name), name)).sorted().map(pair => pair.1)
}

test "names whose numbers have the same values go by their text" {
  var collector = Collector.new()
  for name in ["n10", "n9", "n09b", "n9a", "n09"] { collector.add(name, record_at("main", 1)) }
  expect collector.finish().builds.map(build => build.name) == ["n09", "n9", "n9a", "n09b", "n10"]
}

test "a build's record reads back as the same build" (built: Record, other: Record) {
  var collector = Collector.new()
  collector.add_gone("other", other)
  collector.add("a", built)
  history = (copy collector).finish()
  copied = record.parse(json.encode(history.record_of(history.builds[0])))
  expect copied == built

  // Otherwise it would count twice.
  collector.add_gone("a", copied)
  expect collector.finish().gone.map(build => build.name) == ["other"]
}

// A build that's gone: which of the records it had, in what order, and under which of two names.
data Copied { pick: u8, is_reversed: [Bool; 2], is_renamed: Bool }

// Records are compared here by `==`, which ignores the order of a Map.
test "under each name, a record counts once however it's ordered, and every other one counts" (
  drawn: [DrawnRecord; 3],
  gone: List<Copied>,
) {
  var collector = Collector.new()
  var expected: List<(Text, Record)> = [("a", drawn[0].record())]
  collector.add("a", drawn[0].record())
  for Copied { pick, is_reversed, is_renamed } in gone {
    name = if is_renamed { "b" } else { "a" }
    built = DrawnRecord { ..drawn[pick % 3], is_reversed }.record()
    collector.add_gone(name, built)
    expected.push_unique((name, built))
  }

  history = collector.finish()
  expect (history.builds + history.gone).map(build => (build.name, history.record_of(build)))
    == expected
}
