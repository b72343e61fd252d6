test "a record is read, and fields that it doesn't define are ignored" {
  record = parse(
    `{"branch":"main","changes":7,"commit":"f00","platforms":{"arm":{},"x86":{"a":"pass","b":"fail","c":"skip"}}}`
  )
  expect record.branch == "main" and record.changes == 7
  expect record.platforms.keys() == ["arm", "x86"]
  expect record.platforms.get("x86")?.values() == [Outcome.passed, :failed, :skipped]
}

test "a record that's cut short, incomplete or ambiguous is refused" {
  contents = each(
    "",
    `{"branch":"main","changes":7,"platforms":{"x86":{"a":"pa`,
    `{"branch":"main","platforms":{}}`,
    `{"branch":"main","changes":7}`,
    `{"branch":"main","changes":-1,"platforms":{}}`,
    `{"branch":"main","changes":7,"platforms":{"x86":{"a":"ok"}}}`,
    `{"branch":"main","changes":7,"platforms":{"x86":{"a":"fail","a":"pass"}}}`,
  )
  expect parse(contents) fails json.Error { .. }
}

test "a record that's whole, or has a mistake that nothing after it could mend, isn't cut off" {
  contents = each(
    `{"branch":"main","changes":7,"platforms":{}}`,
    `{"branch":"main"}`,
    `{"branch":"main"}{`,
    `{"branch":"main"} t`,
    `{"branch":"main",}`,
    `{"branch" t`,
    `{"branch":trx`,
    `{"branch":"\q`,
    `{"changes":01`,
    `{"changes":1.e`,
    "\{\"branch\":\"ma\nin",
    "\{\"branch\":\"ma\u{0}",
    "\{\"branch\":\u{0}\u{0}",
    "7",
    "<html>",
  )
  expect not is_cut_off(contents)
}

test "part of a character is only a cut at the end of an open string" {
  expect is_cut_off(concat([`{"a":"`, [0xe2, 0x82]]))
  expect not is_cut_off(concat([each(`{"a":`, `{"a":"\`, "\{}"), [0xe2, 0x82]]))
  expect not is_cut_off(concat([`{"a":"`, [0xff], each("", "b")]))
}

test "a record is still cut off if a newline follows the cut" {
  expect is_cut_off(each("", `{"branch":"ma`, `{"is_green":tr`, `{"changes":1`) + "\n")
}
