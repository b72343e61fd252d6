test "a record is read, and fields that it doesn't define are ignored" {
  record = parse(
    `{"branch":"main","changes":7,"commit":"f00","platforms":{"arm":{},"x86":{"a":"pass","b":"fail","c":"skip"}}}`
  )
  expect record.branch == "main" and record.changes == 7
  expect record.platforms.keys() == ["arm", "x86"]
  expect record.platforms.get("x86")?.values() == [Outcome.passed, :failed, :skipped]
}

test "a record that's cut short, incomplete or ambiguous is refused" {
  contents = each(
    "",
    `{"branch":"main","changes":7,"platforms":{"x86":{"a":"pa`,
    `{"branch":"main","platforms":{}}`,
    `{"branch":"main","changes":7}`,
    `{"branch":"main","changes":-1,"platforms":{}}`,
    `{"branch":"main","changes":7,"platforms":{"x86":{"a":"ok"}}}`,
    `{"branch":"main","changes":7,"platforms":{"x86":{"a":"fail","a":"pass"}}}`,
  )
  expect parse(contents) fails json.Error { .. }
}
