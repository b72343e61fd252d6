// The record that each build folder holds, in which the build describes itself.
import io
import json { Json }

pub const file_name = "build.json"

// A running total of the source changes on a branch.
pub type ChangeCount = Int where it >= 0, "can't be negative"

pub type Outcome = passed | failed | skipped

// Two records are the same if they're `==`, which ignores the order of a Map. `says` asks that of a
// file, and `Build.has_record_of` asks it of the compact form that a history holds.
pub data Record {
  branch: Text,
  changes: ChangeCount,
  platforms: Map<Text, Map<Text, Outcome>>,  // each platform's tests, by name
}

pub Outcome is Json {
  passed as "pass"
  failed as "fail"
  skipped as "skip"
}

pub Record is Json { is_saved = true }

pub fn parse(contents: [u8]) -> Record { json.decode<Record>(contents) }

pub data BadRecord { path: Text, problem: Text, is_cut_off: Bool }

// Returns none if there's no such file.
pub fn read(folder: io.Folder, path: Str) -> Record? {
  contents = folder.read(path) catch io.Error { reason: :missing, .. } { return none }
  parse(contents) catch e {
    fail BadRecord { path: folder.name_of(path), problem: "{e}", is_cut_off: is_cut_off(contents) }
  }
}

// Whether these contents are that record, however they're ordered or laid out. Damaged ones aren't.
pub fn says(contents: [u8], expected: Record) -> Bool {
  found = parse(contents) catch _ { return false }
  found == expected
}

const byte_order_mark = "\u{feff}"

// The parser takes part of a number or a keyword for a mistake, and overlooks a control character
// that's last in a string. So it's asked about the text with each of these added.
const endings: List<Text> = [" ", "0", "rue", "ue", "e", "alse", "lse", "se", "ull", "ll", "l"]

// Whether this is empty or ends before its JSON does, as a full disk leaves a file.
pub fn is_cut_off(contents: [u8]) -> Bool {
  if byte_order_mark.bytes.starts_with(contents) { return true }
  unmarked = contents.strip_prefix(byte_order_mark) else contents

  // Whatever wrote part of a record may still have ended the line.
  given = unmarked.strip_suffix("\n") else unmarked

  // Part of a character stands for any character that isn't ASCII.
  trimmed = given.trim_partial_char()
  start = concat([trimmed, if trimmed.size < given.size { "é" } else { "" }])
  if json.find_error(start, false)?.cause != json.Cause.not_json { return false }

  endings.any(ending => {
    longer = concat([start, ending])
    error = json.find_error(longer, false) else return true
    error.offset == longer.size
  })
}
