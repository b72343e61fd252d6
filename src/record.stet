// The record that each build folder holds, in which the build describes itself.
import json { Json }

pub const file_name = "build.json"

// A running total of the source changes on a branch.
pub type ChangeCount = Int where it >= 0, "can't be negative"

pub type Outcome = passed | failed | skipped

pub data Record {
  branch: Text,
  changes: ChangeCount,
  platforms: Map<Text, Map<Text, Outcome>>,  // each platform's tests, by name
}

pub Outcome is Json {
  passed as "pass"
  failed as "fail"
  skipped as "skip"
}

pub Record is Json { is_saved = true }

pub fn parse(contents: [u8]) -> Record { json.decode<Record>(contents) }
