// The names in a folder of builds. A build is gone once it's off the disk, however it left, and it
// was removed only if `thin` did that.

// Holds the record of each removed build.
pub const archive = ".removed"

const archived_suffix = ".json"

// Holds a folder for each name that `thin` has seen and not removed, with copies of its records.
pub const memory = ".remembered"

// The copy for the build that had the name when `thin` last looked.
pub const latest_copy = "latest.json"

const gone_prefix = "gone-"
const corrected_prefix = "corrected-"

// A build's folder has this before its name while it's being removed.
const hidden_prefix = ".removing-"

// The folder at the top of a disk that only root may open.
pub const lost_and_found = "lost+found"

// Hidden folders are never builds, so an upload can take its time under a hidden name.
pub fn may_be_build(name: Str) -> Bool { not name.starts_with(".") and name != lost_and_found }

const digits = ascii_set("0123456789")

// Sorts names as text, except that a run of digits goes by its value, however long it is.
pub fn sort_key(name: Str) -> List<u8> {
  var key = List<u8>(), at = 0
  while name.get(at) is some(byte) {
    if byte.is_digit() {
      end = name.skip(at, digits)
      number = name.bytes[name.skip(at, "0")..end]

      // Any digit compares alike with other characters, and the longer of two numbers is larger.
      key.push('0')
      key.put_be64(u64(number.size))
      key.extend(number)
      at = end
    } else {
      key.push(byte)
      at += 1
    }
  }

  key
}

pub fn hidden_name(build: Str) -> Text { "{hidden_prefix}{build}" }

// Returns the name of the build that's being removed in a folder of this name.
pub fn hidden_build(name: Str) -> Str? { name.strip_prefix(hidden_prefix) }

// Builds may have had the same name, so their records are numbered from the second on.
pub fn archived_path(build: Str, number: Int) -> Text {
  first = "{archive}/{build}{archived_suffix}"
  if number == 1 { first } else { "{first}.{number}" }
}

// Returns the name of the build whose record has this name in the archive.
pub fn archived_build(name: Str) -> Str? {
  (before, after) = name.cut_last('.')
  is_numbered = after?.parse_digits(10) is not none
  (if is_numbered { before } else { name }).strip_suffix(archived_suffix)
}

pub fn remembered_folder(build: Str) -> Text { "{memory}/{build}" }

pub fn latest_copy_path(build: Str) -> Text { "{remembered_folder(build)}/{latest_copy}" }

// The copy for a build that someone else took away. `turn` counts the builds that have had its
// name, including those in the archive.
pub fn gone_copy_path(build: Str, turn: Int) -> Text {
  "{remembered_folder(build)}/{gone_prefix}{turn}.json"
}

pub fn gone_copy_turn(file_name: Str) -> Int? {
  number = try (try file_name.strip_prefix(gone_prefix)).strip_suffix(".json")
  number.parse_digits(10)
}

// The copy of a record that was corrected once its build had been restored. That record is still in
// the archive, and this keeps it from counting. `number` only tells such copies apart.
pub fn corrected_copy_path(build: Str, number: Int) -> Text {
  "{remembered_folder(build)}/{corrected_prefix}{number}.json"
}

pub fn is_corrected_copy(file_name: Str) -> Bool {
  file_name.starts_with(corrected_prefix) and file_name.ends_with(".json")
}

expect archived_build(each("1.2.json", "1.2.json.2", "1.2.json.10")) == "1.2"
expect archived_build("a.json.2.json") == "a.json.2"
expect archived_build(each("a", "a.2", "a.json.", "a.json.bak")) is none
