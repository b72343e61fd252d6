// Reads flaky.txt, which gives tests their own numbers in place of `--lasting`.
import file_details
import io
import unicode
import ./lasting { Streak }
import ./streaks { Line, Pattern, Streaks }

pub table Problem | message: Str {
  not_utf8        | "it isn't UTF-8"
  incomplete      | "expected a number, a platform and a test"
  bad_number      | "expected a whole number of at least 1, as for --lasting"
}

pub data BadLine { place: Text, problem: Problem }

const separators = ascii_set(" \t")

// Returns the first field, and all that's after the separators that follow it.
fn cut_field(text: Str) -> (Str, Str)? {
  end = try text.find_in(separators)
  (text[..end], text[text.skip(end, separators)..])
}

// A comment may be in any encoding.
fn is_ignored(line: [u8]) -> Bool {
  text = line.utf8_lossy()
  trimmed = unicode.trim(text)
  trimmed.is_empty() or trimmed.starts_with("#")
}

fn parse_line(line: [u8], place: Str) -> Line {
  text = line.utf8() else fail BadLine { place, problem: :not_utf8 }
  (digits, rest) = cut_field(unicode.trim(text)) else fail BadLine { place, problem: :incomplete }
  (platform, test_name) = cut_field(rest) else fail BadLine { place, problem: :incomplete }
  number = digits.parse_digits(10) else fail BadLine { place, problem: :bad_number }
  streak = Streak.of(number) else fail BadLine { place, problem: :bad_number }
  Line { place, streak, platform: Pattern(platform), test_name: Pattern(test_name) }
}

fn parse(contents: [u8], file_name: Str) -> List<Line> {
  var lines = List<Line>()
  for at, line in (contents.strip_prefix("\u{feff}") else contents).split('\n').list() {
    if not is_ignored(line) { lines.push(parse_line(line, "{file_name}: line {at + 1}")) }
  }

  lines
}

pub fn read(path: Path, usual: Streak) -> Streaks {
  claim if succeeds {
    any io.read(from, _) returned contents {
      from == path
        and result.usual == usual
        and identical(result.lines, parse(contents, path.display()))
    }
  }

  Streaks { usual, lines: parse(io.read(path), path.display()) }
}

// Reads flaky.txt in a folder of builds, if it's there. A dangling link is there, so it fails.
// `top` is that folder, which may have moved since it was opened.
pub fn in_folder(top: io.Folder, folder: Path, usual: Streak) -> Streaks {
  claim if succeeds {
    result.usual == usual
      and ((result.lines.is_empty() and file_details.metadata_in returned none)
        or any read(_, _) returned streaks { identical(streaks, result) })
  }

  own = file_details.metadata_in(top, "flaky.txt") else return Streaks { usual }

  // It's read by its path, since it may be a link that leads out of the folder.
  path: Path = "{folder}/flaky.txt"
  if not (file_details.metadata(path, follow: false) is some(named) and named.is_same_file(own)) {
    fail io.error(folder, :changed)
  }

  // A pipe would keep every run waiting.
  if io.stat(path) is some(target) and target.kind is not :file { fail io.error(path, :not_file) }
  read(path, usual)
}
