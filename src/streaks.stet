// Each test's number: how many builds in a row have to agree for its result to have lasted.
import glob
import ./history { History }
import ./lasting { Streak }

// Matches a whole name. A star matches any run of characters, and nothing else is special.
pub type Pattern { wildcard: Text }

pub fn Pattern.new(text: Str) -> Pattern {
  Pattern { wildcard: text.replace(`\`, `\\`).replace("?", `\?`) }
}

fn Pattern.matches(self, name: Str) -> Bool { glob.matches_wildcard(@wildcard, name) }

// A line of flaky.txt. `place` names the file and the line, for messages.
pub data Line { place: Text, streak: Streak, platform: Pattern, test_name: Pattern }

fn Line.matches(self, platform: Str, test_name: Str) -> Bool {
  @platform.matches(platform) and @test_name.matches(test_name)
}

// `usual` is `--lasting`.
pub data Streaks { usual: Streak, lines: List<Line> = [] }

pub fn Streaks.for_test(self, platform: Str, test_name: Str) -> Streak {
  // The last line that matches wins.
  claim every at, line in @lines {
    if line.matches(platform, test_name)
        and every later in at + 1..@lines.size { not @lines[later].matches(platform, test_name) } {
      result == line.streak
    }
  }

  claim result == @usual or any line in @lines { line.matches(platform, test_name) }

  @lines.last_where(line => line.matches(platform, test_name))?.streak else @usual
}

pub fn Streaks.longest(self) -> Streak {
  claim result >= @usual and every line in @lines { result >= line.streak }

  max(@usual, @lines.map(line => line.streak).max() else @usual)
}

// The places of the lines that match no test in any record, whether or not its build is gone.
pub fn Streaks.unmatched(self, history: History) -> List<Text> {
  // This saves going through every result.
  if @lines.is_empty() { return [] }

  by_platform = history.tests_by_platform()
  @lines
    .filter(line => not by_platform.any((platform, ids) => {
      line.platform.matches(platform)
        and ids.any(id => line.test_name.matches(history.test_names[id]))
    }))
    .map(line => line.place)
}
