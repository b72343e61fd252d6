// The budget, as it's written on the command line.
import settings

pub data Budget { bytes: Size }

pub Budget is Shown {
  fn text(self) -> Text { "{@bytes}B" }
}

pub Budget is FromText {
  misfit = "must be a size with a unit, such as 500M or 40G"

  // A bare 30 is more likely meant as builds than as bytes, and would remove all that it could.
  fn read(text: Str) -> Budget? {
    if not (try text.bytes.last()).is_letter() { return none }
    Budget { bytes: try Size.of(try settings.SizeBase.binary.parse_size(text)) }
  }
}

expect Budget.read("1.5K") == Budget { bytes: 1536 }
expect Budget.read(each("40G", "40GiB", "40 gb")) == Budget { bytes: 40 << 30 }
expect Budget.read("0B") == Budget { bytes: 0 }
expect Budget.read(each("", "30", "1e9", "-1G", "G", "30 builds", "99999999P")) is none
