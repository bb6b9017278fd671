// What clients send, and what they're told. README.md describes it.
import ./grid { Grid }
import ./scan { DensityRange, Settings }

pub const max_command_size = 256

pub type Command = scan(Settings) | end

// Why the server gives up on a connection. A case's name is the code that the client sees.
pub type Problem = bad_command | bad_setting | too_long | busy | idle | shutdown
pub data Refusal { problem: Problem, detail: Text }

pub fn refusal_line(refusal: Refusal) -> Text { "error {refusal.problem.name} {refusal.detail}\n" }

pub fn parse_command(line: [u8]) -> Command fails Refusal {
  words = line.words().list()
  match words {
    ["scan", ..] => :scan(parse_settings(words[1..]))
    ["end"] => :end
    else => fail Refusal { problem: :bad_command, detail: "expected scan or end" }
  }
}

// ## Settings

table Setting | rule: Str {
  width       | "a number from 1 to {grid.max_side}"
  height      | "a number from 1 to {grid.max_side}"
  bone        | "LOW..HIGH, with 0 <= LOW <= HIGH <= 65535"
}

fn Setting.refusal(self) -> Refusal {
  Refusal { problem: :bad_setting, detail: "{@name} must be {@rule}" }
}

fn parse_settings(words: [[u8]]) -> Settings fails Refusal {
  given = settings_by_name(words)
  width = read_setting(given, :width, parse_side)
  height = read_setting(given, :height, parse_side)
  Settings { grid: Grid { width, height }, bone: read_setting(given, :bone, parse_range) }
}

fn settings_by_name(words: [[u8]]) -> Map<Setting, Text> fails Refusal {
  var given = Map<Setting, Text>()
  for word in words {
    (name, value) = word.cut('=')
    setting = Setting.from_name(name.utf8_lossy()) else {
      names = Setting.all.map(known => known.name).join(", ")
      fail Refusal { problem: :bad_setting, detail: "the settings are {names}" }
    }

    if given.has(setting) {
      fail Refusal { problem: :bad_setting, detail: "{setting.name} is given twice" }
    }

    given[setting] = (value else fail setting.refusal()).utf8_lossy()
  }

  given
}

fn read_setting<T>(given: Map<Setting, Text>, setting: Setting, parse: fn(Str) -> T?) -> T
    fails Refusal {
  text = given.get(setting) else fail setting.refusal()
  parse(text) else fail setting.refusal()
}

fn parse_side(text: Str) -> grid.Side? { grid.Side.of(try text.parse_digits(10)) }

fn parse_density(text: [u8]) -> scan.Density? { u16.of(try text.parse_digits(10)) }

fn parse_range(text: Str) -> DensityRange? {
  (first, last) = text.cut_text("..")
  low = try parse_density(first)
  high = try parse_density(try last)
  if low <= high { DensityRange { low, high } } else { none }
}
