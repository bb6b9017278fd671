// What clients send, and what they're told. README.md describes it.
import ./dig_map { DigMap, MapSettings, Margin }
import ./grid { Grid }
import ./millimetres { CellSize, Edge, Length }
import ./scan { Density, DensityRange, Piece, Settings, Totals }

pub const max_command_size = 256

// How a scan's densities are written: as decimal text, or raw, in one byte or two.
pub type Format = text | u8 | u16le

// All that a `scan` command asks for. `settings` are for the scan itself, `format` is for reading
// its slices, and `cell_size` is for writing its replies.
pub data Request { settings: Settings, format: Format = :text, cell_size: CellSize? = none }

// A raw slice says how many bytes follow.
pub type Command = scan(Request) | slice(Int?) | end

// Why the server gives up on a connection. A case's name is the code that the client sees.
pub type Problem =
  | bad_command
  | bad_setting
  | bad_slice
  | unfinished
  | too_many_slices
  | too_long
  | too_large
  | out_of_memory
  | busy
  | idle
  | shutdown

pub data Refusal { problem: Problem, detail: Text }

pub fn busy() -> Refusal {
  Refusal { problem: :busy, detail: "the server has no room, so try later" }
}

pub fn parse_command(line: [u8]) -> Command fails Refusal {
  // A map is only for a scan that says what counts as air. A guess could send a tool into bone.
  claim if succeeds and result is :scan(request) and request.settings.map is not none {
    last settings_by_name returned given and given.has(:max_air)
  }

  words = line.words().list()
  match words {
    ["scan", ..] => :scan(parse_request(words[1..]))
    ["slice"] => :slice(none)
    ["slice", word] => :slice(parse_slice_size(word)
      else fail Refusal { problem: :bad_command, detail: "expected slice or slice bytes=N" })
    ["end"] => :end
    else => fail Refusal { problem: :bad_command, detail: "expected scan, slice or end" }
  }
}

// ## Settings

table Setting | rule: Str {
  width       | "a number from 1 to {grid.max_side}"
  height      | "a number from 1 to {grid.max_side}"
  bone        | "LOW..HIGH, with 0 <= LOW <= HIGH <= 65535"
  min_volume  | "a number of cells, from 1 up"
  max_air     | "a density below the bone range, or none"
  format      | "text, u8 or u16le"
  map         | "a number from 1 to {grid.max_side}"
  margin      | "a number from 0 to {dig_map.max_margin}"
  cell_mm     | "N or X,Y,Z, each above 0 and at most {millimetres.max_edge}, with up to 6 decimals"
}

fn Setting.refusal(self) -> Refusal {
  Refusal { problem: :bad_setting, detail: "{@name} must be {@rule}" }
}

fn parse_request(words: [[u8]]) -> Request fails Refusal {
  given = settings_by_name(words)
  width = read_setting(given, :width, parse_side)
  height = read_setting(given, :height, parse_side)
  bone = read_setting(given, :bone, parse_range)
  var settings = Settings { grid: Grid { width, height }, bone }
  if given.has(:min_volume) {
    settings.min_volume = read_setting(given, :min_volume, parse_volume)
  }

  if given.get(:max_air) is some(word) and word != "none" {
    settings.max_air = read_setting(given, :max_air, text => parse_air(text, bone))
  }

  settings.map = parse_map(given, settings.min_volume)
  format = if given.has(:format) { read_setting(given, :format, Format.from_name) } else { :text }

  // A range for two-byte densities would silently find nothing.
  if format is :u8 and bone.low > 255 {
    fail Refusal { problem: :bad_setting, detail: "bone must begin below 256 in format u8" }
  }

  var request = Request { settings, format }
  if given.has(:cell_mm) {
    request.cell_size = read_setting(given, :cell_mm, parse_cell_size)
  }

  request
}

fn parse_map(given: Map<Setting, Text>, min_volume: Int) -> MapSettings? fails Refusal {
  if not given.has(:map) {
    if given.has(:margin) {
      fail Refusal { problem: :bad_setting, detail: "margin needs map" }
    }

    return none
  }

  var map = MapSettings { side: read_setting(given, :map, parse_side) }
  if given.has(:margin) { map.margin = read_setting(given, :margin, parse_margin) }
  if min_volume > scan.max_min_volume_with_map {
    detail = "min_volume must be at most {scan.max_min_volume_with_map} with map"
    fail Refusal { problem: :bad_setting, detail }
  }

  if not given.has(:max_air) {
    detail = "map needs max_air, which may be none if the scan has no air"
    fail Refusal { problem: :bad_setting, detail }
  }

  map
}

fn settings_by_name(words: [[u8]]) -> Map<Setting, Text> fails Refusal {
  var given = Map<Setting, Text>()
  for word in words {
    (name, value) = word.cut('=')
    setting = Setting.from_name(name.utf8_lossy()) else {
      names = Setting.all.map(known => known.name).join(", ")
      fail Refusal { problem: :bad_setting, detail: "the settings are {names}" }
    }

    if given.has(setting) {
      fail Refusal { problem: :bad_setting, detail: "{setting.name} is given twice" }
    }

    given[setting] = (value else fail setting.refusal()).utf8_lossy()
  }

  given
}

fn read_setting<T>(given: Map<Setting, Text>, setting: Setting, parse: fn(Str) -> T?) -> T
    fails Refusal {
  text = given.get(setting) else fail setting.refusal()
  parse(text) else fail setting.refusal()
}

fn parse_side(text: Str) -> grid.Side? { grid.Side.of(try text.parse_digits(10)) }

fn parse_margin(text: Str) -> Margin? { Margin.of(try text.parse_digits(10)) }

fn parse_volume(text: Str) -> Int? {
  volume = try Int.of(try text.parse_digits(10))
  if volume >= 1 { volume } else { none }
}

fn parse_density(text: [u8]) -> Density? { u16.of(try text.parse_digits(10)) }

fn parse_range(text: Str) -> DensityRange? {
  (first, last) = text.cut_text("..")
  low = try parse_density(first)
  high = try parse_density(try last)
  if low <= high { DensityRange { low, high } } else { none }
}

fn parse_air(text: Str, bone: DensityRange) -> Density? {
  air = try parse_density(text)
  if air < bone.low { air } else { none }
}

fn parse_cell_size(text: Str) -> CellSize? {
  var edges = List<Edge>()
  for part in text.split(',') { edges.push(try parse_edge(part)) }
  match edges {
    [edge] => CellSize { x: edge, y: edge, z: edge }
    [x, y, z] => CellSize { x, y, z }
    else => none
  }
}

// `Length.read` alone would also take a sign, an exponent, a bare point or more zeros at the end.
fn parse_edge(text: Str) -> Edge? {
  (whole, fraction) = text.cut('.')
  if not is_digits(whole) { return none }
  if fraction is some(digits) and (not is_digits(digits) or digits.size > Length.places) {
    return none
  }

  Edge.of(try Length.read(text))
}

fn is_digits(text: [u8]) -> Bool { not text.is_empty() and text.all(byte => byte.is_digit()) }

// ## Slices

fn parse_slice_size(word: [u8]) -> Int? {
  digits = try word.strip_prefix("bytes=")
  Int.of(try digits.parse_digits(10))
}

// Raw densities don't show where they end. So only the size that a client gives can stop a short
// slice from being filled up with whatever follows it.
pub fn check_slice_size(size: Int?, grid: Grid, format: Format) fails Refusal {
  expected = match format {
    :text if size is none => return
    :text => fail Refusal { problem: :bad_slice, detail: "bytes is only for a raw format" }
    :u8 => grid.cell_count()
    :u16le => 2 * grid.cell_count()
  }

  bytes = size else fail Refusal {
    problem: :bad_slice,
    detail: "a raw slice must give its size, as slice bytes=N",
  }

  if bytes != expected {
    fail Refusal { problem: :bad_slice, detail: "a slice must have {expected} bytes, not {bytes}" }
  }
}

// There's room for the widest densities, lined up in columns.
pub fn max_row_size(width: grid.Side) -> Int { max_command_size + 8 * width }

// Returns none unless the line has exactly `width` densities.
pub fn parse_row(line: [u8], width: grid.Side) -> List<Density>? {
  var row = List<Density>()
  for word in line.words() { row.push(try parse_density(word)) }
  if row.size == width { row } else { none }
}

pub fn decode_u8(bytes: [u8]) -> List<Density> { bytes.map(byte => Density(byte)) }

pub fn decode_u16le(bytes: [u8]) -> List<Density> {
  require bytes.size % 2 == 0

  List.filled_by(bytes.size / 2, at => bytes.load_le16(2 * at))
}

// ## Replies

pub fn piece_line(id: Int, piece: Piece, cell_size: CellSize?) -> Text {
  Piece { volume, x, y, z, depth } = piece
  box = "x={x.low}..{x.high} y={y.low}..{y.high} z={z.low}..{z.high}"
  center = piece.center()[..].map(mean => mean.text()).join(",")
  var line = "piece id={id} volume={volume} {box} center={center} depth={depth}"
  if cell_size is some(cell) {
    size = cell.size_of(piece)[..].map(span => span.text()).join(",")
    line.add(" size_mm={size} depth_mm={cell.depth_of(depth)}")
  }

  line + "\n"
}

pub fn slice_line(z: Int, open_count: Int) -> Text { "ok z={z} open={open_count}\n" }

pub fn map_line(map: DigMap, row: Size, cell_size: CellSize?) -> Text {
  first = row * map.side
  var line = "map y={first}..{min(first + map.side, map.grid.height) - 1}"
  for entry in map.rows[row] {
    match entry {
      :dig(depth, id) if cell_size is some(cell) => line.add(" {cell.depth_of(depth)}:{id}")
      :dig(depth, id) => line.add(" {depth}:{id}")
      :clear => line.add(" -")
      :no_surface => line.add(" .")
    }
  }

  line + "\n"
}

pub fn totals_line(totals: Totals) -> Text {
  pieces = "pieces={totals.pieces.regions} piece_cells={totals.pieces.cells}"
  specks = "specks={totals.specks.regions} speck_cells={totals.specks.cells}"
  "done slices={totals.slices} bone_cells={totals.bone_cells} {pieces} {specks}\n"
}

pub fn refusal_line(refusal: Refusal) -> Text { "error {refusal.problem.name} {refusal.detail}\n" }
