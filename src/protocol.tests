fn refusal_of(line: Str) -> Text {
  _ = parse_command(line) catch refusal { return refusal_line(refusal) }
  "accepted"
}

test "settings come in any order" {
  grid = Grid { width: 4096, height: 1 }
  settings = Settings { grid, bone: DensityRange { low: 0, high: 65535 } }
  expect parse_command("scan bone=0..65535 height=1  width=4096")
    == :scan(Request { settings, format: :text, cell_size: none })
}

test "a side that's missing or out of range is refused" {
  width = each("", "width", "width=", "width=0", "width=4097", "width=-1", "width=1e3")
  expect refusal_of("scan {width} height=1 bone=1..2")
    == "error bad_setting width must be a number from 1 to 4096\n"
}

test "a bone range that's backward, partial or too high is refused" {
  bone = each("5..4", "5", "5..", "..5", "1..65536", "1...2", "1..99999999999999999999999")
  expect refusal_of("scan width=1 height=1 bone={bone}")
    == "error bad_setting bone must be LOW..HIGH, with 0 <= LOW <= HIGH <= 65535\n"
}

test "a setting that's unknown or repeated is refused" {
  expect refusal_of("scan widht=1").starts_with("error bad_setting the settings are width, height")
  expect refusal_of("scan width=1 width=2") == "error bad_setting width is given twice\n"
}

test "a minimum volume is at least 1" {
  volume = each("0", "-1", "", "9223372036854775808")
  expect refusal_of("scan width=1 height=1 bone=1..2 min_volume={volume}")
    == "error bad_setting min_volume must be a number of cells, from 1 up\n"
}

test "no density is both air and bone" {
  expect refusal_of("scan width=1 height=1 bone=5..9 max_air=4") == "accepted"
  expect refusal_of("scan width=1 height=1 bone=5..9 max_air={each(5, 10)}")
    == "error bad_setting max_air must be a density below the bone range, or none\n"
}

test "max_air=none is the same as leaving it out, and has one spelling" {
  start = "scan width=1 height=1 bone=0..5 min_volume=1"
  expect parse_command("{start} max_air=none") == parse_command(start)
  expect refusal_of("{start} map=1 {each("max_air=None", "max_air=", "max_air")}")
    == "error bad_setting max_air must be a density below the bone range, or none\n"
  expect refusal_of("{start} map=1 max_air=none max_air=1")
    == "error bad_setting max_air is given twice\n"
}

test "a format has to be known, and able to hold bone" {
  expect refusal_of("scan width=1 height=1 bone=5..9 format=f32")
    == "error bad_setting format must be text, u8 or u16le\n"
  expect refusal_of("scan width=1 height=1 bone=255..999 format=u8") == "accepted"
  expect refusal_of("scan width=1 height=1 bone=256..999 format=u8")
    == "error bad_setting bone must begin below 256 in format u8\n"
}

test "a map's settings have to be in range, and a margin needs a map" {
  start = "scan width=3 height=3 bone=8..10 max_air=1"
  (settings, detail) = each(
    ("map=0", "map must be a number from 1 to 4096"),
    ("map=4097", "map must be a number from 1 to 4096"),
    ("map=1 margin=101", "margin must be a number from 0 to 100"),
    ("map=1 margin=-1", "margin must be a number from 0 to 100"),
    ("margin=0", "margin needs map"),
    ("map=1 min_volume=101", "min_volume must be at most 100 with map"),
  )
  expect refusal_of("{start} {settings}") == "error bad_setting {detail}\n"
  expect refusal_of("{start} map=4096 margin=100 min_volume=100") == "accepted"
  expect refusal_of("{start} min_volume=101") == "accepted"
}

test "whatever else is given, a map needs max_air, and a scan without one doesn't" {
  air = each("", "max_air=0", "max_air=7", "max_air=none")
  map = each("", "map=1", "map=4096", "map=2 margin=0", "margin=100 map=2")
  others = "{each("", "min_volume=1")} {each("", "format=u8")} {each("", "cell_mm=1")}"
  answer =
    refusal_of("scan {each("{air} {map}", "{map} {air}")} width=3 height=3 bone=8..10 {others}")
  if air == "" and map != "" {
    expect answer.starts_with("error bad_setting ") and answer.contains("max_air")
  } else {
    expect answer == "accepted"
  }
}

test "of several bad settings, the same one is always named" {
  start = "scan width=1 height=1 bone=300..400"
  bad = [
    ("cell_mm=0", "cell_mm must be N or X,Y,Z, each above 0 and at most 10, with up to 6 decimals"),
    ("format=u8", "bone must begin below 256 in format u8"),
    ("map=1", "map needs max_air, which may be none if the scan has no air"),
    ("min_volume=101", "min_volume must be at most 100 with map"),
    ("margin=101", "margin must be a number from 0 to 100"),
    ("max_air=300", "max_air must be a density below the bone range, or none"),
  ]
  var line = "{start}"
  for (setting, detail) in bad {
    line.add(" {setting}")
    expect refusal_of(line) == "error bad_setting {detail}\n"
  }
}

fn cell_size_of(value: Str) -> CellSize? {
  :scan(request) =
    parse_command("scan width=1 height=1 bone=8..10 cell_mm={value}") else panic("it's a scan")
  request.cell_size
}

test "a cell's size is one number for all three axes, or one for each" {
  expect cell_size_of(each("10", "10.000000", "0".repeat(30) + "10"))
    == CellSize { x: 10, y: 10, z: 10 }
  expect cell_size_of("0.000001") == CellSize { x: 0.000001, y: 0.000001, z: 0.000001 }
  expect cell_size_of("0.02734,0.02734,0.10") == CellSize { x: 0.02734, y: 0.02734, z: 0.1 }
  expect cell_size_of("1,2.05,3") == CellSize { x: 1, y: 2.05, z: 3 }
}

test "a cell's size that's out of range, or written any other way, is refused" {
  out_of_range = "0 0.0 10.000001 11 1,0,1 1,1,11 9223372036855 99999999999999999999999"
  misspelled = "0.1234567 0.1000000 .5 1. . -1 +1 1e-2 1.0e0 1.+5 1.2.3 1_0 1mm ١"
  miscounted = "1,2 1,2,3,4 1,,1 1, ,1 1,2,3,"
  for value in "{out_of_range} {misspelled} {miscounted}".words().list() + [""] {
    expect refusal_of("scan width=1 height=1 bone=8..10 cell_mm={value}")
      == "error bad_setting cell_mm must be N or X,Y,Z, each above 0 and at most 10, "
        + "with up to 6 decimals\n"
  }
}

test "a slice's size has to be a number of bytes" {
  expect parse_command("slice bytes=18") == :slice(18)
  word = each("18", "bytes", "bytes=", "bytes=-1", "size=18", "bytes=9223372036854775808")
  expect refusal_of("slice {word}") == "error bad_command expected slice or slice bytes=N\n"
}

test "a two-byte density has its low byte first" {
  expect decode_u16le([0x01, 0x02, 0xff, 0xff]) == [0x0201, 65535]
}

test "a row has one density for each cell" {
  expect parse_row(" 0\t65535  007 ", 3) == [0, 65535, 7]
  expect parse_row(each("", "1 2", "1 2 3 4", "1 2 65536", "1 2 -3", "1 2 3.0", "end"), 3) is none
}
