// These tests run the real main on a simulated network and clock.
import tasks
import server/scenarios { checkpoint, close, send_sigterm, wait, write_bytes }
import ./blocks { Block, buried_block, small_block, varied_block }
import ./model { expected_replies, expected_reply }
import ./protocol { Format }
import ./requests { requests_for, whole_request }

fn with_server(scenario: fn()) {
  scenarios.run(main, settings: ["--listen", "127.0.0.1:8090"], scenario)
}

// Sends bytes on the named connection, which stays open, and returns what arrives within a second.
fn send(connection: Str, bytes: [u8]) -> Text {
  write_bytes(connection, bytes, 1s).bytes().utf8_lossy()
}

// Like `send`, but the server has to close the connection after its reply.
fn send_last(connection: Str, bytes: [u8]) -> Text {
  reply = write_bytes(connection, bytes, 1s)
  expect reply.is_closed()
  reply.bytes().utf8_lossy()
}

const small_scan = "scan width=3 height=1 bone=5..9 min_volume=2\n"

// ## Scans and their slices

test "a piece is reported by the first slice that doesn't continue it" with scenarios {
  with_server(() => {
    expect send("a", small_scan) == "ready\n"
    expect send("a", "slice\n5 1 9\n") == "ok z=0 open=2\n"
    expect send("a", "slice\n6 7 8\n") == "ok z=1 open=1\n"
    expect send("a", "slice\n1 1 1\n").lines()
      == ["piece id=1 volume=5 x=0..2 y=0..0 z=0..1 center=1.00,0.00,0.60 depth=0", "ok z=2 open=0"]
    expect send("a", "slice\n7 1 7\n") == "ok z=3 open=2\n"
    expect send("a", "slice\n1 1 7\n") == "ok z=4 open=1\n"
    expect send("a", "end\n").lines() == [
      "piece id=2 volume=2 x=2..2 y=0..0 z=3..4 center=2.00,0.00,3.50 depth=3",
      "done slices=5 bone_cells=8 pieces=2 piece_cells=7 specks=1 speck_cells=1",
    ]
  })
}

test "depth is to the surface straight above, even where the surface beside is nearer"
    with scenarios {
  with_server(() => {
    _ = send("a", "scan width=2 height=1 bone=9..9 max_air=0 min_volume=1\n")
    _ = send("a", "slice\n0 4\n".repeat(3) + "slice\n4 9\n")
    expect send("a", "end\n").lines()[0]
      == "piece id=1 volume=1 x=1..1 y=0..0 z=3..3 center=1.00,0.00,3.00 depth=3"
  })
}

test "the next scan on a connection starts afresh" with scenarios {
  with_server(() => {
    whole_scan = "{small_scan}slice\r\n5 5 1\r\nend\r\n"
    first_reply = send("a", whole_scan)
    expect first_reply.contains("piece id=1 volume=2 ")
    expect send("a", whole_scan) == first_reply
    expect send("a", "{small_scan}end\n")
      == "ready\ndone slices=0 bone_cells=0 pieces=0 piece_cells=0 specks=0 speck_cells=0\n"
  })
}

test "a bad slice ends the scan without reporting what was open" with scenarios {
  with_server(() => {
    expect send_last("a", "{small_scan}slice\n5 5 5\nslice\n1 1\nend\n").lines()
      == ["ready", "ok z=0 open=1", "error bad_slice row 0 must have 3 densities from 0 to 65535"]
  })
}

test "a client that leaves partway through a slice leaves nothing behind" with scenarios {
  with_server(() => {
    expect send("a", "{small_scan}slice\n5 5 5\nslice\n5 ") == "ready\nok z=0 open=1\n"
    close("a")
    expect send("a", "{small_scan}slice\n1 1 1\n") == "ready\nok z=0 open=0\n"
  })
}

test "raw densities may look like line endings, and arrive in any pieces" with scenarios {
  with_server(() => {
    _ = send("a", "scan width=2 height=1 bone=2573..2573 min_volume=1 format=u16le\n")
    expect send("a", "slice bytes=4\n\n\r\r") == ""
    expect send("a", "\n") == "ok z=0 open=1\n"
    expect send("a", "end\n").starts_with("piece id=1 volume=1 x=1..1 ")
  })
}

test "a raw slice that gives its size is used only if that's the right one" with scenarios {
  with_server(() => {
    for (format, right) in [(Format.u8, 6), (Format.u16le, 12)] {
      for size in 0..=2 * right {
        name = "{format.name}-{size}"
        _ = send(name, "scan width=3 height=2 bone=5..9 format={format.name}\n")
        request = "slice bytes={size}\n" + "x".repeat(size)
        if size == right {
          expect send(name, request) == "ok z=0 open=0\n"
        } else {
          expect send_last(name, request)
            == "error bad_slice a slice must have {right} bytes, not {size}\n"
        }
      }
    }

    expect send_last("text", "{small_scan}slice bytes=6\n5 5 5\n")
      == "ready\nerror bad_slice bytes is only for a raw format\n"
  })
}

test "a raw slice that doesn't give its size is refused, and ends no piece" with scenarios {
  with_server(() => {
    (format, high_byte) = each(("u8", ""), ("u16le", "\0"))
    start = "scan width=6 height=1 bone=8..10 format={format} min_volume=1\n"
    (bone, rock) = ("\t{high_byte}".repeat(6), "\u{4}{high_byte}".repeat(6))
    sized = "slice bytes={bone.size}\n{bone}"
    refusal = "error bad_slice a raw slice must give its size, as slice bytes=N"
    expect send_last("a", "{start}{sized}slice\n{rock}").lines()
      == ["ready", "ok z=0 open=1", refusal]
    expect send_last("b", "{start}{sized}slice bytes=0\n").lines()
      == ["ready", "ok z=0 open=1", "error bad_slice a slice must have {bone.size} bytes, not 0"]

    // The second of these four is empty, and the third's command would pass for its data.
    expect send_last("c", "{start}slice\n{bone}slice\nslice\n{bone}slice\n{bone}end\n").lines()
      == ["ready", refusal]
    expect send("d", "{start}{sized.repeat(3)}end\n").lines()[4..] == [
      "piece id=1 volume=18 x=0..5 y=0..0 z=0..2 center=2.50,0.00,1.00 depth=0",
      "done slices=3 bone_cells=18 pieces=1 piece_cells=18 specks=0 speck_cells=0",
    ]
  })
}

// ## How a connection ends

test "a command that's unknown or out of turn closes the connection" with scenarios {
  with_server(() => {
    expect send_last("a", "dig\n{small_scan}") == "error bad_command expected scan, slice or end\n"
    expect send_last("b", each("end\n", "slice\n")) == "error bad_command no scan has begun\n"
    expect send_last("c", small_scan + small_scan)
      == "ready\nerror bad_command the last scan hasn't ended\n"
    expect send_last("d", "x".repeat(300)) == "error too_long a line is too long\n"
  })
}

test "a command may have 256 bytes, and a row 8 more for each cell, before either line ending"
    with scenarios {
  with_server(() => {
    ending = each("\n", "\r\n")
    too_long = "error too_long a line is too long\n"
    command = "scan width=1 height=1 bone=8..10"
    expect send("a", command.pad_end(256) + ending) == "ready\n"
    expect send_last("b", command.pad_end(257) + ending) == too_long

    start = "scan width=2 height=1 bone=8..10\nslice\n"
    expect send("c", start + "9 9".pad_end(272) + ending) == "ready\nok z=0 open=1\n"
    expect send_last("d", start + "9 9".pad_end(273) + ending) == "ready\n{too_long}"
  })
}

test "a text slice's extra row is taken for a command, after the slice is answered" with scenarios {
  with_server(() => {
    start = "scan width=1 height=2 bone=8..10 min_volume=1\n"
    expect send_last("a", "{start}slice\n4\n9\nslice\n4\n4\n9\n").lines() == [
      "ready",
      "ok z=0 open=1",
      "piece id=1 volume=1 x=0..0 y=1..1 z=0..0 center=0.00,1.00,0.00 depth=0",
      "ok z=1 open=0",
      "error bad_command expected scan, slice or end",
    ]
  })
}

test "a scan may pause for ten minutes, and is then dropped with its open region" with scenarios {
  with_server(() => {
    _ = send("a", small_scan)
    wait(9m)
    expect send("a", "slice\n5 5 5\n") == "ok z=0 open=1\n"
    wait(11m)
    expect send_last("a", "") == "error idle nothing arrived for too long\n"
  })
}

// Sends a request, and then reads nothing for a while. It returns all that arrives in the end.
fn send_and_pause(connection: Str, request: [u8], pause: Duration) -> Text {
  before = write_bytes(connection, request, 0s).bytes().utf8_lossy()
  wait(pause)
  before + send(connection, "")
}

test "a reader may pause for ten minutes while pieces are waiting, and is then dropped"
    with scenarios {
  with_server(() => {
    row = "9 4 ".repeat(2048)
    request = "scan width=4096 height=1 bone=9..9 min_volume=1\nslice\n{row}\nend\n"
    whole = send("a", request)
    expect whole.size > 128 << 10
    expect send_and_pause("b", request, 9m) == whole
    expect not send_and_pause("c", request, 11m).contains("done ")
  })
}

test "no pause of under ten minutes loses any line, whichever reply is waiting" with scenarios {
  with_server(() => {
    row = "9 4 ".repeat(2048)
    dotted = "scan width=4096 height=1 bone=9..9 min_volume=1\nslice\n{row}\n"
    request = each(
      "{dotted}slice\n{"4 ".repeat(4096)}\n",
      "{dotted}end\n{dotted}end\n",
      "{dotted}end\ndig\n",
      "scan width=64 height=1024 bone=9..9 max_air=0 map=1\nend\n",
      "scan width=1 height=1 bone=9..9\n" + "slice\n4\n".repeat(7000),
    )
    whole = send("a", request)
    expect whole.size > 100_000
    expect send_and_pause("b", request, each(61s, 598s)) == whole
  })
}

test "a shutdown doesn't wait for an idle client, or report its open region" with scenarios {
  with_server(() => {
    expect send("a", "{small_scan}slice\n5 5 5\n") == "ready\nok z=0 open=1\n"
    since = checkpoint()
    send_sigterm()
    expect since.exit_codes() == [0]
    expect checkpoint().at - since.at < 1000
    expect send_last("a", "") == "error shutdown the server is stopping\n"
  })
}

// ## Maps

// A scan up to its `end`. In `block`, a slash separates slices, and a comma separates rows.
fn unended_scan(settings: Str, block: Str) -> Text {
  slices = block.split('/').map(slice => "slice\n{slice.replace(",", "\n")}\n")
  "scan bone=8..10 max_air=1 {settings}\n{slices.join("")}"
}

// Returns a scan's map lines, which have to come just before `done`.
fn map_of(settings: Str, block: Str) -> List<Text> {
  reply = send("a", unended_scan(settings, block) + "end\n")
  map = reply.lines().filter(line => line.starts_with("map ")).map(line => "{line}")
  expect reply.contains(map.join("\n") + "\ndone ")
  map
}

const sloping_block = "4 4 0 0 0, 4 4 0 0 0 / 4 4 4 4 0, 4 4 4 4 0 / 9 4 9 4 4, 4 4 4 4 4 / "
  + "9 9 9 4 4, 4 4 4 4 9 / 4 4 4 4 4, 4 4 4 4 4"

test "a map follows a sloping surface, and leaves out a speck" with scenarios {
  with_server(() => {
    expect map_of("width=5 height=2 min_volume=2 map=1", sloping_block)
      == ["map y=0..0 2:1 3:1 1:1 - -", "map y=1..1 - - - - -"]
    expect map_of("width=5 height=2 min_volume=2 map=2 margin=1", sloping_block)
      == ["map y=0..1 1:1 0:1 -"]
  })
}

test "a map has a piece under a speck, and small branches that join" with scenarios {
  with_server(() => {
    block = "9 4 9 4 9 / 4 4 9 4 9 / 4 4 9 9 9" + " / 9 4 4 4 4".repeat(4)
    expect map_of("width=5 height=1 min_volume=4 map=1", block) == ["map y=0..0 3:2 - 0:1 2:1 0:1"]
  })
}

test "a map names the piece that allows least, and not the one that ends first" with scenarios {
  with_server(() => {
    block = "9 9 9 / 4 4 9 / 9 4 9 / 9 4 9 / 4 4 9"
    expect map_of("width=3 height=1 min_volume=2 map=1", block) == ["map y=0..0 0:2 0:2 0:2"]
    expect map_of("width=3 height=1 min_volume=2 map=3 margin=3", block) == ["map y=0..0 0:2"]
  })
}

test "a map gives the lowest id of pieces that tie" with scenarios {
  with_server(() => {
    expect map_of("width=3 height=1 min_volume=1 map=3", "4 4 4 / 9 4 9 / 9 4 4")
      == ["map y=0..0 1:1"]
  })
}

test "a map shows air, counts a cavity as rock, and guards bone beside a low surface"
    with scenarios {
  with_server(() => {
    first_rows = ["0 0 4 4", "0 0 0 4", "0 0 4 4", "0 0 9 4", "0 4 4 4"]
    block = first_rows[..].map(row => "{row}, 0 4 4 4, 0 0 4 4").join("/")
    expect map_of("width=4 height=3 min_volume=1 map=1 margin=1", block)
      == ["map y=0..0 . 0:1 2:1 2:1", "map y=1..1 . 2:1 2:1 2:1", "map y=2..2 . . - -"]
  })
}

test "a scan with no slices has a map of air, and the next scan has none" with scenarios {
  with_server(() => {
    start = "scan width=3 height=3 bone=8..10 max_air=1"
    done = "done slices=0 bone_cells=0 pieces=0 piece_cells=0 specks=0 speck_cells=0"
    expect send("a", "{start} map=2\nend\n").lines()
      == ["ready", "map y=0..1 . .", "map y=2..2 . .", done]
    expect send("a", "{start}\nend\n").lines() == ["ready", done]
  })
}

test "a map is refused unless the scan says what counts as air" with scenarios {
  with_server(() => {
    start = "scan width=1 height=1 bone=8..10 min_volume=1"
    exposed_bone = "slice\n0\nslice\n0\nslice\n9\nend\n"
    expect send_last("a", "{start} map=1\n{exposed_bone}")
      == "error bad_setting map needs max_air, which may be none if the scan has no air\n"
    for (settings, ending) in [
      ("map=1 max_air=1", " depth=0\nmap y=0..0 0:1\ndone "),
      ("map=1 max_air=none", " depth=2\nmap y=0..0 2:1\ndone "),
      ("max_air=none", " depth=2\ndone "),
      ("", " depth=2\ndone "),
    ] {
      expect send("b", "{start} {settings}\n{exposed_bone}").contains(ending)
    }
  })
}

test "with no air, even a density of 0 can be bone" with scenarios {
  with_server(() => {
    start = "scan width=1 height=1 bone=0..5 min_volume=1 map=1 max_air=none"
    expect send("a", "{start}\nslice\n7\nslice\n0\nend\n").contains(" depth=1\nmap y=0..0 1:1\n")
  })
}

test "with no air, each column has a surface once there's a slice" with scenarios {
  with_server(() => {
    start = "scan width=2 height=1 bone=8..10 max_air=none map=1\n"
    expect send("a", "{start}end\n").lines()[1] == "map y=0..0 . ."
    expect send("b", "{start}slice\n0 9\nend\n").lines()[2..] == [
      "map y=0..0 - -",
      "done slices=1 bone_cells=1 pieces=0 piece_cells=0 specks=1 speck_cells=1",
    ]
  })
}

// ## Millimetres

// Returns the end of each of a scan's piece lines, from its depth on.
fn piece_ends(settings: Str, block: Str) -> List<Text> {
  reply = send("a", unended_scan(settings, block) + "end\n")
  reply.lines().filter_map(line => line.cut_text(" depth=").1.map(rest => "depth={rest}"))
}

test "a cell's size adds to each piece's line, and changes no other" with scenarios {
  with_server(() => {
    request = unended_scan("width=5 height=2 min_volume=2 cell_mm=0.5", sloping_block) + "end\n"
    expect send("a", request).lines() == [
      "ready",
      "ok z=0 open=0",
      "ok z=1 open=0",
      "ok z=2 open=2",
      "ok z=3 open=2",
      "piece id=1 volume=5 x=0..2 y=0..0 z=2..3 center=1.00,0.00,2.60 depth=1"
        + " size_mm=1.5,0.5,1.0 depth_mm=0.5",
      "ok z=4 open=0",
      "done slices=5 bone_cells=6 pieces=1 piece_cells=5 specks=1 speck_cells=1",
    ]
  })
}

test "each axis has its own factor" with scenarios {
  with_server(() => {
    settings = "width=5 height=2 min_volume=2 map=1 cell_mm=0.25,0.04,0.21"
    expect piece_ends(settings, sloping_block) == ["depth=1 size_mm=0.8,0.0,0.4 depth_mm=0.2"]
    expect map_of(settings, sloping_block)
      == ["map y=0..0 0.4:1 0.6:1 0.2:1 - -", "map y=1..1 - - - - -"]
  })
}

test "a margin stays in cells, and the next scan has no millimetres" with scenarios {
  with_server(() => {
    settings = "width=5 height=2 min_volume=2 map=2 margin=1"
    expect piece_ends("{settings} cell_mm=2", sloping_block)
      == ["depth=1 size_mm=6.0,2.0,4.0 depth_mm=2.0"]
    expect map_of("{settings} cell_mm=2", sloping_block) == ["map y=0..1 2.0:1 0.0:1 -"]
    expect piece_ends(settings, sloping_block) == ["depth=1"]
    expect map_of(settings, sloping_block) == ["map y=0..1 1:1 0:1 -"]
  })
}

test "millimetres are exact until they're rounded" with scenarios {
  with_server(() => {
    settings = "width=2 height=1 min_volume=1 map=1 cell_mm=0.35,1.049999,0.7"
    block = "4 0 / 4 0 / 4 0 / 9 0"
    expect piece_ends(settings, block) == ["depth=3 size_mm=0.4,1.0,0.7 depth_mm=2.1"]
    expect map_of(settings, block) == ["map y=0..0 2.1:1 ."]
  })
}

test "depths that read the same in millimetres still differ in cells" with scenarios {
  with_server(() => {
    settings = "width=3 height=1 min_volume=1 map=3 cell_mm=0.01"
    block = "4 4 4 / 9 4 4 / 9 4 9 / 9 4 4"
    expect piece_ends(settings, block)
      == ["depth=2 size_mm=0.0,0.0,0.0 depth_mm=0.0", "depth=1 size_mm=0.0,0.0,0.0 depth_mm=0.0"]
    expect map_of(settings, block) == ["map y=0..0 0.0:2"]
  })
}

// The nearest tenth would be 0.3, which is inside the bone.
test "a depth is never more than the rock that's there" with scenarios {
  with_server(() => {
    settings = "width=1 height=1 min_volume=1 map=1 cell_mm=0.25"
    expect piece_ends(settings, "4 / 9") == ["depth=1 size_mm=0.3,0.3,0.3 depth_mm=0.2"]
    expect map_of(settings, "4 / 9") == ["map y=0..0 0.2:1"]
    expect map_of("{settings} margin=2", "4 / 4 / 4 / 9") == ["map y=0..0 0.2:1"]
  })
}

// ## Random blocks, compared with the model

test "every reply to a random block agrees with a flood fill, in each format" with scenarios {
  with_server(() => {
    for seed in 0..100 {
      block = small_block(u32(seed))
      expected = expected_reply(block)
      for format in Format.all { expect send("a", whole_request(block, format)) == expected }
    }
  })
}

test "so does every reply to a wide block, with any settings and densities" (seed: u32)
    with scenarios {
  with_server(() => {
    for format in Format.all {
      block = varied_block(seed, format, max_side: 40)
      expect send("a", whole_request(block, format)) == expected_reply(block)
    }
  })
}

test "a random block's map agrees with trying every column against every cell" with scenarios {
  with_server(() => {
    for seed in 0..300 {
      for plain in [small_block(u32(seed)), buried_block(u32(seed))] {
        block = plain.with_map(u32(seed))
        expect send("a", whole_request(block, :u8)) == expected_reply(block)
      }
    }
  })
}

test "so does a wide block's, and asking for it changes no other line" (seed: u32) with scenarios {
  with_server(() => {
    block = varied_block(seed, :u16le, max_side: 40)
    mapped = block.with_map(seed)
    reply = send("a", whole_request(mapped, :u16le))
    expect reply == expected_reply(mapped)
    expect reply.lines().filter(line => not line.starts_with("map "))
      == send("a", whole_request(block, :u16le)).lines()
  })
}

test "a random block's millimetres agree with the model's, with a map or without" with scenarios {
  with_server(() => {
    for seed in 0..100 {
      for plain in [small_block(u32(seed)), buried_block(u32(seed)).with_map(u32(seed))] {
        block = plain.with_cell_size(u32(seed))
        expect send("a", whole_request(block, :u8)) == expected_reply(block)
      }
    }
  })
}

// ## Clients at the same time

// `simulate` runs this many times, with the server's tasks in different orders.
test "clients that scan at once each get their own pieces" with scenarios {
  with_server(() => {
    replies = simulate(only: [], () => tasks.map_index(3, client => {
      name = "client-{client}"
      _ = send(name, small_scan)
      for _ in 0..client + 2 { _ = send(name, "slice\n5 1 1\n") }
      send(name, "end\n")
    }))

    for client, reply in replies { expect reply.starts_with("piece id=1 volume={client + 2} ") }
  })
}

// The clients take turns slice by slice, and `simulate` varies the order. Each scans its blocks one
// after another, so scans also begin and end while others are open.
fn expect_replies_as_if_alone(clients: [List<(Block, Format)>]) {
  _ = simulate(only: [], () => tasks.map_index(clients.size, client => {
    for (block, format) in clients[client] {
      replies = requests_for(block, format).map(request => send("client-{client}", request))
      expect replies == expected_replies(block)
    }
  }))
}

test "clients with different settings each get just the replies that they would alone" (seed: u32)
    with scenarios {
  clients = List.filled_by(4, client => List.filled_by(2, turn => {
    format = Format.all[(client + turn) % Format.all.size]
    (varied_block(seed +% u32(2 * client + turn), format, max_side: 8), format)
  }))

  with_server(() => expect_replies_as_if_alone(clients))
}

fn mapped_block(seed: u32) -> Block { varied_block(seed, :u8, max_side: 8).with_map(seed) }

test "clients that ask for maps at once each get their own" (seed: u32) with scenarios {
  clients: List<List<(Block, Format)>> =
    List.filled_by(3, client => [(mapped_block(seed +% u32(client)), Format.u8)])
  with_server(() => expect_replies_as_if_alone(clients))
}

test "clients that scan at once each get their own units, which last for one scan" (seed: u32)
    with scenarios {
  clients = List.filled_by(3, client => List.filled_by(2, turn => {
    own_seed = seed +% u32(client)
    plain = mapped_block(own_seed)
    (if (client + turn) % 2 == 0 { plain.with_cell_size(own_seed) } else { plain }, Format.u8)
  }))

  with_server(() => expect_replies_as_if_alone(clients))
}

test "a client that goes wrong between another's slices doesn't change its replies" (seed: u32)
    with scenarios {
  with_server(() => {
    block = varied_block(seed, :text, max_side: 8)
    requests = requests_for(block, :text)
    for at, expected in expected_replies(block) {
      // This one has the same settings, and is left with open regions.
      rival = "rival-{at}"
      _ = send(rival, concat([requests[0], requests[1]]))
      match at % 3 {
        0 => expect send_last(rival, "slice\nrubble\n").starts_with("error bad_slice ")
        1 => close(rival)
        else => expect send(rival, "slice\n") == ""
      }

      expect send("a", requests[at]) == expected
    }
  })
}
