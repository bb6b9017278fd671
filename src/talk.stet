// Handles one connection, which carries any number of scans, one after another.
import server/listener { Connection }
import ./dig_map { DigMap }
import ./ending
import ./grid { Grid }
import ./millimetres { CellSize }
import ./protocol { Command, Format, Refusal, Request }
import ./room
import ./scan { Density, Finished, Piece, Scan, TooManySlices, Totals, max_slices }
import ./turns { Canceled, share_core }

pub fn handle_connection(edit connection: Connection) {
  // There's no way around the claims of `run_scan` and `send_pieces`.
  claim never uses send_pieces except [run_scan]
  claim never uses protocol.piece_line except [send_pieces]

  serve_scans(edit connection) catch failure {
    match failure {
      Refusal(refusal) => ending.refuse(edit connection, refusal)
      Canceled(_) => {
        connection.mark_idle()  // Only whole lines have been sent, so `ending.on_end` can add one.
        fail listener.EndReason.draining
      }
      listener.EndReason(reason) => fail reason
    }
  }
}

// `send` holds a reply back while more input is waiting, so it mustn't be followed by anything slow
// without a flush. A read of the socket flushes by itself.
spec fn holds_nothing_back() -> Bool {
  after Connection.send returned _ { Connection.flush returned _ }
}

fn serve_scans(edit connection: Connection) {
  // A scan is run just as the client asked for it.
  claim before run_scan(_, request) {
    last read_command returned command and command == :scan(request)
  }

  claim before room.run_when_free(_, _) { holds_nothing_back() }

  loop {
    :scan(request) = read_command(edit connection)
      else fail Refusal { problem: :bad_command, detail: "no scan has begun" }
    if room.megabytes_if_too_large(request.settings) is some(megabytes) {
      detail = "raise STET_MEMORY to at least {megabytes}M for this scan"
      fail Refusal { problem: :too_large, detail }
    }

    connection.flush()  // The last scan's results shouldn't wait for this one's room.
    has_run = room.run_when_free(request.settings, () => {
      // A client that has only stopped sending can still read why it got no totals.
      run_scan(edit connection, request) catch listener.EndReason(:closed) {
        fail Refusal { problem: :unfinished, detail: "the input stopped before the scan's end" }
      }
    })

    if not has_run {
      share_core()
      fail protocol.busy()
    }
  }
}

// If the scan is broken off, its open regions are dropped, since they might have gone on growing.
fn run_scan(edit connection: Connection, request: Request) {
  // Only the client's `end` ends the regions that are still open.
  claim before Scan.finish(_) { last read_command returned :end }

  // What the scan returns is sent once, and nothing else is.
  claim before send_pieces(_, pieces, _, _) {
    (last Scan.finish returned finished and finished.pieces == pieces)
      or (not Scan.finish called and last Scan.add_slice returned pieces)
  }

  claim before send_pieces(_, _, _, _) {
    send_pieces.calls.size + 1 == Scan.add_slice.calls.size + Scan.finish.calls.size
  }

  claim if succeeds { send_pieces.calls.size == Scan.add_slice.calls.size + 1 }

  // No raw slice is read unless it came with a size, and that's the size of a slice.
  claim before read_slice(_, grid, format) {
    size = grid.cell_count() * if format is :u16le { 2 } else { 1 }
    grid == request.settings.grid
      and format == request.format
      and (format is :text or (last read_command returned command and command == :slice(size)))
  }

  // The scan is given just the densities that were last read.
  claim before Scan.add_slice(_, densities) { last read_slice returned densities }

  // There's one scan, with the client's settings, and it has had every slice that was read.
  claim before Scan.add_slice(scan, _) {
    Scan.new.calls.size == 1
      and scan.settings == request.settings
      and scan.slices.size + 1 == read_slice.calls.size
  }

  claim before Scan.finish(scan) {
    Scan.new.calls.size == 1
      and scan.settings == request.settings
      and scan.slices.size == read_slice.calls.size
  }

  // A slice's pieces are sent before the next command is read.
  claim before read_command(_) { send_pieces.calls.size == read_slice.calls.size }

  claim before Scan.finish(_) { holds_nothing_back() }

  // The totals are the finished scan's.
  claim before protocol.totals_line(totals) {
    last Scan.finish returned finished and finished.totals == totals
  }

  // Every piece and map line is written with this scan's size of cell, or in cells if it has none.
  claim before protocol.piece_line(_, _, cell_size) { cell_size == request.cell_size }
  claim before protocol.map_line(_, _, cell_size) { cell_size == request.cell_size }

  var scan = Scan.new(request.settings)
  connection.send("ready\n")
  loop {
    // Each slice that has been read has been added and answered.
    invariant scan.slices.size == read_slice.calls.size == Scan.add_slice.calls.size
    invariant send_pieces.calls.size == Scan.add_slice.calls.size and Scan.new.calls.size == 1

    match read_command(edit connection) {
      :scan(_) => fail Refusal { problem: :bad_command, detail: "the last scan hasn't ended" }
      :slice(size) => {
        protocol.check_slice_size(size, request.settings.grid, request.format)
        answer_slice(edit connection, edit scan, request)
      }
      :end => break
    }
  }

  connection.flush()  // The last slice's reply shouldn't wait for the map.
  Finished { pieces, totals, map } = scan.finish()
  send_pieces(edit connection, pieces, totals, request.cell_size)
  if map is some(drawn) { send_map(edit connection, drawn, request.cell_size) }
  connection.send(protocol.totals_line(totals))
}

fn answer_slice(edit connection: Connection, edit scan: Scan, request: Request) {
  z = scan.totals.slices
  densities = read_slice(edit connection, scan.settings.grid, request.format)
  pieces = scan.add_slice(densities) catch TooManySlices(_) {
    fail Refusal { problem: :too_many_slices, detail: "the limit is {max_slices}" }
  }

  share_core()
  send_pieces(edit connection, pieces, scan.totals, request.cell_size)
  connection.send(protocol.slice_line(z, scan.open_count()))
}

// `totals` already counts these pieces, so the last of them gets that count as its id.
fn send_pieces(edit connection: Connection, pieces: [Piece], totals: Totals, cell_size: CellSize?) {
  // Each is described once, in order.
  claim before protocol.piece_line(_, piece, _) {
    pieces.get(protocol.piece_line.calls.size) == piece
  }

  claim if succeeds { protocol.piece_line.calls.size == pieces.size }

  first_id = totals.pieces.regions - pieces.size + 1
  for at, piece in pieces {
    connection.send(protocol.piece_line(first_id + at, piece, cell_size))

    // There may be millions, and a send to a fast reader never waits.
    share_core()
  }
}

fn send_map(edit connection: Connection, map: DigMap, cell_size: CellSize?) {
  for row in 0..map.rows.size {
    connection.send(protocol.map_line(map, row, cell_size))
    share_core()
  }
}

fn read_slice(edit connection: Connection, grid: Grid, format: Format) -> List<Density> {
  var densities = List<Density>()
  for y in 0..grid.height {
    densities.append(match format {
      :text => read_text_row(edit connection, grid, y)
      :u8 => protocol.decode_u8(connection.read_exact(grid.width))
      :u16le => protocol.decode_u16le(connection.read_exact(2 * grid.width))
    })
  }

  densities
}

fn read_text_row(edit connection: Connection, grid: Grid, y: Int) -> List<Density> {
  line = connection.read_line(protocol.max_row_size(grid.width))
  protocol.parse_row(line, grid.width) else {
    detail = "row {y} must have {grid.width} densities from 0 to 65535"
    fail Refusal { problem: :bad_slice, detail }
  }
}

fn read_command(edit connection: Connection) -> Command {
  connection.mark_idle()  // A shutdown doesn't wait for a connection that is between commands.
  protocol.parse_command(connection.read_line(protocol.max_command_size))
}
