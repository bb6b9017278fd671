// Runs one scan on a connection, from its `ready` to its `done`. The claims here say that the
// scan gets just what the client sent, and that the client is told just what the scan finds.
import server/listener { Connection }
import ./dig_map { DigMap }
import ./input { read_command, read_slice }
import ./millimetres { CellSize }
import ./protocol { Refusal, Request }
import ./scan { Finished, Piece, Scan, TooManySlices, Totals, max_slices }
import ./turns { share_core }

// `send` holds a reply back while more input is waiting, so it mustn't be followed by anything slow
// without a flush. A read of the socket flushes by itself.
pub spec fn holds_nothing_back() -> Bool {
  after Connection.send returned _ { Connection.flush returned _ }
}

// If the scan is broken off, its open regions are dropped, since they might have gone on growing.
pub fn run_scan(edit connection: Connection, request: Request) {
  // ## What the scan is given

  // No raw slice is read unless it came with a size, and that's the size of a slice.
  claim before read_slice(_, grid, format) {
    size = grid.cell_count() * if format is :u16le { 2 } else { 1 }
    grid == request.settings.grid
      and format == request.format
      and (format is :text or (last read_command returned command and command == :slice(size)))
  }

  // The scan is given just the densities that were last read.
  claim before Scan.add_slice(_, densities) { last read_slice returned densities }

  // There's one scan, with the client's settings, and it has had every slice that was read.
  claim before Scan.add_slice(scan, _) {
    Scan.new.calls.size == 1
      and scan.settings == request.settings
      and scan.slices.size + 1 == read_slice.calls.size
  }

  claim before Scan.finish(scan) {
    Scan.new.calls.size == 1
      and scan.settings == request.settings
      and scan.slices.size == read_slice.calls.size
  }

  // Only the client's `end` ends the regions that are still open.
  claim before Scan.finish(_) { last read_command returned :end }

  // ## What the client is told

  // What the scan returns is sent once, and nothing else is.
  claim before send_pieces(_, pieces, _, _) {
    (last Scan.finish returned finished and finished.pieces == pieces)
      or (not Scan.finish called and last Scan.add_slice returned pieces)
  }

  claim before send_pieces(_, _, _, _) {
    send_pieces.calls.size + 1 == Scan.add_slice.calls.size + Scan.finish.calls.size
  }

  claim if succeeds { send_pieces.calls.size == Scan.add_slice.calls.size + 1 }

  // The totals are the finished scan's.
  claim before protocol.totals_line(totals) {
    last Scan.finish returned finished and finished.totals == totals
  }

  // Every piece and map line is written with this scan's size of cell, or in cells if it has none.
  claim before protocol.piece_line(_, _, cell_size) { cell_size == request.cell_size }
  claim before protocol.map_line(_, _, cell_size) { cell_size == request.cell_size }

  // ## When it's told

  // A slice's pieces are sent before the next command is read.
  claim before read_command(_) { send_pieces.calls.size == read_slice.calls.size }

  // No reply waits for a map to be drawn.
  claim before Scan.finish(_) { holds_nothing_back() }

  var scan = Scan.new(request.settings)
  connection.send("ready\n")
  loop {
    // Each slice that has been read has been added and answered.
    invariant scan.slices.size == read_slice.calls.size == Scan.add_slice.calls.size
    invariant send_pieces.calls.size == Scan.add_slice.calls.size and Scan.new.calls.size == 1

    match read_command(edit connection) {
      :scan(_) => fail Refusal { problem: :bad_command, detail: "the last scan hasn't ended" }
      :slice(size) => {
        protocol.check_slice_size(size, request.settings.grid, request.format)
        answer_slice(edit connection, edit scan, request)
      }
      :end => break
    }
  }

  connection.flush()  // The last slice's reply shouldn't wait for the map.
  Finished { pieces, totals, map } = scan.finish()
  send_pieces(edit connection, pieces, totals, request.cell_size)
  if map is some(drawn) { send_map(edit connection, drawn, request.cell_size) }
  connection.send(protocol.totals_line(totals))
}

fn answer_slice(edit connection: Connection, edit scan: Scan, request: Request) {
  z = scan.totals.slices
  densities = read_slice(edit connection, scan.settings.grid, request.format)
  pieces = scan.add_slice(densities) catch TooManySlices(_) {
    fail Refusal { problem: :too_many_slices, detail: "the limit is {max_slices}" }
  }

  share_core()
  send_pieces(edit connection, pieces, scan.totals, request.cell_size)
  connection.send(protocol.slice_line(z, scan.open_count()))
}

// `totals` already counts these pieces, so the last of them gets that count as its id.
pub fn send_pieces(
  edit connection: Connection,
  pieces: [Piece],
  totals: Totals,
  cell_size: CellSize?,
) {
  // Each is described once, in order.
  claim before protocol.piece_line(_, piece, _) {
    pieces.get(protocol.piece_line.calls.size) == piece
  }

  claim if succeeds { protocol.piece_line.calls.size == pieces.size }

  first_id = totals.pieces.regions - pieces.size + 1
  for at, piece in pieces {
    connection.send(protocol.piece_line(first_id + at, piece, cell_size))

    // There may be millions, and a send to a fast reader never waits.
    share_core()
  }
}

fn send_map(edit connection: Connection, map: DigMap, cell_size: CellSize?) {
  for row in 0..map.rows.size {
    connection.send(protocol.map_line(map, row, cell_size))
    share_core()
  }
}
