// Handles one connection, which carries any number of scans, one after another. It lets each scan
// in, and scan_loop.stet runs it.
import server/listener { Connection }
import ./ending
import ./input { read_command }
import ./protocol { Refusal }
import ./room
import ./scan_loop { holds_nothing_back, run_scan, send_pieces }
import ./turns { Canceled, share_core }

pub fn handle_connection(edit connection: Connection) {
  // There's no way around the claims of `run_scan` and `send_pieces`.
  claim never uses send_pieces except [run_scan]
  claim never uses protocol.piece_line except [send_pieces]

  serve_scans(edit connection) catch failure {
    match failure {
      Refusal(refusal) => ending.refuse(edit connection, refusal)
      Canceled(_) => {
        connection.mark_idle()  // Only whole lines have been sent, so `ending.on_end` can add one.
        fail listener.EndReason.draining
      }
      listener.EndReason(reason) => fail reason
    }
  }
}

fn serve_scans(edit connection: Connection) {
  // A scan is run just as the client asked for it.
  claim before run_scan(_, request) {
    last read_command returned command and command == :scan(request)
  }

  claim before room.run_when_free(_, _) { holds_nothing_back() }

  loop {
    :scan(request) = read_command(edit connection)
      else fail Refusal { problem: :bad_command, detail: "no scan has begun" }
    if room.megabytes_if_too_large(request.settings) is some(megabytes) {
      detail = "raise STET_MEMORY to at least {megabytes}M for this scan"
      fail Refusal { problem: :too_large, detail }
    }

    connection.flush()  // The last scan's results shouldn't wait for this one's room.
    has_run = room.run_when_free(request.settings, () => {
      // A client that has only stopped sending can still read why it got no totals.
      run_scan(edit connection, request) catch listener.EndReason(:closed) {
        fail Refusal { problem: :unfinished, detail: "the input stopped before the scan's end" }
      }
    })

    if not has_run {
      share_core()  // If a shutdown ended the wait, the client is told that instead.
      fail protocol.busy()
    }
  }
}
