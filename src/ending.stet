// How a connection ends: what its client is told last, and whether the server waits for it to read
// that. Every last line goes out by `carry_out`.
import net
import tasks
import server/listener { Connection, EndReason }
import ./protocol { Refusal }

// How long a client may go without reading any more of what it has been sent.
pub const max_stall = 10m

const max_brief_wait = 2s

type Ending =
  | patient(Refusal?)  // The server waits for as long as the client keeps reading.
  | brief(Refusal)  // The server only tries to write the line, and doesn't wait for it to be read.
  | silent

fn ending_for(reason: EndReason) -> Ending {
  match reason {
    // The client may be far behind, with hours of results still to read.
    :closed => :patient(none)
    :too_long => :patient(Refusal { problem: :too_long, detail: "a line is too long" })

    // So may this one. The error can't land inside a line, since a socket takes no more after a
    // write was interrupted.
    :stopped(:memory) => :patient(Refusal {
      problem: :out_of_memory,
      detail: "raise STET_MEMORY, and begin the scan again",
    })

    // The client has had its time, or the server has none to give.
    :idle => :brief(Refusal { problem: :idle, detail: "nothing arrived for too long" })
    :draining => :brief(Refusal { problem: :shutdown, detail: "the server is stopping" })
    :full => :brief(protocol.busy())

    // The connection is broken, or may be in the middle of a line.
    :stopped(_) | :aborted => :silent
  }
}

// The listener calls this whenever a connection ends, unless its handler returned normally.
pub fn on_end(socket: net.Conn, reason: EndReason) { _ = carry_out(socket, ending_for(reason)) }

// Ends a connection whose request is refused, since what follows may be the rest of a slice. An
// EndReason can't hold a Refusal, so this doesn't go through the listener. It's patient, since the
// replies before the refusal still stand.
pub fn refuse(edit connection: Connection, refusal: Refusal) fails EndReason {
  connection.flush()
  if not carry_out(connection.socket, :patient(refusal)) { fail EndReason.aborted }
}

// Returns false if there was a line to write, and it couldn't be written.
fn carry_out(socket: net.Conn, ending: Ending) -> Bool {
  match ending {
    :patient(last) => {
      if last is some(refusal) {
        if not tasks.idle_write_timeout(max_stall, () => write(socket, refusal)) { return false }
      }

      wait_until_received(socket)
      true
    }
    :brief(refusal) => tasks.limit_waits(max_brief_wait, () => write(socket, refusal))
    :silent => true
  }
}

fn write(socket: net.Conn, refusal: Refusal) -> Bool {
  Net.write(socket, protocol.refusal_line(refusal)) is :sent
}

// Ends the output, and waits until the client's system has all of it. Once the socket is closed,
// ours would only keep trying for a few minutes, and once it's reset, not at all. This gives up if
// the client leaves or stalls, or the server is stopping.
fn wait_until_received(socket: net.Conn) {
  var left = Net.unacked_bytes(socket), stalled_since = Clock.monotonic(), pause = 0s
  if left > 0 { Net.shutdown(socket) }
  while left > 0 and Clock.monotonic() - stalled_since < max_stall {
    if Net.peek(socket) is :broken or listener.is_draining() { return }

    // Its input is dropped, since a client may not read until it has sent everything.
    var unwanted = List<u8>()
    if Net.read_some(socket, edit unwanted, 64 << 10) is :broken { return }
    pause = if unwanted.is_empty() { min(2 * pause + 1ms, 200ms) } else { 0s }
    if tasks.sleep(pause) is not :woke { return }

    unacked = Net.unacked_bytes(socket)
    if unacked < left { stalled_since = Clock.monotonic() }
    left = unacked
  }
}
