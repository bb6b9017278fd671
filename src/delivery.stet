// Sees that a connection's last lines reach a client that's still reading the ones before them.
import net
import tasks
import server/listener

// How long a client may go without reading any more of what it has been sent.
pub const max_stall = 10m

// Ends the output, and waits until the client's system has all of it. Once the socket is closed,
// ours would only keep trying for a few minutes, and once it's reset, not at all. This gives up if
// the client leaves or stalls, or the server is stopping.
pub fn finish(socket: net.Conn) {
  var left = Net.unacked_bytes(socket), stalled_since = Clock.monotonic(), pause = 0s
  if left > 0 { Net.shutdown(socket) }
  while left > 0 and Clock.monotonic() - stalled_since < max_stall {
    if Net.peek(socket) is :broken or listener.is_draining() { return }

    // Its input is dropped, since a client may not read until it has sent everything.
    var unwanted = List<u8>()
    if Net.read_some(socket, edit unwanted, 64 << 10) is :broken { return }
    pause = if unwanted.is_empty() { min(2 * pause + 1ms, 200ms) } else { 0s }
    if tasks.sleep(pause) is not :woke { return }

    unacked = Net.unacked_bytes(socket)
    if unacked < left { stalled_since = Clock.monotonic() }
    left = unacked
  }
}
