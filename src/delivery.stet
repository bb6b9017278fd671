// Sees that a connection's last lines reach a client that's still reading the ones before them.
import net
import tasks
import server/listener

// How long a client may go without reading any more of what it has been sent.
pub const max_stall = 10m

// Ends the output, and waits until the client's system has all of it. It gives up if the client
// leaves or stalls, or the server is stopping.
pub fn finish(socket: net.Conn) {
  var left = Net.unacked_bytes(socket), stalled_since = Clock.monotonic(), pause = 1ms
  if left > 0 { Net.shutdown(socket) }
  while left > 0 and Clock.monotonic() - stalled_since < max_stall {
    if Net.peek(socket) is :broken or listener.is_draining() { return }
    if tasks.sleep(pause) is not :woke { return }
    pause = min(2 * pause, 200ms)
    unacked = Net.unacked_bytes(socket)
    if unacked < left { stalled_since = Clock.monotonic() }
    left = unacked
  }
}
