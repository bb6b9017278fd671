// Handles one connection, which carries any number of scans, one after another.
import net
import server/listener { Connection }
import ./protocol { Command, Refusal }

pub const options: listener.Options = listener.Options {
  shutdown_timeout: 4s,
  files_per_connection: 0,
}

pub fn handle_connection(edit connection: Connection) {
  // A refusal closes the connection, since what follows may be the rest of a slice.
  serve_scans(edit connection) catch Refusal(refusal) {
    connection.send(protocol.refusal_line(refusal))
  }
}

fn serve_scans(edit connection: Connection) {
  loop {
    :scan(_) = read_command(edit connection)
      else fail Refusal { problem: :bad_command, detail: "no scan has begun" }
    run_scan(edit connection)
  }
}

fn run_scan(edit connection: Connection) {
  connection.send("ready\n")
  match read_command(edit connection) {
    :scan(_) => fail Refusal { problem: :bad_command, detail: "the last scan hasn't ended" }
    :end => connection.send("done\n")
  }
}

fn read_command(edit connection: Connection) -> Command {
  connection.mark_idle()  // A shutdown doesn't wait for a connection that is between commands.
  protocol.parse_command(connection.read_line(protocol.max_command_size))
}

// The listener calls this whenever a connection ends, unless handle_connection returned normally.
pub fn send_goodbye(socket: net.Conn, reason: listener.EndReason) {
  refusal = match reason {
    :full => Refusal { problem: :busy, detail: "the server has no room, so try later" }
    :idle => Refusal { problem: :idle, detail: "nothing arrived for too long" }
    :draining => Refusal { problem: :shutdown, detail: "the server is stopping" }
    :too_long => Refusal { problem: :too_long, detail: "a line is too long" }
    :stopped(_) | :closed | :aborted => return
  }

  _ = Net.write(socket, protocol.refusal_line(refusal))
}
