// bones --listen HOST:PORT
//
// Follows bone through a stream of scan slices, and describes each piece as soon as it ends.
import cli
import cores
import net
import tasks
import server/config
import server/listener
import ./ending
import ./talk

data Options is cli.Cli {
  listen: net.Address,  // where clients connect
}

const listener_options = listener.Options {
  // Unlike `shutdown_timeout`, this leaves a canceled connection time to free a large scan.
  drain_timeout: 3s,
  idle_timeout: 10m,  // Slices may come straight from a scanner, at its pace.
  request_read_timeout: 10m,
  write_timeout: ending.max_stall,
  on_end_timeout: forever,  // `ending.on_end` has its own limits.
  files_per_connection: 0,
  memory_per_connection: 256 << 10,  // This is for its buffers. room.stet accounts for its scan.
}

// The exit code is 2 for a bad option, and 1 for any other failure.
fn main() {
  Options { listen: address } = cli.read<Options>("bones")
  cores.each(config.core_count(address.port, at_most: 16), _ => {
    has_listened = listener.serve(
      address.host,
      address.port,
      listener_options,
      port => Console.line("listening on {address.line_with_port(port)}"),
      connection => talk.handle_connection(edit connection),
      ending.on_end,
    )
    if not has_listened { tasks.quit(1) }
  })
}
